// Answers that follow the rules, but may surprise a user. README.md warns of each.

import ./calls { by_trust, by_vote, rulings }
import ./reports { displaced, reason }
import ./words { copies, expect_order, sheets }

test "a column is carried along with the one that moved, and its neighbors are displaced" {
  ruling = by_vote(copies("id city total", 3) + copies("total row id city", 2))
  expect ruling.order.join(" ") == "id city total row"
  expect displaced(ruling) == "3:id 3:city 4:id 4:city"
  expect reason(ruling, 4, "row", "id") == "4:row<id 0:id<total 3:total<row"
}

test "a named key that can't move stops another from changing sides" {
  sources = sheets(["a b c z", "z x a b c", "p q", "p q"])
  for ruling in rulings(sources, ["x"]) {
    expect ruling.order.join(" ") == "a b c z p q x"
    expect displaced(ruling) == "1:z 1:x"
  }

  for ruling in rulings(sources, ["p", "x"]) {
    expect ruling.order.join(" ") == "x a b c z p q"
    expect displaced(ruling) == "1:z"
  }
}

test "a place that a named key leaves isn't given out again" {
  lines = ["id notes", "id city total", "qty total"]
  expect_order(lines, [], "id notes qty city total")
  expect_order(lines, ["notes"], "id qty city total notes")
}

test "one sheet's stray holds a named key back" {
  lines = ["id notes", "id notes", "id notes fax", "id price", "id price"]
  expect_order(lines, ["notes"], "id notes fax price")
  expect_order(lines, ["notes", "fax"], "id price notes fax")
}

test "by trust, a better list of one key pulls that column from its neighbors" {
  sources = sheets(["apt", "total id street city"]) + copies("id street apt city total", 2)
  trusted = by_trust(sources)
  expect trusted.order.join(" ") == "apt total id street city"
  expect displaced(trusted) == "2:apt 2:total 3:apt 3:total"

  voted = by_vote(sources)
  expect voted.order.join(" ") == "id street apt city total"
  expect displaced(voted) == "1:total"
}

test "a less trusted list sends a better one's stray right across" {
  sources = sheets(["id a b c total", "total memo id a b c"], [2, 1])
  for ruling in rulings(sources) {
    expect ruling.order.join(" ") == "memo id a b c total"
    expect displaced(ruling) == "1:total"
  }

  for ruling in rulings(sources + sheets(["row id"])) {
    expect ruling.order.join(" ") == "row id a b c total memo"
    expect displaced(ruling) == "1:total 1:memo"
  }
}
