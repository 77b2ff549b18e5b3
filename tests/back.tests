// Sending named keys to the back.

import weave { Precedence }
import ./calls { by_trust, by_vote, rulings }
import ./reports { displaced, losses }
import ./words { expect_order, sheets, split }

test "a named key goes to the back" {
  lines = ["id name notes", "id name notes", "id price", "id price qty"]
  expect_order(lines, ["notes"], "id name price qty notes")
  expect_order(lines, [], "id name notes price qty")
}

const pairs: List<Str> = ["id notes", "id notes", "id total", "id total", "id city", "id city"]

test "named keys go in the order in which they were named, and the names don't vote" {
  expect_order(pairs, ["total", "notes"], "id city total notes")
  expect_order(pairs, ["notes", "total"], "id city notes total")
  sources = sheets(pairs)
  for ruling in rulings(sources, ["total", "notes"]) + rulings(sources, ["notes", "total"]) {
    expect ruling.voters("city", "notes").is_empty()
  }
}

test "a repeated name is ignored, and so is one that no list has" {
  expect_order(pairs, ["notes", "q", "total", "notes"], "id city notes total")
  expect_order(pairs, ["q"], "id notes total city")
  expect_order([], ["notes"], "")
}

test "a name is a key, and not an item" {
  lines = ["ID Notes", "id notes", "id price", "id price"]
  expect_order(lines, ["notes"], "ID price Notes")
  expect_order(lines, ["Notes"], "ID Notes price")
}

test "a named stray leaves its neighbor" {
  expect_order(["id notes", "id price", "id price qty"], ["notes"], "id price qty notes")
  expect_order(["memo notes", "id price"], ["notes"], "memo id price notes")
}

test "a contradiction among other keys is refused or settled as ever" {
  lines = ["id a b notes", "id b a notes", "id b a", "id price", "id price"]
  message = weave.merge(split(lines), key => key, ["notes"]).join(" ") catch contradiction {
    "{contradiction}"
  }

  expect message == "list 0 has a before b, but list 1 has b before a"

  trusted = by_trust(sheets(lines), ["notes"])
  expect trusted.order.join(" ") == "id a b price notes"
  expect losses(trusted) == "1:b<a 2:b<a"
  expect displaced(trusted) == "1:a 2:a"

  voted = by_vote(sheets(lines), ["notes"])
  expect voted.order.join(" ") == "id b a price notes"
  expect losses(voted) == "0:a<b"
  expect displaced(voted) == "0:b"
}

test "a named key stops before a key that a list has after it" {
  expect_order(["id notes price"], ["notes"], "id notes price")
  lines = ["id notes end", "id notes", "id price end", "id price", "id total", "id total"]
  expect_order(lines, [], "id notes price end total")
  expect_order(lines, ["total", "notes"], "id price notes end total")
}

test "named keys keep the order that a list gives them" {
  lines = ["id notes total", "id notes total", "id price", "id price"]
  expect_order(lines, ["total", "notes"], "id price notes total")
}

test "a precedence that's overruled holds no key back, but names don't overrule one" {
  for ruling in rulings(sheets(["id notes", "notes id", "id price", "id price"]), ["notes"]) {
    expect ruling.order.join(" ") == "id price notes"
    expect losses(ruling) == "1:notes<id"
  }

  for ruling in rulings(sheets(["notes id", "id notes"]), ["notes"]) {
    expect ruling.order.join(" ") == "notes id"
    expect losses(ruling) == "1:id<notes"
  }
}

test "an unnamed stray goes along if it has no other neighbor" {
  expect_order(["memo notes", "notes", "id price"], ["notes"], "id price memo notes")
  lines = ["id x notes", "id y notes", "id price", "id price"]
  expect_order(lines, [], "id x y notes price")
  expect_order(lines, ["notes"], "id x price y notes")
}

test "items in a row have each other, and stay behind" {
  expect_order(["x y notes", "notes", "id price"], ["notes"], "x y id price notes")
}

test "a named key that's held back doesn't part an item from its neighbor" {
  lines = ["id notes end", "id notes", "id price end", "id price", "x end"]
  expect_order(lines, [], "id notes price x end")
  expect_order(lines, ["notes"], "id price notes x end")
}

test "a named key passes an item that can keep its other neighbor" {
  expect_order(["id notes total", "id price total"], ["notes"], "id price notes total")
  expect_order(["id notes total", "price total"], ["notes"], "id notes price total")
}

test "naming a key that can't move doesn't send an item along that has another neighbor" {
  lines = ["id total", "id memo notes", "id notes", "id price tax", "id price tax"]
  expect_order(lines, ["total", "notes"], "id memo price tax total notes")
  expect_order(lines, ["price", "total", "notes"], "id memo price tax total notes")
}

test "a stray may change sides in a contradiction, and reports follow" {
  for ruling in rulings(sheets(["a b c z", "z x a b c"]), []) {
    expect ruling.order.join(" ") == "x a b c z"
  }

  for ruling in rulings(sheets(["a b c z", "z x a b c"]), ["x"]) {
    expect ruling.order.join(" ") == "a b c z x"
    expect ruling.overruled().map(lost => "{lost.before}{lost.after}").sorted()
      == ["xa", "xb", "xc", "za", "zb", "zc"]
    expect displaced(ruling) == "1:z 1:x"
    expect ruling.explain(Precedence { list: 1, before: "z", after: "x" }) is none
    expect ruling.explain(Precedence { list: 1, before: "x", after: "a" }) is not none
  }

  lines = ["id notes total", "id total y notes"]
  for ruling in rulings(sheets(lines), []) { expect ruling.order.join(" ") == "id notes total y" }
  for ruling in rulings(sheets(lines), ["notes", "total"]) {
    expect ruling.order.join(" ") == "id y notes total"
  }
}

// If x could change sides here too, then the last two lists would change what the second one loses.
test "a shared key doesn't change sides" {
  lines: List<Str> = ["a b z", "z x a b", "z x a b"]
  for given in [lines, lines + ["x q", "q a"]] {
    order = by_trust(sheets(given), ["x"]).order
    expect order.filter(key => key != "q").join(" ") == "x a b z"
  }
}
