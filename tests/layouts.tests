// Votes on sheets that disagree about where one column goes.

import random
import weave { Source }
import ./calls { by_vote, sources_of }
import ./model
import ./reports { displaced }
import ./words { copies, sheets }

test "columns that the winning sheets lack stay between their neighbors" {
  sources = copies("total id street city", 3) + copies("id name street apt city total", 2)
  ruling = by_vote(sources)
  expect ruling.order.join(" ") == "total id name street apt city"
  expect displaced(ruling) == "3:total 4:total"
  for list in [3, 4] {
    report = ruling.overruled().filter(lost => lost.list == list)
    expect report.map(lost => lost.before).sorted() == ["apt", "city", "id", "name", "street"]
    expect report.all(lost => lost.after == "total")
  }

  backward = by_vote(sources_of(sources.map(source => source.items.reversed())))
  expect backward.order.join(" ") == "city apt street name id total"
}

test "a list that agrees doesn't tear a column from its neighbors" {
  lines = ["total id street city", "id name street apt city total", "street apt"]
  ruling = by_vote(sheets(lines, [2, 1]))
  expect ruling.order.join(" ") == "total id name street apt city"
  expect displaced(ruling) == "1:total"
}

test "only total is displaced when the winning sheets lack every tenth column" {
  all = List.filled_by(500, i => "c{i}")
  most = all.filter(column => not column.ends_with("5"))
  ruling = by_vote(copies("total {most.join(" ")}", 21) + copies("{all.join(" ")} total", 19))
  expect ruling.order.join(" ") == "total {all.join(" ")}"
  expect displaced(ruling) == List.filled_by(19, i => "{21 + i}:total").join(" ")
}

test "a column stays in place when only the first of its sheets has others around it" {
  ruling = by_vote(
    copies("total id name street city", 3)
      + sheets(["id name apt street city total", "id apt city total"])
  )

  expect ruling.order.join(" ") == "total id name apt street city"
}

test "a row whose neighbor is the column that moved stays with the neighbor before it" {
  moved_up = by_vote(copies("total id city", 3) + copies("id city zip fax total", 2))
  expect moved_up.order.join(" ") == "total id city zip fax"
  moved_down = by_vote(copies("id city total", 3) + copies("total row key id city", 2))
  expect moved_down.order.join(" ") == "id city total row key"
}

test "a column whose neighbors changed places doesn't go along with total" {
  ruling =
    by_vote(copies("total id street city zip", 3) + copies("id city apt street zip total", 2))
  expect ruling.order.join(" ") == "total id street city apt zip"
}

// Keys below this are in both layouts.
const total = 100

// Returns the common keys, with rows of up to three others in their gaps, and total anywhere.
fn layout(common_count: Int, first_other: Int, edit rng: random.Rng) -> List<Int> {
  var keys = List<Int>()
  for common in 0..=common_count {
    for _ in 0..rng.below(6) - 2 { keys.push(first_other + keys.size) }
    if common < common_count { keys.push(common) }
  }

  keys.insert(rng.below(keys.size + 1), total)
  keys
}

// Returns a few sheets of each layout, in any order. Some have a stray, and sometimes
// a less trusted sheet has any of the columns in any order.
fn sheets_of(layouts: [List<Int>], edit rng: random.Rng) -> List<Source<Int>> {
  var sources = List<Source<Int>>()
  for keys in layouts {
    for _ in 0..=rng.below(4) {
      var items = copy keys
      if rng.below(3) == 0 { items.insert(rng.below(items.size + 1), 1000 + sources.size) }
      sources.push(Source { items, trust: rng.below(4) / 3 })
    }
  }

  var odd = model.distinct(sources.flat_map(source => source.items))
  rng.shuffle(edit odd)
  sources.push(Source { items: odd.first_items(rng.below(6)), trust: -1 })
  rng.shuffle(edit sources)
  sources
}

test "a row of shared columns stays between neighbors that both layouts have" {
  for seed in 0..3000 {
    var rng = random.new(u64(seed))
    common_count = 2 + rng.below(4)
    layouts = [layout(common_count, 200, edit rng), layout(common_count, 300, edit rng)]
    sources = sheets_of(layouts, edit rng)
    lists = sources.map(source => source.items)
    order = by_vote(sources).order
    for keys in layouts {
      for common in 1..common_count {
        start = keys.find(common - 1) else panic("both layouts have it")
        end = keys.find(common) else panic("both layouts have it")
        row = keys[start..=end].filter(key => model.is_shared(key, lists))
        if not row.has(total) { expect model.respects(order, row) }
      }
    }
  }
}
