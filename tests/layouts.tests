// Votes on sheets that disagree about where one column goes.

import weave { Ruling, Source }

fn sheets(line: Str, count: Size = 1, trust: Int = 0) -> List<Source<Text>> {
  List.filled(count, Source { items: line.words().map(word => copy word), trust })
}

fn vote(sources: [Source<Text>]) -> Ruling<Text, Text> { weave.merge_by_vote(sources, key => key) }

fn displaced(ruling: Ruling<Text, Text>) -> List<Text> {
  ruling.displaced().map(each => "{each.list} {each.key}")
}

test "columns that the winning sheets lack stay between their neighbors" {
  sources = sheets("total id street city", 3) + sheets("id name street apt city total", 2)
  ruling = vote(sources)
  expect ruling.order.join(" ") == "total id name street apt city"
  expect displaced(ruling) == ["3 total", "4 total"]
  for list in [3, 4] {
    losses = ruling.overruled().filter(lost => lost.list == list)
    expect losses.map(lost => lost.before).sorted() == ["apt", "city", "id", "name", "street"]
    expect losses.all(lost => lost.after == "total")
  }

  backward = vote(sources.map(source => Source { items: source.items.reversed() }))
  expect backward.order.join(" ") == "city apt street name id total"
}

test "a list that agrees doesn't tear a column from its neighbors" {
  ruling = vote(
    sheets("total id street city", trust: 2)
      + sheets("id name street apt city total", trust: 1)
      + sheets("street apt")
  )

  expect ruling.order.join(" ") == "total id name street apt city"
  expect displaced(ruling) == ["1 total"]
}

test "only total is displaced when the winning sheets lack every tenth column" {
  all = List.filled_by(500, i => "c{i}")
  most = all.filter(column => not column.ends_with("5"))
  ruling = vote(sheets("total {most.join(" ")}", 21) + sheets("{all.join(" ")} total", 19))
  expect ruling.order.join(" ") == "total {all.join(" ")}"
  expect displaced(ruling) == List.filled_by(19, i => "{21 + i} total")
}
