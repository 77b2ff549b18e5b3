import weave { Source }
import ./letters { sources_of }
import ./model { Small }

test "only the most trusted of the lists that state a precedence vote for it" {
  sources = sources_of(["ab", "axb", "ba", "abab", "ba"], [0, 1, 2, 1, 0])
  ruling = weave.merge_by_trust(sources, letter => letter)
  expect ruling.voters('a', 'b') == [1, 3]
  expect ruling.voters('b', 'a') == [2]
}

test "nobody votes for what no list states" {
  ruling = weave.merge_by_trust(sources_of(["aba", "bc"]), letter => letter)
  for (before, after) in [('b', 'a'), ('a', 'c'), ('a', 'a'), ('a', 'q'), ('q', 'a')] {
    expect ruling.voters(before, after).is_empty()
  }
}

test "any two keys have the model's voters" (given: List<(List<Small>, Small)>) {
  lists = model.widened(given.map(source => source.0))
  trusts = given.map(source => source.1 / 3 - 1)
  sources = List.filled_by(lists.size, i => Source { items: lists[i], trust: trusts[i] })
  ruling = weave.merge_by_trust(sources, key => key)
  for before in 0..8 {
    for after in 0..8 {
      expect ruling.voters(before, after) == model.voters(lists, trusts, before, after)
    }
  }
}
