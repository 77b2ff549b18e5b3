import ./calls { by_trust, sources_of }
import ./letters { lists_of }
import ./model { Small }

test "only the most trusted of the lists that state a precedence vote for it" {
  sources = sources_of(lists_of(["ab", "axb", "ba", "abab", "ba"]), [0, 1, 2, 1, 0])
  ruling = by_trust(sources)
  expect ruling.voters('a', 'b') == [1, 3]
  expect ruling.voters('b', 'a') == [2]
}

test "nobody votes for what no list states" {
  ruling = by_trust(sources_of(lists_of(["aba", "bc"])))
  for (before, after) in [('b', 'a'), ('a', 'c'), ('a', 'a'), ('a', 'q'), ('q', 'a')] {
    expect ruling.voters(before, after).is_empty()
  }
}

test "any two keys have the model's voters" (given: List<(List<Small>, Small)>) {
  lists = model.widened(given.map(source => source.0))
  trusts = given.map(source => source.1 / 3 - 1)
  ruling = by_trust(sources_of(lists, trusts))
  for before in 0..8 {
    for after in 0..8 {
      expect ruling.voters(before, after) == model.voters(lists, trusts, before, after)
    }
  }
}
