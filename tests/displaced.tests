import weave { Displaced }
import ./calls { by_trust, rulings, sources_of }
import ./letters { lists_of, ruling, word }
import ./model { Small }
import ./reports { displaced }

expect displaced(ruling([])) == ""
expect displaced(ruling(["abd", "", "acd"])) == ""

test "a column that's out of place is named, and not those that it passed" {
  expect displaced(ruling(["tabc", "abct", "abct"])) == "1:t 2:t"
  expect displaced(ruling(["abct", "tabc"])) == "1:t"
}

test "a list keeps its earlier keys if it can, and a repeat is never displaced" {
  expect displaced(ruling(["ab", "baba"])) == "1:a"
  expect displaced(ruling(["ab", "aba"])) == ""
}

test "displaced keys are reported by trust, then by list, then in the list's order" {
  sources = sources_of(lists_of(["deabc", "abcde", "baced", "edcba", ""]), [0, 2, 1])
  for outcome in rulings(sources) {
    expect word(outcome.order) == "abcde"
    expect displaced(outcome) == "2:a 2:d 0:d 0:e 3:d 3:c 3:b 3:a"
  }
}

test "every list of six keys has the model's displaced keys" {
  order = List.filled_by(6, key => key)
  for items in model.all_lists(6) {
    report = by_trust(sources_of([order, items])).displaced()
    expect report == model.displaced(order, items).map(key => Displaced { list: 1, key })
  }
}

test "any lists have the model's displaced keys" (given: List<(List<Small>, Small)>) {
  lists = model.widened(given.map(source => source.0))
  trusts = given.map(source => source.1 / 3)
  outcome = by_trust(sources_of(lists, trusts))
  expected = model.ranking(trusts).flat_map(list => {
    model.displaced(outcome.order, lists[list]).map(key => (list, key))
  })

  expect outcome.displaced().map(each => (Int(each.list), each.key)) == expected
}
