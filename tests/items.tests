// Which of the items that have a key is the one that stands for it.

import weave
import ./calls { sources_of }
import ./model { Small }

// It says where it came from, so no two are equal.
data Item { key: Int, list: Int, position: Int }

fn tagged(lists: [List<Int>]) -> List<List<Item>> {
  List.filled_by(lists.size, list => {
    List.filled_by(lists[list].size, position => Item {
      key: lists[list][position],
      list,
      position,
    })
  })
}

fn expect_first_items(order: [Item], lists: [List<Item>]) {
  all = lists.flat_map(list => list)
  expect order.size == model.distinct(all.map(item => item.key)).size
  for item in order {
    expect item == all.first_where(other => other.key == item.key)
  }
}

test "merge keeps the first item with each key" (seed: u64) {
  // Each list has all of its keys twice.
  lists = tagged(model.sampled_lists(seed, 6, 16, 0).map(list => list + list.reversed()))
  expect_first_items(weave.merge(lists, item => item.key), lists)
}

test "a ruling keeps the first item of the most trusted list with each key" (
  given: List<(List<Small>, Small)>,
) {
  lists = tagged(model.widened(given.map(source => source.0)))
  trusts = given.map(source => source.1 / 2 - 1)
  sources = sources_of(lists, trusts)
  ranked = model.ranking(trusts).map(list => lists[list])
  expect_first_items(weave.merge_by_trust(sources, item => item.key).order, ranked)
  expect_first_items(weave.merge_by_vote(sources, item => item.key).order, ranked)
}

test "naming keys doesn't change which item stands for one" (
  seed: u64,
  moves: Small,
  names: List<Small>,
) {
  back = names.map(key => Int(key))
  agreeing = tagged(model.sampled_lists(seed, 6, 8, 0).map(list => list + list.reversed()))
  expect_first_items(weave.merge(agreeing, item => item.key, back), agreeing)

  lists = tagged(model.sampled_lists(seed, 6, 8, moves))
  sources = sources_of(lists)
  expect_first_items(weave.merge_by_trust(sources, item => item.key, back).order, lists)
  expect_first_items(weave.merge_by_vote(sources, item => item.key, back).order, lists)
}
