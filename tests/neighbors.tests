import weave
import ./calls { by_vote, rulings, sources_of }
import ./letters { merged }
import ./model { Small, are_side_by_side }

test "an item is followed by its most usual follower" {
  expect merged(["ab", "ab", "ac", "ac", "ac"]) == "acb"
  expect merged(["ab", "ab", "ac", "ac"]) == "abc"
}

test "an unrelated list doesn't come between neighbors" {
  expect merged(["ab", "xy", "cb", "ab", "xy", "cb"]) == "acbxy"
}

test "a stray follows its neighbor" {
  expect merged(["abcd", "axd"]) == "axbcd"
  expect merged(["abcd", "abcd", "bx"]) == "abxcd"
  expect merged(["axyzd", "abcd", "abcd"]) == "axyzbcd"
}

// "axbcd" would put x beside both, but NOTES.md says that shared keys needn't move.
test "the shared items aren't reordered to give an item its second neighbor" {
  expect merged(["acd", "axbd", "b", "c"]) == "axcbd"
}

test "items that open their list go just before their neighbor" {
  expect merged(["xyc", "abcd", "abcd"]) == "abxycd"
}

test "an item takes its other neighbor when the first is taken" {
  expect merged(["axb", "ayc", "bc"]) == "axbyc"
}

test "items move over for one that has only a single neighbor" {
  expect merged(["axc", "byc", "az", "abc"]) == "azbyxc"
  expect merged(["axd", "byd", "bz", "abcd", "abcd"]) == "axbzcyd"
  expect merged(["ayd", "bxd", "az", "abcd", "abcd"]) == "azbxcyd"
  expect merged(["apc", "bqc", "axb", "ay", "abc"]) == "ayxbqpc"
}

test "items that all need one place queue for it" {
  expect merged(["ax", "ay", "az", "ab", "ab"]) == "axyzb"
  expect merged(["xb", "yb", "ab", "ab"]) == "ayxb"
}

// Tries every way to finish an order that respects the lists, and returns the most strays that are
// beside a neighbor.
fn best_count_in_any_order(start: [Int], lists: [List<Int>]) -> Int {
  left = lists.map(list => list.filter(key => not start.has(key)))
  heads = model.distinct(left.filter_map(list => list.first()))
  ready = heads.filter(key => left.all(list => not list.has(key) or list[0] == key))
  best = ready.map(key => best_count_in_any_order(start + [key], lists)).max()
  best else model.count_beside_neighbors(start, lists)
}

// Each of the keys 0 to 2 is in a list or not, and a list has one or two strays.
type Shape { has_shared: [Bool; 3], gap: u8, has_pair: Bool }

test "no order has more strays beside a neighbor" (shapes: [Shape; 4]) {
  var lists: List<List<Int>> = [[0], [1], [2]]
  for i, shape in shapes {
    var list = List<Int>()
    for key, is_there in shape.has_shared {
      if is_there { list.push(key) }
    }

    at = shape.gap % (list.size + 1)
    list.insert(at, 10 + i)
    if shape.has_pair and i < 2 { list.insert(at, 20 + i) }
    lists.push(list)
  }

  order = weave.merge(lists, key => key)
  expect model.count_beside_neighbors(order, lists) == best_count_in_any_order([], lists)
}

fn with_twin(key: Int) -> List<Int> {
  if key % 3 == 0 { [key, key + 100] } else { [key] }
}

test "items that always come as a pair are never parted" (seed: u64) {
  lists = model.sampled_lists(seed, 5, 20, 0)
  with_twins = lists.map(list => list.flat_map(key => with_twin(key)))
  order = weave.merge(with_twins, key => key)
  for key in 0..20 by 3 { expect are_side_by_side(order, key, key + 100) }
}

// The lists agree with the order, and the one that wins a tie comes first. Returns how many times
// the count of lists decided against the first follower that could have come next.
fn expect_usual_followers(whole_order: [Int], whole_lists: [List<Int>]) -> Int {
  order = whole_order.filter(key => model.is_shared(key, whole_lists))
  lists = whole_lists.map(list => list.filter(key => order.has(key)))

  var upsets = 0
  for i, key in order {
    heads = lists.map(list => list.first_where(other => not order[..i + 1].has(other)))
    followers = lists.filter_map(list => list.get(try list.find(key) + 1))
    ready = followers.filter(follower => {
      every at, list in lists { not list.has(follower) or heads[at] == follower }
    })

    most = ready.map(follower => ready.count(other => other == follower)).max() else continue
    winner = ready.first_where(follower => ready.count(other => other == follower) == most)
    expect order.get(i + 1) == winner
    if winner != ready[0] { upsets += 1 }
  }

  upsets
}

test "of the followers that could come next, the most usual one does" {
  var upsets = 0
  for seed in 0..300 {
    lists = model.short_lists(u64(seed), 0)
    upsets += expect_usual_followers(weave.merge(lists, key => key), lists)
  }

  expect upsets >= 30
}

test "after a ruling, followers are counted in the lists as it rearranged them" (
  seed: u64,
  moves: Small,
  given_trusts: [Small; 16],
) {
  lists = model.short_lists(seed, moves)
  trusts = given_trusts.map(trust => Int(trust))
  ranking = model.ranking(trusts)
  for ruling in rulings(sources_of(lists, trusts)) {
    order = ruling.order
    _ = expect_usual_followers(order, ranking.map(i => order.filter(key => lists[i].has(key))))
  }
}

test "a list that shares no key is kept in one piece" (seed: u64, moves: Small, at: Small) {
  var lists = model.sampled_lists(seed, 6, 12, moves)
  lists.insert(at, [102, 100, 101])
  for ruling in rulings(sources_of(lists)) {
    order = ruling.order
    expect are_side_by_side(order, 102, 100) and are_side_by_side(order, 100, 101)
  }
}

test "a vote never parts items that always come as a pair" (seed: u64, moves: Small) {
  lists = model.sampled_lists(seed, 5, 20, 3 * moves)
  sources = sources_of(lists.map(list => list.flat_map(key => with_twin(key))))
  order = by_vote(sources).order
  for key in 0..20 by 3 { expect are_side_by_side(order, key, key + 100) }
}
