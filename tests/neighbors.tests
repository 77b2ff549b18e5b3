import weave
import ./letters { merged }
import ./model

test "an item is followed by its most usual follower" {
  expect merged(["ab", "ab", "ac", "ac", "ac"]) == "acb"
  expect merged(["ab", "ab", "ac", "ac"]) == "abc"
}

test "an unrelated list doesn't come between neighbors" {
  expect merged(["ab", "xy", "cb", "ab", "xy", "cb"]) == "acbxy"
}

test "an item from one list follows its neighbor there" {
  expect merged(["abcd", "axd"]) == "axbcd"
  expect merged(["abcd", "abcd", "bx"]) == "abxcd"
  expect merged(["axyzd", "abcd", "abcd"]) == "axyzbcd"
}

test "items that open their list go just before their neighbor" {
  expect merged(["xyc", "abcd", "abcd"]) == "abxycd"
}

test "an item takes its other neighbor when the first is taken" {
  expect merged(["axb", "ayc", "bc"]) == "axbyc"
}

test "items move over for one that has only a single neighbor" {
  expect merged(["axc", "byc", "az", "abc"]) == "azbyxc"
  expect merged(["axd", "byd", "bz", "abcd", "abcd"]) == "axbzcyd"
  expect merged(["ayd", "bxd", "az", "abcd", "abcd"]) == "azbxcyd"
  expect merged(["apc", "bqc", "axb", "ay", "abc"]) == "ayxbqpc"
}

test "items that all need one place queue for it" {
  expect merged(["ax", "ay", "az", "ab", "ab"]) == "axyzb"
  expect merged(["xb", "yb", "ab", "ab"]) == "ayxb"
}

fn are_side_by_side(order: [Int], a: Int, b: Int) -> Bool {
  order.find(a) is some(i) and order.get(i + 1) == b
}

// Counts the keys that are in only one list, and are next to a neighbor from it.
fn count_beside_neighbors(order: [Int], lists: [List<Int>]) -> Int {
  order.count(key => {
    homes = lists.filter(list => list.has(key))
    homes.size == 1 and order.any(other => {
      (are_side_by_side(homes[0], key, other) and are_side_by_side(order, key, other))
        or (are_side_by_side(homes[0], other, key) and are_side_by_side(order, other, key))
    })
  })
}

// Tries every way to finish an order that respects the lists.
fn most_beside_neighbors(start: [Int], lists: [List<Int>]) -> Int {
  left = lists.map(list => list.filter(key => not start.has(key)))
  heads = model.distinct(left.filter_map(list => list.first()))
  ready = heads.filter(key => left.all(list => not list.has(key) or list[0] == key))
  best = ready.map(key => most_beside_neighbors(start + [key], lists)).max()
  best else count_beside_neighbors(start, lists)
}

// Each of the keys 0 to 2 is in a list or not, and a list has one or two keys of its own.
type Shape { has_shared: [Bool; 3], gap: u8, has_pair: Bool }

test "no order has more one-list items beside a neighbor" (shapes: [Shape; 4]) {
  var lists: List<List<Int>> = [[0], [1], [2]]
  for i, shape in shapes {
    var list = List<Int>()
    for key, is_there in shape.has_shared {
      if is_there { list.push(key) }
    }

    at = shape.gap % (list.size + 1)
    list.insert(at, 10 + i)
    if shape.has_pair and i < 2 { list.insert(at, 20 + i) }
    lists.push(list)
  }

  order = weave.merge(lists, key => key)
  expect count_beside_neighbors(order, lists) == most_beside_neighbors([], lists)
}

fn with_twin(key: Int) -> List<Int> {
  if key % 3 == 0 { [key, key + 100] } else { [key] }
}

test "items that always come as a pair are never parted" (seed: u64) {
  lists = model.sampled_lists(seed, 5, 20, 0)
  with_twins = lists.map(list => list.flat_map(key => with_twin(key)))
  order = weave.merge(with_twins, key => key)
  for key in 0..20 by 3 { expect are_side_by_side(order, key, key + 100) }
}
