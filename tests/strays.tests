// Where a *stray*, an item that's in only one list, goes when the lists contradict one another.

import random
import ./calls { by_trust, by_vote, rulings, sources_of }
import ./letters { settled }
import ./model { Small, are_side_by_side, is_beside_neighbor }

// Strays are numbered from here.
const stray = 100

// Adds a list for each key, so that none of them is a stray.
fn all_shared(lists: [List<Int>]) -> List<List<Int>> {
  lists + model.distinct(lists.flat_map(list => list)).map(key => List.filled(1, key))
}

// Tries the stray in every other place. If one is beside a neighbor and fair, then the stray has to
// be beside a neighbor too, unless another stray needs such a place.
fn expect_best_place(order: [Int], lists: [List<Int>], key: Int) {
  home = lists.first_where(list => list.has(key)) else panic("a stray has a list")
  others = order.filter(other => other != key)
  fair_places = List.filled_by(others.size + 1, place => place).filter(place => {
    rival = others[..place] + [key] + others[place..]
    is_beside_neighbor(rival, home, key) and model.is_fair(rival, lists)
  })

  is_contested = fair_places.any(
    place => 0 < place < others.size and lists.any(list => {
      (left, right) = (others[place - 1], others[place])
      max(left, right) >= stray and are_side_by_side(list, left, right)
    })
  )

  expect fair_places.is_empty() or is_contested or is_beside_neighbor(order, home, key)
}

test "a stray in three lists of four keys is beside a neighbor if that's fair" {
  lists = model.all_lists(4)
  for size in 0..=4 {
    first = List.filled_by(size, key => key)
    for second in lists {
      for third in lists.filter(list => list.size != 1) {
        for at in 0..=third.size {
          given = all_shared([first, second, third])
          with_stray = given[..2] + [third[..at] + [stray] + third[at..]] + given[3..]
          expect_best_place(by_trust(sources_of(with_stray)).order, with_stray, stray)
        }
      }
    }
  }
}

// Returns lists that disagree, with rows of `row_size` strays in a third of their gaps.
fn lists_with_strays(seed: u64, moves: Int, row_size: Int) -> List<List<Int>> {
  var lists = all_shared(model.sampled_lists(seed, 4, 8, moves)), rng = random.new(seed)
  var next = stray
  for edit list in lists[..4] {
    for at in reverse 0..=list.size {
      if rng.below(3) > 0 { continue }
      for _ in 0..row_size {
        list.insert(at, next)
        next += 1
      }
    }
  }

  lists
}

test "each of many strays is beside a neighbor, if that's fair and there's room" (
  seed: u64,
  moves: Small,
) {
  lists = lists_with_strays(seed, 2 * moves, 1)
  order = by_trust(sources_of(lists)).order
  for key in order.filter(key => key >= stray) { expect_best_place(order, lists, key) }
}

// Tries every fair way to add the strays to the order, and returns the most that are beside a
// neighbor. Taking a stray out of a fair order leaves a fair one, so they can be added one by one.
fn best_count_in_fair_places(
  order: [Int],
  strays: [Int],
  lists: [List<Int>],
  is_fair: fn([Int], [List<Int>]) -> Bool,
) -> Int? {
  if not is_fair(order, lists.map(list => list.filter(key => order.has(key)))) { return none }
  next = strays.first() else return model.count_beside_neighbors(order, lists)
  places = List.filled_by(order.size + 1, place => place)
  places
    .filter_map(place => {
      best_count_in_fair_places(
        order[..place] + [next] + order[place..],
        strays[1..],
        lists,
        is_fair,
      )
    })
    .max()
}

// Returns three shuffled parts of four keys, with the strays scattered among them.
fn shuffled_lists_with(seed: u64, strays: [Int]) -> List<List<Int>> {
  var rng = random.new(seed), lists = List.filled(3, List.filled_by(4, key => key))
  for edit list in lists {
    rng.shuffle(edit list)
    list.truncate(2 + rng.below(3))
  }

  lists = all_shared(lists)
  for key in strays {
    edit list = lists[rng.below(3)]
    list.insert(rng.below(list.size + 1), key)
  }

  lists
}

test "no fair way to place the strays has more of them beside a neighbor" {
  strays = List.filled_by(4, i => stray + i)
  for seed in 0..1000 {
    lists = shuffled_lists_with(u64(seed), strays)
    order = by_trust(sources_of(lists)).order
    expect model.count_beside_neighbors(order, lists)
      == best_count_in_fair_places(order.filter(key => key < stray), strays, lists, model.is_fair)
  }
}

test "in a vote too, no fair way to place the strays has more of them beside a neighbor" {
  set_time_limit(120s)
  strays = List.filled_by(4, i => stray + i)
  for seed in 0..1000 {
    lists = shuffled_lists_with(u64(seed), strays)
    order = by_vote(sources_of(lists)).order
    most = best_count_in_fair_places(
      order.filter(key => key < stray),
      strays,
      lists,
      (rival, parts) => { model.is_fair_vote(rival, parts, parts.map(_ => 0)) },
    )

    expect model.count_beside_neighbors(order, lists) == most
  }
}

test "a row of strays is never parted" (seed: u64, moves: Small) {
  lists = lists_with_strays(seed, 2 * moves, 2)
  for ruling in rulings(sources_of(lists)) {
    order = ruling.order
    for key in order.filter(key => key >= stray and key % 2 == 0) {
      expect are_side_by_side(order, key + 1, key)
    }
  }
}

test "a stray whose neighbors are parted stays with the one that moved less" {
  // The first list has each key at its own number.
  first = List.filled_by(5, key => key)
  for second in model.all_lists(5).filter(list => list.size == 5) {
    for at in 1..5 {
      (previous, next) = (second[at - 1], second[at])
      lists = [first, second[..at] + [stray] + second[at..]]
      after_previous = first[..previous + 1] + [stray] + first[previous + 1..]
      before_next = first[..next] + [stray] + first[next..]
      if not model.is_fair(after_previous, lists) or not model.is_fair(before_next, lists) {
        continue
      }

      has_next_moved_less = (next - at).abs() < (previous - (at - 1)).abs()
      order = by_trust(sources_of(lists)).order
      expect order == if has_next_moved_less { before_next } else { after_previous }
    }
  }
}

test "two strays keep their own neighbors when the key between them moves away" {
  expect settled(["bamc", "bamc", "axbyc"]) == "baxmyc"
}

// "cxedab" would be fair too, but NOTES.md says that shared keys needn't move.
test "the shared keys aren't rearranged to give a stray a neighbor" {
  expect settled(["ceda", "cb", "abcxde"]) == "cbxeda"
}

test "a stray that has lost both neighbors doesn't take another's place" {
  expect settled(["badc", "abxcd", "ay", "zd"]) == "bayxzdc"
  expect settled(["badc", "abxcd", "apq", "rsd"]) == "bapqxrsdc"
}

test "strays that a ruling brought together don't count as a row" {
  expect settled(["bac", "bac", "apq", "axby"]) == "xbapqyc"
  expect settled(["wbac", "bac", "apq", "axby"]) == "wbaxpqyc"
  expect settled(["bamc", "bamc", "pqc", "axwbyc"]) == "baxwmpqyc"
}

test "a stray whose neighbors are parted takes the other one when the first is taken" {
  expect settled(["baz", "axb"]) == "xbaz"
}

test "a stray whose neighbors are parted moves over for one that has only a single neighbor" {
  expect settled(["ba", "axb", "az"]) == "xbaz"
}
