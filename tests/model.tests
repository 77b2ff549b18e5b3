// The spec's words as slow, plain code, and inputs to try them on. Nothing here calls the package.

import random

// With so few keys, generated lists often overlap, repeat a key and disagree.
pub type Small = Int where 0 <= it < 7

pub fn widened(lists: [List<Small>]) -> List<List<Int>> { lists.map(list => list.map(k => Int(k))) }

pub fn distinct(keys: [Int]) -> List<Int> { Set.of(keys).keys() }

pub fn has_before(list: [Int], before: Int, after: Int) -> Bool {
  list.find(before) is some(i) and list.find(after) is some(j) and i < j
}

// Returns every pair of keys that the list puts in order.
pub fn precedences(list: [Int]) -> List<(Int, Int)> {
  keys = distinct(list)
  var pairs = List<(Int, Int)>()
  for i, before in keys {
    for after in keys[i + 1..] { pairs.push((before, after)) }
  }

  pairs
}

pub fn kept(order: [Int], list: [Int]) -> List<(Int, Int)> {
  precedences(list).filter(((before, after)) => has_before(order, before, after))
}

pub fn broken(order: [Int], list: [Int]) -> List<(Int, Int)> {
  precedences(list).filter(((before, after)) => not has_before(order, before, after))
}

pub fn respects(order: [Int], list: [Int]) -> Bool { broken(order, list).is_empty() }

pub fn has_each_key_once(order: [Int], lists: [List<Int>]) -> Bool {
  order.sorted() == distinct(lists.flat_map(list => list)).sorted()
}

// Says whether one or more of the pairs lead from one key to the other.
pub fn leads_to(pairs: [(Int, Int)], start: Int, goal: Int) -> Bool {
  var reached = Set<Int>()
  loop {
    count = reached.size
    for (before, after) in pairs {
      if before == start or reached.has(before) { reached.add(after) }
    }

    if reached.size == count { return reached.has(goal) }
  }
}

pub fn can_all_be_respected(lists: [List<Int>]) -> Bool {
  pairs = lists.flat_map(list => precedences(list))
  not pairs.any(((before, after)) => leads_to(pairs, after, before))
}

// Returns the lists' numbers, with the most trusted first, and on a tie, the earlier.
pub fn ranking(trusts: [Int]) -> List<Int> {
  List.filled_by(trusts.size, list => list).sorted_by(list => (-trusts[list], list))
}

// The spec's rule on overruling. The most trusted list comes first, and the accepted precedences
// are the ones that the order respects.
pub fn is_fair(order: [Int], lists: [List<Int>]) -> Bool {
  var accepted = List<(Int, Int)>()
  for list in lists {
    accepted.append(kept(order, list))
    for (before, after) in broken(order, list) {
      if not leads_to(accepted, after, before) { return false }
    }
  }

  true
}

pub fn voters(lists: [List<Int>], trusts: [Int], before: Int, after: Int) -> List<Size> {
  all: List<Size> = List.filled_by(lists.size, list => list)
  stating = all.filter(list => has_before(lists[list], before, after))
  stating.filter(list => stating.all(rival => trusts[rival] <= trusts[list]))
}

// The stronger precedence gets the greater tuple. Some list has to state it.
pub fn strength(lists: [List<Int>], trusts: [Int], pair: (Int, Int)) -> (Int, Int, Int) {
  own = voters(lists, trusts, pair.0, pair.1)
  (trusts[own[0]], own.size, -own[0])
}

// The rule on overruling in a vote.
pub fn is_fair_vote(order: [Int], lists: [List<Int>], trusts: [Int]) -> Bool {
  accepted = lists.flat_map(list => kept(order, list))
  lists.flat_map(list => broken(order, list)).all(lost => {
    least = strength(lists, trusts, lost)
    leads_to(accepted.filter(pair => strength(lists, trusts, pair) >= least), lost.1, lost.0)
  })
}

// Says whether the pair's keys are neighbors in its first voter, without counting keys whose
// precedence with the second one is weaker.
fn are_neighbors(lists: [List<Int>], trusts: [Int], pair: (Int, Int)) -> Bool {
  list = lists[voters(lists, trusts, pair.0, pair.1)[0]]
  between = list.filter(key => has_before(list, pair.0, key) and has_before(list, key, pair.1))
  between.all(key => strength(lists, trusts, (key, pair.1)) < strength(lists, trusts, pair))
}

// Returns the precedences that close no circle with those before them, from the strongest down. Of
// equally strong ones, neighbors are tried from the start of their first voter, and then the rest
// from its end.
pub fn ranked_pairs(lists: [List<Int>], trusts: [Int]) -> List<(Int, Int)> {
  stated = Set.of(lists.flat_map(list => precedences(list))).keys()
  rising = stated.sorted_by(pair => {
    list = lists[voters(lists, trusts, pair.0, pair.1)[0]]
    start = list.find(pair.0) else panic("a voter has both keys")
    end = list.find(pair.1) else panic("a voter has both keys")
    turn = if are_neighbors(lists, trusts, pair) { (1, -end) } else { (0, start) }
    (strength(lists, trusts, pair), turn)
  })

  var accepted = List<(Int, Int)>()
  for (before, after) in reverse rising {
    if not leads_to(accepted, after, before) { accepted.push((before, after)) }
  }

  accepted
}

// Tries every choice of keys to take out, starting with those that keep the first key.
pub fn displaced(order: [Int], list: [Int]) -> List<Int> {
  var choices: List<List<Int>> = [[]]
  for key in reverse distinct(list) { choices += choices.map(rest => [key] + rest) }
  choices.retain(taken => respects(order, list.filter(key => not taken.has(key))))
  choices.min_by(taken => taken.size) else panic("any order respects an empty list")
}

pub fn is_shared(key: Int, lists: [List<Int>]) -> Bool { lists.count(list => list.has(key)) > 1 }

pub fn are_side_by_side(order: [Int], a: Int, b: Int) -> Bool {
  order.find(a) is some(i) and order.get(i + 1) == b
}

// Says whether the order has the key next to a neighbor from the list, and on the same side of it.
pub fn is_beside_neighbor(order: [Int], list: [Int], key: Int) -> Bool {
  list.any(other => {
    (are_side_by_side(list, key, other) and are_side_by_side(order, key, other))
      or (are_side_by_side(list, other, key) and are_side_by_side(order, other, key))
  })
}

// Counts the strays that are next to a neighbor from their list.
pub fn count_beside_neighbors(order: [Int], lists: [List<Int>]) -> Int {
  order.count(key => {
    homes = lists.filter(list => list.has(key))
    homes.size == 1 and is_beside_neighbor(order, homes[0], key)
  })
}

// Returns every list of distinct keys below `key_count`, including the empty one.
pub fn all_lists(key_count: Int) -> List<List<Int>> {
  var lists: List<List<Int>> = [[]], next = 0
  while next < lists.size {
    for key in 0..key_count {
      if not lists[next].has(key) { lists.push(lists[next] + [key]) }
    }

    next += 1
  }

  lists
}

// Returns random parts of one hidden order. Then `moves` times, one key is moved within a list.
pub fn sampled_lists(seed: u64, list_count: Int, key_count: Int, moves: Int) -> List<List<Int>> {
  var rng = random.new(seed), hidden = List.filled_by(key_count, key => key)
  rng.shuffle(edit hidden)

  var lists = List.filled(list_count, List<Int>())
  for key in hidden {
    for _ in 0..=rng.below(list_count) { lists[rng.below(list_count)].push_unique(key) }
  }

  move_keys(edit lists, moves, edit rng)
  lists
}

// Returns sixteen short parts of one hidden order, which often leave a choice of what comes next.
pub fn short_lists(seed: u64, moves: Int) -> List<List<Int>> {
  var rng = random.new(seed), lists = List.filled(16, List<Int>())
  for edit list in lists {
    list.push(rng.below(2))
    for _ in 0..rng.below(3) { list.push_unique(2 + rng.below(10)) }
    list.sort()
  }

  move_keys(edit lists, moves, edit rng)
  lists
}

fn move_keys(edit lists: List<List<Int>>, moves: Int, edit rng: random.Rng) {
  for _ in 0..moves {
    edit list = lists[rng.below(lists.size)]
    if list.is_empty() { continue }
    key = list.remove(rng.below(list.size))
    list.insert(rng.below(list.size + 1), key)
  }
}

// The order with the named keys moved to its end, whatever the lists say.
pub fn sent_back(order: [Int], back: [Int]) -> List<Int> {
  order.filter(key => not back.has(key)) + distinct(back).filter(key => order.has(key))
}

// Returns the unnamed strays that the order has beside a neighbor, without counting a neighbor
// that's a named stray.
pub fn tied_keys(order: [Int], lists: [List<Int>], back: [Int]) -> List<Int> {
  lists.flat_map(list => list.filter(key => {
    near = list.filter(other => is_shared(other, lists) or not back.has(other))
    not is_shared(key, lists) and not back.has(key) and near.any(other => {
      (are_side_by_side(list, key, other) and are_side_by_side(order, key, other))
        or (are_side_by_side(list, other, key) and are_side_by_side(order, other, key))
    })
  }))
}
