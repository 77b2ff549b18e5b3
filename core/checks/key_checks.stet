// Checks a merge's order or circle before the caller gets it, in linear time. These work on the
// caller's keys, and share no code with the algorithms that found the answer.

import ../../weave { Precedence }
import ../specs/rules

pub fn has_each_key_once<K: Key + Copy + Owned>(order: [K], lists: [List<K>]) -> Bool {
  claim result == rules.has_each_key_once(order, lists)

  var given = Set<K>()
  for at, list in lists {
    invariant every earlier in lists[..at] {
      every key in earlier { given.has(key) }
    }

    invariant every key in given {
      any earlier in lists[..at] { earlier.has(key) }
    }

    given.extend(list)
  }

  var placed = Set<K>()
  for at, key in order {
    invariant every other: K { placed.has(other) == order[..at].has(other) }
    invariant every i in 0..at {
      given.has(order[i]) and every j in 0..i { order[i] != order[j] }
    }

    if placed.has(key) or not given.has(key) { return false }
    placed.add(key)
  }

  placed.has_all(given)
}

pub fn respects_all<K: Key + Copy + Owned>(order: [K], lists: [List<K>]) -> Bool {
  claim if result { rules.respects_all(order, lists) }

  ranks = first_positions(order)
  for list in lists {
    if not respects(order, ranks, list) { return false }
  }

  true
}

fn first_positions<K: Key + Copy + Owned>(keys: [K]) -> Map<K, Int> {
  claim every key: K { result.get(key) == keys.find(key) }

  var positions = Map<K, Int>()
  for at, key in keys {
    invariant every other: K { positions.get(other) == keys[..at].find(other) }

    if not positions.has(key) { positions[key] = at }
  }

  positions
}

fn respects<K: Key + Copy + Owned>(order: [K], ranks: Map<K, Int>, list: [K]) -> Bool {
  proved require every key: K { ranks.get(key) == order.find(key) }
  claim if result { rules.respects(order, list) }

  var seen = Set<K>(), latest = -1
  for at, key in list {
    invariant every other: K { seen.has(other) == list[..at].has(other) }
    invariant every other in list[..at] { order.find(other) is some(rank) and rank <= latest }
    invariant every before in list[..at] {
      every after in list[..at] {
        if rules.puts_before(list, before, after) { rules.puts_before(order, before, after) }
      }
    }

    if seen.has(key) { continue }
    rank = ranks.get(key) else return false
    if rank <= latest { return false }
    seen.add(key)
    latest = rank
  }

  true
}

pub fn is_circle<K: Key + Copy + Owned>(circle: [Precedence<K>], lists: [List<K>]) -> Bool {
  claim result == rules.is_circle(circle, lists)

  last = circle.last() else return false
  for i in 1..circle.size {
    if circle[i - 1].after != circle[i].before { return false }
  }

  last.after == circle[0].before and circle.all(step => is_stated(step, lists))
}

fn is_stated<K: Key + Copy + Owned>(step: Precedence<K>, lists: [List<K>]) -> Bool {
  list = lists.get(step.list) else return false
  list.find(step.before) is some(i) and list.find(step.after) is some(j) and i < j
}
