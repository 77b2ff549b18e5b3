// The promises that the claims make, in terms of the caller's keys. Nothing here ever runs.

import ../../weave { Displaced, Precedence }

// Only a key's first place in a list counts.
pub spec fn puts_before<K: Equal + Exact>(list: [K], before: K, after: K) -> Bool {
  list.find(before) is some(i) and list.find(after) is some(j) and i < j
}

pub spec fn respects<K: Equal + Exact>(order: [K], list: [K]) -> Bool {
  every before in list {
    every after in list {
      if puts_before(list, before, after) { puts_before(order, before, after) }
    }
  }
}

pub spec fn has_each_key_once<K: Equal + Exact>(order: [K], lists: [List<K>]) -> Bool {
  (every list in lists {
    every key in list { order.has(key) }
  })
    and (every key in order {
      any list in lists { list.has(key) }
    })
    and (every i in 0..order.size {
      every j in 0..i { order[i] != order[j] }
    })
}

pub spec fn respects_all<K: Equal + Exact>(order: [K], lists: [List<K>]) -> Bool {
  every list in lists { respects(order, list) }
}

// Says that list `a` wins against list `b`. Of equally trusted lists, the earlier one does.
pub spec fn outranks(trusts: [Int], a: Int, b: Int) -> Bool {
  trusts.get(a) is some(own)
    and trusts.get(b) is some(other)
    and (own > other or (own == other and a < b))
}

// Says that the item is the first with its key, in the list that outranks all others with that key.
// `keys` has the key of each item in `lists`.
pub spec fn stands_for<T: Exact, K: Equal + Exact>(
  item: T,
  key: K,
  lists: [List<T>],
  keys: [List<K>],
  trusts: [Int],
) -> Bool {
  any winner in 0..keys.size {
    keys[winner].find(key) is some(position)
      and winner < lists.size
      and position < lists[winner].size
      and identical(lists[winner][position], item)
      and (every rival in 0..keys.size {
        if outranks(trusts, rival, winner) { not keys[rival].has(key) }
      })
  }
}

pub spec fn is_circle<K: Equal + Owned>(circle: [Precedence<K>], lists: [List<K>]) -> Bool {
  circle.size > 0
    and (every step in circle {
      step.list < lists.size and puts_before(lists[step.list], step.before, step.after)
    })
    and (every i in 1..circle.size { circle[i - 1].after == circle[i].before })
    and circle[circle.size - 1].after == circle[0].before
}

// The keys of the lists that a ruling was given, their trusts, and the order that it chose.
pub spec data Outcome<K: Owned> { lists: List<List<K>>, trusts: List<Int>, order: List<K> }

pub spec fn is_stated<K: Equal + Owned>(outcome: Outcome<K>, step: Precedence<K>) -> Bool {
  step.list < outcome.lists.size and puts_before(outcome.lists[step.list], step.before, step.after)
}

pub spec fn is_accepted<K: Equal + Owned>(outcome: Outcome<K>, step: Precedence<K>) -> Bool {
  is_stated(outcome, step) and puts_before(outcome.order, step.before, step.after)
}

pub spec fn is_overruled<K: Equal + Owned>(outcome: Outcome<K>, step: Precedence<K>) -> Bool {
  is_stated(outcome, step) and not puts_before(outcome.order, step.before, step.after)
}

// Says that the circle starts with `lost`, and that its other steps were all accepted, from the
// same list or from those that outrank it.
pub spec fn is_reason<K: Equal + Owned>(
  outcome: Outcome<K>,
  lost: Precedence<K>,
  circle: [Precedence<K>],
) -> Bool {
  is_circle(circle, outcome.lists)
    and circle[0] == lost
    and (every i in 1..circle.size {
      is_accepted(outcome, circle[i])
        and (circle[i].list == lost.list or outranks(outcome.trusts, circle[i].list, lost.list))
    })
}

pub spec fn is_fair<K: Equal + Owned>(outcome: Outcome<K>) -> Bool {
  every lost: Precedence<K> {
    if is_overruled(outcome, lost) {
      any circle: [Precedence<K>] { is_reason(outcome, lost, circle) }
    }
  }
}

// Says that the order respects this list, and all those that outrank it.
pub spec fn respects_down_to<K: Equal + Owned>(order: [K], outcome: Outcome<K>, list: Int) -> Bool {
  every rival, keys in outcome.lists {
    if rival == list or outranks(outcome.trusts, rival, list) { respects(order, keys) }
  }
}

// Says that the list has one key before the other, and that no more trusted list does.
pub spec fn is_voter<K: Equal + Exact>(
  lists: [List<K>],
  trusts: [Int],
  list: Int,
  before: K,
  after: K,
) -> Bool {
  0 <= list < lists.size
    and lists.size == trusts.size
    and puts_before(lists[list], before, after)
    and (every rival, keys in lists {
      if puts_before(keys, before, after) { trusts[rival] <= trusts[list] }
    })
}

pub spec fn voters<K: Equal + Exact>(
  lists: [List<K>],
  trusts: [Int],
  before: K,
  after: K,
) -> [Int] {
  opaque

  claim are_voters(lists, trusts, result, before, after)

  range_list(0, lists.size).filter(list => is_voter(lists, trusts, list, before, after))
}

pub spec fn are_voters<K: Equal + Exact>(
  lists: [List<K>],
  trusts: [Int],
  found: [Int],
  before: K,
  after: K,
) -> Bool {
  (every list in found { is_voter(lists, trusts, list, before, after) })
    and (every list in 0..lists.size {
      if is_voter(lists, trusts, list, before, after) { found.has(list) }
    })
    and found.strictly_sorted((a, b) => a < b)
}

// Says that the step names its first voter, and is at least as strong as `lost`.
pub spec fn outvotes<K: Equal + Owned>(
  outcome: Outcome<K>,
  step: Precedence<K>,
  lost: Precedence<K>,
) -> Bool {
  opaque

  own = voters(outcome.lists, outcome.trusts, step.before, step.after)
  other = voters(outcome.lists, outcome.trusts, lost.before, lost.after)
  if own.first() != step.list or other.is_empty() { return false }

  (own_trust, other_trust) = (outcome.trusts[own[0]], outcome.trusts[other[0]])
  if own_trust != other_trust { return own_trust > other_trust }
  if own.size != other.size { return own.size > other.size }
  own[0] <= other[0]
}

// Says that the circle starts with `lost`, and that its other steps were all accepted, and are each
// at least as strong.
pub spec fn is_vote_reason<K: Equal + Owned>(
  outcome: Outcome<K>,
  lost: Precedence<K>,
  circle: [Precedence<K>],
) -> Bool {
  is_circle(circle, outcome.lists)
    and circle[0] == lost
    and (every i in 1..circle.size {
      is_accepted(outcome, circle[i]) and outvotes(outcome, circle[i], lost)
    })
}

pub spec fn is_fair_vote<K: Equal + Owned>(outcome: Outcome<K>) -> Bool {
  every lost: Precedence<K> {
    if is_overruled(outcome, lost) {
      any circle: [Precedence<K>] { is_vote_reason(outcome, lost, circle) }
    }
  }
}

pub spec fn respects_without<K: Equal + Exact>(order: [K], list: [K], taken: [K]) -> Bool {
  every before in list {
    every after in list {
      if puts_before(list, before, after) and not taken.has(before) and not taken.has(after) {
        puts_before(order, before, after)
      }
    }
  }
}

// Says that the order respects what's left of the list, and that taking fewer keys wouldn't do.
pub spec fn are_displaced<K: Equal + Owned>(order: [K], list: [K], taken: [K]) -> Bool {
  opaque

  respects_without(order, list, taken) and every other: [K] {
    if respects_without(order, list, other) { taken.size <= other.size }
  }
}

pub spec fn reported_for<K: Owned>(report: [Displaced<K>], list: Int) -> [K] {
  report.filter(each => each.list == list).map(each => each.key)
}

pub proof fn circle_rules_out<K: Equal + Owned>(
  order: [K],
  circle: [Precedence<K>],
  lists: [List<K>],
) {
  require is_circle(circle, lists)
  claim any step in circle { not respects(order, lists[step.list]) }

  if every step in circle { respects(order, lists[step.list]) } {
    steps_lead_forward(order, circle, lists, circle.size - 1)
  }
}

proof fn steps_lead_forward<K: Equal + Owned>(
  order: [K],
  circle: [Precedence<K>],
  lists: [List<K>],
  last: Int,
) {
  require is_circle(circle, lists), 0 <= last < circle.size
  require every step in circle { respects(order, lists[step.list]) }
  claim puts_before(order, circle[0].before, circle[last].after)
  decreases last

  prove puts_before(order, circle[last].before, circle[last].after)

  if last > 0 { steps_lead_forward(order, circle, lists, last - 1) }
}

// In a fair outcome, a list only loses if no order could satisfy both it and those that outrank it.
pub proof fn winners_lose_nothing<K: Equal + Owned>(outcome: Outcome<K>) {
  require is_fair(outcome), outcome.lists.size <= 1 << 48
  claim every list, keys in outcome.lists {
    every any_order: [K] {
      if respects_down_to(any_order, outcome, list) { respects(outcome.order, keys) }
    }
  }

  claim every list, keys in outcome.lists {
    if every rival in 0..outcome.lists.size { not outranks(outcome.trusts, rival, list) } {
      respects(outcome.order, keys)
    }
  } by {
    list_loses_nothing(outcome, list, keys)
  }
}

proof fn list_loses_nothing<K: Equal + Owned>(outcome: Outcome<K>, list: Size, any_order: [K]) {
  require is_fair(outcome), list < outcome.lists.size, respects_down_to(any_order, outcome, list)
  claim respects(outcome.order, outcome.lists[list])

  spec keys = outcome.lists[list]
  prove every before in keys {
    every after in keys {
      not is_overruled(outcome, Precedence { list, before, after })
    }
  } by {
    prove every circle: [Precedence<K>] {
      not is_reason(outcome, Precedence { list, before, after }, circle)
    } by {
      if is_circle(circle, outcome.lists) { circle_rules_out(any_order, circle, outcome.lists) }
    }
  }
}

pub proof fn report_grows<K: Equal + Owned>(
  report: [Displaced<K>],
  more: [Displaced<K>],
  list: Size,
) {
  require every each in report { each.list != list }
  require every each in more { each.list == list }
  claim reported_for(report + more, list) == more.map(each => each.key)
  claim every other: Size {
    other == list or reported_for(report + more, other) == reported_for(report, other)
  }
}

pub proof fn voters_are_unique<K: Equal + Exact>(
  lists: [List<K>],
  trusts: [Int],
  found: [Int],
  before: K,
  after: K,
) {
  require are_voters(lists, trusts, found, before, after)
  claim voters(lists, trusts, before, after) == found
}

pub proof fn agreement_is_never_outvoted<K: Equal + Owned>(outcome: Outcome<K>, any_order: [K]) {
  require is_fair_vote(outcome),
    respects_all(any_order, outcome.lists),
    outcome.lists.size <= 1 << 48
  claim respects_all(outcome.order, outcome.lists)

  prove every circle: [Precedence<K>] { not is_circle(circle, outcome.lists) } by {
    if is_circle(circle, outcome.lists) { circle_rules_out(any_order, circle, outcome.lists) }
  }

  prove every list, keys in outcome.lists {
    every before in keys {
      every after in keys {
        not is_overruled(outcome, Precedence { list, before, after })
      }
    }
  }
}
