// The promises that the claims make, in terms of the caller's keys. Nothing here ever runs.

import ../weave { Precedence }

// Only a key's first place in a list counts.
pub spec fn puts_before<K: Equal + Exact>(list: [K], before: K, after: K) -> Bool {
  list.find(before) is some(i) and list.find(after) is some(j) and i < j
}

pub spec fn respects<K: Equal + Exact>(order: [K], list: [K]) -> Bool {
  every before in list {
    every after in list {
      if puts_before(list, before, after) { puts_before(order, before, after) }
    }
  }
}

pub spec fn has_each_key_once<K: Equal + Exact>(order: [K], lists: [List<K>]) -> Bool {
  (every list in lists {
    every key in list { order.has(key) }
  })
    and (every key in order {
      any list in lists { list.has(key) }
    })
    and (every i in 0..order.size {
      every j in 0..i { order[i] != order[j] }
    })
}

pub spec fn respects_all<K: Equal + Exact>(order: [K], lists: [List<K>]) -> Bool {
  every list in lists { respects(order, list) }
}

// Says that list `a` wins against list `b`. Of equally trusted lists, the earlier one does.
pub spec fn outranks(trusts: [Int], a: Int, b: Int) -> Bool {
  trusts.get(a) is some(own)
    and trusts.get(b) is some(other)
    and (own > other or (own == other and a < b))
}

// Says that the item is the first with its key, in the list that outranks all others with that key.
// `keys` has the key of each item in `lists`.
pub spec fn stands_for<T: Exact, K: Equal + Exact>(
  item: T,
  key: K,
  lists: [List<T>],
  keys: [List<K>],
  trusts: [Int],
) -> Bool {
  any winner in 0..keys.size {
    keys[winner].find(key) is some(position)
      and winner < lists.size
      and position < lists[winner].size
      and identical(lists[winner][position], item)
      and (every rival in 0..keys.size {
        if outranks(trusts, rival, winner) { not keys[rival].has(key) }
      })
  }
}

pub spec fn is_circle<K: Equal + Owned>(circle: [Precedence<K>], lists: [List<K>]) -> Bool {
  circle.size > 0
    and (every step in circle {
      step.list < lists.size and puts_before(lists[step.list], step.before, step.after)
    })
    and (every i in 1..circle.size { circle[i - 1].after == circle[i].before })
    and circle[circle.size - 1].after == circle[0].before
}

pub proof fn circle_rules_out<K: Equal + Owned>(
  order: [K],
  circle: [Precedence<K>],
  lists: [List<K>],
) {
  require is_circle(circle, lists)
  claim not respects_all(order, lists)

  if respects_all(order, lists) { steps_lead_forward(order, circle, lists, circle.size - 1) }
}

proof fn steps_lead_forward<K: Equal + Owned>(
  order: [K],
  circle: [Precedence<K>],
  lists: [List<K>],
  last: Int,
) {
  require is_circle(circle, lists), respects_all(order, lists), 0 <= last < circle.size
  claim puts_before(order, circle[0].before, circle[last].after)
  decreases last

  prove puts_before(order, circle[last].before, circle[last].after)

  if last > 0 { steps_lead_forward(order, circle, lists, last - 1) }
}
