// The promises that the claims make, in terms of the caller's keys. Nothing here ever runs.

// Only a key's first place in a list counts.
pub spec fn puts_before<K: Equal + Exact>(list: [K], before: K, after: K) -> Bool {
  list.find(before) is some(i) and list.find(after) is some(j) and i < j
}

pub spec fn respects<K: Equal + Exact>(order: [K], list: [K]) -> Bool {
  every before in list {
    every after in list {
      if puts_before(list, before, after) { puts_before(order, before, after) }
    }
  }
}

pub spec fn has_each_key_once<K: Equal + Exact>(order: [K], lists: [List<K>]) -> Bool {
  (every list in lists {
    every key in list { order.has(key) }
  })
    and (every key in order {
      any list in lists { list.has(key) }
    })
    and (every i in 0..order.size {
      every j in 0..i { order[i] != order[j] }
    })
}
