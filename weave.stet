// Merges several partial orderings of the same items into one list that respects them all.
//
//     columns = weave.merge(sheets, column => column.name)

pub module

import ./core/arranging
import ./core/numbering { Numbering }

// Says that a list has one key somewhere before another. `list` is its index in the call.
pub data Precedence<K: Owned> { list: Size, before: K, after: K }

// Precedences that can't all hold. Each one's `after` is the next one's `before`, and the last
// leads back to the first. No list has more than one step in the circle.
pub data Contradiction<K: Owned> { circle: List<Precedence<K>> }

// Returns the first item that has each distinct key, in an order that respects every list. If there
// is no such order, it fails with a circle of disagreements.
//
// An item that's in only one list is placed beside its neighbors there. If a list repeats a key,
// only the key's first place there counts.
pub fn merge<T: Copy + Owned, K: Key + Copy + Owned>(
  lists: [List<T>],
  key: pure fn(T) -> K,
) -> List<T> fails Contradiction<K> {
  var numbering = Numbering<K>.new()
  for list in lists { numbering.add_list(list.map(key)) }

  order = arranging.arrange(numbering.chains, numbering.keys.size) catch circle {
    fail Contradiction {
      circle: circle.steps.map(step => Precedence {
        list: step.chain,
        before: numbering.keys[step.before],
        after: numbering.keys[step.after],
      }),
    }
  }

  order.map(node => {
    origin = numbering.origins[node]
    lists[origin.chain][origin.position]
  })
}
