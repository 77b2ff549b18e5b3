// The claim says that no unfair order passes. Here, every fair one does too.

import ../tests/model
import ./chains { ranks_in }

fn passes(order: [Int], chains: [Chain]) -> Bool {
  is_fair(chains, ranks_in(order), List.filled(order.size, u32(0)))
}

test "an order that breaks the most trusted chain is caught" {
  expect passes([0, 1], [[0, 1], [1, 0]])
  expect not passes([1, 0], [[0, 1], [1, 0]])
}

test "a precedence that's overruled without a circle is caught" {
  chains: List<Chain> = [[0, 1], [1, 0], [1, 2], [2, 0]]
  expect passes([0, 1, 2], chains)
  expect not passes([2, 0, 1], chains)
  expect not passes([0, 1, 2], [[0, 1], [1, 0], [2, 0]])
}

test "the check agrees with the model on every three chains of four nodes" {
  // Renaming the nodes turns any order into this one.
  order: List<Int> = [0, 1, 2, 3]
  chains = model.all_lists(4).filter(chain => chain.size > 1)
  for a in chains {
    for b in chains {
      for c in chains {
        expect passes(order, [a, b, c]) == model.is_fair(order, [a, b, c])
      }
    }
  }
}
