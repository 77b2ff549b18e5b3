// The claim says that no unfair order passes. Here, every fair one does too.

import ../../tests/model
import ../chains { ranks_in }

fn passes(order: [Int], chains: [Chain]) -> Bool {
  is_fair(chains, ranks_in(order), List.filled(order.size, u32(0)))
}

test "an order that breaks the most trusted chain is caught" {
  expect passes([0, 1], [[0, 1], [1, 0]])
  expect not passes([1, 0], [[0, 1], [1, 0]])
}

test "a precedence that's overruled without a circle is caught" {
  chains: List<Chain> = [[0, 1], [1, 0], [1, 2], [2, 0]]
  expect passes([0, 1, 2], chains)
  expect not passes([2, 0, 1], chains)
  expect not passes([0, 1, 2], [[0, 1], [1, 0], [2, 0]])
}

test "the check agrees with the model on every three chains of four nodes" {
  // Renaming the nodes turns any order into this one.
  order: List<Int> = [0, 1, 2, 3]
  chains = model.all_lists(4).filter(chain => chain.size > 1)
  for a in chains {
    for b in chains {
      for c in chains {
        expect passes(order, [a, b, c]) == model.is_fair(order, [a, b, c])
      }
    }
  }
}

// In the order 0, 1, 2, chain 3 loses "2 before 0".
fn is_reason(spans: [(Size, Size, Size)]) -> Bool {
  chains: List<Chain> = [[0, 1], [1, 2], [1, 0], [2, 0], [0, 2]]
  lost = Step { chain: 3, before: 2, after: 0 }
  checked_way(chains, [0, 1, 2], lost, spans.map(((chain, start, end)) => Span {
    chain,
    start,
    end,
  })) is not none
}

test "a reason that's empty, open, made up, overruled or less trusted is caught" {
  expect is_reason([(0, 0, 1), (1, 0, 1)])
  expect not is_reason([])
  expect not is_reason([(0, 0, 1)])
  expect not is_reason([(1, 0, 1)])
  expect not is_reason([(3, 1, 0)])
  expect not is_reason([(0, 0, 2)])
  expect not is_reason([(0, 0, 1), (2, 0, 1), (0, 0, 1), (1, 0, 1)])
  expect not is_reason([(4, 0, 1)])
}
