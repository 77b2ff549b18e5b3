import ../../tests/model
import ../chains { ranks_in }

// It offers every pair as decisive, even those that are backward or that nobody states.
fn passes(order: [Int], chains: [Chain], trusts: [Int]) -> Bool {
  pairs = model.precedences(order) + model.precedences(order.reversed())
  ranks = ranks_in(order)
  Grounds(Poll(chains, trusts, order.size), pairs, chains, ranks).is_fair(chains, ranks)
}

test "an order that follows a minority is caught, unless that's more trusted" {
  chains: List<Chain> = [[0, 1], [1, 0], [1, 0]]
  expect passes([1, 0], chains, [0, 0, 0]) and not passes([0, 1], chains, [0, 0, 0])
  expect passes([0, 1], chains, [1, 0, 0]) and not passes([1, 0], chains, [1, 0, 0])
}

test "the check agrees with the model on every order of five nodes" {
  orders = model.all_lists(5).filter(order => order.size == 5)
  for seed in 0..200 {
    chains = model.sampled_lists(u64(seed), 6, 5, seed % 13)
    trusts = List.filled_by(6, chain => -(chain / (1 + seed % 6)))
    for order in orders {
      expect passes(order, chains, trusts) == model.is_fair_vote(order, chains, trusts)
    }
  }
}
