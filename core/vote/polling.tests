import ../../tests/model { Small }

test "trust counts for more than votes, and votes for more than an early voter" {
  rising = [
    Strength { trust: Int.min_value(), votes: 9, first_voter: 0 },
    Strength { trust: 1, votes: 1, first_voter: 0 },
    Strength { trust: 1, votes: 2, first_voter: 2 },
    Strength { trust: 1, votes: 2, first_voter: 1 },
  ]

  (i, j) = (each(0..4), each(0..4))
  expect rising[i].is_at_least(rising[j]) == (i >= j)
}

test "a strength describes the model's voters" (given: List<List<Small>>) {
  chains = model.widened(given).map(list => model.distinct(list))
  trusts = List.filled_by(chains.size, chain => -(chain / 3))
  poll = Poll(chains, trusts, 7)
  for before in 0..7 {
    for after in 0..7 {
      voters = model.voters(chains, trusts, before, after)
      expected = voters.first().map(first_voter => {
        Strength { trust: trusts[first_voter], votes: voters.size, first_voter }
      })

      expect poll.strength(before, after) == expected
      expect poll.first_voter(before, after) == voters.first()
    }
  }
}
