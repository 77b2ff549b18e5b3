import ../../tests/model

test "the chains are amended as plain ranked pairs would amend them" {
  for seed in 0..400 {
    key_count = 3 + seed % 10
    chains = model.sampled_lists(u64(seed), 7, key_count, seed % 17)
    trusts = List.filled_by(7, chain => -(chain / (1 + seed % 7)))
    accepted = model.ranked_pairs(chains, trusts)
    for chain, nodes in amend(chains, Poll(chains, trusts, key_count), key_count).amended {
      expect nodes.sorted() == chains[chain].sorted()
      for i in 1..nodes.size { expect model.leads_to(accepted, nodes[i - 1], nodes[i]) }
    }
  }
}
