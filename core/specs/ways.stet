// The rule on overruling by trust, in terms of nodes, and the words that the vote's rule shares
// with it. Nothing here ever runs.
//
// The most trusted chain comes first, and `ranks` has each node's position in the order.

import ../chains { Chain, Node, Step }
import ./rules { puts_before }

pub spec fn is_stated(chains: [Chain], step: Step) -> Bool {
  step.chain < chains.size and puts_before(chains[step.chain], step.before, step.after)
}

pub spec fn is_forward(ranks: [Int], before: Node, after: Node) -> Bool {
  0 <= before < ranks.size and 0 <= after < ranks.size and ranks[before] < ranks[after]
}

pub spec fn is_kept(chains: [Chain], ranks: [Int], step: Step) -> Bool {
  is_stated(chains, step) and is_forward(ranks, step.before, step.after)
}

pub spec fn is_broken(chains: [Chain], ranks: [Int], step: Step) -> Bool {
  is_stated(chains, step) and not is_forward(ranks, step.before, step.after)
}

// Says that the steps go from `start` to `goal`, and were all kept from the chains up to `last`.
pub spec fn is_way(
  chains: [Chain],
  ranks: [Int],
  last: Int,
  steps: [Step],
  start: Node,
  goal: Node,
) -> Bool {
  steps.size > 0
    and steps[0].before == start
    and steps[steps.size - 1].after == goal
    and (every step in steps { step.chain <= last and is_kept(chains, ranks, step) })
    and (every i in 1..steps.size { steps[i - 1].after == steps[i].before })
}

// Says that there's such a way. The limit on its size only shows that it would fit in a list.
pub spec fn leads(chains: [Chain], ranks: [Int], last: Int, start: Node, goal: Node) -> Bool {
  opaque

  is_forward(ranks, start, goal) and any steps: [Step] {
    is_way(chains, ranks, last, steps, start, goal) and steps.size <= ranks[goal] - ranks[start]
  }
}

// Says that each broken step of the chain would close a circle.
pub spec fn is_fair_to(chains: [Chain], ranks: [Int], chain: Int) -> Bool {
  every step: Step {
    if step.chain == chain and is_broken(chains, ranks, step) {
      leads(chains, ranks, chain, step.after, step.before)
    }
  }
}

// Says that each chain's nodes are all different, and have a place in the order. Claims have this
// as a condition, since every user's release would have to prove a pub function's `proved require`.
pub spec fn is_ranked(chains: [Chain], ranks: [Int]) -> Bool {
  (every rank in ranks { 0 <= rank < ranks.size }) and are_chains(chains, ranks.size)
}

pub spec fn are_chains(chains: [Chain], node_count: Int) -> Bool {
  every chain in chains { is_chain(chain, node_count) }
}

pub spec fn is_chain(chain: [Node], node_count: Int) -> Bool {
  every i, node in chain { 0 <= node < node_count and chain.find(node) == i }
}

pub proof fn step_leads(chains: [Chain], ranks: [Int], step: Step) {
  claim if is_kept(chains, ranks, step) {
    leads(chains, ranks, step.chain, step.before, step.after)
  } by {
    prove is_way(chains, ranks, step.chain, [step], step.before, step.after)
  }
}

pub proof fn ways_join(chains: [Chain], ranks: [Int], last: Int, a: Node, b: Node, c: Node) {
  require every rank in ranks { 0 <= rank < ranks.size }, ranks.size <= 1 << 48
  require leads(chains, ranks, last, a, b), leads(chains, ranks, last, b, c)
  claim leads(chains, ranks, last, a, c)

  prove every first: [Step] {
    every second: [Step] {
      if is_way(chains, ranks, last, first, a, b) and is_way(chains, ranks, last, second, b, c) {
        is_way(chains, ranks, last, first + second, a, c)
      }
    }
  }
}

// Says that there's a way from the chain's node at each of these positions to the one at the next.
pub spec fn is_joined(chains: [Chain], ranks: [Int], chain: Int, positions: [Int]) -> Bool {
  every i in 1..positions.size {
    chains.get(chain) is some(nodes)
      and nodes.get(positions[i - 1]) is some(before)
      and nodes.get(positions[i]) is some(after)
      and leads(chains, ranks, chain, before, after)
  }
}

pub proof fn joined_chain_is_fair(chains: [Chain], ranks: [Int], chain: Int, positions: [Int]) {
  require is_ranked(chains, ranks), ranks.size <= 1 << 48, 0 <= chain < chains.size
  require is_joined(chains, ranks, chain, positions)
  require every position in positions { 0 <= position < chains[chain].size }
  require every position in 0..chains[chain].size { positions.has(position) }
  claim is_fair_to(chains, ranks, chain)
  claim every a in chains[chain] {
    every b in chains[chain] {
      if is_forward(ranks, a, b) { leads(chains, ranks, chain, a, b) }
    }
  }

  spec nodes = chains[chain]
  prove every j in 0..positions.size {
    every i in 0..j {
      leads(chains, ranks, chain, nodes[positions[i]], nodes[positions[j]])
    }
  } by {
    joined_nodes_lead(chains, ranks, chain, positions, i, j)
  }
}

proof fn joined_nodes_lead(
  chains: [Chain],
  ranks: [Int],
  chain: Int,
  positions: [Int],
  i: Int,
  j: Int,
) {
  require is_ranked(chains, ranks), ranks.size <= 1 << 48, 0 <= chain < chains.size
  require is_joined(chains, ranks, chain, positions), 0 <= i < j < positions.size
  require every position in positions { 0 <= position < chains[chain].size }
  claim leads(chains, ranks, chain, chains[chain][positions[i]], chains[chain][positions[j]])
  decreases j

  spec nodes = chains[chain]
  if i < j - 1 {
    joined_nodes_lead(chains, ranks, chain, positions, i, j - 1)
    ways_join(
      chains,
      ranks,
      chain,
      nodes[positions[i]],
      nodes[positions[j - 1]],
      nodes[positions[j]],
    )
  }
}
