// Finds the precedences that an order breaks.

import ../chains { Chain, Node, Step }
import ../specs/ways { is_broken, is_ranked }

// Yields each pair of a chain's nodes that the order has the other way around. It runs an insertion
// sort on each chain, one swap at a time, so it spends no time on the pairs that were kept.
pub type BrokenSteps {
  pub readonly chains: [Chain],
  pub readonly ranks: [Int],
  chain: Size,
  // The start of the current chain. It's sorted by rank, apart from the node at `moving`.
  seen: List<Node>,
  moving: Size,
}
  claim if is_ranked(@chains, @ranks) {
    is_sorting(@chains.get(@chain) else [], @ranks, @seen, @moving)
  }

// Says that `seen` is the start of `nodes`, partway through the insertion of its last one.
spec fn is_sorting(nodes: [Node], ranks: [Int], seen: [Node], moving: Int) -> Bool {
  seen.size <= nodes.size
    and (if seen.is_empty() {
      moving == 0
    } else {
      0 <= moving < seen.size and seen[moving] == nodes[seen.size - 1]
    })
    and (every node in seen {
      0 <= node < ranks.size and nodes.find(node) is some(at) and at < seen.size
    })
    and (every at in 0..seen.size { seen.has(nodes[at]) })
    and (every j in 0..seen.size {
      every i in 0..j {
        seen[i] != seen[j] and (j == moving or ranks[seen[i]] <= ranks[seen[j]])
      }
    })
}

// Says that the step is broken, and hasn't been yielded yet.
pub spec fn BrokenSteps.is_pending(self, step: Step) -> Bool {
  if not is_broken(@chains, @ranks, step) or step.chain < @chain { return false }
  step.chain > @chain
    or not @seen.has(step.after)
    or (@seen.get(@moving) == step.after and any i in 0..@moving { @seen.get(i) == step.before })
}

// `ranks` has each node's position in the order.
pub fn BrokenSteps.new(chains: [Chain], ranks: [Int]) -> BrokenSteps {
  claim result.chains == chains and result.ranks == ranks
  claim every step: Step { result.is_pending(step) == is_broken(chains, ranks, step) }

  BrokenSteps { chains, ranks, chain: 0, seen: [], moving: 0 }
}

pub fn BrokenSteps.next(edit self) -> Step? {
  claim @chains == old @chains and @ranks == old @ranks
  claim if is_ranked(@chains, @ranks) {
    if result is some(step) {
      (old self).is_pending(step)
    } else {
      every step: Step { not (old self).is_pending(step) }
    }
  }

  claim if is_ranked(@chains, @ranks) {
    every step: Step {
      @is_pending(step) == ((old self).is_pending(step) and result != step)
    }
  }

  while @moving == 0 or @ranks[@seen[@moving - 1]] < @ranks[@seen[@moving]] {
    invariant if is_ranked(@chains, @ranks) {
      is_sorting(@chains.get(@chain) else [], @ranks, @seen, @moving)
        and every step: Step { @is_pending(step) == (old self).is_pending(step) }
    }

    nodes = try @chains.get(@chain)
    if nodes.get(@seen.size) is some(node) {
      @moving = @seen.size
      @seen.push(node)
    } else {
      @chain += 1
      @moving = 0
      @seen.clear()
    }
  }

  broken = Step { chain: @chain, before: @seen[@moving - 1], after: @seen[@moving] }
  @seen.swap(@moving - 1, @moving)
  @moving -= 1
  broken
}
