// Finds the precedences that an order breaks.

import ./chains { Chain, Node, Step }

// Yields each pair of a chain's nodes that the order has the other way around. It runs an insertion
// sort on each chain, one swap at a time, so it spends no time on the pairs that were kept.
pub type BrokenSteps {
  chains: [Chain],
  ranks: [Int],
  chain: Size,
  // The start of the current chain. It's sorted by rank, apart from the node at `moving`.
  seen: List<Node>,
  moving: Size,
}

// `ranks` has each node's position in the order.
pub fn BrokenSteps.new(chains: [Chain], ranks: [Int]) -> BrokenSteps {
  BrokenSteps { chains, ranks, chain: 0, seen: [], moving: 0 }
}

pub fn BrokenSteps.next(edit self) -> Step? {
  while @moving == 0 or @ranks[@seen[@moving - 1]] < @ranks[@seen[@moving]] {
    nodes = try @chains.get(@chain)
    if nodes.get(@seen.size) is some(node) {
      @moving = @seen.size
      @seen.push(node)
    } else {
      @chain += 1
      @moving = 0
      @seen.clear()
    }
  }

  step = Step { chain: @chain, before: @seen[@moving - 1], after: @seen[@moving] }
  @seen.swap(@moving - 1, @moving)
  @moving -= 1
  step
}
