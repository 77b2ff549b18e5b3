// Sends named nodes to the back of a finished order, as far as the chains allow.

import ./chains { Chain, Node, ranks_in }

// `named` may repeat a node, and only the first time counts.
pub fn send_back(take order: List<Node>, named: [Node], chains: [Chain]) -> List<Node> {
  if named.is_empty() { return order }
  as_far_as_allowed(order, Set.of(named).keys(), chains)
}

// Keeps each chain's nodes as the order has them, so the same precedences are accepted. It fills
// the places from the back, each with the last named node that could go there, if there is one.
fn as_far_as_allowed(order: [Node], named: [Node], chains: [Chain]) -> List<Node> {
  ranks = ranks_in(order)
  var turns: List<Int?> = List.filled(order.size, none)
  for turn, node in named { turns[node] = turn }

  // A named node waits for the next node of each of its chains. These refer to it by its turn.
  var waits = List.filled(named.size, 0), waiters = List.filled(order.size, List<Int>())
  for chain in chains {
    var nodes = copy chain
    nodes.sort_by_int(node => ranks[node])
    for i in 1..nodes.size {
      turn = turns[nodes[i - 1]] else continue
      waits[turn] += 1
      waiters[nodes[i]].push(turn)
    }
  }

  var ready = Heap<Int>()
  for turn, count in waits {
    if count == 0 { ready.push(turn, (a, b) => a > b) }
  }

  var others = order.filter(node => turns[node] is none), placed = List<Node>()
  loop {
    node = ready.pop((a, b) => a > b).map(turn => named[turn]) else others.pop() else break
    placed.push(node)
    for turn in waiters[node] {
      waits[turn] -= 1
      if waits[turn] == 0 { ready.push(turn, (a, b) => a > b) }
    }
  }

  placed.reversed()
}
