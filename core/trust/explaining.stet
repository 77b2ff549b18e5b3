// Finds the accepted precedences that a loss by trust would have closed a circle with.

import ../chains { Chain, Node, Span, Step, places_by_node, positions_by_rank, positions_of }

// A chain's nodes, read as the order has them, up to where the chain disagrees. Each pair of them
// is an accepted precedence. The order only departs from a chain where earlier chains force it to,
// so the stretches lead everywhere that accepted precedences do. `positions` says where the chain
// has each node.
type Stretch { chain: Size, nodes: List<Node>, positions: List<Size> }

// Returns accepted steps from the overruled step's `after` back to its `before`. They come from its
// own chain and earlier ones.
pub fn way_back(overruled: Step, chains: [Chain], ranks: [Int]) -> List<Span> {
  (start, goal) = (overruled.after, overruled.before)

  // A flat disagreement is the commonest reason, and the clearest.
  for chain, nodes in chains[..overruled.chain] {
    if positions_of(nodes, start, goal) is some((first, last)) {
      return [Span { chain, start: first, end: last }]
    }
  }

  var stretches = List<Stretch>()
  for chain in 0..=overruled.chain { stretches.append(stretches_of(chain, chains[chain], ranks)) }

  arrivals = search(stretches, start, ranks.size)
  var spans = List<Span>(), node = goal
  while node != start {
    span = arrivals[node] else panic("an overruled precedence closes a circle")
    if edit spans.last() is some(later) and later.chain == span.chain {
      later.start = span.start
    } else {
      spans.push(span)
    }

    node = chains[span.chain][span.start]
  }

  spans.reversed()
}

fn stretches_of(chain: Size, nodes: [Node], ranks: [Int]) -> List<Stretch> {
  sources = positions_by_rank(nodes, ranks)
  var stretches = List<Stretch>(), start = 0
  for end in 1..=nodes.size {
    if end < nodes.size and sources[end - 1] < sources[end] { continue }
    positions = sources[start..end]
    stretches.push(Stretch { chain, nodes: positions.map(position => nodes[position]), positions })
    start = end
  }

  stretches
}

// Searches breadth first, where one step can go any distance along a stretch. Returns the span that
// first reached each node.
fn search(stretches: [Stretch], start: Node, node_count: Size) -> List<Span?> {
  places = places_by_node(stretches.map(stretch => stretch.nodes), node_count)

  // Each stretch has been reached from this position on.
  var reached_from = stretches.map(stretch => stretch.nodes.size)
  var arrivals: List<Span?> = List.filled(node_count, none), queue = Deque<Node>()

  queue.push_back(start)
  while queue.pop_front() is some(before) {
    for place in places[before] {
      stretch = stretches[place.chain]
      if reached_from[place.chain] <= place.position { continue }
      for at in place.position + 1..reached_from[place.chain] {
        after = stretch.nodes[at]
        if arrivals[after] is not none { continue }
        arrivals[after] = Span {
          chain: stretch.chain,
          start: stretch.positions[place.position],
          end: stretch.positions[at],
        }

        queue.push_back(after)
      }

      reached_from[place.chain] = place.position
    }
  }

  arrivals
}
