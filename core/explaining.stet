// Finds the accepted precedences that an overruled one would have closed a circle with.

import ./chains { Chain, Node, Step, places_by_node }

// Some nodes that are side by side in an amended chain, and in the same order in the original. Each
// pair of them is an accepted precedence. An amended chain only departs from its original where
// earlier chains force it to, so the stretches lead everywhere that the amended chains do.
type Stretch { chain: Size, nodes: [Node] }

// Returns accepted steps from the overruled step's `after` back to its `before`. They come from its
// own chain and earlier ones.
pub fn way_back(
  overruled: Step,
  originals: [Chain],
  amended: [Chain],
  node_count: Size,
) -> List<Step> {
  (start, goal) = (overruled.after, overruled.before)

  // A flat disagreement is the commonest reason, and the clearest.
  if originals[..overruled.chain].find_where(chain => has_before(chain, start, goal))
      is some(chain) {
    return [Step { chain, before: start, after: goal }]
  }

  var stretches = List<Stretch>()
  for chain in 0..=overruled.chain {
    stretches.append(stretches_of(chain, originals[chain], amended[chain]))
  }

  arrivals = search(stretches, start, node_count)
  var steps = List<Step>(), node = goal
  while node != start {
    step = arrivals[node] else panic("an overruled precedence closes a circle")
    if edit steps.last() is some(later) and later.chain == step.chain {
      later.before = step.before
    } else {
      steps.push(step)
    }

    node = step.before
  }

  steps.reversed()
}

pub fn has_before(chain: [Node], before: Node, after: Node) -> Bool {
  chain.find(before) is some(position) and chain[position + 1..].has(after)
}

fn stretches_of(chain: Size, original: [Node], amended: [Node]) -> List<Stretch> {
  from amended

  var positions = Map<Node, Int>()
  for position, node in original { positions[node] = position }
  sources = amended.map(node => positions.get(node) else panic("amending keeps a chain's nodes"))

  var stretches = List<Stretch>(), start = 0
  for end in 1..=amended.size {
    if end < amended.size and sources[end - 1] < sources[end] { continue }
    stretches.push(Stretch { chain, nodes: amended[start..end] })
    start = end
  }

  stretches
}

// Searches breadth first, where one step can go any distance along a stretch. Returns the step that
// first reached each node.
fn search(stretches: [Stretch], start: Node, node_count: Size) -> List<Step?> {
  places = places_by_node(stretches.map(stretch => copy stretch.nodes), node_count)

  // Each stretch has been reached from this position on.
  var reached_from = stretches.map(stretch => stretch.nodes.size)
  var arrivals: List<Step?> = List.filled(node_count, none), queue = Deque<Node>()

  queue.push_back(start)
  while queue.pop_front() is some(before) {
    for place in places[before] {
      stretch = stretches[place.chain]
      if reached_from[place.chain] <= place.position { continue }
      for after in stretch.nodes[place.position + 1..reached_from[place.chain]] {
        if arrivals[after] is not none { continue }
        arrivals[after] = Step { chain: stretch.chain, before, after }
        queue.push_back(after)
      }

      reached_from[place.chain] = place.position
    }
  }

  arrivals
}
