// Orders the nodes so that one that's in a single chain stays beside its neighbors there.
//
// The nodes that chains share are *anchors*, and are sorted first. The rest form *runs* between one
// anchor and the next. A run could go anywhere between those two, but it only touches a neighbor in
// one of two *seats*: directly after the first anchor, or directly before the second.

import ./chains { Chain, Node, find_shared }
import ./seating { Seat }
import ./sorting { Circle }

// It has at least one seat, and prefers the first.
type Run { nodes: [Node], seats: List<Seat> }

fn seat_before(anchor: Node) -> Seat { 2 * anchor }
fn seat_after(anchor: Node) -> Seat { 2 * anchor + 1 }

// Returns every node, in an order that respects every chain. `originals` are the same chains as the
// caller gave them, before any were amended, and say which nodes are really neighbors.
pub fn arrange(chains: [Chain], originals: [Chain], node_count: Size) -> List<Node> fails Circle {
  is_anchor = find_anchors(chains, node_count)
  anchors = sorting.sort(chains.map(chain => chain.filter(node => is_anchor[node])), node_count)

  var runs = List<Run>()
  for i, chain in chains { runs.append(runs_of(chain, originals[i], is_anchor)) }

  // A lone node has no neighbor unless it gets a seat, but those in a longer run have each other.
  runs.sort_by(run => run.nodes.size > 1)
  queues = seating.assign(runs.map(run => run.seats), 2 * node_count)

  var order = List<Node>()
  for anchor in anchors {
    for run in reverse queues[seat_before(anchor)] { order.extend(runs[run].nodes) }
    order.push(anchor)
    for run in queues[seat_after(anchor)] { order.extend(runs[run].nodes) }
  }

  order
}

// A chain that shares nothing is anchored by its first node.
fn find_anchors(chains: [Chain], node_count: Size) -> List<Bool> {
  var is_anchor = find_shared(chains, node_count)
  for chain in chains {
    first = chain.first() else continue
    if not chain.any(node => is_anchor[node]) { is_anchor[first] = true }
  }

  is_anchor
}

fn runs_of(chain: [Node], original: [Node], is_anchor: [Bool]) -> List<Run> {
  from chain

  var neighbors = Set<(Node, Node)>()
  for i in 1..original.size {
    (left, right) = (original[i - 1], original[i])
    if is_anchor[left] != is_anchor[right] { neighbors.add((left, right)) }
  }

  var runs = List<Run>(), start = 0
  for end in 0..=chain.size {
    if end < chain.size and not is_anchor[chain[end]] { continue }
    if start < end {
      runs.push(Run { nodes: chain[start..end], seats: seats_for(chain, start, end, neighbors) })
    }

    start = end + 1
  }

  runs
}

// Returns the seats where chain[start..end] touches a real neighbor. If it has been parted from
// both of those, it makes do with the anchors that are now around it.
fn seats_for(chain: [Node], start: Int, end: Int, neighbors: Set<(Node, Node)>) -> List<Seat> {
  var seats = List<Seat>(), natural = List<Seat>()
  if chain.get(start - 1) is some(anchor) {
    seats.push(seat_after(anchor))
    if neighbors.has((anchor, chain[start])) { natural.push(seat_after(anchor)) }
  }

  if chain.get(end) is some(anchor) {
    seats.push(seat_before(anchor))
    if neighbors.has((chain[end - 1], anchor)) { natural.push(seat_before(anchor)) }
  }

  if natural.is_empty() { seats } else { natural }
}
