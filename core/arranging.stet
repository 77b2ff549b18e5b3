// Orders the nodes so that one that's in a single chain stays beside its neighbors there.
//
// The nodes that chains share are *anchors*, and are sorted first. The rest form *runs* between one
// anchor and the next. A run could go anywhere between those two, but it only touches a neighbor in
// one of two *seats*: directly after the first anchor, or directly before the second.

import ./chains { Chain, Node, find_shared }
import ./seating { Seat }
import ./sorting { Circle }

// It has at least one seat, and prefers the first.
type Run { nodes: [Node], seats: List<Seat>, need: Need }

// What a run gains from a seat, with the greatest need first. A lone node has no neighbor unless it
// gets one, but those in a row have each other. A run that was parted from both of its neighbors
// gains nothing.
type Need = lone | row | parted

fn seat_before(anchor: Node) -> Seat { 2 * anchor }
fn seat_after(anchor: Node) -> Seat { 2 * anchor + 1 }

// Returns every node, in an order that respects every chain. `originals` are the same chains as the
// caller gave them, before any were amended, and say which nodes are really neighbors.
pub fn arrange(chains: [Chain], originals: [Chain], node_count: Size) -> List<Node> fails Circle {
  is_anchor = find_anchors(chains, node_count)
  anchors = sorting.sort(chains.map(chain => chain.filter(node => is_anchor[node])), node_count)

  rows = find_rows(originals, is_anchor)
  var runs = List<Run>()
  for i, chain in chains { runs.append(runs_of(chain, originals[i], is_anchor, rows)) }

  runs.sort_by(run => Int(run.need))
  queues = seating.assign(runs.map(run => run.seats), 2 * node_count)

  var order = List<Node>()
  for anchor in anchors {
    for run in reverse queues[seat_before(anchor)] { order.extend(runs[run].nodes) }
    order.push(anchor)
    for run in queues[seat_after(anchor)] { order.extend(runs[run].nodes) }
  }

  order
}

// A chain that shares nothing is anchored by its first node.
fn find_anchors(chains: [Chain], node_count: Size) -> List<Bool> {
  var is_anchor = find_shared(chains, node_count)
  for chain in chains {
    first = chain.first() else continue
    if not chain.any(node => is_anchor[node]) { is_anchor[first] = true }
  }

  is_anchor
}

// A *row* is a run as the caller gave it. Returns the first node of each node's row.
fn find_rows(originals: [Chain], is_anchor: [Bool]) -> List<Node> {
  var rows = List.filled_by(is_anchor.size, node => node)
  for chain in originals {
    for i in 1..chain.size {
      if not is_anchor[chain[i - 1]] and not is_anchor[chain[i]] {
        rows[chain[i]] = rows[chain[i - 1]]
      }
    }
  }

  rows
}

fn runs_of(chain: [Node], original: [Node], is_anchor: [Bool], rows: [Node]) -> List<Run> {
  from chain

  var neighbors = Set<(Node, Node)>()
  for i in 1..original.size {
    (left, right) = (original[i - 1], original[i])
    if is_anchor[left] != is_anchor[right] { neighbors.add((left, right)) }
  }

  var runs = List<Run>(), start = 0
  for end in 0..=chain.size {
    if end < chain.size and not is_anchor[chain[end]] { continue }
    if start < end {
      runs.append(
        runs_between(chain.get(start - 1), chain[start..end], chain.get(end), neighbors, rows)
      )
    }

    start = end + 1
  }

  runs
}

// Offers the nodes between two anchors the seats where they touch a real neighbor. If they've been
// parted from both of those, they make do with the anchors that are now around them.
fn runs_between(
  left: Node?,
  nodes: [Node],
  right: Node?,
  neighbors: Set<(Node, Node)>,
  rows: [Node],
) -> List<Run> {
  from nodes

  // Where an anchor has moved away, the rows on both sides of it have come together.
  (first, last) = (nodes[0], nodes[nodes.size - 1])
  first_size = nodes.count(node => rows[node] == rows[first])
  last_size = nodes.count(node => rows[node] == rows[last])

  var seats = List<Seat>(), natural = List<Seat>(), needs = List<Need>()
  if left is some(anchor) {
    seats.push(seat_after(anchor))
    if neighbors.has((anchor, first)) {
      natural.push(seat_after(anchor))
      needs.push(if first_size == 1 { :lone } else { :row })
    }
  }

  if right is some(anchor) {
    seats.push(seat_before(anchor))
    if neighbors.has((last, anchor)) {
      natural.push(seat_before(anchor))
      needs.push(if last_size == 1 { :lone } else { :row })
    }
  }

  if natural.is_empty() { return [Run { nodes, seats, need: :parted }] }
  if natural.size == 1 or first_size == nodes.size {
    return [Run { nodes, seats: natural, need: needs[0] }]
  }

  // The first row and the last each have a neighbor of their own.
  [
    Run { nodes: nodes[..first_size], seats: [natural[0]], need: needs[0] },
    Run { nodes: nodes[first_size..], seats: [natural[1]], need: needs[1] },
  ]
}
