// Orders the nodes so that a stray stays beside its neighbors in its chain.
//
// The shared nodes are *anchors*, and are sorted first. The strays form *rows* between one anchor
// and the next. A row could go in many places, but it only touches a neighbor in one of
// two *seats*: directly after the first anchor, or directly before the second.

import ../chains { Chain, Node, find_shared }
import ./seating { Seat }
import ./shuffling { Shuffle }
import ./sorting { Circle }

// It has at least one seat, and prefers the first.
type Row { strays: [Node], seats: List<Seat> }

fn seat_before(anchor: Node) -> Seat { 2 * anchor }
fn seat_after(anchor: Node) -> Seat { 2 * anchor + 1 }

// Returns each chain's anchors. A chain that shares nothing is anchored by its first node.
pub fn anchors_of(chains: [Chain], node_count: Size) -> List<Chain> {
  is_shared = find_shared(chains, node_count)
  chains.map(chain => {
    shared = chain.filter(node => is_shared[node])
    if shared.is_empty() { copy chain.first_items(1) } else { shared }
  })
}

// Returns every node, in an order that respects `amended`. That has each chain's anchors, which may
// have been rearranged.
pub fn arrange(chains: [Chain], amended: [Chain], node_count: Size) -> List<Node> fails Circle {
  anchors = sorting.sort(amended, node_count)
  var is_anchor = List.filled(node_count, false)
  for anchor in anchors { is_anchor[anchor] = true }

  // A row that was parted from both of its neighbors has no use for a seat, and stands behind one.
  var rows = List<Row>(), parted = Map<Seat, List<Node>>()
  for i, chain in chains {
    original = chain.filter(node => is_anchor[node])
    shuffle = Shuffle(original, amended[i])
    for split, strays in chain.split_where(node => is_anchor[node]) {
      if strays.is_empty() { continue }
      seats = shuffle.spots_for(split).map(spot => match spot.neighbor {
        :previous => seat_after(original[split - 1])
        :next => seat_before(original[split])
      })

      if seats.is_empty() {
        parted.get_or_insert(seat_in(shuffle.any_gap_for(split), amended[i]), []).extend(strays)
      } else {
        rows.push(Row { strays, seats })
      }
    }
  }

  // A lone stray has no neighbor unless it gets a seat, but those in a row have each other.
  rows.sort_by(row => row.strays.size > 1)
  queues = seating.assign(rows.map(row => row.seats), 2 * node_count)

  var order = List<Node>()
  for anchor in anchors {
    if parted.get(seat_before(anchor)) is some(strays) { order.extend(strays) }
    for row in reverse queues[seat_before(anchor)] { order.extend(rows[row].strays) }
    order.push(anchor)
    for row in queues[seat_after(anchor)] { order.extend(rows[row].strays) }
    if parted.get(seat_after(anchor)) is some(strays) { order.extend(strays) }
  }

  order
}

fn seat_in(gap: Int, anchors: [Node]) -> Seat {
  if gap == 0 { seat_before(anchors[0]) } else { seat_after(anchors[gap - 1]) }
}
