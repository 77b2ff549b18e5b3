// Sends named nodes to the back of a finished order, as far as the chains allow.
//
// The *wanted* order has the unnamed nodes as they were, and then the named ones. It's used unless
// it would break the rule on overruling, or leave a stray without a neighbor.
//
// If it would, then each chain's nodes are kept as the finished order has them, so that the same
// precedences are accepted. The order is built again from the back, with three kinds of node:
// - A named node takes the first place that it can, once the nodes that hold it have theirs.
// - A *companion* is an unnamed stray that would otherwise lose its only neighbor, the next one. It
//   goes directly before that one, wherever that is.
// - The others are *staying*. They keep their order, and take the places that are left.

import ../chains { Chain, Node, find_shared, positions_by_rank, ranks_in }
import ./holding { Holds, Turn }

type Deferral {
  chains: [Chain],
  // The finished order, and each node's position in it.
  order: [Node],
  ranks: List<Int>,
  is_shared: List<Bool>,
  neighbors: List<Neighbors>,
  named: List<Node>,
  turns: List<Turn?>,
}

// The nodes on either side of a stray in its chain. These are left empty for a shared node.
type Neighbors { previous: Node? = none, next: Node? = none }

// `named` may repeat a node, and only the first time counts.
pub fn send_back(take order: List<Node>, named: [Node], chains: [Chain]) -> List<Node> {
  claim if named.is_empty() { result == old order }

  if named.is_empty() { return order }
  deferral = Deferral(chains, order, Set.of(named).keys())
  wanted = order.filter(node => not deferral.is_named(node)) + deferral.named
  if deferral.allows(ranks_in(wanted)) { wanted } else { deferral.as_far_as_allowed() }
}

fn Deferral.new(chains: [Chain], order: [Node], take named: List<Node>) -> Deferral {
  var turns: List<Turn?> = List.filled(order.size, none)
  for turn, node in named { turns[node] = turn }

  is_shared = find_shared(chains, order.size)
  var neighbors = List.filled(order.size, Neighbors {})
  for chain in chains {
    for i, node in chain {
      if is_shared[node] { continue }
      neighbors[node] = Neighbors { previous: chain.get(i - 1), next: chain.get(i + 1) }
    }
  }

  Deferral { chains, order, ranks: ranks_in(order), is_shared, neighbors, named, turns }
}

fn Deferral.is_named(self, node: Node) -> Bool { @turns[node] is not none }

// Returns those of a stray's neighbors that an order has directly beside it.
inline fn Deferral.neighbors_beside(self, stray: Node, ranks: [Int]) -> Neighbors {
  Neighbors { previous, next } = @neighbors[stray]
  Neighbors {
    previous: if previous is some(node) and ranks[node] + 1 == ranks[stray] { node } else { none },
    next: if next is some(node) and ranks[stray] + 1 == ranks[node] { node } else { none },
  }
}

// Says whether a stray that's beside this neighbor has a right to stay beside one of its two. It
// has none if it's named itself, or if the neighbor is a named stray.
fn Deferral.is_tied(self, stray: Node, neighbor: Node?) -> Bool {
  other = neighbor else return false
  not @is_named(stray) and (@is_shared[other] or not @is_named(other))
}

fn Deferral.allows(self, wanted_ranks: [Int]) -> Bool {
  @chains.all(chain => @stays_fair(chain, wanted_ranks))
    and not @order.any(node => @loses_neighbor(node, wanted_ranks))
}

// The chain's shared nodes have to keep the order that was settled. A stray may change sides in a
// contradiction, so long as the chain agrees with it about those that end up on either side.
fn Deferral.stays_fair(self, chain: [Node], wanted_ranks: [Int]) -> Bool {
  positions = positions_by_rank(chain, wanted_ranks)
  for i in 1..positions.size {
    (before, after) = (positions[i - 1], positions[i])
    if before > after and not (@is_shared[chain[before]] and @is_shared[chain[after]]) {
      return false
    }
  }

  shared = positions.map(position => chain[position]).filter(node => @is_shared[node])
  shared.map(node => @ranks[node]).is_sorted()
}

fn Deferral.loses_neighbor(self, node: Node, wanted_ranks: [Int]) -> Bool {
  kept = @neighbors_beside(node, wanted_ranks)
  if kept is not Neighbors { previous: none, next: none } { return false }

  had = @neighbors_beside(node, @ranks)
  @is_tied(node, had.previous) or @is_tied(node, had.next)
}

fn Deferral.as_far_as_allowed(self) -> List<Node> {
  var settled = copy @chains
  for edit chain in settled { chain.sort_by_int(node => @ranks[node]) }

  holds = Holds(settled, @named, @turns)
  fill_from_back(@sort_out_unnamed(settled, holds), holds)
}

// A stray that's tied to its next neighbor becomes that one's companion, unless it will end up
// beside its previous one anyway. `settled` has each chain's nodes as the order has them.
fn Deferral.sort_out_unnamed(self, settled: [Chain], holds: Holds) -> Unnamed {
  is_parted = @find_parted(settled)
  var unnamed = Unnamed(@order.size)
  for node in @order {
    if @is_named(node) { continue }
    will_have_previous = @neighbors[node].previous is some(previous)
      and not is_parted[node]
      and unnamed.can_come_last(previous)

    if @neighbors_beside(node, @ranks).next is some(next)
        and @is_tied(node, next)
        and not will_have_previous {
      unnamed.companions[next] = node
    } else {
      unnamed.add_staying(node, holds)
    }
  }

  unnamed
}

// Says for each stray whether a contradiction has rearranged its chain, so that it no longer
// follows its previous neighbor there.
fn Deferral.find_parted(self, settled: [Chain]) -> List<Bool> {
  var is_parted = List.filled(@order.size, false)
  for at, chain in settled {
    if chain == @chains[at] { continue }
    for i, node in chain {
      if not @is_shared[node] {
        is_parted[node] = chain.get(i - 1) != @neighbors[node].previous
      }
    }
  }

  is_parted
}

// The unnamed nodes that have been sorted out so far, from the front of the order.
type Unnamed {
  staying: List<Node>,
  // Each node's companion.
  companions: List<Node?>,
  // Says which nodes can't pass the last one that's staying.
  is_pinned: List<Bool>,
}

fn Unnamed.new(node_count: Size) -> Unnamed {
  Unnamed {
    staying: [],
    companions: List.filled(node_count, none),
    is_pinned: List.filled(node_count, false),
  }
}

// Says whether no other node that's staying has to come after this one.
fn Unnamed.can_come_last(self, node: Node) -> Bool {
  @staying.last() == node or not @is_pinned[node]
}

// A node that stays is pinned. So are those that a pinned node holds, and its companion.
fn Unnamed.add_staying(edit self, first: Node, holds: Holds) {
  @staying.push(first)
  var node = first, pending = List<Node>()
  loop {
    if not @is_pinned[node] {
      @is_pinned[node] = true
      for turn in holds.held_turns[node] { pending.push(holds.named[turn]) }
      if @companions[node] is some(companion) { pending.push(companion) }
    }

    node = pending.pop() else return
  }
}

// Gives each place to the companion of the node after it, or else to a named node that's free, or
// else to the last of those that are staying.
fn fill_from_back(take unnamed: Unnamed, take holds: Holds) -> List<Node> {
  var placed = List<Node>(), companion: Node? = none
  while (companion else holds.pop_free() else unnamed.staying.pop()) is some(node) {
    placed.push(node)
    holds.release(node)
    companion = unnamed.companions[node]
  }

  placed.reversed()
}
