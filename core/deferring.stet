// Sends named nodes to the back of a finished order, as far as the chains allow.
//
// The *wanted* order has the other nodes as they were, and then the named ones. It's used unless it
// would break a rule on overruling or on neighbors.

import ./chains { Chain, Node, find_shared, positions_by_rank, ranks_in }

type Deferral {
  chains: [Chain],
  is_shared: List<Bool>,
  named: List<Node>,
  // Each node's index in `named`.
  turns: List<Int?>,
}

// The neighbors from a node's chains that an order has directly beside it.
type Neighbors { previous: Node? = none, next: Node? = none }

// Each unnamed node either keeps its place in `staying`, or is the companion of the node after it.
type Unnamed { staying: List<Node>, companions: List<Node?> }

// `named` may repeat a node, and only the first time counts.
pub fn send_back(take order: List<Node>, named: [Node], chains: [Chain]) -> List<Node> {
  claim if named.is_empty() { result == old order }

  if named.is_empty() { return order }
  deferral = Deferral(chains, Set.of(named).keys(), order.size)
  wanted = order.filter(node => not deferral.is_named(node)) + deferral.named
  if deferral.allows(ranks_in(order), ranks_in(wanted)) {
    wanted
  } else {
    deferral.as_far_as_allowed(order)
  }
}

fn Deferral.new(chains: [Chain], take named: List<Node>, node_count: Size) -> Deferral {
  var turns: List<Int?> = List.filled(node_count, none)
  for turn, node in named { turns[node] = turn }
  Deferral { chains, is_shared: find_shared(chains, node_count), named, turns }
}

fn Deferral.is_named(self, node: Node) -> Bool { @turns[node] is not none }

// Says whether the node has a right to stay beside this neighbor, unless it has its other one.
fn Deferral.is_tied(self, node: Node, neighbor: Node?) -> Bool {
  other = neighbor else return false
  not @is_shared[node] and not @is_named(node) and (@is_shared[other] or not @is_named(other))
}

fn Deferral.neighbors_in(self, ranks: [Int]) -> List<Neighbors> {
  var neighbors = List.filled(ranks.size, Neighbors {})
  for chain in @chains {
    for i in 1..chain.size {
      (before, after) = (chain[i - 1], chain[i])
      if ranks[before] + 1 != ranks[after] { continue }
      neighbors[before].next = after
      neighbors[after].previous = before
    }
  }

  neighbors
}

fn Deferral.allows(self, ranks: [Int], wanted_ranks: [Int]) -> Bool {
  if not @chains.all(chain => @stays_fair(chain, ranks, wanted_ranks)) { return false }

  kept = @neighbors_in(wanted_ranks)
  for node, had in @neighbors_in(ranks) {
    is_tied = @is_tied(node, had.previous) or @is_tied(node, had.next)
    if is_tied and kept[node] is Neighbors { previous: none, next: none } { return false }
  }

  true
}

// The chain's shared nodes have to keep the order that was settled. Any other node may change sides
// in a contradiction, so long as the chain agrees with it about those that end up on either side.
fn Deferral.stays_fair(self, chain: [Node], ranks: [Int], wanted_ranks: [Int]) -> Bool {
  positions = positions_by_rank(chain, wanted_ranks)
  for i in 1..positions.size {
    (before, after) = (positions[i - 1], positions[i])
    if before > after and not (@is_shared[chain[before]] and @is_shared[chain[after]]) {
      return false
    }
  }

  shared = positions.map(position => chain[position]).filter(node => @is_shared[node])
  shared.map(node => ranks[node]).is_sorted()
}

// Keeps each chain's nodes as the order has them, so the same precedences are accepted. It fills
// the places from the back, each with the last named node that could go there, if there is one.
fn Deferral.as_far_as_allowed(self, order: [Node]) -> List<Node> {
  ranks = ranks_in(order)

  // A named node waits for the next node of each of its chains. These refer to it by its turn.
  var waits = List.filled(@named.size, 0), waiters = List.filled(order.size, List<Int>())

  // For a node that's in one chain, its previous neighbor, if nothing from that chain parts them.
  var leaders: List<Node?> = List.filled(order.size, none)
  for chain in @chains {
    positions = positions_by_rank(chain, ranks)
    for i in 1..positions.size {
      (before, after) = (chain[positions[i - 1]], chain[positions[i]])
      if positions[i - 1] + 1 == positions[i] and not @is_shared[after] { leaders[after] = before }
      turn = @turns[before] else continue
      waits[turn] += 1
      waiters[after].push(turn)
    }
  }

  var ready = Heap<Int>()
  for turn, count in waits {
    if count == 0 { ready.push(turn, (a, b) => a > b) }
  }

  var unnamed = @sort_out(order, @neighbors_in(ranks), leaders, waiters)
  var placed = List<Node>(), companion: Node? = none
  loop {
    node = companion
      else ready.pop((a, b) => a > b).map(turn => @named[turn])
      else unnamed.staying.pop()
      else return placed.reversed()

    placed.push(node)
    companion = unnamed.companions[node]
    for turn in waiters[node] {
      waits[turn] -= 1
      if waits[turn] == 0 { ready.push(turn, (a, b) => a > b) }
    }
  }
}

// A node that can only be beside its next neighbor is that one's companion, and goes wherever it
// does. One that will be beside its previous neighbor needs no help, since no other waits for it.
fn Deferral.sort_out(
  self,
  order: [Node],
  neighbors: [Neighbors],
  leaders: [Node?],
  waiters: [List<Int>],
) -> Unnamed {
  var companions: List<Node?> = List.filled(order.size, none), staying = List<Node>()

  // Says which nodes can't pass all those that are staying so far.
  var is_held = List.filled(order.size, false), holders = List<Node>()
  for node in order {
    if @is_named(node) { continue }

    // Either all that's between the two is leaving, or the leader can come this far.
    will_follow =
      leaders[node] is some(leader) and (staying.last() == leader or not is_held[leader])
    if neighbors[node].next is some(next) and @is_tied(node, next) and not will_follow {
      companions[next] = node
      continue
    }

    staying.push(node)
    holders.push(node)
    while holders.pop() is some(holder) {
      if is_held[holder] { continue }
      is_held[holder] = true
      for turn in waiters[holder] { holders.push(@named[turn]) }
      if companions[holder] is some(companion) { holders.push(companion) }
    }
  }

  Unnamed { staying, companions }
}
