// The terms that the algorithms share. They work on numbers, and never see the caller's items.

import graph
import ./specs/rules { puts_before }
import ./specs/ways { are_chains }

// Stands for one distinct key. Nodes are numbered from 0. One that's in several chains is *shared*,
// and one that's in only one is a *stray*.
pub type Node = Int

// One list's nodes in order, with none repeated.
pub type Chain = List<Node>

pub data Place { chain: Size, position: Size }

// Says that a chain has one node somewhere before another.
pub data Step { chain: Size, before: Node, after: Node }

// A step, given by its two positions in the chain, so that it can be checked without a search.
pub data Span { chain: Size, start: Size, end: Size }

// Returns the places where each node appears, in the order of the chains.
pub fn places_by_node(chains: [Chain], node_count: Size) -> List<List<Place>> {
  claim result.size == node_count
  claim if are_chains(chains, node_count) {
    every node, own in result { are_places(own, node, chains, chains.size) }
  }

  var places = List.filled(node_count, List<Place>())
  for chain, nodes in chains {
    invariant if are_chains(chains, node_count) {
      every node, own in places { are_places(own, node, chains, chain) }
    }

    for position, node in nodes {
      invariant if are_chains(chains, node_count) {
        every other, own in places {
          are_places(
            own,
            other,
            chains,
            if nodes.find(other) is some(at) and at >= position { chain } else { chain + 1 },
          )
        }
      }

      places[node].push(Place { chain, position })
    }
  }

  places
}

// Says that these are the node's places in the first `count` chains, in the order of the chains.
pub spec fn are_places(places: [Place], node: Node, chains: [Chain], count: Int) -> Bool {
  count <= chains.size
    and (every place in places {
      place.chain < count and chains[place.chain].find(node) == place.position
    })
    and (every chain in 0..count {
      if chains[chain].has(node) {
        any place in places { place.chain == chain }
      }
    })
    and places.strictly_sorted((a, b) => a.chain < b.chain)
}

// Says for each node whether it's shared.
pub fn find_shared(chains: [Chain], node_count: Size) -> List<Bool> {
  var counts = List.filled(node_count, 0)
  for chain in chains {
    for node in chain { counts[node] += 1 }
  }

  counts.map(count => count > 1)
}

// Empties each chain that's the same as an earlier one, so that the others keep their numbers.
pub fn without_repeats(chains: [Chain]) -> List<Chain> {
  claim result.size == chains.size
  claim every at, chain in result {
    chain == chains[at] or (chain.is_empty() and chains[..at].has(chains[at]))
  }

  var seen = Set<Chain>(), firsts = List<Chain>()
  for at, chain in chains {
    invariant firsts.size == at
    invariant every known in seen { chains[..at].has(known) }

    firsts.push(if seen.add(chain) { chain } else { [] })
  }

  firsts
}

// Returns each number's position in a list that has all of 0..order.size.
pub fn ranks_in(order: [Int]) -> List<Int> {
  claim result.size == order.size
  claim every rank in result { 0 <= rank < order.size }
  claim every number in order { 0 <= number < order.size and order[result[number]] == number }

  var ranks = List.filled(order.size, 0)
  for rank, number in order { ranks[number] = rank }
  ranks
}

// Returns where the chain has the two nodes, if it has them in that order.
pub fn positions_of(chain: [Node], before: Node, after: Node) -> (Size, Size)? {
  claim (result is not none) == puts_before(chain, before, after)

  (start, end) = (try chain.find(before), try chain.find(after))
  if start < end { (start, end) } else { none }
}

// Returns the chain's positions, sorted by where the order has their nodes.
pub fn positions_by_rank(chain: [Node], ranks: [Int]) -> List<Size> {
  claim every position in result { position < chain.size }
  claim every position in 0..chain.size {
    any listed in result { listed == position }
  }

  var positions: List<Size> = List.filled_by(chain.size, position => position)
  positions.sort_by_int(position => ranks[chain[position]])
  positions
}

// Returns the number of each node's strongly connected component. A circle stays inside one
// component, and a chain never returns to a component that it has left.
pub fn components_of(chains: [Chain], node_count: Size) -> List<u32> {
  var edges = List<(Int, Int)>()
  for chain in chains {
    for i in 1..chain.size { edges.push((chain[i - 1], chain[i])) }
  }

  links = graph.Graph.from_edges(node_count, edges) else panic("the lists have over 2^30 items")
  links.strongly_connected_components().labels
}
