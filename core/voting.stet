// Settles contradictions by ranked pairs: from the strongest precedence down, each is accepted
// unless those before it imply the opposite.
//
// That's quadratic, and seldom needed. A precedence is *beaten* if its exact opposite is stronger,
// and then it's never accepted. The others always are, unless they form circles among themselves.
// The nodes of such circles make up *tangles*, and only the pairs within those have to be ranked.

import ./amending { components_of }
import ./chains { Chain, Node }
import ./closure { Closure }
import ./polling { Poll, Strength }

// The nodes that one chain has in a tangle, in its own order.
type Part { chain: Size, nodes: List<Node> }

pub data Verdict {
  // Some order respects all of these.
  amended: List<Chain>,
  // The precedences in tangles that were accepted when nothing yet implied them.
  decisive: List<(Node, Node)>,
}

// The chains have only their anchors.
pub fn amend(chains: [Chain], poll: Poll, node_count: Size) -> Verdict {
  components = unbeaten_components(chains, poll, node_count)
  var tangles = Map<Int, List<Part>>()
  for chain, nodes in chains {
    sorted = nodes.sorted_by(node => components[node])
    for part in sorted.chunks_by(node => components[node]) {
      if part.size == 1 { continue }
      tangles.get_or_insert(components[part[0]], []).push(Part { chain, nodes: part })
    }
  }

  var depths = List.filled(node_count, 0), decisive = List<(Node, Node)>()
  for _, parts in tangles {
    var members = Map<Node, u32>()
    for part in parts {
      for node in part.nodes { _ = members.get_or_insert(node, u32(members.size)) }
    }

    var closure = Closure(members.size)
    nodes = members.keys()
    pairs = pairs_by_strength(parts, members, poll)
    for strength in reverse pairs.keys().sorted_by(strength => strength.weight()) {
      for (before, after) in pairs[strength] {
        if closure.decide(before, after) { decisive.push((nodes[before], nodes[after])) }
      }
    }

    for node, member in members { depths[node] = closure.depth(member) }
  }

  amended = chains.map(chain => chain.sorted_by(node => (components[node], depths[node])))
  Verdict { amended, decisive }
}

// Gives the nodes of a tangle the same number. Other unbeaten precedences lead to a higher one.
//
// It runs an insertion sort on each chain, which only swaps beaten pairs. Afterward, nodes that are
// side by side are unbeaten, and every unbeaten pair is still in order. Another sort wouldn't do,
// since a can beat b and b beat c without a beating c.
fn unbeaten_components(chains: [Chain], poll: Poll, node_count: Size) -> List<Int> {
  components = components_of(chains, node_count)
  var sizes = List.filled(node_count, 0), sorted = copy chains
  for component in components { sizes[component] += 1 }
  for edit nodes in sorted {
    for last in 1..nodes.size {
      // Each chain counts the votes again. So with many chains and few nodes, it's quicker to leave
      // the whole component as one tangle, which gives the same answer.
      if sizes[components[nodes[last]]] < chains.size { continue }
      for at in reverse 0..last {
        (before, after) = (nodes[at], nodes[at + 1])
        if components[before] != components[after] or not is_beaten(before, after, poll) { break }
        nodes.swap(at, at + 1)
      }
    }
  }

  components_of(sorted, node_count).map(component => -Int(component))
}

fn is_beaten(before: Node, after: Node, poll: Poll) -> Bool {
  opposite = poll.strength(after, before) else return false
  opposite.is_at_least(poll.strength(before, after) else panic("the chain states it"))
}

// Returns each precedence in a tangle once, by the numbers that `members` gives its nodes.
//
// Equally strong ones have the same first voter, and are listed from the end of that chain. A tie
// mustn't go by the tangle, or by distances in it, since those depend on less trusted chains too.
fn pairs_by_strength(
  parts: [Part],
  members: Map<Node, u32>,
  poll: Poll,
) -> Map<Strength, List<(u32, u32)>> {
  var pairs = Map<Strength, List<(u32, u32)>>()
  for part in parts {
    numbers = part.nodes.map(node => members[node])
    for i, before in reverse part.nodes {
      for j in i + 1..part.nodes.size {
        if poll.first_voter(before, part.nodes[j]) != part.chain { continue }
        strength = poll.strength(before, part.nodes[j]) else panic("the chain states it")
        pairs.get_or_insert(strength, []).push((numbers[i], numbers[j]))
      }
    }
  }

  pairs
}
