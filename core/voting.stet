// Settles contradictions by ranked pairs: from the strongest precedence down, each is accepted
// unless those before it imply the opposite.
//
// That's quadratic, so it's only done within a *tangle*, whose nodes circles lead among.

import ./amending { components_of }
import ./chains { Chain, Node }
import ./closure { Closure }
import ./polling { Poll, Strength }

// The nodes that one chain has in a tangle, in its own order.
type Part { chain: Size, nodes: List<Node> }

pub data Verdict {
  // Some order respects all of these.
  amended: List<Chain>,
  // The precedences in tangles that were accepted when nothing yet implied them.
  decisive: List<(Node, Node)>,
}

// The chains have only their anchors.
pub fn amend(chains: [Chain], poll: Poll, node_count: Size) -> Verdict {
  // They're numbered from the last to the first.
  components = components_of(chains, node_count).map(component => -Int(component))
  var tangles = Map<Int, List<Part>>()
  for chain, nodes in chains {
    sorted = nodes.sorted_by(node => components[node])
    for part in sorted.chunks_by(node => components[node]) {
      if part.size == 1 { continue }
      tangles.get_or_insert(components[part[0]], []).push(Part { chain, nodes: part })
    }
  }

  var depths = List.filled(node_count, 0), decisive = List<(Node, Node)>()
  for _, parts in tangles {
    var members = Map<Node, u32>()
    for part in parts {
      for node in part.nodes { _ = members.get_or_insert(node, u32(members.size)) }
    }

    var closure = Closure(members.size)
    nodes = members.keys()
    pairs = pairs_by_strength(parts, members, poll)
    for strength in reverse pairs.keys().sorted_by(strength => strength.weight()) {
      for (before, after) in pairs[strength] {
        if closure.decide(before, after) { decisive.push((nodes[before], nodes[after])) }
      }
    }

    for node, member in members { depths[node] = closure.depth(member) }
  }

  amended = chains.map(chain => chain.sorted_by(node => (components[node], depths[node])))
  Verdict { amended, decisive }
}

// Returns each precedence in a tangle once, by the numbers that `members` gives its nodes.
//
// Equally strong ones have the same first voter, and are listed from the end of that chain. A tie
// mustn't go by the tangle, or by distances in it, since those depend on less trusted chains too.
fn pairs_by_strength(
  parts: [Part],
  members: Map<Node, u32>,
  poll: Poll,
) -> Map<Strength, List<(u32, u32)>> {
  var pairs = Map<Strength, List<(u32, u32)>>()
  for part in parts {
    numbers = part.nodes.map(node => members[node])
    for i, before in reverse part.nodes {
      for j in i + 1..part.nodes.size {
        if poll.first_voter(before, part.nodes[j]) != part.chain { continue }
        strength = poll.strength(before, part.nodes[j]) else panic("the chain states it")
        pairs.get_or_insert(strength, []).push((numbers[i], numbers[j]))
      }
    }
  }

  pairs
}
