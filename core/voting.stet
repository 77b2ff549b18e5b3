// Settles contradictions by ranked pairs: from the strongest precedence down, each is accepted
// unless those before it imply the opposite.
//
// That's quadratic, and seldom needed. A precedence is *beaten* if its exact opposite is stronger,
// and then it's never accepted. The others always are, unless they form circles among themselves.
// The nodes of such circles make up *tangles*, and only the pairs within those have to be ranked.

import ./amending { components_of }
import ./chains { Chain, Node, without_repeats }
import ./closure { Closure }
import ./polling { Poll, Strength }

// The positions where one chain has the nodes of a tangle, lowest first.
type Part { chain: Size, positions: List<Int> }

// A precedence, by its two positions in the chain of its first voter.
type Pair = (u32, u32)

pub data Verdict {
  // Some order respects all of these.
  amended: List<Chain>,
  // The precedences in tangles that were accepted when nothing yet implied them.
  decisive: List<(Node, Node)>,
}

// The chains have only their anchors.
pub fn amend(chains: [Chain], poll: Poll, node_count: Size) -> Verdict {
  // A chain that repeats an earlier one still votes, but has no new precedence to decide.
  layouts = without_repeats(chains)
  components = unbeaten_components(layouts, poll, node_count)
  var tangles = Map<Int, List<Part>>()
  for chain, nodes in layouts {
    sorted = List.filled_by(nodes.size, at => at).sorted_by(at => components[nodes[at]])
    for positions in sorted.chunks_by(at => components[nodes[at]]) {
      if positions.size == 1 { continue }
      tangles.get_or_insert(components[nodes[positions[0]]], []).push(Part { chain, positions })
    }
  }

  // `members` has each node's number within its tangle.
  var members = List.filled(node_count, 0), depths = List.filled(node_count, 0)
  var decisive = List<(Node, Node)>()
  for tangle, parts in tangles {
    nodes = Set.of(parts.flat_map(part => part.positions.map(at => chains[part.chain][at]))).keys()
    for member, node in nodes { members[node] = member }

    var closure = Closure(nodes.size)
    pairs = pairs_by_strength(parts, chains, poll)
    for strength in reverse pairs.keys().sorted_by(strength => strength.weight()) {
      (chain, tied) = (chains[strength.first_voter][..], pairs[strength][..])
      nearest = nearest_pairs(tied, strength, chain, poll, (before, after) => {
        components[before] == tangle and not closure.is_decided(members[before], members[after])
      })

      for round in [nearest[..], tied] {
        for (start, end) in round {
          (before, after) = (chain[start], chain[end])
          if closure.decide(members[before], members[after]) { decisive.push((before, after)) }
        }
      }
    }

    for member, node in nodes { depths[node] = closure.depth(member) }
  }

  amended = chains.map(chain => chain.sorted_by(node => (components[node], depths[node])))
  Verdict { amended, decisive }
}

// Gives the nodes of a tangle the same number. Other unbeaten precedences lead to a higher one.
//
// It runs an insertion sort on each chain, which only swaps beaten pairs. Afterward, nodes that are
// side by side are unbeaten, and every unbeaten pair is still in order. Another sort wouldn't do,
// since a can beat b and b beat c without a beating c.
fn unbeaten_components(chains: [Chain], poll: Poll, node_count: Size) -> List<Int> {
  components = components_of(chains, node_count)
  chain_count = chains.count(chain => not chain.is_empty())
  var sizes = List.filled(node_count, 0), sorted = copy chains
  for component in components { sizes[component] += 1 }
  for edit nodes in sorted {
    for last in 1..nodes.size {
      // Each chain counts the votes again. So with many chains and few nodes, it's quicker to leave
      // the whole component as one tangle, which gives the same answer.
      if sizes[components[nodes[last]]] < chain_count { continue }
      for at in reverse 0..last {
        (before, after) = (nodes[at], nodes[at + 1])
        if components[before] != components[after] or not is_beaten(before, after, poll) { break }
        nodes.swap(at, at + 1)
      }
    }
  }

  components_of(sorted, node_count).map(component => -Int(component))
}

fn is_beaten(before: Node, after: Node, poll: Poll) -> Bool {
  opposite = poll.strength(after, before) else return false
  opposite.is_at_least(poll.strength(before, after) else panic("the chain states it"))
}

// Returns each precedence in a tangle once.
//
// Equally strong ones have the same first voter, and are listed from the end of that chain. A tie
// mustn't go by the tangle, or by distances in it, since those depend on less trusted chains too.
fn pairs_by_strength(parts: [Part], chains: [Chain], poll: Poll) -> Map<Strength, List<Pair>> {
  var pairs = Map<Strength, List<Pair>>()
  for part in parts {
    chain = chains[part.chain]
    for i, start in reverse part.positions {
      for end in part.positions[i + 1..] {
        if poll.first_voter(chain[start], chain[end]) != part.chain { continue }
        strength = poll.strength(chain[start], chain[end]) else panic("the chain states it")
        pairs.get_or_insert(strength, []).push((u32(start), u32(end)))
      }
    }
  }

  pairs
}

// Returns those of the tied pairs that join a node to its neighbor, from the start of the chain.
// They're tried first, so that a node that has moved can't drag another out from between its two.
//
// The neighbor is the nearest earlier node whose precedence with it is at least this strong. So it
// makes no difference if the chain has nodes in between that the other voters lack. The stronger
// precedences in the tangle have been decided, so there's no need to count one that `is_open`.
fn nearest_pairs(
  tied: [Pair],
  strength: Strength,
  chain: [Node],
  poll: Poll,
  is_open: fn(Node, Node) -> Bool,
) -> List<Pair> {
  var starts = Map<u32, u32>()
  for (start, end) in tied { _ = starts.get_or_insert(end, start) }

  var nearest = starts.map((end, start) => (start, end))
  nearest.retain(((start, end)) => {
    rival = chain[start + 1..end].find_last_where(node => {
      if is_open(node, chain[end]) { return false }
      (poll.strength(node, chain[end]) else panic("the chain states it")).is_at_least(strength)
    })

    rival is none
  })

  nearest.sorted_by(pair => pair.1)
}
