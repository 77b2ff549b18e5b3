// Finds the nodes whose pairs a vote has to rank.
//
// A precedence is *beaten* if its exact opposite is stronger, and then it's never accepted. The
// others always are, unless they form circles among themselves. The nodes of such circles make up
// *tangles*.

import ../chains { Chain, Node, components_of }
import ./polling { Poll }

pub data Tangles {
  all: List<Tangle>,
  // The nodes of a tangle have the same number. Other unbeaten precedences lead to a higher one.
  components: List<Int>,
  // Each tangled node's index in its tangle's `nodes`.
  members: List<Int>,
}

pub data Tangle { component: Int, nodes: List<Node>, parts: List<Part> }

// The positions where one chain's layout has the nodes of a tangle, lowest first.
pub data Part { chain: Size, positions: List<Int> }

// A layout has one chain's anchors, or none if an earlier chain has the same.
pub fn find_tangles(layouts: [Chain], poll: Poll, node_count: Size) -> Tangles {
  components = unbeaten_components(layouts, poll, node_count)
  var all = List<Tangle>(), members = List.filled(node_count, 0)
  for component, parts in take parts_by_component(layouts, components) {
    nodes = Set.of(parts.flat_map(part => part.positions.map(at => layouts[part.chain][at]))).keys()
    for member, node in nodes { members[node] = member }
    all.push(Tangle { component, nodes, parts })
  }

  Tangles { all, components, members }
}

// Leaves out any part that has only one node, since it has no pair to rank.
fn parts_by_component(layouts: [Chain], components: [Int]) -> Map<Int, List<Part>> {
  var parts = Map<Int, List<Part>>()
  for chain, nodes in layouts {
    sorted = List.filled_by(nodes.size, at => at).sorted_by(at => components[nodes[at]])
    for positions in sorted.chunks_by(at => components[nodes[at]]) {
      if positions.size == 1 { continue }
      parts.get_or_insert(components[nodes[positions[0]]], []).push(Part { chain, positions })
    }
  }

  parts
}

// Runs an insertion sort on each layout, which only swaps beaten pairs. Afterward, nodes that are
// side by side are unbeaten, and every unbeaten pair is still in order. Another sort wouldn't do,
// since a can beat b and b beat c without a beating c.
fn unbeaten_components(layouts: [Chain], poll: Poll, node_count: Size) -> List<Int> {
  components = components_of(layouts, node_count)
  var sizes = List.filled(node_count, 0), sorted = copy layouts
  for component in components { sizes[component] += 1 }

  // Each layout counts the votes again, but a repeated one was left empty, and costs nothing.
  layout_count = layouts.count(layout => not layout.is_empty())
  for edit nodes in sorted {
    for last in 1..nodes.size {
      // With more layouts than nodes, it's quicker to leave the whole component as one tangle,
      // which gives the same answer.
      if sizes[components[nodes[last]]] < layout_count { continue }
      for at in reverse 0..last {
        (before, after) = (nodes[at], nodes[at + 1])
        if components[before] != components[after] or not is_beaten(before, after, poll) { break }
        nodes.swap(at, at + 1)
      }
    }
  }

  components_of(sorted, node_count).map(component => -Int(component))
}

fn is_beaten(before: Node, after: Node, poll: Poll) -> Bool {
  opposite = poll.strength(after, before) else return false
  opposite.is_at_least(poll.stated_strength(before, after))
}
