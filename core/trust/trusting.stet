// Settles contradictions by trust: each chain is rearranged to agree with those before it.
//
// Once each precedence of a chain has been accepted or overruled, all its nodes have a fixed order.
// So there's no need to try every pair. It's enough to find an order in which any two nodes that
// are side by side are either as the chain has them, or are forced by earlier chains. Then if it
// reverses a pair, the nodes between the two spell out the circle that the pair would close.

import ../chains { Chain, Node }
import ../ordering/shuffling { Shuffle }
import ./accepted { Accepted }

// The chains have only their anchors, and the most trusted comes first. Some order respects all the
// chains that this returns.
pub fn amend(chains: [Chain], components: [u32]) -> List<Chain> {
  node_count = components.size
  all_nodes = List.filled_by(node_count, node => node)
  var accepted = Accepted(all_nodes.sorted_by(node => components[node]))

  // The components depend on less trusted chains too. So they may narrow a search, but mustn't
  // affect its answer, or those chains would have a say in what this one loses.
  var amended = List<Chain>(), is_known = List.filled(node_count, false)
  for chain in chains {
    known = chain.filter(node => is_known[node])
    parts = known.chunks_by(node => components[node])
    rearranged = parts.flat_map(part => accepted.nearest_order(part))
    nodes = with_new_nodes(known, rearranged, chain.split_where(node => is_known[node]))

    for part in nodes.chunks_by(node => components[node]) { accepted.add_chain(part) }
    for node in nodes { is_known[node] = true }
    amended.push(nodes)
  }

  amended
}

// Nothing holds the nodes that no earlier chain has, so they follow a neighbor to wherever it had
// to go. runs[i] has those that came just before known[i], or after them all.
fn with_new_nodes(known: [Node], rearranged: [Node], runs: [[Node]]) -> List<Node> {
  shuffle = Shuffle(known, rearranged)
  var gaps = List.filled(runs.size, List<Node>())
  for split, run in runs {
    if run.is_empty() { continue }
    gap = shuffle.spots_for(split).first()?.gap else shuffle.any_gap_for(split)
    gaps[gap].extend(run)
  }

  var nodes = List<Node>()
  for gap, run in gaps {
    nodes.extend(run)
    if rearranged.get(gap) is some(node) { nodes.push(node) }
  }

  nodes
}
