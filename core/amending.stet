// Settles contradictions by rearranging each chain to agree with those before it.
//
// Once each precedence of a chain has been accepted or overruled, all its nodes have a fixed order.
// So there's no need to try every pair. It's enough to find an order in which any two nodes that
// are side by side are either as the chain has them, or are forced by earlier chains. Then if it
// reverses a pair, the nodes between the two spell out the circle that the pair would close.

import graph
import ./accepted { Accepted }
import ./chains { Chain, Node, find_shared, ranks_in }

// The most trusted chain comes first. Some order respects all the chains that this returns.
pub fn amend(chains: [Chain], components: [u32]) -> List<Chain> {
  node_count = components.size

  // A node that's in only one chain can't hold back another chain, so it's kept out of the
  // searches.
  is_shared = find_shared(chains, node_count)
  all_nodes = List.filled_by(node_count, node => node)
  var accepted = Accepted(all_nodes.sorted_by(node => (is_shared[node], components[node])))

  var amended = List<Chain>()
  for chain in chains {
    var nodes = List<Node>()
    for part in chain.chunks_by(node => components[node]) {
      start = nodes.size
      nodes.append(amend_part(part, accepted))
      accepted.add_chain(nodes[start..].filter(node => is_shared[node]))
    }

    amended.push(nodes)
  }

  amended
}

// Returns the number of each node's strongly connected component. A circle stays inside one
// component, and a chain never returns to a component that it has left.
pub fn components_of(chains: [Chain], node_count: Size) -> List<u32> {
  var edges = List<(Int, Int)>()
  for chain in chains {
    for i in 1..chain.size { edges.push((chain[i - 1], chain[i])) }
  }

  links = graph.Graph.from_edges(node_count, edges) else panic("the lists have over 2^30 items")
  links.strongly_connected_components().labels
}

// Nothing holds the nodes that are new, so they're left out at first, and then follow a neighbor to
// wherever it had to go.
fn amend_part(chain: [Node], accepted: Accepted) -> List<Node> {
  var known = List<Node>(), indexes = Map<Node, Int>()

  // runs[i] has the new nodes that come just before known[i], or after them all.
  var runs: List<List<Node>> = [[]]
  for node in chain {
    if accepted.mentions(node) {
      indexes[node] = known.size
      known.push(node)
      runs.push([])
    } else {
      runs[known.size].push(node)
    }
  }

  shuffle =
    Shuffle(accepted.nearest_order(known).map(node => indexes.get(node) else panic("it's known")))
  var gaps = List.filled(runs.size, List<Node>())
  for split, run in runs {
    if not run.is_empty() { gaps[shuffle.gap_for(split)].extend(run) }
  }

  var nodes = List<Node>()
  for gap, run in gaps {
    nodes.extend(run)
    if shuffle.sources.get(gap) is some(index) { nodes.push(known[index]) }
  }

  nodes
}

// A rearranged list. `sources` has each item's old index, and `targets` is its inverse.
type Shuffle { sources: List<Int>, targets: List<Int> }

fn Shuffle.new(take sources: List<Int>) -> Shuffle {
  Shuffle { targets: ranks_in(sources), sources }
}

// Returns the new place for a run that used to have `split` items before it. It's beside one of its
// old neighbors if it fits there, and if both would do, beside the one that moved less.
fn Shuffle.gap_for(self, split: Int) -> Int {
  after_previous = if split == 0 { 0 } else { @targets[split - 1] + 1 }
  before_next = if split == @targets.size { split } else { @targets[split] }
  gaps = [after_previous, before_next].filter(gap => @fits(split, gap))
  gaps.min_by(gap => (gap - split).abs()) else @any_gap_for(split)
}

// Nothing forces a new node out of its order, so it has to agree with the items on both sides.
fn Shuffle.fits(self, split: Int, gap: Int) -> Bool {
  (gap == 0 or @sources[gap - 1] < split) and (gap == @sources.size or split <= @sources[gap])
}

// The item before `low` always belongs before the run, and the one at `high` after it. So this
// finds a gap that fits, even though the list isn't sorted.
fn Shuffle.any_gap_for(self, split: Int) -> Int {
  claim @fits(split, result)

  var low = 0, high = @sources.size
  while low < high {
    decreases high - low

    middle = low + (high - low) / 2
    if @sources[middle] < split { low = middle + 1 } else { high = middle }
  }

  low
}
