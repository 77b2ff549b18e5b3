// Finds the fewest nodes that a chain has to give up for an order to respect the rest.
//
// The rest are a *rise*: some of the chain's nodes, in its order, whose ranks go up.

import ./chains { Node }

// Returns the nodes that are outside the longest rise, in the chain's order. Of equally long rises,
// it keeps the one that starts earliest, then the one that goes on earliest, and so on.
pub fn displaced(chain: [Node], ranks: [Int]) -> List<Node> {
  lengths = rise_lengths(chain.map(node => ranks[node]))

  // Nodes whose rises are equally long have falling ranks. So if any of them can follow the last
  // one that was kept, the first can.
  var needed = lengths.max() else 0, nodes = List<Node>()
  for position, node in chain {
    if lengths[position] == needed { needed -= 1 } else { nodes.push(node) }
  }

  nodes
}

// Returns the length of the longest rise that starts at each position.
fn rise_lengths(ranks: [Int]) -> List<Int> {
  // tops[i] is the highest rank so far that starts a rise of i + 1.
  var lengths = List.filled(ranks.size, 0), tops = List<Int>()
  for position, rank in reverse ranks {
    rest = tops.partition_point(top => top > rank)
    if rest < tops.size { tops[rest] = rank } else { tops.push(rank) }
    lengths[position] = rest + 1
  }

  lengths
}
