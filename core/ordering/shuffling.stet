// Finds where an item belongs, once the others in its list have been rearranged.
//
// The item's *split* is how many of those used to be before it, and a *gap* is how many would be.

import ../chains { Node, ranks_in }

// `sources` has each item's old index, and `targets` is its inverse.
pub type Shuffle { sources: List<Int>, targets: List<Int> }

// A gap that's beside one of an item's two neighbors.
pub data Spot { gap: Int, neighbor: Neighbor }
pub type Neighbor = previous | next

// The two lists have the same nodes.
pub fn Shuffle.new(original: [Node], rearranged: [Node]) -> Shuffle {
  // Usually few nodes have moved, so only those are indexed.
  var moved = Map<Node, Int>()
  for index, node in original {
    if rearranged[index] != node { moved[node] = index }
  }

  sources = List.filled_by(original.size, at => moved.get(rearranged[at]) else at)
  Shuffle { targets: ranks_in(sources), sources }
}

// Returns the spots where the item fits, starting with the one whose neighbor moved less.
pub fn Shuffle.spots_for(self, split: Int) -> List<Spot> {
  var spots = List<Spot>()
  if split > 0 {
    spots.push(Spot { gap: @targets[split - 1] + 1, neighbor: :previous })
  }

  if split < @targets.size { spots.push(Spot { gap: @targets[split], neighbor: :next }) }
  spots.retain(spot => @fits(split, spot.gap))
  spots.sort_by(spot => (spot.gap - split).abs())
  spots
}

// Nothing forces the item out of its order, so it has to agree with those on both sides.
fn Shuffle.fits(self, split: Int, gap: Int) -> Bool {
  (gap == 0 or @sources[gap - 1] < split) and (gap == @sources.size or split <= @sources[gap])
}

// The item before `low` always belongs before this one, and the item at `high` after it. So this
// finds a gap that fits, even though the list isn't sorted.
pub fn Shuffle.any_gap_for(self, split: Int) -> Int {
  claim @fits(split, result)

  var low = 0, high = @sources.size
  while low < high {
    decreases high - low

    middle = low + (high - low) / 2
    if @sources[middle] < split { low = middle + 1 } else { high = middle }
  }

  low
}
