// Counts the votes for one node before another.

import ./chains { Chain, Node, Place, places_by_node }

// Describes a precedence's voters. They're equally trusted, so the lower chain is the earlier list.
pub data Strength { trust: Int, votes: Int, first_voter: Size }

// The stronger precedence has the greater weight.
pub fn Strength.weight(self) -> (Int, Int, Int) { (@trust, @votes, -@first_voter) }

pub fn Strength.is_at_least(self, other: Strength) -> Bool { @weight() >= other.weight() }

pub type Poll {
  // Each node's places, in the order of the chains.
  places: List<List<Place>>,
  // Each chain's trust.
  trusts: List<Int>,
}

// The most trusted chain comes first.
pub fn Poll.new(chains: [Chain], take trusts: List<Int>, node_count: Size) -> Poll {
  Poll { places: places_by_node(chains, node_count), trusts }
}

// Returns none if no chain states the precedence.
pub fn Poll.strength(self, before: Node, after: Node) -> Strength? {
  (befores, afters) = (@places[before][..], @places[after][..])
  var at = try next_statement(befores, afters, 0, 0), votes = 1
  first_voter = befores[at.0].chain
  trust = @trusts[first_voter]
  while next_statement(befores, afters, at.0 + 1, at.1 + 1) is some(next) {
    if @trusts[befores[next.0].chain] < trust { break }
    votes += 1
    at = next
  }

  Strength { trust, votes, first_voter }
}

// This stops at the first voter, so it's a quick way to visit each precedence only once.
pub fn Poll.first_voter(self, before: Node, after: Node) -> Size? {
  at = try next_statement(@places[before], @places[after], 0, 0)
  @places[before][at.0].chain
}

// Returns the next two indexes whose places are in the same chain, and in order there.
inline fn next_statement(
  befores: [Place],
  afters: [Place],
  before_from: Size,
  after_from: Size,
) -> (Size, Size)? {
  var i = before_from, j = after_from
  while i < befores.size and j < afters.size {
    (before, after) = (befores[i], afters[j])
    if before.chain == after.chain and before.position < after.position { return (i, j) }
    if before.chain <= after.chain { i += 1 }
    if after.chain <= before.chain { j += 1 }
  }

  none
}
