// Finds the fewest nodes that a chain has to give up for an order to respect the rest.
//
// The rest are a *rise*: some of the chain's nodes, in its order, whose ranks go up.

import ../chains { Node }
import ../specs/ways { is_chain, is_forward }

pub spec fn leaves_rise(chain: [Node], ranks: [Int], taken: [Node]) -> Bool {
  every j in 0..chain.size {
    every i in 0..j {
      taken.has(chain[i]) or taken.has(chain[j]) or is_forward(ranks, chain[i], chain[j])
    }
  }
}

pub spec fn leaves_longest_rise(chain: [Node], ranks: [Int], taken: [Node]) -> Bool {
  leaves_rise(chain, ranks, taken) and every other: [Node] {
    if leaves_rise(chain, ranks, other) { taken.size <= other.size }
  }
}

// Returns the nodes that are outside the longest rise, in the chain's order. Of equally long rises,
// it keeps the one that starts earliest, then the one that goes on earliest, and so on.
pub fn displaced(chain: [Node], ranks: [Int]) -> List<Node> {
  claim if is_chain(chain, ranks.size) { leaves_longest_rise(chain, ranks, result) }

  own = chain.map(node => ranks[node])
  lengths = rise_lengths(own)
  longest = lengths.max() else 0

  // Nodes whose rises are equally long have falling ranks. So if any of them can follow the last
  // one that was kept, the first can.
  var needed = longest, nodes = List<Node>()
  spec var next = lengths.find(longest) else 0
  for position, node in chain {
    invariant needed >= 0 and nodes.size == position - longest + needed
    invariant if needed > 0 {
      position <= next < chain.size
        and lengths[next] == needed
        and every i in 0..position { nodes.has(chain[i]) or own[i] < own[next] }
    }

    invariant every j in 0..position {
      every i in 0..j {
        nodes.has(chain[i]) or nodes.has(chain[j]) or own[i] < own[j]
      }
    }

    if lengths[position] == needed {
      spec next = follower(own, lengths, position) else 0
      needed -= 1
    } else {
      nodes.push(node)
    }
  }

  prove every other: [Node] {
    if is_chain(chain, ranks.size) and leaves_rise(chain, ranks, other) { nodes.size <= other.size }
  } by {
    no_rise_is_longer(chain, ranks, other, lengths, longest)
  }

  nodes
}

// No two nodes of one rise have the same length, so each node can be given a slot of its own.
proof fn no_rise_is_longer(
  chain: [Node],
  ranks: [Int],
  taken: [Node],
  lengths: [Int],
  longest: Int,
) {
  require is_chain(chain, ranks.size), leaves_rise(chain, ranks, taken), lengths.size == chain.size
  require longest >= 0, every length in lengths { 1 <= length <= longest }
  require every j in 0..chain.size {
    every i in 0..j {
      ranks[chain[i]] >= ranks[chain[j]] or lengths[i] > lengths[j]
    }
  }

  claim chain.size <= taken.size + longest

  spec slots = range_list(0, chain.size).map(i => taken.find(chain[i]) else -lengths[i])
  pigeonhole_in_range(slots, slot => slot, -longest, taken.size)
}

// Returns a position where the rise that starts at `start` can go on.
spec fn follower(ranks: [Int], lengths: [Int], start: Int) -> Int? {
  opaque

  claim if result is some(next) { follows(ranks, lengths, start, next) }
  claim every next in 0..ranks.size {
    if follows(ranks, lengths, start, next) { result is not none }
  }

  range_list(0, ranks.size).find_where(next => follows(ranks, lengths, start, next))
}

spec fn follows(ranks: [Int], lengths: [Int], start: Int, next: Int) -> Bool {
  0 <= start < next < ranks.size
    and ranks.size == lengths.size
    and ranks[start] < ranks[next]
    and lengths[start] == lengths[next] + 1
}

// Returns the length of the longest rise that starts at each position.
fn rise_lengths(ranks: [Int]) -> List<Int> {
  claim result.size == ranks.size
  claim every length in result { length >= 1 }
  claim every i, length in result { length == 1 or follower(ranks, result, i) is not none }
  claim every j in 0..ranks.size {
    every i in 0..j { ranks[i] >= ranks[j] or result[i] > result[j] }
  }

  // tops[i] is the highest rank so far that starts a rise of i + 1.
  var lengths = List.filled(ranks.size, 0), tops = List<Int>()
  spec var starts: [Int] = []
  for position, rank in reverse ranks {
    invariant lengths.size == ranks.size and starts.size == tops.size
    invariant every j in 0..tops.size {
      every i in 0..j { tops[i] > tops[j] }
    }

    invariant every i, start in starts {
      position <= start < ranks.size and ranks[start] == tops[i] and lengths[start] == i + 1
    }

    invariant every i in position..ranks.size {
      1 <= lengths[i] <= tops.size and ranks[i] <= tops[lengths[i] - 1]
    }

    rest = tops.partition_point(top => top > rank)
    spec starts = if rest < tops.size {
      starts.with_item_at(rest, position)
    } else {
      starts + [position]
    }

    if rest < tops.size { tops[rest] = rank } else { tops.push(rank) }
    lengths[position] = rest + 1
  }

  lengths
}
