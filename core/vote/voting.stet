// Settles contradictions by ranked pairs: from the strongest precedence down, each is accepted
// unless those before it imply the opposite.
//
// That's quadratic, and seldom needed. Only the pairs within a tangle have to be ranked.

import ../chains { Chain, Node, without_repeats }
import ./closure { Closure }
import ./polling { Poll, Strength }
import ./tangling { Tangle, Tangles, find_tangles }

pub data Verdict {
  // Some order respects all of these.
  amended: List<Chain>,
  // The precedences in tangles that were accepted when nothing yet implied them.
  decisive: List<(Node, Node)>,
}

// The chains have only their anchors.
pub fn amend(chains: [Chain], poll: Poll, node_count: Size) -> Verdict {
  // A chain that repeats an earlier one still votes, but has no new precedence to decide.
  tangles = find_tangles(without_repeats(chains), poll, node_count)

  var depths = List.filled(node_count, 0), decisive = List<(Node, Node)>()
  for tangle in tangles.all {
    var contest = Contest { chains, poll, tangles, tangle, closure: Closure(tangle.nodes.size) }
    contest.rank_pairs(edit decisive)
    for member, node in tangle.nodes { depths[node] = contest.closure.depth(member) }
  }

  amended = chains.map(chain => chain.sorted_by(node => (tangles.components[node], depths[node])))
  Verdict { amended, decisive }
}

// The ranking of one tangle's pairs. `closure` has what's been decided so far.
type Contest {
  chains: [Chain],
  poll: read Poll,
  tangles: read Tangles,
  tangle: read Tangle,
  closure: Closure,
}

// A precedence, by its two positions in the chain of its first voter.
type Pair = (u32, u32)

// Of equally strong pairs, those between neighbors are tried first, so that a node that has moved
// can't drag another out from between its two.
fn Contest.rank_pairs(edit self, edit decisive: List<(Node, Node)>) {
  pairs = @pairs_by_strength()
  for strength in reverse pairs.keys().sorted_by(strength => strength.weight()) {
    (chain, tied) = (@chains[strength.first_voter][..], pairs[strength][..])
    @decide_each(@nearest_pairs(tied, strength), chain, edit decisive)
    @decide_each(tied, chain, edit decisive)
  }
}

fn Contest.decide_each(edit self, pairs: [Pair], chain: [Node], edit decisive: List<(Node, Node)>) {
  for (start, end) in pairs {
    (before, after) = (chain[start], chain[end])
    if @closure.decide(@tangles.members[before], @tangles.members[after]) {
      decisive.push((before, after))
    }
  }
}

// Returns each precedence in the tangle once.
//
// Equally strong ones have the same first voter, and are listed from the end of that chain. A tie
// mustn't go by the tangle, or by distances in it, since those depend on less trusted chains too.
fn Contest.pairs_by_strength(self) -> Map<Strength, List<Pair>> {
  var pairs = Map<Strength, List<Pair>>()
  for part in @tangle.parts {
    chain = @chains[part.chain]
    for i, start in reverse part.positions {
      for end in part.positions[i + 1..] {
        if @poll.first_voter(chain[start], chain[end]) != part.chain { continue }
        strength = @poll.stated_strength(chain[start], chain[end])
        pairs.get_or_insert(strength, []).push((u32(start), u32(end)))
      }
    }
  }

  pairs
}

// Returns those of the tied pairs that join a node to its neighbor, from the start of the chain.
//
// The neighbor is the nearest earlier node whose precedence with it is at least this strong. So it
// makes no difference if the chain has nodes in between that the other voters lack.
fn Contest.nearest_pairs(self, tied: [Pair], strength: Strength) -> List<Pair> {
  var starts = Map<u32, u32>()
  for (start, end) in tied {
    edit latest = starts.get_or_insert(end, start)
    latest = max(latest, start)
  }

  chain = @chains[strength.first_voter]
  var nearest = starts.map((end, start) => (start, end))
  nearest.retain(((start, end)) => {
    // No node in between has a tied pair with this end, since `start` is the latest that does.
    rival = chain[start + 1..end].find_last_where(node => @is_rival(node, chain[end], strength))
    rival is none
  })

  nearest.sorted_by(pair => pair.1)
}

// Says whether a precedence that isn't one of the tied ones is at least as strong as they are.
//
// The tangle's stronger precedences have all been decided by now. So one that's in the tangle and
// still undecided has to be weaker, which saves counting its votes.
fn Contest.is_rival(self, before: Node, after: Node, strength: Strength) -> Bool {
  is_undecided = @tangles.components[before] == @tangle.component
    and not @closure.is_decided(@tangles.members[before], @tangles.members[after])

  not is_undecided and @poll.stated_strength(before, after).is_at_least(strength)
}
