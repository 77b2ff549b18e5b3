// Counts the votes for one node before another.

import ../chains { Chain, Node, Place, Step, are_places, places_by_node }
import ../specs/rules { puts_before }
import ../specs/ways { are_chains, is_stated }

// Describes a precedence's voters. They're equally trusted, so the lower chain is the earlier list.
pub data Strength { trust: Int, votes: Int, first_voter: Size }

// The stronger precedence has the greater weight.
pub fn Strength.weight(self) -> (Int, Int, Int) { (@trust, @votes, -@first_voter) }

pub fn Strength.is_at_least(self, other: Strength) -> Bool { @weight() >= other.weight() }

pub type Poll {
  // Each node's places, in the order of the chains.
  places: List<List<Place>>,
  // Each chain's trust.
  pub readonly trusts: List<Int>,
  pub readonly chains: ProofOnly<List<Chain>>,
}

// The most trusted chain comes first.
pub fn Poll.new(chains: [Chain], take trusts: List<Int>, node_count: Size) -> Poll {
  claim result.chains == chains and result.trusts == old trusts
  claim if are_chains(chains, node_count) and is_by_trust(chains, result.trusts) {
    result.is_sound()
  }

  Poll { places: places_by_node(chains, node_count), trusts, chains: proof_only(chains) }
}

pub fn Poll.is_shared(self, node: Node) -> Bool { @places.get(node) is some(own) and own.size > 1 }

pub spec fn is_by_trust(chains: [Chain], trusts: [Int]) -> Bool {
  trusts.size == chains.size and every j in 0..trusts.size {
    every i in 0..j { trusts[i] >= trusts[j] }
  }
}

pub spec fn Poll.is_sound(self) -> Bool {
  opaque

  is_by_trust(@chains, @trusts)
    and are_chains(@chains, @places.size)
    and every node, own in @places { are_places(own, node, @chains, @chains.size) }
}

// Says that some chain states the precedence, and that the strength describes its voters.
pub spec fn Poll.has_strength(self, before: Node, after: Node, strength: Strength) -> Bool {
  opaque

  voters = rules.voters(@chains, @trusts, before, after)
  voters.first() == strength.first_voter
    and voters.size == strength.votes
    and @trusts.get(strength.first_voter) == strength.trust
}

// The strength of a precedence that only this chain states.
pub spec fn Poll.lone_strength(self, chain: Size) -> Strength {
  Strength { trust: @trusts.get(chain) else 0, votes: 1, first_voter: chain }
}

// None of a chain's precedences is weaker than those of its strays.
pub proof fn strays_are_weakest(poll: Poll, step: Step) {
  spec lone = poll.lone_strength(step.chain)

  require poll.is_sound(), is_stated(poll.chains, step), poll.chains.size <= 1 << 48

  claim any own: Strength { poll.has_strength(step.before, step.after, own) }
  claim every own: Strength {
    if poll.has_strength(step.before, step.after, own) { own.is_at_least(lone) }
  }

  claim if not (poll.is_shared(step.before) and poll.is_shared(step.after)) {
    poll.has_strength(step.before, step.after, lone)
  }

  spec voters = rules.voters(poll.chains, poll.trusts, step.before, step.after)
  if poll.chains.find_where(chain => puts_before(chain, step.before, step.after)) is some(first) {
    prove rules.is_voter(poll.chains, poll.trusts, first, step.before, step.after)
    prove poll.has_strength(step.before, step.after, Strength {
      trust: poll.trusts[first],
      votes: voters.size,
      first_voter: first,
    })
  }

  if not (poll.is_shared(step.before) and poll.is_shared(step.after)) {
    spec node = if poll.is_shared(step.before) { step.after } else { step.before }
    prove are_places(poll.places[node], node, poll.chains, poll.chains.size)
    rules.voters_are_unique(poll.chains, poll.trusts, [step.chain], step.before, step.after)
  }
}

// Returns none if no chain states the precedence.
pub fn Poll.strength(self, before: Node, after: Node) -> Strength? {
  claim if result is some(strength) and @is_sound() { @has_strength(before, after, strength) }

  (befores, afters) = (@places[before][..], @places[after][..])
  var at = try next_statement(befores, afters, 0, 0), votes = 1
  first_voter = befores[at.0].chain
  trust = @trusts[first_voter]
  spec var voters: [Int] = [first_voter]
  while next_statement(befores, afters, at.0 + 1, at.1 + 1) is some(next) {
    invariant is_statement(befores, afters, at.0, at.1)
    invariant votes == voters.size and voters.first() == first_voter
    invariant if @is_sound() {
      voters.strictly_sorted((a, b) => a < b) and every voter in voters {
        0 <= voter <= befores[at.0].chain
          and @trusts[voter] == trust
          and puts_before(@chains[voter], before, after)
      }
    }

    invariant if @is_sound() {
      every i in 0..=at.0 {
        every j in 0..afters.size {
          if is_statement(befores, afters, i, j) { voters.has(befores[i].chain) }
        }
      }
    }

    if @trusts[befores[next.0].chain] < trust { break }
    votes += 1
    spec voters = voters + [befores[next.0].chain]
    at = next
  }

  proof {
    if @is_sound() {
      prove every i in 0..befores.size {
        every j in 0..afters.size {
          if is_statement(befores, afters, i, j) {
            voters.has(befores[i].chain) or @trusts[befores[i].chain] < trust
          }
        }
      }

      prove every chain, nodes in @chains {
        if puts_before(nodes, before, after) { voters.has(chain) or @trusts[chain] < trust }
      }

      rules.voters_are_unique(@chains, @trusts, voters, before, after)
    }
  }

  Strength { trust, votes, first_voter }
}

// The same, for a precedence that the caller has read from a chain.
pub fn Poll.stated_strength(self, before: Node, after: Node) -> Strength {
  claim if @is_sound() { @has_strength(before, after, result) }

  @strength(before, after) else panic("the chain states it")
}

pub spec fn Poll.is_first(self, step: Step) -> Bool {
  opaque

  @chains.find_where(chain => puts_before(chain, step.before, step.after)) == step.chain
}

// This stops at the first voter, so it's a quick way to visit each precedence only once.
pub fn Poll.first_voter(self, before: Node, after: Node) -> Size? {
  claim every chain: Size {
    if @is_sound() and @is_first(Step { chain, before, after }) { result == chain }
  }

  at = try next_statement(@places[before], @places[after], 0, 0)
  @places[before][at.0].chain
}

spec fn is_statement(befores: [Place], afters: [Place], i: Int, j: Int) -> Bool {
  0 <= i < befores.size
    and 0 <= j < afters.size
    and befores[i].chain == afters[j].chain
    and befores[i].position < afters[j].position
}

// Says that no statement from the indexes `start` on comes before the indexes `end`.
spec fn skips_none(befores: [Place], afters: [Place], start: (Int, Int), end: (Int, Int)) -> Bool {
  if befores.strictly_sorted((a, b) => a.chain < b.chain)
      and afters.strictly_sorted((a, b) => a.chain < b.chain) {
    every i in start.0..befores.size {
      every j in start.1..afters.size {
        if is_statement(befores, afters, i, j) { i >= end.0 and j >= end.1 }
      }
    }
  } else {
    true
  }
}

// Returns the next two indexes whose places are in the same chain, and in order there.
inline fn next_statement(
  befores: [Place],
  afters: [Place],
  before_from: Size,
  after_from: Size,
) -> (Size, Size)? {
  claim if result is some(at) {
    at.0 >= before_from and is_statement(befores, afters, at.0, at.1)
  }

  claim skips_none(
    befores,
    afters,
    (before_from, after_from),
    result else (befores.size, afters.size),
  )

  var i = before_from, j = after_from
  while i < befores.size and j < afters.size {
    (before, after) = (befores[i], afters[j])
    if before.chain == after.chain and before.position < after.position { return (i, j) }
    if before.chain <= after.chain { i += 1 }
    if after.chain <= before.chain { j += 1 }
  }

  none
}
