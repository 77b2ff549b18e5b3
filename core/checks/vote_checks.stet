// Checks that a vote overrules a precedence only for a circle that's at least as strong, and finds
// that circle for `explain`. Its *grounds* are the accepted precedences that make up such circles.

import graph { Graph }
import ../chains { Chain, Node, Step, positions_by_rank, ranks_in, without_repeats }
import ../reports/losses { BrokenSteps }
import ../specs/rules
import ../specs/strong_ways { is_outvoted, is_strong, is_strong_way, leads }
import ../specs/ways { is_broken, is_forward, is_ranked }
import ../vote/polling { Poll, Strength }

type Link { after: Node, strength: Strength }

// Nearly every pair may be accepted, so `links` has only enough from each node to imply the rest.
pub type Grounds { pub readonly poll: Poll, links: List<List<Link>> }
  claim are_counted(@links, @poll)

spec fn are_counted(links: [List<Link>], poll: Poll) -> Bool {
  not poll.is_sound() or every before, own in links {
    every link in own { poll.has_strength(before, link.after, link.strength) }
  }
}

// `decisive` has the precedences that settled the tangles, and `ranks` is the final order.
pub fn Grounds.new(
  take poll: Poll,
  decisive: [(Node, Node)],
  chains: [Chain],
  ranks: [Int],
) -> Grounds {
  claim identical(result.poll, old poll)

  // A circle through a stray goes along its chain, as it was rearranged.
  var pairs = Set.of(decisive)
  for chain in chains {
    rearranged = chain.sorted_by(node => ranks[node])
    if rearranged == chain { continue }
    for i in 1..chain.size { pairs.add((rearranged[i - 1], rearranged[i])) }
  }

  var links = List.filled(ranks.size, List<Link>())
  for (before, after) in pairs {
    if poll.strength(before, after) is some(strength) {
      links[before].push(Link { after, strength })
    }
  }

  Grounds { poll, links }
}

// Says that accepted precedences, each at least this strong, lead to a node from `start`.
type Arrival { start: Node, strength: Strength }

spec fn are_real(arrivals: [Arrival?], poll: Poll, ranks: [Int]) -> Bool {
  not poll.is_sound() or every node, arrival in arrivals {
    if arrival is some(known) { leads(poll, ranks, known.strength, known.start, node) }
  }
}

// Checks that each precedence that the order breaks would close a circle with accepted ones that
// are at least as strong. If links are missing, a fair order may be refused, but an unfair one
// still can't pass.
pub fn Grounds.is_fair(self, chains: [Chain], ranks: [Int]) -> Bool {
  spec is_sound = @poll.is_sound() and @poll.chains == chains and is_ranked(chains, ranks)

  claim if result and is_sound {
    every step: Step {
      if is_broken(chains, ranks, step) { is_outvoted(@poll, ranks, step.before, step.after) }
    }
  }

  @are_shared_losses_fair(chains, ranks) and @do_all_strays_fit(chains, ranks)
}

// Checks the losses between shared nodes. Chains that have the same ones are only checked once.
fn Grounds.are_shared_losses_fair(self, chains: [Chain], ranks: [Int]) -> Bool {
  spec is_sound = @poll.is_sound() and @poll.chains == chains and is_ranked(chains, ranks)

  claim if result and is_sound { strong_ways.are_shared_losses_fair(@poll, ranks) }

  shared = chains.map(chain => @shared_in(chain))
  layouts = without_repeats(shared)
  if not @are_layouts_fair(layouts, ranks) { return false }

  // A precedence's first voter can't repeat an earlier layout, so its losses have been checked.
  prove if is_sound { strong_ways.are_shared_losses_fair(@poll, ranks) } by {
    prove is_ranked(layouts, ranks)
    prove every step: Step {
      if is_broken(chains, ranks, step)
          and @poll.is_shared(step.before)
          and @poll.is_shared(step.after) {
        is_outvoted(@poll, ranks, step.before, step.after)
      }
    } by {
      if chains.find_where(chain => rules.puts_before(chain, step.before, step.after))
          is some(chain) {
        prove @poll.is_first(Step { ..step, chain })
        prove every earlier in 0..chain {
          not rules.puts_before(shared[earlier], step.before, step.after)
        }
      }
    }
  }

  true
}

fn Grounds.shared_in(self, chain: [Node]) -> Chain {
  claim every node_count: Int {
    if ways.is_chain(chain, node_count) {
      ways.is_chain(result, node_count) and every before: Node {
        every after: Node {
          rules.puts_before(result, before, after)
            == (rules.puts_before(chain, before, after)
              and @poll.is_shared(before)
              and @poll.is_shared(after))
        }
      }
    }
  }

  chain.filter(node => @poll.is_shared(node))
}

// Counts the votes on each broken pair of shared nodes. A layout has one chain's shared nodes, or
// none if an earlier chain has the same.
fn Grounds.are_layouts_fair(self, layouts: [Chain], ranks: [Int]) -> Bool {
  spec is_sound = @poll.is_sound() and is_ranked(layouts, ranks)

  claim if result and is_sound {
    every step: Step {
      if is_broken(layouts, ranks, step) and @poll.is_first(step) {
        is_outvoted(@poll, ranks, step.before, step.after)
      }
    }
  }

  order = ranks_in(ranks).filter(node => @poll.is_shared(node))
  var broken = BrokenSteps(layouts, ranks), arrivals: List<Arrival?> = List.filled(ranks.size, none)
  while broken.next() is some(lost) {
    invariant if is_sound {
      every step: Step {
        if is_broken(layouts, ranks, step) and @poll.is_first(step) {
          broken.is_pending(step) or is_outvoted(@poll, ranks, step.before, step.after)
        }
      }
    }

    if @poll.first_voter(lost.before, lost.after) != lost.chain { continue }
    least = @poll.stated_strength(lost.before, lost.after)
    if @accepted_step(lost.after, lost.before, least, ranks) is some(opposite) {
      proof strong_ways.step_leads(@poll, ranks, least, opposite)
      continue
    }

    // A chain's losses to one node come together, with the farthest first, so they share a sweep.
    if not has_arrived(arrivals[lost.before], lost.after, least) {
      start = order.partition_point(node => ranks[node] < ranks[lost.after])
      end = order.partition_point(node => ranks[node] < ranks[lost.before])
      @sweep(lost.after, order[start..end], ranks, edit arrivals)
      if not has_arrived(arrivals[lost.before], lost.after, least) { return false }
    }

    prove if is_sound { is_outvoted(@poll, ranks, lost.before, lost.after) } by {
      if arrivals[lost.before] is some(known) {
        strong_ways.stronger_way_serves(
          @poll, ranks, known.strength, least, lost.after, lost.before,
        )
      }
    }
  }

  true
}

fn has_arrived(arrival: Arrival?, start: Node, least: Strength) -> Bool {
  arrival is some(known) and known.start == start and known.strength.is_at_least(least)
}

// Finds the strongest ways from `start` through a window of the order.
fn Grounds.sweep(self, start: Node, window: [Node], ranks: [Int], edit arrivals: List<Arrival?>) {
  proved require are_real(arrivals, @poll, ranks), every rank in ranks { 0 <= rank < ranks.size }
  claim are_real(arrivals, @poll, ranks)

  for node in window {
    invariant are_real(arrivals, @poll, ranks)

    arrival = arrivals[node]
    if node != start and arrival?.start != start { continue }
    for link in @links[node] {
      var weakest = link.strength
      if node != start and arrival is some(via) and weakest.is_at_least(via.strength) {
        weakest = via.strength
      }

      if has_arrived(arrivals[link.after], start, weakest) { continue }
      if ranks[node] >= ranks[link.after] { continue }
      prove if @poll.is_sound() { leads(@poll, ranks, weakest, start, link.after) } by {
        spec step = Step { chain: link.strength.first_voter, before: node, after: link.after }
        strong_ways.step_leads(@poll, ranks, weakest, step)
        if node != start and arrival is some(via) {
          strong_ways.ways_join(@poll, ranks, weakest, start, node, link.after)
        }
      }

      arrivals[link.after] = Arrival { start, strength: weakest }
    }
  }
}

// Checks the strays' losses, supposing that those between shared nodes are fair.
fn Grounds.do_all_strays_fit(self, chains: [Chain], ranks: [Int]) -> Bool {
  spec is_sound = @poll.is_sound()
    and @poll.chains == chains
    and is_ranked(chains, ranks)
    and strong_ways.are_shared_losses_fair(@poll, ranks)

  claim if result and is_sound {
    every step: Step {
      if is_broken(chains, ranks, step) { is_outvoted(@poll, ranks, step.before, step.after) }
    }
  }

  for chain, nodes in chains {
    positions = positions_by_rank(nodes, ranks)
    if not @do_strays_fit(nodes, positions, ranks) { return false }
    proof {
      if is_sound {
        strong_ways.all_losses_are_fair(@poll, ranks, chain, positions)
      }
    }
  }

  true
}

// Reads the chain's nodes as the order has them, and says whether each stray agrees with those on
// either side. Its precedences are the weakest that the chain states, so if the shared nodes'
// losses are fair, then accepted steps that are no weaker lead all along the chain.
//
// `Deferral.stays_fair` looks much the same, but it chooses the order that this checks, so the two
// have to stay apart.
fn Grounds.do_strays_fit(self, chain: [Node], positions: [Int], ranks: [Int]) -> Bool {
  claim if result { strong_ways.goes_forward(@poll, ranks, chain, positions) }

  for i in 1..positions.size {
    (before, after) = (chain[positions[i - 1]], chain[positions[i]])
    if ranks[before] >= ranks[after] { return false }
    if positions[i - 1] > positions[i]
        and not (@poll.is_shared(before) and @poll.is_shared(after)) {
      return false
    }
  }

  true
}

// Returns accepted steps from the lost one's `after` back to its `before`, each at least as strong.
pub fn Grounds.way_back(self, lost: Step, ranks: [Int]) -> List<Step>? {
  claim if result is some(way) and @poll.is_sound() {
    any own: Strength {
      @poll.has_strength(lost.before, lost.after, own)
        and is_strong_way(@poll, ranks, own, way, lost.after, lost.before)
    }
  }

  least = try @poll.strength(lost.before, lost.after)
  if @accepted_step(lost.after, lost.before, least, ranks) is some(step) { return [step] }

  strong = Graph.of(@links, (edit edges, links) => {
    for link in links {
      if link.strength.is_at_least(least) { edges.add(link.after) }
    }
  })

  // The links may take many steps where one would do, so this skips as far ahead as it can.
  path = try strong.shortest_path(lost.after, node => node == lost.before)
  var way = List<Step>(), reached = lost.after
  loop {
    invariant if way.is_empty() {
      reached == lost.after
    } else if @poll.is_sound() {
      is_strong_way(@poll, ranks, least, way, lost.after, reached)
    }

    next = try path.last_where(node => @accepted_step(reached, node, least, ranks) is not none)
    way.push(try @accepted_step(reached, next, least, ranks))
    if next == lost.before { return way }
    reached = next
  }
}

// Returns the first voter's step, if the precedence is accepted and strong enough.
fn Grounds.accepted_step(self, before: Node, after: Node, least: Strength, ranks: [Int]) -> Step? {
  claim if result is some(step) {
    step.before == before and step.after == after and is_forward(ranks, before, after)
  }

  claim if result is some(step) and @poll.is_sound() { is_strong(@poll, step, least) }

  if ranks[before] >= ranks[after] { return none }
  strength = try @poll.strength(before, after)
  if strength.is_at_least(least) {
    Step { chain: strength.first_voter, before, after }
  } else {
    none
  }
}
