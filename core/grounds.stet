// The accepted precedences that a vote's losses would have closed circles with.

import graph { Graph }
import ./chains { Chain, Node, Step }
import ./polling { Poll, Strength }

type Link { after: Node, strength: Strength }

// Nearly every pair may be accepted, so `links` has only enough from each node to imply the rest.
pub type Grounds { poll: Poll, links: List<List<Link>> }

// `decisive` has the precedences that settled the tangles, and `ranks` is the final order.
pub fn Grounds.new(
  take poll: Poll,
  decisive: [(Node, Node)],
  chains: [Chain],
  ranks: [Int],
) -> Grounds {
  // A circle through a node that's in only one chain goes along that chain, as it was rearranged.
  var pairs = Set.of(decisive)
  for chain in chains {
    rearranged = chain.sorted_by(node => ranks[node])
    if rearranged == chain { continue }
    for i in 1..chain.size { pairs.add((rearranged[i - 1], rearranged[i])) }
  }

  var links = List.filled(ranks.size, List<Link>())
  for (before, after) in pairs {
    if poll.strength(before, after) is some(strength) {
      links[before].push(Link { after, strength })
    }
  }

  Grounds { poll, links }
}

// Returns accepted steps from the lost one's `after` back to its `before`, each at least as strong.
pub fn Grounds.way_back(self, lost: Step, ranks: [Int]) -> List<Step>? {
  least = try @poll.strength(lost.before, lost.after)
  if @accepted_step(lost.after, lost.before, least, ranks) is some(step) { return [step] }

  strong = Graph.of(@links, (edit edges, links) => {
    for link in links {
      if link.strength.is_at_least(least) { edges.add(link.after) }
    }
  })

  // The links may take many steps where one would do, so this skips as far ahead as it can.
  path = try strong.shortest_path(lost.after, node => node == lost.before)
  var way = List<Step>(), reached = lost.after
  loop {
    next = try path.last_where(node => @accepted_step(reached, node, least, ranks) is not none)
    way.push(try @accepted_step(reached, next, least, ranks))
    if next == lost.before { return way }
    reached = next
  }
}

// Returns the first voter's step, if the precedence is accepted and strong enough.
fn Grounds.accepted_step(self, before: Node, after: Node, least: Strength, ranks: [Int]) -> Step? {
  if ranks[before] >= ranks[after] { return none }
  strength = try @poll.strength(before, after)
  if strength.is_at_least(least) {
    Step { chain: strength.first_voter, before, after }
  } else {
    none
  }
}
