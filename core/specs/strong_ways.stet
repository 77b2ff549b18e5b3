// The rule on overruling in a vote, in terms of nodes. Nothing here ever runs.

import ../chains { Node, Step }
import ../vote/polling { Poll, Strength }
import ./ways { is_broken, is_forward, is_ranked }

// Says that the step names its first voter, and is at least this strong.
pub spec fn is_strong(poll: Poll, step: Step, least: Strength) -> Bool {
  any own: Strength {
    poll.has_strength(step.before, step.after, own)
      and step.chain == own.first_voter
      and own.is_at_least(least)
  }
}

pub spec fn is_strong_way(
  poll: Poll,
  ranks: [Int],
  least: Strength,
  steps: [Step],
  start: Node,
  goal: Node,
) -> Bool {
  steps.size > 0
    and steps[0].before == start
    and steps[steps.size - 1].after == goal
    and (every step in steps {
      is_strong(poll, step, least) and is_forward(ranks, step.before, step.after)
    })
    and (every i in 1..steps.size { steps[i - 1].after == steps[i].before })
}

// Says that there's such a way. The limit on its size only shows that it would fit in a list.
pub spec fn leads(poll: Poll, ranks: [Int], least: Strength, start: Node, goal: Node) -> Bool {
  opaque

  is_forward(ranks, start, goal) and any steps: [Step] {
    is_strong_way(poll, ranks, least, steps, start, goal)
      and steps.size <= ranks[goal] - ranks[start]
  }
}

// Says that the precedence would close a circle with accepted ones that are at least as strong.
pub spec fn is_outvoted(poll: Poll, ranks: [Int], before: Node, after: Node) -> Bool {
  opaque

  any own: Strength {
    poll.has_strength(before, after, own) and leads(poll, ranks, own, after, before)
  }
}

pub proof fn step_leads(poll: Poll, ranks: [Int], least: Strength, step: Step) {
  claim if is_strong(poll, step, least) and is_forward(ranks, step.before, step.after) {
    leads(poll, ranks, least, step.before, step.after)
  } by {
    prove is_strong_way(poll, ranks, least, [step], step.before, step.after)
  }
}

pub proof fn stronger_way_serves(
  poll: Poll,
  ranks: [Int],
  own: Strength,
  least: Strength,
  a: Node,
  b: Node,
) {
  claim if leads(poll, ranks, own, a, b) and own.is_at_least(least) {
    leads(poll, ranks, least, a, b)
  }
}

pub proof fn ways_join(poll: Poll, ranks: [Int], least: Strength, a: Node, b: Node, c: Node) {
  require every rank in ranks { 0 <= rank < ranks.size }, ranks.size <= 1 << 48
  require leads(poll, ranks, least, a, b), leads(poll, ranks, least, b, c)
  claim leads(poll, ranks, least, a, c)

  prove every first: [Step] {
    every second: [Step] {
      if is_strong_way(poll, ranks, least, first, a, b)
          and is_strong_way(poll, ranks, least, second, b, c) {
        is_strong_way(poll, ranks, least, first + second, a, c)
      }
    }
  }
}

// Says that the order has the nodes at these positions one after another, and that they only go
// back in the chain from one shared node to another.
pub spec fn goes_forward(poll: Poll, ranks: [Int], chain: [Node], positions: [Int]) -> Bool {
  every i in 1..positions.size {
    chain.get(positions[i - 1]) is some(before)
      and chain.get(positions[i]) is some(after)
      and is_forward(ranks, before, after)
      and (positions[i - 1] < positions[i] or (poll.is_shared(before) and poll.is_shared(after)))
  }
}

// The same, where `positions` has all of the chain's.
pub spec fn is_reading(poll: Poll, ranks: [Int], chain: [Node], positions: [Int]) -> Bool {
  (every position in positions { 0 <= position < chain.size })
    and (every position in 0..chain.size { positions.has(position) })
    and goes_forward(poll, ranks, chain, positions)
}

pub spec fn are_shared_losses_fair(poll: Poll, ranks: [Int]) -> Bool {
  every step: Step {
    if is_broken(poll.chains, ranks, step)
        and poll.is_shared(step.before)
        and poll.is_shared(step.after) {
      is_outvoted(poll, ranks, step.before, step.after)
    }
  }
}

pub proof fn all_losses_are_fair(poll: Poll, ranks: [Int], chain: Size, positions: [Int]) {
  require poll.is_sound(), is_ranked(poll.chains, ranks), are_shared_losses_fair(poll, ranks)
  require ranks.size <= 1 << 48, poll.chains.size <= 1 << 48, chain < poll.chains.size
  require is_reading(poll, ranks, poll.chains[chain], positions)
  claim every step: Step {
    if step.chain == chain and is_broken(poll.chains, ranks, step) {
      is_outvoted(poll, ranks, step.before, step.after)
    }
  } by {
    polling.strays_are_weakest(poll, step)
    if poll.chains[chain].find(step.before) is some(start)
        and poll.chains[chain].find(step.after) is some(end)
        and positions.find(start) is some(j)
        and positions.find(end) is some(i) {
      reading_leads(poll, ranks, chain, positions, min(i, j), max(i, j))
    }
  }
}

proof fn reading_leads(poll: Poll, ranks: [Int], chain: Size, positions: [Int], i: Int, j: Int) {
  require poll.is_sound(), is_ranked(poll.chains, ranks), are_shared_losses_fair(poll, ranks)
  require ranks.size <= 1 << 48, poll.chains.size <= 1 << 48, chain < poll.chains.size
  require is_reading(poll, ranks, poll.chains[chain], positions), 0 <= i < j < positions.size
  claim leads(
    poll,
    ranks,
    poll.lone_strength(chain),
    poll.chains[chain][positions[i]],
    poll.chains[chain][positions[j]],
  )
  decreases j

  spec nodes = poll.chains[chain]
  spec (before, after) = (nodes[positions[j - 1]], nodes[positions[j]])
  if positions[j - 1] < positions[j] {
    kept_step_leads(poll, ranks, Step { chain, before, after })
  } else {
    lost_step_leads_back(poll, ranks, Step { chain, before: after, after: before })
  }

  if i < j - 1 {
    reading_leads(poll, ranks, chain, positions, i, j - 1)
    ways_join(poll, ranks, poll.lone_strength(chain), nodes[positions[i]], before, after)
  }
}

proof fn kept_step_leads(poll: Poll, ranks: [Int], step: Step) {
  spec lone = poll.lone_strength(step.chain)

  require poll.is_sound(), poll.chains.size <= 1 << 48, ways.is_kept(poll.chains, ranks, step)

  claim leads(poll, ranks, lone, step.before, step.after)

  polling.strays_are_weakest(poll, step)
  prove every own: Strength {
    if poll.has_strength(step.before, step.after, own) {
      leads(poll, ranks, lone, step.before, step.after)
    }
  } by {
    step_leads(poll, ranks, lone, Step { ..step, chain: own.first_voter })
  }
}

proof fn lost_step_leads_back(poll: Poll, ranks: [Int], step: Step) {
  spec lone = poll.lone_strength(step.chain)

  require poll.is_sound(), poll.chains.size <= 1 << 48, ways.is_stated(poll.chains, step)
  require is_outvoted(poll, ranks, step.before, step.after)

  claim leads(poll, ranks, lone, step.after, step.before)
}
