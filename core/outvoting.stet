// The rule on overruling in a vote, in terms of nodes. Nothing here ever runs.

import ./chains { Node, Step }
import ./polling { Poll, Strength }
import ./ways { is_forward }

// Says that the step names its first voter, and is at least this strong.
pub spec fn is_strong(poll: Poll, step: Step, least: Strength) -> Bool {
  any own: Strength {
    poll.has_strength(step.before, step.after, own)
      and step.chain == own.first_voter
      and own.is_at_least(least)
  }
}

pub spec fn is_strong_way(
  poll: Poll,
  ranks: [Int],
  least: Strength,
  steps: [Step],
  start: Node,
  goal: Node,
) -> Bool {
  steps.size > 0
    and steps[0].before == start
    and steps[steps.size - 1].after == goal
    and (every step in steps {
      is_strong(poll, step, least) and is_forward(ranks, step.before, step.after)
    })
    and (every i in 1..steps.size { steps[i - 1].after == steps[i].before })
}

// Says that there's such a way. The limit on its size only shows that it would fit in a list.
pub spec fn leads(poll: Poll, ranks: [Int], least: Strength, start: Node, goal: Node) -> Bool {
  opaque

  is_forward(ranks, start, goal) and any steps: [Step] {
    is_strong_way(poll, ranks, least, steps, start, goal)
      and steps.size <= ranks[goal] - ranks[start]
  }
}

// Says that the precedence would close a circle with accepted ones that are at least as strong.
pub spec fn is_outvoted(poll: Poll, ranks: [Int], before: Node, after: Node) -> Bool {
  opaque

  any own: Strength {
    poll.has_strength(before, after, own) and leads(poll, ranks, own, after, before)
  }
}

pub proof fn step_leads(poll: Poll, ranks: [Int], least: Strength, step: Step) {
  claim if is_strong(poll, step, least) and is_forward(ranks, step.before, step.after) {
    leads(poll, ranks, least, step.before, step.after)
  } by {
    prove is_strong_way(poll, ranks, least, [step], step.before, step.after)
  }
}

pub proof fn stronger_way_serves(
  poll: Poll,
  ranks: [Int],
  own: Strength,
  least: Strength,
  a: Node,
  b: Node,
) {
  claim if leads(poll, ranks, own, a, b) and own.is_at_least(least) {
    leads(poll, ranks, least, a, b)
  }
}

pub proof fn ways_join(poll: Poll, ranks: [Int], least: Strength, a: Node, b: Node, c: Node) {
  require every rank in ranks { 0 <= rank < ranks.size }, ranks.size <= 1 << 48
  require leads(poll, ranks, least, a, b), leads(poll, ranks, least, b, c)
  claim leads(poll, ranks, least, a, c)

  prove every first: [Step] {
    every second: [Step] {
      if is_strong_way(poll, ranks, least, first, a, b)
          and is_strong_way(poll, ranks, least, second, b, c) {
        is_strong_way(poll, ranks, least, first + second, a, c)
      }
    }
  }
}
