// Carries what's known about nodes and chains over to the caller's keys and lists. Nothing here
// ever runs.

import ../../weave { Precedence }
import ../chains { Node, Step }
import ../numbering { Numbering, spells }
import ../ranking { is_ranking }
import ../reports/displacing { leaves_longest_rise, leaves_rise }
import ../vote/polling { Poll, Strength }
import ./rules { Outcome, puts_before }
import ./strong_ways { is_outvoted, is_strong, is_strong_way }
import ./ways

// Says that the chains are the outcome's lists, with the most trusted first, and that `ranks` is
// its order.
pub spec fn translates<K: Key + Copy + Owned>(
  outcome: Outcome<K>,
  ranking: [Size],
  numbering: Numbering<K>,
  ranks: [Int],
) -> Bool {
  has_lists(outcome, ranking, numbering)
    and ways.is_ranked(numbering.chains, ranks)
    and (every node, key in numbering.keys {
      node < ranks.size and outcome.order.find(key) == ranks[node]
    })
}

pub spec fn has_lists<K: Key + Copy + Owned>(
  outcome: Outcome<K>,
  ranking: [Size],
  numbering: Numbering<K>,
) -> Bool {
  is_ranking(ranking, outcome.trusts)
    and outcome.lists.size == ranking.size
    and numbering.lists.size == ranking.size
    and (every chain, list in ranking { numbering.lists[chain] == outcome.lists[list] })
}

// Says that the step and the precedence mean the same.
pub spec fn is_step_for<K: Key + Copy + Owned>(
  step: Step,
  precedence: Precedence<K>,
  ranking: [Size],
  numbering: Numbering<K>,
) -> Bool {
  ranking.get(step.chain) == precedence.list
    and numbering.keys.get(step.before) == precedence.before
    and numbering.keys.get(step.after) == precedence.after
}

pub spec fn step_for<K: Key + Copy + Owned>(
  precedence: Precedence<K>,
  ranking: [Size],
  numbering: Numbering<K>,
) -> Step? {
  claim if result is some(step) { is_step_for(step, precedence, ranking, numbering) }

  chain = try Size.of(try ranking.find(precedence.list))
  Step {
    chain,
    before: try numbering.keys.find(precedence.before),
    after: try numbering.keys.find(precedence.after),
  }
}

pub proof fn order_translates<K: Key + Copy + Owned>(
  outcome: Outcome<K>,
  ranking: [Size],
  numbering: Numbering<K>,
  order: [Node],
  ranks: [Int],
) {
  require has_lists(outcome, ranking, numbering),
    rules.has_each_key_once(outcome.order, outcome.lists)
  require outcome.order.size == order.size, ranks.size == order.size
  require every rank, node in order { numbering.keys.get(node) == outcome.order[rank] }
  require every rank in ranks { 0 <= rank < order.size }
  require every node in order { 0 <= node < order.size and order[ranks[node]] == node }
  claim translates(outcome, ranking, numbering, ranks)

  prove every node, key in numbering.keys {
    node < ranks.size and outcome.order.find(key) == ranks[node]
  } by {
    prove outcome.lists[ranking[numbering.origins[node].chain]].has(key)
  }
}

pub proof fn step_translates<K: Key + Copy + Owned>(
  outcome: Outcome<K>,
  ranking: [Size],
  numbering: Numbering<K>,
  ranks: [Int],
  step: Step,
  precedence: Precedence<K>,
) {
  require translates(outcome, ranking, numbering, ranks),
    is_step_for(step, precedence, ranking, numbering)
  claim ways.is_stated(numbering.chains, step) == rules.is_stated(outcome, precedence)
  claim ways.is_forward(ranks, step.before, step.after)
    == puts_before(outcome.order, precedence.before, precedence.after)
}

pub proof fn losses_translate<K: Key + Copy + Owned>(
  outcome: Outcome<K>,
  ranking: [Size],
  numbering: Numbering<K>,
  ranks: [Int],
) {
  require translates(outcome, ranking, numbering, ranks), ranking.size <= 1 << 48
  claim every lost: Precedence<K> {
    rules.is_overruled(outcome, lost)
      == (step_for(lost, ranking, numbering) is some(step)
        and ways.is_broken(numbering.chains, ranks, step))
  } by {
    if step_for(lost, ranking, numbering) is some(step) {
      step_translates(outcome, ranking, numbering, ranks, step, lost)
    }
  }
}

pub proof fn way_translates<K: Key + Copy + Owned>(
  outcome: Outcome<K>,
  ranking: [Size],
  numbering: Numbering<K>,
  ranks: [Int],
  lost: Step,
  way: [Step],
  circle: [Precedence<K>],
) {
  require translates(outcome, ranking, numbering, ranks), ways.is_stated(numbering.chains, lost)
  require ways.is_way(numbering.chains, ranks, lost.chain, way, lost.after, lost.before)
  require circle.size == way.size + 1, is_step_for(lost, circle[0], ranking, numbering)
  require every i in 1..circle.size { is_step_for(way[i - 1], circle[i], ranking, numbering) }
  claim rules.is_reason(outcome, circle[0], circle)

  prove every i in 1..circle.size { rules.is_accepted(outcome, circle[i]) } by {
    step_translates(outcome, ranking, numbering, ranks, way[i - 1], circle[i])
  }
}

pub proof fn fairness_translates<K: Key + Copy + Owned>(
  outcome: Outcome<K>,
  ranking: [Size],
  numbering: Numbering<K>,
  ranks: [Int],
) {
  require translates(outcome, ranking, numbering, ranks)
  require every chain in 0..numbering.chains.size {
    ways.is_fair_to(numbering.chains, ranks, chain)
  }

  claim rules.is_fair(outcome)

  prove every lost: Precedence<K> {
    if rules.is_overruled(outcome, lost) {
      any circle: [Precedence<K>] { rules.is_reason(outcome, lost, circle) }
    }
  } by {
    losses_translate(outcome, ranking, numbering, ranks)
    if step_for(lost, ranking, numbering) is some(step) {
      loss_has_reason(outcome, ranking, numbering, ranks, step, lost)
    }
  }
}

proof fn loss_has_reason<K: Key + Copy + Owned>(
  outcome: Outcome<K>,
  ranking: [Size],
  numbering: Numbering<K>,
  ranks: [Int],
  step: Step,
  lost: Precedence<K>,
) {
  require translates(outcome, ranking, numbering, ranks),
    is_step_for(step, lost, ranking, numbering)
  require ways.is_stated(numbering.chains, step),
    ways.leads(numbering.chains, ranks, step.chain, step.after, step.before)
  claim any circle: [Precedence<K>] { rules.is_reason(outcome, lost, circle) }

  prove every way: [Step] {
    if ways.is_way(numbering.chains, ranks, step.chain, way, step.after, step.before)
        and way.size < ranks.size {
      any circle: [Precedence<K>] { rules.is_reason(outcome, lost, circle) }
    }
  } by {
    spec circle = [lost] + way.map(each => Precedence {
      list: ranking[each.chain],
      before: numbering.keys[each.before],
      after: numbering.keys[each.after],
    })

    way_translates(outcome, ranking, numbering, ranks, step, way, circle)
  }
}

pub proof fn displaced_translates<K: Key + Copy + Owned>(
  outcome: Outcome<K>,
  ranking: [Size],
  numbering: Numbering<K>,
  ranks: [Int],
  chain: Int,
  nodes: [Node],
  taken: [K],
) {
  require translates(outcome, ranking, numbering, ranks), 0 <= chain < ranking.size
  require leaves_longest_rise(numbering.chains[chain], ranks, nodes), taken.size == nodes.size
  require every i, node in nodes { numbering.keys.get(node) == taken[i] }
  claim rules.are_displaced(outcome.order, outcome.lists[ranking[chain]], taken)

  spec list = outcome.lists[ranking[chain]]
  spec own = numbering.chains[chain]
  rise_translates(outcome.order, list, numbering.keys, own, ranks, nodes, taken)
  prove every other: [K] {
    if rules.respects_without(outcome.order, list, other) { taken.size <= other.size }
  } by {
    spec others = other.map(key => numbering.keys.find(key) else -1)
    rise_translates(outcome.order, list, numbering.keys, own, ranks, others, other)
  }
}

proof fn rise_translates<K: Key + Copy + Owned>(
  order: [K],
  list: [K],
  keys: [K],
  chain: [Node],
  ranks: [Int],
  nodes: [Node],
  taken: [K],
) {
  require spells(chain, keys, list)
  require every node, key in keys { node < ranks.size and order.find(key) == ranks[node] }
  require every node in chain { nodes.has(node) == taken.has(keys[node]) }
  claim if leaves_rise(chain, ranks, nodes) { rules.respects_without(order, list, taken) }
  claim if rules.respects_without(order, list, taken) { leaves_rise(chain, ranks, nodes) }
}

// Says that the poll counts the votes of the outcome's lists.
pub spec fn is_poll_for<K: Key + Copy + Owned>(
  poll: Poll,
  outcome: Outcome<K>,
  ranking: [Size],
  numbering: Numbering<K>,
) -> Bool {
  poll.is_sound()
    and poll.chains == numbering.chains
    and poll.trusts.size == ranking.size
    and (every chain, list in ranking { outcome.trusts.get(list) == poll.trusts[chain] })
}

proof fn voters_translate<K: Key + Copy + Owned>(
  outcome: Outcome<K>,
  ranking: [Size],
  numbering: Numbering<K>,
  poll: Poll,
  step: Step,
  precedence: Precedence<K>,
) {
  spec own = rules.voters(poll.chains, poll.trusts, step.before, step.after)

  require has_lists(outcome, ranking, numbering), is_poll_for(poll, outcome, ranking, numbering)
  require is_step_for(step, precedence, ranking, numbering)

  claim rules.voters(outcome.lists, outcome.trusts, precedence.before, precedence.after)
    == own.map(chain => Int(ranking[chain]))

  spec before = precedence.before
  spec after = precedence.after
  spec lists = own.map(chain => Int(ranking[chain]))
  prove every chain, list in ranking {
    puts_before(poll.chains[chain], step.before, step.after)
      == puts_before(outcome.lists[list], before, after)
  }

  prove every chain, list in ranking {
    rules.is_voter(poll.chains, poll.trusts, chain, step.before, step.after)
      == rules.is_voter(outcome.lists, outcome.trusts, list, before, after)
  }

  prove lists.strictly_sorted((a, b) => a < b)
  rules.voters_are_unique(outcome.lists, outcome.trusts, lists, before, after)
}

pub proof fn strong_way_translates<K: Key + Copy + Owned>(
  outcome: Outcome<K>,
  ranking: [Size],
  numbering: Numbering<K>,
  ranks: [Int],
  poll: Poll,
  lost: Step,
  way: [Step],
  circle: [Precedence<K>],
) {
  require translates(outcome, ranking, numbering, ranks), ways.is_stated(numbering.chains, lost)
  require is_poll_for(poll, outcome, ranking, numbering)
  require circle.size == way.size + 1, is_step_for(lost, circle[0], ranking, numbering)
  require every i in 1..circle.size { is_step_for(way[i - 1], circle[i], ranking, numbering) }
  claim every least: Strength {
    if poll.has_strength(lost.before, lost.after, least)
        and is_strong_way(poll, ranks, least, way, lost.after, lost.before) {
      rules.is_vote_reason(outcome, circle[0], circle)
    }
  } by {
    step_translates(outcome, ranking, numbering, ranks, lost, circle[0])
    prove every i in 1..circle.size { rules.outvotes(outcome, circle[i], circle[0]) } by {
      voters_translate(outcome, ranking, numbering, poll, lost, circle[0])
      voters_translate(outcome, ranking, numbering, poll, way[i - 1], circle[i])
    }

    prove every i in 1..circle.size { rules.is_accepted(outcome, circle[i]) } by {
      prove is_strong(poll, way[i - 1], least)
      prove ways.is_stated(numbering.chains, way[i - 1])
      step_translates(outcome, ranking, numbering, ranks, way[i - 1], circle[i])
    }
  }
}

pub proof fn vote_translates<K: Key + Copy + Owned>(
  outcome: Outcome<K>,
  ranking: [Size],
  numbering: Numbering<K>,
  ranks: [Int],
  poll: Poll,
) {
  require translates(outcome, ranking, numbering, ranks),
    ranks.size <= 1 << 48,
    ranking.size <= 1 << 48
  require is_poll_for(poll, outcome, ranking, numbering)
  require every step: Step {
    if ways.is_broken(numbering.chains, ranks, step) {
      is_outvoted(poll, ranks, step.before, step.after)
    }
  }

  claim rules.is_fair_vote(outcome)

  prove every lost: Precedence<K> {
    if rules.is_overruled(outcome, lost) {
      any circle: [Precedence<K>] { rules.is_vote_reason(outcome, lost, circle) }
    }
  } by {
    losses_translate(outcome, ranking, numbering, ranks)
    if step_for(lost, ranking, numbering) is some(step) {
      outvoted_has_reason(outcome, ranking, numbering, ranks, poll, step, lost)
    }
  }
}

proof fn outvoted_has_reason<K: Key + Copy + Owned>(
  outcome: Outcome<K>,
  ranking: [Size],
  numbering: Numbering<K>,
  ranks: [Int],
  poll: Poll,
  step: Step,
  lost: Precedence<K>,
) {
  require translates(outcome, ranking, numbering, ranks),
    is_step_for(step, lost, ranking, numbering)
  require is_poll_for(poll, outcome, ranking, numbering), ranks.size <= 1 << 48
  require ways.is_stated(numbering.chains, step), is_outvoted(poll, ranks, step.before, step.after)
  claim any circle: [Precedence<K>] { rules.is_vote_reason(outcome, lost, circle) }

  prove every least: Strength {
    every way: [Step] {
      if poll.has_strength(step.before, step.after, least)
          and is_strong_way(poll, ranks, least, way, step.after, step.before)
          and way.size < ranks.size {
        any circle: [Precedence<K>] { rules.is_vote_reason(outcome, lost, circle) }
      }
    }
  } by {
    prove every each in way { ways.is_stated(numbering.chains, each) }
    spec circle = [lost] + way.map(each => Precedence {
      list: ranking[each.chain],
      before: numbering.keys[each.before],
      after: numbering.keys[each.after],
    })

    strong_way_translates(outcome, ranking, numbering, ranks, poll, step, way, circle)
  }
}
