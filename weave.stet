// Merges several partial orderings of the same items into one list that respects them all.
//
//     columns = weave.merge(sheets, column => column.name)

pub module

part core/merging

import ./core/chains { Chain, Node, Step, components_of, positions_of, ranks_in }
import ./core/checks/key_checks
import ./core/checks/trust_checks
import ./core/checks/vote_checks { Grounds }
import ./core/numbering { Numbering }
import ./core/ordering/arranging
import ./core/ordering/deferring
import ./core/ranking { rank_by_trust, winners_come_first }
import ./core/reports/displacing
import ./core/reports/losses { BrokenSteps }
import ./core/specs/rules { Outcome }
import ./core/specs/translating { translates }
import ./core/trust/explaining
import ./core/trust/trusting
import ./core/vote/polling { Poll }
import ./core/vote/voting

// Says that a list has one key somewhere before another. `list` is its index in the call.
pub data Precedence<K: Owned> { list: Size, before: K, after: K }

pub Precedence<K: Shown> is Shown {
  fn text(self) -> Text { "list {@list} has {@before} before {@after}" }
}

// Precedences that can't all hold. Each one's `after` is the next one's `before`, and the last
// leads back to the first.
pub data Contradiction<K: Owned> { circle: List<Precedence<K>> }

// Reads as "list 0 has a before b, but list 2 has b before c, and list 3 has c before a".
pub Contradiction<K: Shown> is Shown {
  fn text(self) -> Text {
    var text = ""
    for i, step in @circle {
      if i > 0 {
        text.add(if i == 1 { ", but " } else { ", and " })
      }

      text.add("{step}")
    }

    text
  }
}

// Returns the first item that has each distinct key, in an order that respects every list. If there
// is no such order, it fails with a circle of disagreements, which has at most one step from each
// list.
//
// An item that's in only one list is placed beside its neighbors there. If a list repeats a key,
// only the key's first place there counts.
//
// The keys in `back` go to the back, in that order, as far as the lists allow. One that no list has
// is ignored, and so is a repeat.
pub fn merge<T: Copy, K: Key + Copy + Owned>(
  lists: [List<T>],
  key: pure fn(T) -> K,
  back: [K] = [],
) -> List<T> fails Contradiction<K> {
  spec given = lists.map(list => list.map(key))

  claim if succeeds { rules.has_each_key_once(result.map(key), given) }
  claim if succeeds { rules.respects_all(result.map(key), given) }
  claim if succeeds {
    every item in result {
      rules.stands_for(item, key(item), lists, given, lists.map(_ => 0))
    }
  }

  claim if fails Contradiction { circle } { rules.is_circle(circle, keys_of(lists, key)) }
  claim if fails {
    every any_order: [K] { not rules.respects_all(any_order, given) }
  }

  input = Input.of_lists(lists, key)
  numbering = input.numbering
  arranged = arranging.arrange(numbering.chains, input.anchors(), input.node_count()) catch found {
    circle = found.steps.map(step => Precedence {
      list: input.ranking[step.chain],
      before: numbering.keys[step.before],
      after: numbering.keys[step.after],
    })

    if not key_checks.is_circle(circle, input.key_lists) { panic("the circle is real") }
    prove every any_order: [K] { not rules.respects_all(any_order, given) } by {
      rules.circle_rules_out(any_order, circle, given)
    }

    fail Contradiction { circle }
  }

  order = input.finish(arranged, key, back)
  if not key_checks.respects_all(order.keys, input.key_lists) {
    panic("the order respects every list")
  }

  order.items
}

// A list, and how far to believe it. A higher number is more trusted.
pub data Source<T> { items: List<T>, trust: Int = 0 }

// The outcome of `merge_by_trust` or `merge_by_vote`.
pub type Ruling<T, K: Key + Copy + Owned> {
  pub readonly order: List<T>,
  // The caller's index of each list, with the most trusted first. The chains are in this order.
  ranking: List<Size>,
  // Each list's trust, by the caller's index.
  trusts: List<Int>,
  numbering: Numbering<K>,
  // Each node's position in `order`.
  ranks: List<Int>,
  // Only a ruling by vote has these.
  grounds: Grounds? = none,
  // The same ruling in terms of the caller's keys, which is what the claims are about.
  outcome: ProofOnly<Outcome<K>>,
}
  claim translates(@outcome, @ranking, @numbering, @ranks) and @trusts == @outcome.trusts
  claim if @grounds is some(grounds) {
    translating.is_poll_for(grounds.poll, @outcome, @ranking, @numbering)
  }

pub spec fn Ruling.is_by_vote(self) -> Bool { @grounds is not none }

// Like `merge`, but where lists contradict one another, the more trusted one wins. Of equally
// trusted lists, the earlier one does. Each key's item comes from the winner among those with it.
pub fn merge_by_trust<T: Copy, K: Key + Copy + Owned>(
  sources: [Source<T>],
  key: pure fn(T) -> K,
  back: [K] = [],
) -> Ruling<T, K> {
  spec given = sources.map(source => source.items.map(key))
  spec trusts = sources.map(source => source.trust)

  claim rules.has_each_key_once(result.order.map(key), given)
  claim every item in result.order {
    rules.stands_for(item, key(item), sources.map(source => source.items), given, trusts)
  }

  claim result.outcome == Outcome { lists: given, trusts, order: result.order.map(key) }
  claim not result.is_by_vote()

  // A precedence is overruled only when it would close a circle with those that were accepted.
  claim rules.is_fair(result.outcome)

  // A list loses nothing if it agrees with all that outrank it, so the most trusted one never does.
  claim every list, keys in given {
    every any_order: [K] {
      if rules.respects_down_to(any_order, result.outcome, list) {
        rules.respects(result.order.map(key), keys)
      }
    }
  }

  claim every list, keys in given {
    if every rival in 0..given.size { not rules.outranks(trusts, rival, list) } {
      rules.respects(result.order.map(key), keys)
    }
  }

  claim every any_order: [K] {
    if rules.respects_all(any_order, given) { rules.respects_all(result.order.map(key), given) }
  }

  input = Input.of_sources(sources, key)
  anchors = input.anchors()
  components = components_of(anchors, input.node_count())
  ruling = input.into_ruling(trusting.amend(anchors, components), key, back)
  if not trust_checks.is_fair(ruling.numbering.chains, ruling.ranks, components) {
    panic("a precedence is overruled only when it would close a circle")
  }

  proof translating.fairness_translates(
    ruling.outcome, ruling.ranking, ruling.numbering, ruling.ranks,
  )
  proof rules.winners_lose_nothing(ruling.outcome)
  ruling
}

// Like `merge_by_trust`, but equally trusted lists can outvote one another. A precedence's voters
// are the most trusted of the lists that state it. The stronger of two precedences has the more
// trusted voters, or else more of them, or else the earlier first voter.
pub fn merge_by_vote<T: Copy, K: Key + Copy + Owned>(
  sources: [Source<T>],
  key: pure fn(T) -> K,
  back: [K] = [],
) -> Ruling<T, K> {
  spec given = sources.map(source => source.items.map(key))
  spec trusts = sources.map(source => source.trust)

  claim rules.has_each_key_once(result.order.map(key), given)
  claim every item in result.order {
    rules.stands_for(item, key(item), sources.map(source => source.items), given, trusts)
  }

  claim result.outcome == Outcome { lists: given, trusts, order: result.order.map(key) }
  claim result.is_by_vote()

  // A precedence is overruled only for a circle of accepted ones that are each at least as strong.
  claim rules.is_fair_vote(result.outcome)

  claim every any_order: [K] {
    if rules.respects_all(any_order, given) { rules.respects_all(result.order.map(key), given) }
  } by {
    rules.agreement_is_never_outvoted(result.outcome, any_order)
  }

  input = Input.of_sources(sources, key)
  anchors = input.anchors()
  chain_trusts = input.ranking.map(list => input.trusts[list])
  poll = Poll(input.numbering.chains, chain_trusts, input.node_count())
  verdict = voting.amend(anchors, poll, input.node_count())
  var ruling = input.into_ruling(verdict.amended, key, back)
  grounds = Grounds(poll, verdict.decisive, ruling.numbering.chains, ruling.ranks)
  if not grounds.is_fair(ruling.numbering.chains, ruling.ranks) {
    panic("a precedence is outvoted only by a circle that's at least as strong")
  }

  proof translating.vote_translates(
    ruling.outcome, ruling.ranking, ruling.numbering, ruling.ranks, grounds.poll,
  )
  ruling.grounds = grounds
  ruling
}

// Says that the list states the precedence, and that `order` breaks it.
pub spec fn Ruling.is_overruled(self, lost: Precedence<K>) -> Bool {
  rules.is_overruled(@outcome, lost)
}

// Yields every precedence that `order` breaks, starting with those of the most trusted list.
// They're found on demand, since a list of n keys that's backward has n * (n - 1) / 2 of them.
pub fn Ruling.overruled(self) -> Overruled<T, K> {
  claim every lost: Precedence<K> { result.is_pending(lost) == @is_overruled(lost) }

  proof translating.losses_translate(@outcome, @ranking, @numbering, @ranks)
  Overruled { ruling: self, steps: BrokenSteps(@numbering.chains, @ranks) }
}

// Use it in a `for`, or call `list()`, `count()` or `first()`.
pub type Overruled<T, K: Key + Copy + Owned> { ruling: read Ruling<T, K>, steps: BrokenSteps }
  claim @steps.chains == @ruling.numbering.chains and @steps.ranks == @ruling.ranks

// Says that the precedence is still to be yielded.
pub spec fn Overruled.is_pending(self, lost: Precedence<K>) -> Bool {
  translating.step_for(lost, @ruling.ranking, @ruling.numbering) is some(step)
    and @steps.is_pending(step)
}

pub Overruled<T, K> is Iterator {
  fn next(edit self) -> Precedence<K>? {
    claim if result is some(lost) {
      (old self).is_pending(lost)
    } else {
      every lost: Precedence<K> { not (old self).is_pending(lost) }
    }

    claim every lost: Precedence<K> {
      @is_pending(lost) == ((old self).is_pending(lost) and result != lost)
    }

    @ruling.precedence(try @steps.next())
  }
}

// Returns the circle that an overruled precedence would have closed, or none if it isn't one that
// was overruled. The circle starts with that precedence. Its other steps were all accepted, from
// lists that are at least as trusted. In a vote, each is at least as strong, and names its first
// voter. Each call may read all the lists.
pub fn Ruling.explain(self, overruled: Precedence<K>) -> Contradiction<K>? {
  claim (result is not none) == @is_overruled(overruled)
  claim if result is some(reason) {
    if @is_by_vote() {
      rules.is_vote_reason(@outcome, overruled, reason.circle)
    } else {
      rules.is_reason(@outcome, overruled, reason.circle)
    }
  }

  proof translating.losses_translate(@outcome, @ranking, @numbering, @ranks)
  chain = try @ranking.find(overruled.list)
  before = try @numbering.node_of(overruled.before)
  after = try @numbering.node_of(overruled.after)
  if @ranks[before] < @ranks[after]
      or positions_of(@numbering.chains[chain], before, after) is none {
    return none
  }

  lost = Step { chain, before, after }
  found = if @grounds is some(grounds) {
    grounds.way_back(lost, @ranks)
  } else {
    spans = explaining.way_back(lost, @numbering.chains, @ranks)
    trust_checks.checked_way(@numbering.chains, @ranks, lost, spans)
  }

  way = found else panic("the reason is real")
  circle = [@precedence(lost)] + way.map(step => @precedence(step))
  proof {
    if @grounds is some(grounds) {
      translating.strong_way_translates(
        @outcome, @ranking, @numbering, @ranks, grounds.poll, lost, way, circle,
      )
    } else {
      translating.way_translates(@outcome, @ranking, @numbering, @ranks, lost, way, circle)
    }
  }

  Contradiction { circle }
}

// Returns the most trusted of the lists that have one key before the other, lowest number first.
// Each call may read all the lists.
pub fn Ruling.voters(self, before: K, after: K) -> List<Size> {
  claim rules.are_voters(
    @outcome.lists,
    @outcome.trusts,
    result.map(list => Int(list)),
    before,
    after,
  )

  first = @numbering.node_of(before) else return []
  second = @numbering.node_of(after) else return []
  var voters = List<Size>()
  for chain, list in @ranking {
    invariant every voter in voters {
      @ranking[..chain].has(voter) and rules.is_voter(@outcome.lists, @trusts, voter, before, after)
    }

    invariant every done in @ranking[..chain] {
      if rules.puts_before(@outcome.lists[done], before, after) {
        voters.has(done) or (voters.size > 0 and @trusts[done] < @trusts[voters[0]])
      }
    }

    invariant voters.strictly_sorted((a, b) => a < b)

    proof translating.step_translates(
      @outcome,
      @ranking,
      @numbering,
      @ranks,
      Step { chain, before: first, after: second },
      Precedence { list, before, after },
    )
    if voters.first() is some(voter) and @trusts[list] < @trusts[voter] { continue }
    if positions_of(@numbering.chains[chain], first, second) is not none { voters.push(list) }
  }

  voters
}

// Says that a list has a key out of place. `list` is its index in the call.
pub data Displaced<K: Owned> { list: Size, key: K }

pub Displaced<K: Shown> is Shown {
  fn text(self) -> Text { "list {@list} has {@key} out of place" }
}

// Returns the fewest keys that must be taken out of each list for `order` to respect the rest.
// Given a choice, a list keeps its first key if it can, then its second, and so on. The most
// trusted list comes first, or on a tie the earlier, and each list's keys are in its own order.
pub fn Ruling.displaced(self) -> List<Displaced<K>> {
  claim every each in result { each.list < @outcome.lists.size }
  claim every list, keys in @outcome.lists {
    rules.are_displaced(@outcome.order, keys, rules.reported_for(result, list))
  }

  var report = List<Displaced<K>>()
  for chain, list in @ranking {
    invariant every each in report { @ranking[..chain].has(each.list) }
    invariant every done in @ranking[..chain] {
      rules.are_displaced(@outcome.order, @outcome.lists[done], rules.reported_for(report, done))
    }

    nodes = displacing.displaced(@numbering.chains[chain], @ranks)
    own = nodes.map(node => Displaced { list, key: @numbering.keys[node] })
    proof translating.displaced_translates(
      @outcome,
      @ranking,
      @numbering,
      @ranks,
      chain,
      nodes,
      own.map(each => each.key),
    )
    proof rules.report_grows(report, own, list)
    report.append(own)
  }

  report
}
