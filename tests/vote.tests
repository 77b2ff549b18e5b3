import ./calls { by_trust, by_vote, sources_of }
import ./letters { lists_of, vote, word }
import ./model { Small }
import ./reports { displaced, losses, reason }
import ./words { sheets }

test "one odd sheet is outvoted by 39" {
  lists = List.filled(1, "tabc") + List.filled(39, "abct")
  ruling = vote(lists)
  expect word(ruling.order) == "abct"
  expect losses(ruling) == "0:t<a 0:t<b 0:t<c"
  expect displaced(ruling) == "0:t"
  expect ruling.voters('a', 't').map(list => Int(list)) == List.filled_by(39, i => i + 1)
  expect reason(ruling, 0, 't', 'a') == "0:t<a 1:a<t"

  trusted = by_trust(sources_of(lists_of(lists)))
  expect word(trusted.order) == "tabc"
  expect displaced(trusted) == List.filled_by(39, i => "{i + 1}:t").join(" ")
}

test "a list votes once, and the earlier wins a tie" {
  tied = vote(["ab", "BABA"])
  expect word(tied.order) == "ab" and displaced(tied) == "1:a"
  outvoted = vote(["ab", "BABA", "BA"])
  expect word(outvoted.order) == "ba" and displaced(outvoted) == "0:b"
}

test "less trusted lists add nothing, even on a tie" {
  ruling = vote(["ab", "ba", "ba", "ba", "ba"], [1, 1])
  expect word(ruling.order) == "ab"
  expect losses(ruling) == "1:b<a 2:b<a 3:b<a 4:b<a"
  expect ruling.voters('b', 'a') == [1]
  expect ruling.voters('a', 'a').is_empty() and ruling.voters('a', 'q').is_empty()
}

test "a circle is broken at its weakest step, and the others name their first voters" {
  ruling = vote(["ca", "ca", "ab", "ab", "ab", "bc", "bc", "bc", "bc"])
  expect word(ruling.order) == "abc"
  expect losses(ruling) == "0:c<a 1:c<a"
  expect reason(ruling, 1, 'c', 'a') == "1:c<a 2:a<b 5:b<c"
}

test "a majority loses to a circle of stronger majorities" {
  ruling = vote(["abc", "bca", "cab"])
  expect word(ruling.order) == "abc"
  expect losses(ruling) == "1:c<a 1:b<a 2:c<a 2:c<b"
  expect reason(ruling, 1, 'c', 'a') == "1:c<a 0:a<b 0:b<c"
  expect reason(ruling, 2, 'c', 'a') == "2:c<a 0:a<b 0:b<c"
  expect displaced(ruling) == "1:a 2:c"
}

test "of equally strong precedences, the one that gives an item a neighbor is kept" {
  ruling = vote(["axb", "baz", "ba"])
  expect word(ruling.order) == "xbaz"
  expect losses(ruling) == "0:a<x 0:a<b"
  expect displaced(ruling) == "0:a"
}

test "lists that agree lose nothing" {
  ruling = by_vote(sheets(["id name email city", "id name street city"]))
  expect ruling.order == ["id", "name", "email", "street", "city"]
  expect ruling.overruled().count() == 0 and ruling.displaced().is_empty()
}

test "a vote of no lists is empty" {
  ruling = vote([])
  expect ruling.order.is_empty() and losses(ruling) == "" and displaced(ruling) == ""
}

// Checks that all that the order breaks is reported, and has a circle that's strong enough.
fn expect_fair_vote(lists: [List<Int>], trusts: [Int], back: [Int] = []) {
  ruling = by_vote(sources_of(lists, trusts), back)
  expect model.has_each_key_once(ruling.order, lists)

  reported = ruling.overruled().list()
  for i, list in lists {
    own = reported.filter(lost => lost.list == i).map(lost => (lost.before, lost.after))
    expect own.sorted() == model.broken(ruling.order, list).sorted()
  }

  for lost in reported {
    least = model.strength(lists, trusts, (lost.before, lost.after))
    circle = (ruling.explain(lost) else panic("every overruled precedence has a reason")).circle
    expect circle[0] == lost and circle.last()?.after == lost.before
    if lists.any(list => model.has_before(list, lost.after, lost.before))
        and model.strength(lists, trusts, (lost.after, lost.before)) > least {
      expect circle.size == 2
    }

    for i in 1..circle.size {
      step = circle[i]
      expect step.before == circle[i - 1].after
      expect step.list == model.voters(lists, trusts, step.before, step.after).first()
      expect model.strength(lists, trusts, (step.before, step.after)) >= least
      expect model.has_before(ruling.order, step.before, step.after)
    }
  }
}

test "every three lists of four keys get a fair vote" {
  set_time_limit(120s)
  lists = model.all_lists(4)

  // Renaming the keys turns any first list into one of these.
  for size in 0..=4 {
    first = List.filled_by(size, key => key)
    for second in lists {
      for third in lists { expect_fair_vote([first, second, third], [0, 0, 0]) }
    }
  }
}

test "any lists get a fair vote" (given: List<(List<Small>, Small)>) {
  expect_fair_vote(model.widened(given.map(each => each.0)), given.map(each => each.1 / 3))
}

test "lists that mostly agree get a fair vote" (seed: u64, moves: Small, trusts: [Small; 6]) {
  expect_fair_vote(model.sampled_lists(seed, 6, 24, 3 * moves), trusts.map(trust => trust / 4))
}

test "the reports describe the order when keys are named" (
  seed: u64,
  moves: Small,
  back: List<Small>,
) {
  expect_fair_vote(model.sampled_lists(seed, 3, 7, moves), [0, 0, 0], back.map(key => Int(key)))
}

test "lists that agree get the order that they get by trust" (seed: u64, trusts: [Small; 16]) {
  for lists in [model.sampled_lists(seed, 6, 24, 0), model.short_lists(seed, 0)] {
    given = sources_of(lists, trusts.map(trust => trust / 3))
    expect by_vote(given).order == by_trust(given).order
  }
}

test "adding less trusted lists never changes what the others lose among their shared keys" {
  for seed in 0..600 {
    lists = model.sampled_lists(u64(seed), 6, 4 + seed % 20, seed % 13)
    for added in 1..=4 {
      // The less trusted lists come first, where they'd win a tie.
      given =
        sources_of(lists, List.filled_by(6, i => if i < added { -1 } else { i % (1 + seed % 3) }))
      with_all = by_vote(given).order
      without = by_vote(given[added..]).order
      for list in lists[added..] {
        shared = list.filter(key => model.is_shared(key, lists[added..]))
        expect model.broken(with_all, shared) == model.broken(without, shared)
        expect model.respects(with_all, list) == model.respects(without, list)
      }
    }
  }
}
