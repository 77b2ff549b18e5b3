import weave { Precedence, Source }
import ./calls { by_trust, sources_of }
import ./letters { settled }
import ./model { Small }
import ./reports { losses }

expect settled([]) == ""
expect settled(["ab", "ba", "ba"]) == "ab"
expect settled(["ab", "bc", "ca"]) == "abc"

test "trust decides, and then the order of the lists" {
  forward = Source<Int> { items: [1, 2], trust: Int.min_value() }
  backward = Source<Int> { items: [2, 1], trust: Int.max_value() }
  expect by_trust([forward, backward]).order == [2, 1]
  expect by_trust([Source { ..forward, trust: backward.trust }, backward]).order == [1, 2]
}

test "the least trusted list has no say in what the others lose" {
  others = losses(letters.ruling(["ba", "ps", "asb", "as"]))
  expect losses(letters.ruling(["ba", "ps", "asb", "as", "sap"])).cut_text(" 4").0 == others
}

test "a key's item comes from the most trusted list that has it" {
  export = Source<Text> { items: ["id", "city"] }
  master = Source<Text> { items: ["ID", "Name"], trust: 1 }
  expect weave.merge_by_trust([export, master], name => name.lower_ascii()).order
    == ["ID", "Name", "city"]
}

test "overruling one pair keeps the precedences that reach across it" {
  expect settled(["cb", "abcd", "da"]) == "acbd"
}

test "an item stays between its neighbors when another key has to move" {
  expect settled(["abcz", "zaxbc"]) == "axbcz"
  expect settled(["zabc", "axbcz"]) == "zaxbc"
}

test "when an item's neighbors are parted, it stays with the one that moved less" {
  expect settled(["abcz", "zxabc"]) == "xabcz"
  expect settled(["zabc", "abcxz"]) == "zabcx"
}

test "an item stays with its real neighbor, and not one that the ruling put beside it" {
  expect settled(["abcdz", "abcdz", "azxcd"]) == "abxcdz"
}

test "an item that fits beside neither neighbor keeps as much of its list as it can" {
  expect settled(["badc", "abxcd"]) == "baxdc"
}

test "the report has every broken pair, and not only those that were side by side" {
  expect losses(letters.ruling(["abc", "", "ac"])) == ""
  expect losses(letters.ruling(["cb", "abcd", "da"])) == "1:b<c 2:d<a"
  expect losses(letters.ruling(["abc", "cba"])) == "1:c<b 1:c<a 1:b<a"
}

test "the report names lists by the caller's numbers, and starts with the most trusted" {
  sources = sources_of<Int>([[2, 1], [1, 2], [2, 1]], [0, 2, 1])
  expect by_trust(sources).overruled().map(lost => lost.list) == [2, 0]
}

test "a report too large to hold can still be begun" {
  forward = List.filled_by(50_000, key => key)
  ruling = by_trust(sources_of([forward, forward.reversed()]))
  expect ruling.order == forward
  expect ruling.overruled().first() == Precedence { list: 1, before: 49_999, after: 49_998 }
}

// Checks the spec's rule, and that a tie goes to the earlier list. The accepted precedences are the
// ones that the order respects.
fn expect_fair_ruling(lists: [List<Int>], trusts: [Int], back: [Int] = []) {
  ruling = by_trust(sources_of(lists, trusts), back)
  order = ruling.order
  expect model.has_each_key_once(order, lists)

  reported = ruling.overruled().list()
  ranking = model.ranking(trusts)
  expect reported.map(lost => ranking.find(lost.list) else -1).is_sorted()
  for i, list in lists {
    own = reported.filter(lost => lost.list == i).map(lost => (lost.before, lost.after))
    expect own.sorted() == model.broken(order, list).sorted()
  }

  for i, list in lists {
    var accepted = List<(Int, Int)>()
    for j, rival in lists {
      if trusts[j] > trusts[i] or (trusts[j] == trusts[i] and j <= i) {
        accepted.append(model.kept(order, rival))
      }
    }

    for (before, after) in model.broken(order, list) {
      expect model.leads_to(accepted, after, before)
    }
  }

  for lost in reported {
    circle = (ruling.explain(lost) else panic("every overruled precedence has a reason")).circle
    expect circle[0] == lost and circle.last()?.after == lost.before
    winners = ranking[..ranking.find(lost.list) else panic("every list is ranked")]
    if winners.any(list => model.has_before(lists[list], lost.after, lost.before)) {
      expect circle.size == 2
    }

    for i in 1..circle.size {
      step = circle[i]
      expect step.before == circle[i - 1].after and trusts[step.list] >= trusts[lost.list]
      expect model.has_before(lists[step.list], step.before, step.after)
      expect model.has_before(order, step.before, step.after)
    }
  }
}

test "every three lists of four keys are settled fairly" {
  lists = model.all_lists(4)

  // Renaming the keys turns any first list into one of these.
  for size in 0..=4 {
    first = List.filled_by(size, key => key)
    for second in lists {
      for third in lists { expect_fair_ruling([first, second, third], [3, 2, 1]) }
    }
  }
}

test "any lists are settled fairly" (sources: List<(List<Small>, Small)>) {
  expect_fair_ruling(
    model.widened(sources.map(source => source.0)),
    sources.map(source => source.1 / 2),
  )
}

test "lists that mostly agree are settled fairly" (seed: u64, moves: Small, trusts: [Small; 6]) {
  expect_fair_ruling(model.sampled_lists(seed, 6, 24, 3 * moves), trusts.map(trust => Int(trust)))
}

test "the reports describe the order when keys are named" (
  seed: u64,
  moves: Small,
  back: List<Small>,
) {
  expect_fair_ruling(model.sampled_lists(seed, 3, 7, moves), [0, 1, 0], back.map(key => Int(key)))
}

test "equally trusted lists that agree get the order that merge gives" (seed: u64) {
  lists = model.sampled_lists(seed, 6, 24, 0)
  expect by_trust(sources_of(lists)).order == weave.merge(lists, key => key)
}

// An item that's in only one of the better lists is left out, since it may have to move over for
// another, or be shared with a worse list.
test "adding less trusted lists never changes what the others lose among their shared keys" {
  for seed in 0..400 {
    lists = model.sampled_lists(u64(seed), 6, 4 + seed % 20, seed % 13)
    sources = sources_of(lists)
    with_all = by_trust(sources).order
    for count in 2..lists.size {
      without = by_trust(sources[..count]).order
      for list in lists[..count] {
        shared = list.filter(key => model.is_shared(key, lists[..count]))
        expect model.broken(with_all, shared) == model.broken(without, shared)
        expect model.respects(with_all, list) == model.respects(without, list)
      }
    }
  }
}
