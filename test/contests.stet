// Times merges in which many strays compete for the places beside their neighbors.

import random
import weave

// Each list is a shared key, a stray, and another shared key.
fn lists_between(pairs: [(Int, Int)]) -> List<List<Int>> {
  var lists = List<List<Int>>()
  for i, pair in pairs {
    (before, after) = (3 * pair.0, 3 * pair.1 + 1)
    lists.push([before, 3 * i + 2, after])
    lists.push([before, after])
  }

  lists
}

// Returns the best of three times, since the machine may be busy.
fn time_to_merge(pairs: [(Int, Int)]) -> Duration {
  lists = lists_between(pairs)
  times = List.filled_by(3, _ => {
    start = Clock.monotonic()
    _ = weave.merge(lists, key => key) catch _ { panic("these lists agree") }
    Clock.monotonic() - start
  })

  times.min() else panic("it ran three times")
}

// Returns a tree of contests that always has one free place, so each newcomer makes others move
// over. A link is two items that want the same place, and a third joins it to its parent.
fn tree(link_count: Int, parent_of: fn(Int) -> Int) -> List<(Int, Int)> {
  var pairs = List<(Int, Int)>()
  for link in 0..link_count {
    pairs.extend([(link, 2 * link), (link, 2 * link + 1)])
    if link > 0 { pairs.push((max(0, parent_of(link)), 2 * link + 1)) }
  }

  pairs
}

// The margin is wide, so this only catches work that has become quadratic.
fn expect_no_slower(label: Str, pairs: [(Int, Int)]) {
  uncontested = time_to_merge(List.filled_by(pairs.size, i => (i, i)))
  contested = time_to_merge(pairs)
  Console.print("{label}: {contested.ms()} ms, and {uncontested.ms()} ms with no contest")
  if contested > uncontested * 20 { panic("a contest made the merge far slower") }
}

fn expect_no_slower_any_way(label: Str, take pairs: List<(Int, Int)>, edit rng: random.Rng) {
  expect_no_slower(label, pairs)
  expect_no_slower("{label}, backward", pairs.reversed())
  expect_no_slower("{label}, mirrored", pairs.map(pair => (pair.1, pair.0)))
  expect_no_slower("{label}, overfull", pairs + pairs)
  rng.shuffle(edit pairs)
  expect_no_slower("{label}, shuffled", pairs)
}

fn main() {
  var rng = random.new(1)
  for arms in [1, 2, 5] {
    expect_no_slower_any_way("{arms} arms", tree(20_000, link => link - arms), edit rng)
  }

  for reach in [3, 100] {
    pairs = tree(20_000, link => link - 1 - rng.below(reach))
    expect_no_slower_any_way("random, within {reach}", pairs, edit rng)
  }
}
