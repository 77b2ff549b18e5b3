// Named keys go right to the back, except where that would break a rule that must always hold.

import random
import weave
import ./calls { by_trust, by_vote, sources_of }
import ./model { Small }

// The lists repeat no key, and the most trusted comes first. `plain` is their order with no names.
type Case { lists: List<List<Int>>, back: List<Int>, plain: List<Int> }

fn Case.keeps_shared_losses(self, order: [Int]) -> Bool {
  @lists.all(list => {
    shared = list.filter(key => model.is_shared(key, @lists))
    model.broken(order, shared) == model.broken(@plain, shared)
  })
}

fn Case.keeps_neighbors(self, order: [Int]) -> Bool {
  model.tied_keys(@plain, @lists, @back).all(key => {
    @lists.any(list => model.is_beside_neighbor(order, list, key))
  })
}

fn Case.keeps_losses(self, order: [Int]) -> Bool {
  @lists.all(list => model.broken(order, list) == model.broken(@plain, list))
}

// Says whether the key is tied to the one after it, and has no other neighbor.
fn Case.is_companion(self, key: Int) -> Bool {
  model.tied_keys(@plain, @lists, @back).has(key) and not @plain.any(other => {
    model.are_side_by_side(@plain, other, key)
      and @lists.any(list => model.are_side_by_side(list, other, key))
  })
}

// Tries every way to put the named keys among the others, in front of `placed`, that keeps the same
// losses and leaves each item a neighbor. Returns the first that `is_wanted`, where each place from
// the back goes to a named key if it can, and then to the one that was named last.
fn Case.farthest(
  self,
  others: [Int],
  named: [Int],
  placed: [Int],
  is_wanted: fn([Int]) -> Bool,
) -> List<Int>? {
  left = others + named
  if left.is_empty() {
    return if @keeps_neighbors(placed) and is_wanted(placed) { placed } else { none }
  }

  for key in reverse others.last_items(1) + named {
    is_held = @lists.any(list => {
      list.has(key) and left.any(next => list.has(next) and model.has_before(@plain, key, next))
    })

    if is_held { continue }
    found = @farthest(
      others.filter(other => other != key),
      named.filter(other => other != key),
      [key] + placed,
      is_wanted,
    )

    if found is not none { return found }
  }

  none
}

// No other places for the named keys are farther back, and an item that went along with one
// couldn't have stayed beside the neighbor before it.
fn Case.expect_no_better(self, order: [Int]) {
  named = model.distinct(@back).filter(key => order.has(key))
  others = order.filter(key => not named.has(key))
  expect @farthest(others, named, [], _ => true) == order

  stayed = others.filter(key => {
    not others.any(passed => {
      model.has_before(@plain, key, passed) and model.has_before(order, passed, key)
    })
  })

  for key in others.filter(key => not stayed.has(key)) {
    home = @lists.first_where(list => list.has(key)) else panic("each key has a list")
    rest = others.filter(other => other != key)
    for at in 0..=rest.size {
      rival = rest[..at] + [key] + rest[at..]
      if not model.respects(@plain, rival.filter(k => k == key or stayed.has(k))) { continue }
      found = @farthest(rival, named, [], whole => home.any(previous => {
        model.are_side_by_side(home, previous, key) and model.are_side_by_side(whole, previous, key)
      }))

      expect found is none
    }
  }
}

fn Case.expect_right(self, order: [Int], is_fair: fn([Int]) -> Bool) {
  expect model.has_each_key_once(order, @lists)
  expect is_fair(order) and @keeps_shared_losses(order) and @keeps_neighbors(order)

  wanted = model.sent_back(@plain, @back)
  if is_fair(wanted) and @keeps_shared_losses(wanted) and @keeps_neighbors(wanted) {
    expect order == wanted
    return
  }

  expect @keeps_losses(order)
  @expect_no_better(order)
  named = model.distinct(@back)
  along = @plain.filter(key => {
    @is_companion(key) and named.any(next => model.are_side_by_side(@plain, key, next))
  })

  others = @plain.filter(key => not named.has(key) and not along.has(key))
  expect order.filter(key => others.has(key)) == others

  // Up to the next key from its own lists, a named key only yields to companions and later names.
  for at, key in order {
    turn = named.find(key) else continue
    for later in order[at + 1..] {
      if @lists.any(list => list.has(key) and list.has(later)) { break }
      expect @is_companion(later) or (named.find(later) is some(other) and other > turn)
    }
  }
}

fn expect_right_orders(given: [List<Int>], trusts: [Int], back: [Int]) {
  sources = sources_of(given, trusts)
  lists = model.ranking(trusts).map(list => model.distinct(given[list]))

  trusted = Case { lists, back, plain: by_trust(sources).order }
  trusted.expect_right(by_trust(sources, back).order, order => model.is_fair(order, lists))

  voted = Case { lists, back, plain: by_vote(sources).order }
  voted.expect_right(
    by_vote(sources, back).order,
    order => model.is_fair_vote(order, given, trusts),
  )

  plain = weave.merge(given, key => key) catch contradiction {
    expect weave.merge(given, key => key, back) fails contradiction
    return
  }

  Case { lists, back, plain }.expect_right(
    weave.merge(given, key => key, back),
    order => lists.all(list => model.respects(order, list)),
  )
}

test "every two lists of four keys, with any of them named" {
  lists = model.all_lists(4)

  // Renaming the keys turns any first list into one of these.
  for size in 0..=4 {
    first = List.filled_by(size, key => key)
    for second in lists {
      for back in lists { expect_right_orders([first, second], [0, 0], back) }
    }
  }
}

test "any lists, with any names" (given: List<(List<Small>, Small)>, back: List<Small>) {
  expect_right_orders(
    model.widened(given.map(source => source.0)),
    given.map(source => source.1 / 3),
    back.map(key => Int(key)),
  )
}

test "lists that mostly agree, with a few names" {
  for seed in 0..3000 {
    var rng = random.new(u64(seed))
    key_count = 4 + rng.below(10)
    lists = if seed % 4 == 0 {
      model.short_lists(u64(seed), rng.below(3))[..2 + rng.below(8)]
    } else {
      model.sampled_lists(u64(seed), 2 + rng.below(4), key_count, rng.below(6))
    }

    back = List.filled_by(1 + rng.below(4), _ => rng.below(key_count + 1))
    expect_right_orders(lists, lists.map(_ => rng.below(2)), back)
  }
}

// Returns short lists that agree on a few shared keys, and whose strays compete for places.
fn lists_with_a_stray_each(edit rng: random.Rng) -> List<List<Int>> {
  var lists = List.filled(3 + rng.below(3), List<Int>())
  for i, edit list in lists {
    list = List.filled_by(4, key => key).filter(_ => rng.below(2) == 0)
    list.insert(rng.below(list.size + 1), 4 + i)
  }

  lists
}

test "lists whose strays compete for places, with a few names" {
  for seed in 0..3000 {
    var rng = random.new(u64(seed))
    lists = lists_with_a_stray_each(edit rng)
    back = List.filled_by(1 + rng.below(4), _ => rng.below(4 + lists.size))
    expect_right_orders(lists, lists.map(_ => 0), back)
  }
}

test "naming only keys that no list has changes nothing" (seed: u64, moves: Small) {
  lists = model.sampled_lists(seed, 6, 16, moves)
  sources = sources_of(lists)
  back: List<Int> = [16, -1, 16]
  expect by_trust(sources, back).order == by_trust(sources).order
  expect by_vote(sources, back).order == by_vote(sources).order

  agreeing = model.sampled_lists(seed, 6, 16, 0)
  expect weave.merge(agreeing, key => key, back) == weave.merge(agreeing, key => key)
}
