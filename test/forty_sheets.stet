// Judges rulings on forty sheets by the spec's words, without relying on the package's own checks.

import random
import weave { Precedence, Source }

// As many as an Excel sheet can have.
const most_columns = 16_384

// Each sheet has `percent` of the columns. Some trusts are equal, and they're in no order.
fn sheets(column_count: Int, percent: Int, moves: Int, edit rng: random.Rng) -> List<Source<Int>> {
  var sources = List<Source<Int>>()
  for _ in 0..40 {
    var items = List.filled_by(column_count, column => column)
    items.retain(_ => rng.below(100) < percent)
    for _ in 0..moves {
      column = items.remove(rng.below(items.size))
      items.insert(rng.below(items.size + 1), column)
    }

    sources.push(Source { items, trust: rng.below(10) })
  }

  sources
}

fn ranking(sources: [Source<Int>]) -> List<Size> {
  lists: List<Size> = List.filled_by(sources.size, list => list)
  lists.sorted_by(list => (-sources[list].trust, list))
}

fn positions(columns: [Int]) -> Map<Int, Int> {
  Map.of_pairs(List.filled_by(columns.size, at => (columns[at], at)))
}

// Tries every pair of every sheet, against a table of all that the accepted precedences imply.
fn judge_every_pair(sources: [Source<Int>]) {
  ruling = weave.merge_by_trust(sources, column => column)
  ranks = positions(ruling.order)
  var leads = List.filled(ranks.size, List.filled(ranks.size, false))
  var broken = List<Precedence<Int>>()
  for list in ranking(sources) {
    (items, first) = (sources[list].items, broken.size)
    for i, before in items {
      for after in items[i + 1..] {
        if ranks[before] < ranks[after] {
          leads[ranks[before]][ranks[after]] = true
        } else {
          broken.push(Precedence { list, before, after })
        }
      }
    }

    for middle in 0..ranks.size {
      for start in 0..middle {
        if not leads[start][middle] { continue }
        for goal in middle + 1..ranks.size {
          if leads[middle][goal] { leads[start][goal] = true }
        }
      }
    }

    for lost in broken[first..] {
      if not leads[ranks[lost.after]][ranks[lost.before]] { panic("{lost} closes no circle") }
    }
  }

  report = ruling.overruled().list()
  if broken.is_empty() { panic("these sheets were meant to disagree") }
  if report.size != broken.size or Set.of(report) != Set.of(broken) { panic("the report is wrong") }
}

// Full sheets have billions of pairs, so this picks a few of each sheet's reversed ones.
fn judge_some_pairs(sources: [Source<Int>], edit rng: random.Rng) {
  ruling = weave.merge_by_trust(sources, column => column)
  ranks = positions(ruling.order)
  places = sources.map(source => positions(source.items))
  lists = ranking(sources)
  for place, list in lists {
    items = sources[list].items
    reversals =
      List.filled_by(items.size - 1, at => at).filter(at => ranks[items[at]] > ranks[items[at + 1]])
    if reversals.is_empty() != (place == 0) {
      panic("all but the most trusted sheet should lose something")
    }

    for _ in 0..3 {
      at = rng.choice(reversals) else break
      lost = Precedence { list, before: items[at], after: items[at + 1] }
      circle = (ruling.explain(lost) else panic("{lost} has no reason")).circle
      var reached = lost.after
      for step in circle[1..] {
        is_accepted = lists[..=place].has(step.list)
          and places[step.list][step.before] < places[step.list][step.after]
          and ranks[step.before] < ranks[step.after]
        if step.before != reached or not is_accepted { panic("{step} is no reason for {lost}") }
        reached = step.after
      }

      if circle[0] != lost or reached != lost.before { panic("{lost} closes no circle") }
    }
  }
}

// The voters' trust, their number, and the first one's index negated.
type Strength = (Int, Int, Int)

const unstated: Strength = (Int.min_value(), 0, 0)

// Tries every pair that a vote breaks, against a table of the strongest accepted ways.
fn judge_vote(sources: [Source<Int>]) {
  ranks = positions(weave.merge_by_vote(sources, column => column).order)
  var strengths = List.filled(ranks.size, List.filled(ranks.size, unstated))
  for list, source in sources {
    own = source.items.map(column => ranks[column])
    for i, before in own {
      for after in own[i + 1..] {
        edit strength = strengths[before][after]
        if source.trust > strength.0 { strength = (source.trust, 0, -list) }
        if source.trust == strength.0 { strength.1 += 1 }
      }
    }
  }

  for start in 0..ranks.size {
    var ways = copy strengths[start]
    for goal in start + 1..ranks.size {
      for middle in start + 1..goal {
        ways[goal] = max(ways[goal], min(ways[middle], strengths[middle][goal]))
      }

      if ways[goal] < strengths[goal][start] { panic("a precedence lost to weaker ones") }
    }
  }
}

// The sheets disagree, so `merge` has to refuse them, and say why.
fn judge_refusal(sources: [Source<Int>]) {
  _ = weave.merge(sources.map(source => source.items), column => column) catch contradiction {
    circle = contradiction.circle
    for i, step in circle {
      places = positions(sources[step.list].items)
      if places[step.before] >= places[step.after]
          or step.after != circle[(i + 1) % circle.size].before {
        panic("{step} isn't part of a circle")
      }
    }

    return
  }

  panic("sheets that disagree were merged")
}

fn main() {
  var rng = random.new(1)
  for percent in [10, 50, 90] {
    for moves in [1, 5, 200] { judge_every_pair(sheets(200, percent, moves, edit rng)) }
  }

  for (percent, moves) in [(90, 5), (10, 50), (90, 5_000)] {
    sources = sheets(most_columns, percent, moves, edit rng)
    judge_some_pairs(sources, edit rng)
    judge_refusal(sources)
  }

  for percent in [10, 50, 100] {
    for moves in [1, 5, 2_000] {
      sources = sheets(500, percent, moves, edit rng)
      judge_vote(sources)
      judge_vote(sources.map(source => Source { items: source.items }))
    }
  }
}
