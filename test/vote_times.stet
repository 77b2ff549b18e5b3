// Times large votes on sheets that have a lot in common. Each time is held to a limit by `hold_to`.
// The margins are wide, since the machine may be slow or busy.

import random
import weave { Displaced, Ruling, Source }

type Sheet = List<Text>
type Sheets = List<Sheet>

// The limit for a vote that should take a second or less.
const quick = 15s

fn main() {
  var rng = random.new(1)
  for change in Change.all {
    strays_add_little(change, edit rng)
    repeated_layouts_add_little(change, edit rng)
  }

  many_strays_are_quick()
  swapped_halves_are_quick()
  many_winners_are_quick()
  repeating_a_moved_block_adds_little(edit rng)
}

fn strays_add_little(change: Change, edit rng: random.Rng) {
  var sheets = List.filled(40, columns("c", 200))
  for edit sheet in sheets[..1 + rng.below(39)] { sheet = changed(sheet, change, edit rng) }
  for (row_count, row_size) in [(1, 2_000), (100, 20), (2_000, 1)] {
    label = "{change}, with {row_count} rows of {row_size} strays"
    wide = with_strays(sheets, row_count, row_size, edit rng)
    hold_to_simpler(label, wide, sheets)
    hold_to_simpler("{label}, and one named", wide, sheets, ["0_0_{row_size - 1}"])
  }
}

fn repeated_layouts_add_little(change: Change, edit rng: random.Rng) {
  for (sheet_count, column_count) in [(100, 400), (400, 200)] {
    usual = columns("c", column_count)
    odd = changed(usual, change, edit rng)
    once = two_layouts(sheet_count, usual, odd, 1)
    odd_count = sheet_count / 4 + rng.below(sheet_count / 2)
    var sheets = two_layouts(sheet_count, usual, odd, odd_count)
    rng.shuffle(edit sheets)

    label = "{change}, in {odd_count} of {sheet_count} sheets"
    hold_to_simpler(label, sheets, once)
    hold_to_simpler("{label}, with strays", with_strays(sheets, 3, 1, edit rng), once)
  }
}

fn many_strays_are_quick() {
  (alternating, first_time) = timed_vote(with_totals(sheet => {
    List.filled_by(15_000, i => if i % 2 == 0 { "c{i}_{sheet}" } else { "c{i}" })
  }))

  hold_to("every other column is a stray", first_time, quick)
  expect_shared_order(alternating, List.filled_by(7_500, i => "c{2 * i + 1}") + ["total"])

  (rows, second_time) =
    timed_vote(with_totals(sheet => ["id"] + columns("{sheet}_", 15_000) + ["city"]))
  hold_to("all but three are", second_time, quick)
  expect_shared_order(rows, ["id", "city", "total"])
}

fn swapped_halves_are_quick() {
  usual = columns("c", 500)
  (ruling, time) = timed_vote(two_layouts(500, usual, with_block_moved(usual, 250), 200))
  hold_to("500 sheets in two layouts", time, quick)

  displaced = List.filled_by(200, list => usual[..250].map(key => Displaced { list, key }))
  if ruling.order != usual or ruling.displaced() != displaced.flat_map(keys => keys) {
    panic("the first half should be displaced in 200 sheets")
  }
}

// The sheets that win shouldn't cost a count each, either.
fn many_winners_are_quick() {
  usual = columns("c", 2_000)
  (_, time) = timed_vote(two_layouts(2_000, usual, with_block_moved(usual, 1), 1))
  hold_to("a column moved in one of 2,000 sheets", time, quick)
}

// Each of these takes some ten seconds, so they're only timed once.
fn repeating_a_moved_block_adds_little(edit rng: random.Rng) {
  usual = columns("c", 15_000)
  odd = with_block_moved(usual, 1_000)
  (one, time_for_one) = timed_vote(two_layouts(40, usual, odd, 1))
  (many, time) = timed_vote(with_strays(two_layouts(40, usual, odd, 19), 5, 1, edit rng))
  hold_to("a block moved in 19 sheets, against one", time, time_for_one * 5)
  expect_shared_order(one, usual)
  expect_shared_order(many, usual)
}

fn hold_to(label: Str, time: Duration, limit: Duration) {
  Console.print("{label}: {time.ms()} ms, with a limit of {limit.ms()} ms")
  if time > limit { panic("the vote is far slower than it needs to be") }
}

// A vote should take about as long as one on `simpler`, and then what it takes to read the sheets
// and place their columns, as the merge by trust does.
fn hold_to_simpler(label: Str, sheets: Sheets, simpler: Sheets, back: [Text] = []) {
  (sources, simpler_sources) = (sources_of(sheets), sources_of(simpler))
  expected = best_time(() => { _ = weave.merge_by_vote(simpler_sources, name => name) })
    + best_time(() => { _ = weave.merge_by_trust(sources, name => name, back) })

  time = best_time(() => { _ = weave.merge_by_vote(sources, name => name, back) })
  hold_to(label, time, expected * 6 + 100ms)
}

// Only a stray has an underscore in its name.
fn expect_shared_order(ruling: Ruling<Text, Text>, expected: [Text]) {
  if ruling.order.filter(name => not name.contains("_")) != expected {
    panic("the shared columns are out of order")
  }
}

fn timed<R: Owned>(work: fn() -> R) -> (R, Duration) {
  start = Clock.monotonic()
  outcome = work()
  (outcome, Clock.monotonic() - start)
}

fn timed_vote(sheets: Sheets) -> (Ruling<Text, Text>, Duration) {
  timed(() => weave.merge_by_vote(sources_of(sheets), name => name))
}

// Returns the better of two times.
fn best_time(work: fn()) -> Duration { min(timed(work).1, timed(work).1) }

fn sources_of(sheets: Sheets) -> List<Source<Text>> { sheets.map(items => Source { items }) }

fn columns(prefix: Str, count: Size) -> Sheet { List.filled_by(count, i => "{prefix}{i}") }

// The odd sheets come first.
fn two_layouts(sheet_count: Size, usual: Sheet, odd: Sheet, odd_count: Size) -> Sheets {
  List.filled(odd_count, odd) + List.filled(sheet_count - odd_count, usual)
}

// Moves the first `block_size` columns to the end.
fn with_block_moved(sheet: Sheet, block_size: Size) -> Sheet {
  sheet[block_size..] + sheet[..block_size]
}

// How a sheet departs from the usual order.
type Change = first_column_last | last_column_first | halves_swapped | backward | shuffled

fn changed(take sheet: Sheet, change: Change, edit rng: random.Rng) -> Sheet {
  match change {
    :first_column_last => with_block_moved(sheet, 1)
    :last_column_first => with_block_moved(sheet, sheet.size - 1)
    :halves_swapped => with_block_moved(sheet, sheet.size / 2)
    :backward => sheet.reversed()
    :shuffled => {
      rng.shuffle(edit sheet)
      sheet
    }
  }
}

// The first 13 of forty sheets have their total in front, and the others have it last.
fn with_totals(columns_of: fn(Int) -> Sheet) -> Sheets {
  List.filled_by(40, sheet => {
    if sheet < 13 { ["total"] + columns_of(sheet) } else { columns_of(sheet) + ["total"] }
  })
}

// Gives each sheet `row_count` rows of strays, anywhere.
fn with_strays(
  take sheets: Sheets,
  row_count: Size,
  row_size: Size,
  edit rng: random.Rng,
) -> Sheets {
  for at, edit sheet in sheets {
    var gaps = List.filled(sheet.size + 1, List<Text>())
    for row in 0..row_count {
      gaps[rng.below(gaps.size)].append(columns("{at}_{row}_", row_size))
    }

    for gap, name in sheet { gaps[gap].push(name) }
    sheet = gaps.flat_map(gap => gap)
  }

  sheets
}
