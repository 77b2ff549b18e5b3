// Times large votes on sheets that have a lot in common.

import random
import weave { Displaced, Ruling, Source }

type Sheets = List<List<Text>>

fn columns(prefix: Str, count: Size) -> List<Text> { List.filled_by(count, i => "{prefix}{i}") }

// The votes take a second or less, so the limit leaves room for a slow or busy machine.
fn quick_vote(label: Str, sheets: Sheets) -> Ruling<Text, Text> {
  start = Clock.monotonic()
  ruling = weave.merge_by_vote(sheets.map(items => Source { items }), name => name)
  time = Clock.monotonic() - start
  Console.print("{label}: {time.ms()} ms")
  if time > 15s { panic("the vote is far too slow") }
  ruling
}

// The first 13 of forty sheets have their total in front, and the others have it last.
fn with_totals(columns_of: fn(Int) -> List<Text>) -> Sheets {
  List.filled_by(40, sheet => {
    if sheet < 13 { ["total"] + columns_of(sheet) } else { columns_of(sheet) + ["total"] }
  })
}

fn time_own_columns() {
  alternating = with_totals(sheet => {
    List.filled_by(15_000, i => if i % 2 == 0 { "c{i}_{sheet}" } else { "c{i}" })
  })

  order = quick_vote("every other column is a sheet's own", alternating).order
  if order.filter(name => not name.contains("_"))
      != List.filled_by(7_500, i => "c{2 * i + 1}") + ["total"] {
    panic("the shared columns are out of order")
  }

  rows = with_totals(sheet => ["id"] + columns("{sheet}_", 15_000) + ["city"])
  shared = quick_vote("all but three are", rows).order.filter(name => not name.contains("_"))
  if shared != ["id", "city", "total"] { panic("the shared columns are out of order") }
}

// The first `moved_count` sheets have their first `block_size` columns at the end.
fn with_block_moved(take sheets: Sheets, moved_count: Size, block_size: Size) -> Sheets {
  for edit sheet in sheets[..moved_count] { sheet = sheet[block_size..] + sheet[..block_size] }
  sheets
}

fn time_swapped_halves() {
  usual = columns("c", 500)
  ruling =
    quick_vote("500 sheets in two layouts", with_block_moved(List.filled(500, usual), 200, 250))
  displaced = List.filled_by(200, list => usual[..250].map(key => Displaced { list, key }))
  if ruling.order != usual or ruling.displaced() != displaced.flat_map(own => own) {
    panic("the first half should be displaced in 200 sheets")
  }
}

// Each of these takes some ten seconds, so they're only timed once.
fn time_moved_block(edit rng: random.Rng) {
  usual = columns("c", 15_000)
  one = with_block_moved(List.filled(40, usual), 1, 1_000)
  many = with_own_columns(with_block_moved(List.filled(40, usual), 19, 1_000), 5, 1, edit rng)
  times = [one, many].map(sheets => {
    start = Clock.monotonic()
    order = weave.merge_by_vote(sheets.map(items => Source { items }), name => name).order
    if order.filter(name => not name.contains("_")) != usual { panic("the majority should win") }
    Clock.monotonic() - start
  })

  Console.print("a block moved in 19 sheets: {times[1].ms()} ms, and in one: {times[0].ms()} ms")
  if times[1] > times[0] * 5 { panic("the vote is far slower than it needs to be") }
}

// How a sheet departs from the usual order.
type Change = first_column_last | last_column_first | halves_swapped | backward | shuffled

fn changed(take sheet: List<Text>, change: Change, edit rng: random.Rng) -> List<Text> {
  cut = match change {
    :first_column_last => 1
    :last_column_first => sheet.size - 1
    :halves_swapped => sheet.size / 2
    :backward | :shuffled => 0
  }

  if change == :backward { sheet.reverse() }
  if change == :shuffled { rng.shuffle(edit sheet) }
  sheet[cut..] + sheet[..cut]
}

// Gives each sheet `row_count` rows of its own columns, anywhere.
fn with_own_columns(
  take sheets: Sheets,
  row_count: Size,
  row_size: Size,
  edit rng: random.Rng,
) -> Sheets {
  for at, edit sheet in sheets {
    var gaps = List.filled(sheet.size + 1, List<Text>())
    for row in 0..row_count {
      gaps[rng.below(gaps.size)].append(columns("{at}_{row}_", row_size))
    }

    for gap, name in sheet { gaps[gap].push(name) }
    sheet = gaps.flat_map(gap => gap)
  }

  sheets
}

// Returns the better of two times, since the machine may be busy.
fn time_of(merge: fn()) -> Duration {
  times = List.filled_by(2, _ => {
    start = Clock.monotonic()
    merge()
    Clock.monotonic() - start
  })

  min(times[0], times[1])
}

fn time_by_vote(sheets: Sheets, back: [Text] = []) -> Duration {
  sources = sheets.map(items => Source { items })
  time_of(() => { _ = weave.merge_by_vote(sources, name => name, back) })
}

// A vote may take as long as one on `simpler`, and then what it takes to read the sheets and place
// their columns, as the merge by trust does. The margin is wide, since the machine may be busy.
fn expect_no_slower(label: Str, sheets: Sheets, simpler: Sheets, back: [Text] = []) {
  sources = sheets.map(items => Source { items })
  expected =
    time_by_vote(simpler) + time_of(() => { _ = weave.merge_by_trust(sources, name => name, back) })

  time = time_by_vote(sheets, back)
  Console.print("{label}: {time.ms()} ms, against {expected.ms()} ms")
  if time > expected * 6 + 100ms { panic("the vote is far slower than it needs to be") }
}

fn own_columns_add_little(change: Change, edit rng: random.Rng) {
  var sheets = List.filled(40, columns("c", 200))
  for edit sheet in sheets[..1 + rng.below(39)] { sheet = changed(sheet, change, edit rng) }
  for (row_count, row_size) in [(1, 2_000), (100, 20), (2_000, 1)] {
    label = "{change}, with {row_count} rows of {row_size} own columns"
    wide = with_own_columns(sheets, row_count, row_size, edit rng)
    expect_no_slower(label, wide, sheets)
    expect_no_slower("{label}, and one named", wide, sheets, ["0_0_{row_size - 1}"])
  }
}

fn repeated_layouts_add_little(change: Change, edit rng: random.Rng) {
  for (sheet_count, column_count) in [(100, 400), (400, 200)] {
    usual = columns("c", column_count)
    odd = changed(usual, change, edit rng)
    once = [odd] + List.filled(sheet_count - 1, usual)
    odd_count = sheet_count / 4 + rng.below(sheet_count / 2)
    var sheets = List.filled(odd_count, odd) + List.filled(sheet_count - odd_count, usual)
    rng.shuffle(edit sheets)

    label = "{change}, in {odd_count} of {sheet_count} sheets"
    expect_no_slower(label, sheets, once)
    expect_no_slower("{label}, with own columns", with_own_columns(sheets, 3, 1, edit rng), once)
  }
}

// The sheets that win shouldn't cost a count each, either.
fn time_many_winners() {
  sheets = with_block_moved(List.filled(2_000, columns("c", 2_000)), 1, 1)
  _ = quick_vote("a column moved in one of 2,000 sheets", sheets)
}

fn main() {
  var rng = random.new(1)
  for change in Change.all {
    own_columns_add_little(change, edit rng)
    repeated_layouts_add_little(change, edit rng)
  }

  time_own_columns()
  time_swapped_halves()
  time_many_winners()
  time_moved_block(edit rng)
}
