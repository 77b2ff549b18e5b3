// Times the package on large inputs. Each merge checks its own answer, and panics if it's wrong.

import random
import weave { Source }

// As many as an Excel sheet can have.
const most_columns = 16_384

type Sheets = List<List<Text>>

// Each sheet has nine in ten of the common columns, and a few of its own.
fn agreeing(sheet_count: Int, column_count: Int, edit rng: random.Rng) -> Sheets {
  var sheets = List.filled(sheet_count, List<Text>())
  for sheet in 0..sheet_count {
    for column in 0..column_count {
      roll = rng.below(100)
      if roll < 90 { sheets[sheet].push("column {column}") }
      if roll == 99 { sheets[sheet].push("column {column} of sheet {sheet}") }
    }
  }

  sheets
}

fn with_moved_columns(take sheets: Sheets, every_nth: Int, edit rng: random.Rng) -> Sheets {
  for at in 0..sheets.size by every_nth {
    edit sheet = sheets[at]
    column = sheet.remove(rng.below(sheet.size))
    sheet.insert(rng.below(sheet.size + 1), column)
  }

  sheets
}

fn with_swapped_columns(take sheets: Sheets, edit rng: random.Rng) -> Sheets {
  for edit sheet in sheets {
    for _ in 0..10 {
      at = rng.below(sheet.size - 1)
      sheet.swap(at, at + 1)
    }
  }

  sheets
}

// The first sheet has its total in front, and the others have it last.
fn with_totals(take sheets: Sheets) -> Sheets {
  sheets[0].insert(0, "total")
  for edit sheet in sheets[1..] { sheet.push("total") }
  sheets
}

fn shuffled(take sheets: Sheets, edit rng: random.Rng) -> Sheets {
  for edit sheet in sheets { rng.shuffle(edit sheet) }
  sheets
}

fn random_pairs(count: Int, edit rng: random.Rng) -> Sheets {
  var sheets = List.filled(count, List<Text>())
  for edit sheet in sheets {
    for _ in 0..2 { sheet.push("column {rng.below(count / 4)}") }
  }

  sheets
}

// Only the last pair disagrees with those before it, but that tangles them all.
fn ring_of_pairs(count: Int, edit rng: random.Rng) -> Sheets {
  var sheets = List.filled_by(count, i => List.filled_by(2, j => "column {(i + j) % count}"))
  rng.shuffle(edit sheets)
  sheets
}

fn measure(label: Str, sheets: Sheets) {
  sources = sheets.map(items => Source { items })
  start = Clock.monotonic()
  outcome = "{weave.merge(sheets, name => name).size} columns" catch contradiction {
    "a circle of {contradiction.circle.size}"
  }

  merged = Clock.monotonic()
  ruling = weave.merge_by_trust(sources, name => name)
  settled = Clock.monotonic()
  reason = if ruling.overruled().first() is some(lost) { ruling.explain(lost) } else { none }
  explained = Clock.monotonic()
  displaced = ruling.displaced()
  listed = Clock.monotonic()

  Console.print("{label}: {outcome}")
  Console.print("  merge {(merged - start).ms()} ms, merge_by_trust {(settled - merged).ms()} ms")
  if reason is not none {
    Console.print("  first reason {(explained - settled).ms()} ms")
  }

  Console.print("  {displaced.size} displaced, listed in {(listed - explained).ms()} ms")
  if listed - explained > 5s { panic("listing what's displaced has become far slower") }
}

fn measure_vote(label: Str, sheets: Sheets) {
  sources = sheets.map(items => Source { items })
  start = Clock.monotonic()
  ruling = weave.merge_by_vote(sources, name => name)
  time = Clock.monotonic() - start
  Console.print("{label}: merge_by_vote {time.ms()} ms, {ruling.displaced().size} displaced")
  if time > 15s { panic("a vote has become far slower") }

  lost = ruling.overruled().first() else return
  asked = Clock.monotonic()
  reason = ruling.explain(lost) else panic("every overruled precedence has a reason")
  Console.print("  a reason of {reason.circle.size} in {(Clock.monotonic() - asked).ms()} ms")
}

// Says how long each of the three merges takes.
fn times_with(sheets: Sheets, back: [Text]) -> Text {
  sources = sheets.map(items => Source { items })
  start = Clock.monotonic()
  _ = weave.merge(sheets, name => name, back) catch _ {}
  merged = Clock.monotonic()
  _ = weave.merge_by_trust(sources, name => name, back)
  settled = Clock.monotonic()
  _ = weave.merge_by_vote(sources, name => name, back)
  voted = Clock.monotonic()
  if voted - start > 15s { panic("sending keys to the back has become far slower") }

  "merge {(merged - start).ms()} ms, merge_by_trust {(settled - merged).ms()} ms, "
    + "merge_by_vote {(voted - settled).ms()} ms"
}

// Half of the sheets end with notes and a total, and the others with a price.
fn measure_back(label: Str, take sheets: Sheets) {
  for at, edit sheet in sheets {
    sheet.append(if at % 2 == 0 { ["notes", "total"] } else { ["price"] })
  }

  Console.print("{label}, with keys sent to the back")
  Console.print("  none: {times_with(sheets, [])}")
  Console.print("  two that can go: {times_with(sheets, ["notes", "total"])}")
  Console.print("  one more that can't: {times_with(sheets, ["notes", "total", "column 9"])}")
  Console.print("  a whole sheet, backward: {times_with(sheets, sheets[0].reversed())}")
}

// The first sheet loses on its total, so the column that follows it there can go right across.
fn measure_crossing(take sheets: Sheets) {
  sheets = with_totals(sheets)
  sheets[0].insert(1, "notes")
  Console.print("40 full sheets, one with its total and notes in front")
  Console.print("  none: {times_with(sheets, [])}")
  Console.print("  notes: {times_with(sheets, ["notes"])}")
}

fn main() {
  var rng = random.new(1)
  measure("40 sheets of 200, shuffled", shuffled(agreeing(40, 200, edit rng), edit rng))

  wide = agreeing(40, most_columns, edit rng)
  measure("40 full sheets that agree", wide)
  measure("40 full sheets, each with a column moved", with_moved_columns(wide, 1, edit rng))
  measure("40 full sheets, shuffled", shuffled(wide, edit rng))

  long = agreeing(2, 1_000_000, edit rng)
  measure("2 lists of a million, one backward", [long[0], long[1].reversed()])

  many = agreeing(100_000, 30, edit rng)
  measure("100,000 lists of 30, a few with a column moved", with_moved_columns(many, 100, edit rng))
  measure("10,000 random pairs", random_pairs(10_000, edit rng))
  measure("10,000 pairs in one ring", ring_of_pairs(10_000, edit rng))

  measure_vote("40 sheets of 500, shuffled", shuffled(agreeing(40, 555, edit rng), edit rng))
  measure_vote("40 full sheets that agree", wide)
  measure_vote("40 full sheets, each with ten swaps", with_swapped_columns(wide, edit rng))
  measure_vote("40 full sheets, one with a column moved right across", with_totals(wide))
  measure_vote("40 full sheets, each with a column moved", with_moved_columns(wide, 1, edit rng))
  measure_vote("100,000 lists of 30 that agree", many)
  measure_vote("10,000 lists of 30, shuffled", shuffled(many[..10_000], edit rng))
  measure_vote("10,000 random pairs", random_pairs(10_000, edit rng))
  measure_vote("10,000 pairs in one ring", ring_of_pairs(10_000, edit rng))

  measure_back("40 full sheets that agree", wide)
  measure_back("40 full sheets, each with ten swaps", with_swapped_columns(wide, edit rng))
  measure_crossing(wide)
}
