// Times large votes on sheets that have a lot in common.

import weave { Ruling, Source }

type Sheets = List<List<Text>>

fn columns(prefix: Str, count: Size) -> List<Text> { List.filled_by(count, i => "{prefix}{i}") }

// The votes take a second or less, so the limit leaves room for a slow or busy machine.
fn quick_vote(label: Str, sheets: Sheets) -> Ruling<Text, Text> {
  start = Clock.monotonic()
  ruling = weave.merge_by_vote(sheets.map(items => Source { items }), name => name)
  time = Clock.monotonic() - start
  Console.print("{label}: {time.ms()} ms")
  if time > 15s { panic("the vote is far too slow") }
  ruling
}

// The first 13 of forty sheets have their total in front, and the others have it last.
fn with_totals(columns_of: fn(Int) -> List<Text>) -> Sheets {
  List.filled_by(40, sheet => {
    if sheet < 13 { ["total"] + columns_of(sheet) } else { columns_of(sheet) + ["total"] }
  })
}

fn time_own_columns() {
  alternating = with_totals(sheet => {
    List.filled_by(15_000, i => if i % 2 == 0 { "c{i}_{sheet}" } else { "c{i}" })
  })

  order = quick_vote("every other column is a sheet's own", alternating).order
  if order.filter(name => not name.contains("_"))
      != List.filled_by(7_500, i => "c{2 * i + 1}") + ["total"] {
    panic("the shared columns are out of order")
  }

  rows = with_totals(sheet => ["id"] + columns("{sheet}_", 15_000) + ["city"])
  shared = quick_vote("all but three are", rows).order.filter(name => not name.contains("_"))
  if shared != ["id", "city", "total"] { panic("the shared columns are out of order") }
}

fn main() { time_own_columns() }
