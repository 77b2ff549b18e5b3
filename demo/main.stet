// Chooses one column order for an export of several spreadsheets.

import weave { Source }

data Column { title: Text }

fn sheet(header: Str) -> List<Column> { header.split(',').map(title => Column { title }) }

// "Email" and "email" are the same column.
fn name(column: Column) -> Text { column.title.lower_ascii() }

fn header(columns: [Column]) -> Text { columns.map(column => column.title).join(", ") }

fn main() {
  customers = sheet("ID,Name,Email,Street,City")
  shipping = sheet("id,name,street,Apartment,city,Country")
  newsletter = sheet("Title,name,Nickname,email")
  legacy = sheet("id,email,Fax,name,city")

  Console.print("Three sheets that agree:")
  Console.print("  {header(weave.merge([customers, shipping, newsletter], name))}")

  Console.print("With a fourth that doesn't:")
  _ = weave.merge([customers, shipping, newsletter, legacy], name) catch contradiction {
    Console.print("  {contradiction}")
  }

  Console.print("Trusting that one less:")
  sources = [
    Source { items: customers },
    Source { items: shipping },
    Source { items: newsletter },
    Source { items: legacy, trust: -1 },
  ]

  ruling = weave.merge_by_trust(sources, name)
  Console.print("  {header(ruling.order)}")
  for lost in ruling.overruled() {
    if ruling.explain(lost) is some(reason) { Console.print("  overruled: {reason}") }
  }
}
