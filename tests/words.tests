// Lets an example write each list as a line, with a word for each item.

import weave { Source }
import ./calls { sources_of }

pub fn split(lines: [Str]) -> List<List<Text>> {
  lines.map(line => line.words().map(word => copy word))
}

pub fn sheets(lines: [Str], trusts: [Int] = []) -> List<Source<Text>> {
  sources_of(split(lines), trusts)
}

pub fn copies(line: Str, count: Size) -> List<Source<Text>> { sheets(List.filled(count, line)) }

// All three merges have to give this order, with nothing overruled or displaced. An item's key is
// its lower case.
pub fn expect_order(lines: [Str], back: [Text], order: Str) {
  expect weave.merge(split(lines), item => item.lower_ascii(), back).join(" ") == order
  for ruling in [
    weave.merge_by_trust(sheets(lines), item => item.lower_ascii(), back),
    weave.merge_by_vote(sheets(lines), item => item.lower_ascii(), back),
  ] {
    expect ruling.order.join(" ") == order
    expect ruling.overruled().count() == 0 and ruling.displaced().is_empty()
  }
}
