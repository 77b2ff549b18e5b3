// Writes a ruling's reports in short, so that an example can give a whole one.

import weave { Precedence, Ruling }

// Writes "list 1 has a before b" as "1:a<b".
fn spelled<K: Shown + Owned>(precedences: [Precedence<K>]) -> Text {
  precedences.map(each => "{each.list}:{each.before}<{each.after}").join(" ")
}

pub fn losses<K: Key + Copy + Owned + Shown>(ruling: Ruling<K, K>) -> Text {
  spelled(ruling.overruled().list())
}

pub fn reason<K: Key + Copy + Owned + Shown>(
  ruling: Ruling<K, K>,
  list: Size,
  before: K,
  after: K,
) -> Text? {
  spelled((try ruling.explain(Precedence { list, before, after })).circle)
}

// Writes "list 1 has a out of place" as "1:a".
pub fn displaced<K: Key + Copy + Owned + Shown>(ruling: Ruling<K, K>) -> Text {
  ruling.displaced().map(each => "{each.list}:{each.key}").join(" ")
}
