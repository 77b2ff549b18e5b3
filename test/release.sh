#!/bin/sh
# Releases a program that uses this package, as a user would, with keys of many types. That mustn't
# involve proving the package's claims again, since a proof could fail for some other type.
set -e
package=$PWD
project=$(mktemp -d)
trap 'rm -rf "$project"' EXIT
cd "$project"

stet new . tool empty
stet add "$package" acme/weave
cat > src/main.stet <<'END'
import acme/weave { Source }

data Cell { sheet: Int, path: List<Text> }
type Heading = blank | named(Text) | group(List<Heading>)

fn use_every_call<K: Key + Copy + Owned>(a: K, b: K) {
  lists: List<List<K>> = [[a, b], [b, a]]
  merged = weave.merge(lists[..1], key => key) catch _ { panic("a list agrees with itself") }
  ruling = weave.merge_by_trust(lists.map(items => Source { items }), key => key)
  if merged != lists[0] or ruling.order != lists[0] { panic("the first list wins") }

  reasons = ruling.overruled().filter_map(lost => ruling.explain(lost))
  if reasons.map(reason => reason.circle.size) != [2] { panic("one precedence is overruled") }

  vote = weave.merge_by_vote((lists + lists[1..]).map(items => Source { items }), key => key)
  if vote.order != lists[1] or vote.voters(b, a) != [1, 2] { panic("the first list is outvoted") }
  if vote.displaced().map(each => (each.list, each.key)) != [(0, b)] { panic("b is displaced") }

  apart: List<List<K>> = [[a], [b]]
  sent = weave.merge(apart, key => key, back: [a]) catch _ { panic("these lists share nothing") }
  if sent != [b, a] { panic("a goes to the back") }
}

fn main() {
  use_every_call<Text>("", "a")
  use_every_call<Int?>(none, 0)
  use_every_call<List<Text>>(["2026", "sales"], ["2026", "costs"])
  use_every_call<(Int, List<List<u8>>)>((1, []), (1, [[]]))
  use_every_call(Cell { sheet: 1, path: [] }, Cell { sheet: 1, path: ["a"] })
  use_every_call<Heading>(:named("a"), :group([:blank]))
}
END

stet release > report 2>&1 || { cat report; exit 1; }
if grep '^Proved' report; then exit 1; fi
out/main
