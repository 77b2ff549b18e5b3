#!/bin/sh
# Releases a program that uses this package, as a user would.
set -e
package=$PWD
project=$(mktemp -d)
trap 'rm -rf "$project"' EXIT
cd "$project"

stet new . tool empty
stet add "$package" acme/weave
cat > src/main.stet <<'END'
import acme/weave { Source }

fn main() {
  // A heading of two rows has a key of two parts.
  sales: List<Text> = ["2026", "sales"]
  costs: List<Text> = ["2026", "costs"]
  lists: List<List<List<Text>>> = [[sales, costs], [costs, sales]]
  ruling = weave.merge_by_trust(lists.map(items => Source { items }), key => key)
  if ruling.order != lists[0] { panic("the first list wins") }
}
END

stet release
out/main
