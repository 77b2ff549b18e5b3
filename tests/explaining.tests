import weave { Precedence }
import ./calls { by_trust, sources_of }
import ./letters { merged, ruling, spelled }

fn reason(lists: [Str], list: Size, before: Char, after: Char) -> Text? {
  spelled((try ruling(lists).explain(Precedence { list, before, after })).circle)
}

test "a flat disagreement takes two steps" {
  expect reason(["ab", "bc", "axyc", "ca"], 3, 'c', 'a') == "3ca 2ac"
}

test "a circle can go through several lists, including the loser's own" {
  expect reason(["axb", "byc", "ca"], 2, 'c', 'a') == "2ca 0ab 1bc"
  expect reason(["abcz", "zxabc"], 1, 'z', 'x') == "1zx 1xa 0az"
}

test "a precedence that was overruled is never the reason for another" {
  expect reason(["ab", "bc", "ca", "cxa"], 3, 'c', 'a') == "3ca 0ab 1bc"
}

test "there's no reason for what wasn't overruled" {
  lists = ["abc", "ba"]
  expect reason(lists, 0, 'a', 'b') is none
  expect reason(lists, 0, 'b', 'a') is none
  expect reason(lists, 1, 'c', 'a') is none
  expect reason(lists, 1, 'b', 'b') is none
  expect reason(lists, 1, 'b', 'q') is none
  expect reason(lists, 2, 'b', 'a') is none
}

test "a contradiction reads as a sentence" {
  message = merged(["ab", "bc", "ca"]) catch contradiction { "{contradiction}" }
  expect message == "list 0 has a before b, but list 1 has b before c, and list 2 has c before a"
}

data Cell { sheet: Int, name: Text }

test "a key can be a record" {
  (a, b) = (Cell { sheet: 1, name: "a" }, Cell { sheet: 1, name: "b" })
  outcome = by_trust(sources_of<Cell>([[a, b], [b, a]]))
  expect outcome.overruled().list() == [Precedence { list: 1, before: b, after: a }]
}
