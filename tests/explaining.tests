import weave { Precedence }
import ./calls { by_trust, sources_of }
import ./letters { merged, ruling }
import ./reports { reason }

test "a flat disagreement takes two steps" {
  expect reason(ruling(["ab", "bc", "axyc", "ca"]), 3, 'c', 'a') == "3:c<a 2:a<c"
}

test "a circle can go through several lists, including the loser's own" {
  expect reason(ruling(["axb", "byc", "ca"]), 2, 'c', 'a') == "2:c<a 0:a<b 1:b<c"
  expect reason(ruling(["abcz", "zxabc"]), 1, 'z', 'x') == "1:z<x 1:x<a 0:a<z"
}

test "a precedence that was overruled is never the reason for another" {
  expect reason(ruling(["ab", "bc", "ca", "cxa"]), 3, 'c', 'a') == "3:c<a 0:a<b 1:b<c"
}

test "there's no reason for what wasn't overruled" {
  outcome = ruling(["abc", "ba"])
  expect reason(outcome, 0, 'a', 'b') is none
  expect reason(outcome, 0, 'b', 'a') is none
  expect reason(outcome, 1, 'c', 'a') is none
  expect reason(outcome, 1, 'b', 'b') is none
  expect reason(outcome, 1, 'b', 'q') is none
  expect reason(outcome, 2, 'b', 'a') is none
}

test "a contradiction reads as a sentence" {
  message = merged(["ab", "bc", "ca"]) catch contradiction { "{contradiction}" }
  expect message == "list 0 has a before b, but list 1 has b before c, and list 2 has c before a"
}

data Cell { sheet: Int, name: Text }

test "a key can be a record" {
  (a, b) = (Cell { sheet: 1, name: "a" }, Cell { sheet: 1, name: "b" })
  outcome = by_trust(sources_of<Cell>([[a, b], [b, a]]))
  expect outcome.overruled().list() == [Precedence { list: 1, before: b, after: a }]
}
