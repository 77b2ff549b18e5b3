# weave
Merges several partial orderings of the same items into one list that respects them all. If forty spreadsheets each have some of the same columns, it finds one sensible order for the export, or explains why there isn't one.

Add the package with `stet add PATH/TO/weave acme/weave`, and then:

```stet
import acme/weave { Source }

fn main() {
  customers: List<Text> = ["ID", "Name", "Email", "City"]
  shipping: List<Text> = ["id", "name", "Street", "city"]
  legacy: List<Text> = ["id", "email", "name"]

  // The function gives each item's key. Items with the same key are the same column.
  columns = weave.merge([customers, shipping], title => title.lower_ascii())
  Console.print(columns.join(" "))  // ID Name Email Street City

  // Lists that disagree fail with the circle of disagreements.
  _ = weave.merge([customers, legacy], title => title.lower_ascii()) catch contradiction {
    Console.print("{contradiction}")  // list 0 has name before email, but list 1 has email before name
  }

  // Or the more trusted list can win.
  sources = [Source { items: legacy, trust: 1 }, Source { items: customers, trust: 2 }]
  ruling = weave.merge_by_trust(sources, title => title.lower_ascii())
  Console.print(ruling.order.join(" "))  // ID Name Email City
  for lost in ruling.overruled() {
    Console.print("overruled: {lost}")  // overruled: list 0 has email before name
  }

  // Or equally trusted lists can outvote the odd one.
  odd: List<Text> = ["city", "id", "name"]
  sheets = [Source { items: odd }, Source { items: customers }, Source { items: shipping }]
  vote = weave.merge_by_vote(sheets, title => title.lower_ascii())
  Console.print(vote.order.join(" "))  // id name Email Street city
  Console.print("{vote.voters("id", "city")}")  // [1, 2]
  for column in vote.displaced() {
    Console.print("{column}")  // list 0 has city out of place
  }

  // Any of the three merges can send keys to the back.
  remarks: List<Text> = ["ID", "Notes"]
  orders: List<Text> = ["id", "price", "qty"]
  exported = weave.merge([remarks, orders], title => title.lower_ascii(), back: ["notes"])
  Console.print(exported.join(" "))  // ID price qty Notes
}
```

demo/main.stet is a longer example. To try it, run `stet build demo/main.stet -o tmp/demo && tmp/demo`, which prints:

```text
Three sheets that agree:
  ID, Title, Name, Nickname, Email, Street, Apartment, City, Country
With a fourth that doesn't:
  list 0 has name before email, but list 3 has email before name
Trusting that one less:
  ID, Title, Name, Nickname, Email, Fax, Street, Apartment, City, Country
  overruled: list 3 has fax before name, but list 0 has name before email, and list 3 has email before fax
  overruled: list 3 has email before name, but list 0 has name before email
```

| Call | What it returns |
|-|-|
| `merge(lists, key)` | One item for each key, in an order that respects every list. If there's no such order, it fails with a `Contradiction`, whose `circle` is a list of precedences. |
| `merge_by_trust(sources, key)` | A `Ruling`, whose `order` has one item for each key. The higher `trust` wins a disagreement, and on a tie, the earlier list does. |
| `merge_by_vote(sources, key)` | A `Ruling` in which the stronger precedence wins, so equally trusted lists can outvote one another. |
| `ruling.overruled()` | An iterator over every precedence that the order breaks. |
| `ruling.explain(precedence)` | The circle that an overruled precedence would have closed, or none if it wasn't overruled. |
| `ruling.voters(before, after)` | The numbers of the most trusted lists among those that have one key before the other, lowest first. It's empty if no list does. |
| `ruling.displaced()` | A list of `Displaced { list, key }`: the fewest keys that must be taken out of each list for the order to respect the rest. |

A `Precedence { list, before, after }` says that a list, numbered from 0, has one key somewhere before another. They needn't be side by side. Items can be of any type that can be copied, and keys of any type that owns its data and can be a Map's key.

## Sending keys to the back
Each merge takes an optional `back`, a list of keys (not items). They go to the back in the order in which they're named, and the other keys keep their order. A key that no list has is ignored, and so is a repeat. The names aren't a list and don't vote, and a ruling's reports describe the order that it returns.

The lists come before the names, so there are two exceptions. Neither is an error, or is reported.
- **A named key doesn't pass a key that a list has after it,** unless that precedence is overruled for a circle. It goes as far back as it can, so with `id notes total`, naming only notes leaves it before total. Name both, in that order, to send both.
- **An unnamed item that's in only one list keeps a neighbor,** unless that's a named key that's in only one list too. Either will do, so with `id notes total` and `id price total`, naming notes gives `id price notes total`. It goes along with a named key that several lists have only if it would otherwise have no neighbor: with `memo notes`, `notes` and `id price`, naming notes gives `id price memo notes`.

A named key that's in only one list may leave its neighbor, even one that then has no other, and even in a list that shares nothing. With just `memo notes` and `id price`, naming notes gives `memo id price notes`.

## How the order is chosen
Before any keys are sent to the back:
- In a vote, the stronger of two precedences has the more trusted voters, or else more voters, or else the earlier first voter. A precedence is overruled only for a circle of accepted ones that are each at least as strong. So a majority can lose, but only to others that are no weaker.
- Where strength leaves a choice, a shared column or a row of them stays between its neighbors, and loses its precedence with the column that moved. So `total id street city` three times and `id name street apt city total` twice give `total id name street apt city`.
- If it could keep either neighbor but not both, as when one of them is the column that moved, it stays with **the neighbor before it**. That rule doesn't ask which of the two moved, so the column can be carried along: `id city total` three times and `total row id city` twice give `id city total row`, with row displaced too.
- An item that's in only one list goes directly after its neighbor there, or directly before its other neighbor if that place is taken. Several such items in a row stay together.
- A shared item is followed by the one that follows it in the most lists, among those that can come next. Other ties go to the earlier or more trusted list.
- A contradiction can limit those last two rules. NOTES.md has the details.
- If a list repeats a key, only its first place there counts.
- The item that stands for a key is the first that has it, in the earliest or most trusted list.

## Speed
Forty sheets of about 15,000 columns each take 0.1 to 0.2 s in `merge` or `merge_by_trust`, whether they agree or are shuffled. Listing all that's displaced in them takes under 0.1 s. Sending a few keys to the back adds about a tenth to any of the merges. bench/main.stet measures these and larger inputs.

For each list that's part of a circle, even one that loses nothing, `merge_by_trust` may go through all the keys that are tangled with it. That's quadratic if there are thousands of such lists: 10,000 random pairs take 0.3 s, and 100,000 take a minute. A single circle of 10,000 pairs takes 1 to 2 s, and one of 40,000 takes half a minute or more.

A vote can cost much more. These times are for `merge_by_vote` on forty sheets:

| Columns in each | The sheets | Time |
|-|-|-|
| 15,000 | agree, or each swap ten adjacent columns | 0.1 to 0.4 s |
| 15,000 | agree, but one has a column moved right across | 0.2 s |
| 15,000 | the same, but the move makes a tangle of all the columns | 50 s, and 1.2 GB |
| 15,000 | have half or nearly all of those to themselves, and 13 have a column moved right across | 0.5 s |
| 15,000 | come in two layouts, one with 1,000 columns moved right across | 15 s, however many have each |
| 15,000 | the same in 19 sheets, but each sheet lacks a different column | 3 minutes |
| 15,000 | agree, but one is shuffled or backward | 30 to 45 s |
| 500 | are shuffled | 0.3 to 0.7 s |
| 500 | are shuffled, and drawn from thousands of columns | 1 to 5 s |
| 2,000 | are shuffled | 6 s |
| 5,000 | are shuffled | 50 s, and 0.3 GB |

A sheet's *layout* is the columns that it shares with any other, in its order. Sheets with the same layout cost little more than one, and a sheet's own columns cost about what they do by trust. So 500 sheets of 500 columns take 0.6 s if 200 have their halves swapped. But layouts that differ at all are each paid for in full.

For each layout, a vote counts the votes on each pair that it overrules, and on every pair in a *tangle*: a set of columns that still form circles once each precedence whose exact opposite is stronger has been dropped. A tangle's time and memory grow at least with the square of its size, so expect ten minutes and a few GB for shuffled sheets of 15,000, and merge those by trust. A moved column makes a tangle if it wins against some of the columns that it passed and loses to others. That happens if the odd sheet is the most trusted but lacks some of those columns, and it can if the sheets overlap so little that some pairs have only a voter or two. Tens of thousands of lists that contradict one another may be slow in a vote too.

Each call of `explain` or `voters` may read all the lists, and full sheets can lose a million precedences. So at that size, explain only those that you show.

## What's proved, checked and tested
A list *outranks* another if it's more trusted, or equally trusted and earlier. The *accepted* precedences are those that the order respects. All that's checked or proved holds whichever keys are sent to the back. But no check or proof says that named keys reach the back, that the others keep their order, or that an item stays beside its neighbor. Those rules are only tested.

**Checked on every call.** The code that finds an order or a circle isn't proved, but the checks on its answer are. So a call would panic rather than return an answer that breaks one of these rules.
- All three merges return every distinct key exactly once, and no other.
- If some order respects all the lists, all three return one that does.
- When `merge` fails, each step of its circle is in the list that it names, the steps join up, and no order respects all the lists.
- By trust, a precedence is overruled only when it would close a circle with accepted ones, from its own list or from those that outrank it.
- So by trust, a list loses nothing if some order respects both it and all that outrank it. The list that outranks all others never loses anything.
- By vote, a precedence is overruled only when it would close a circle with accepted ones that are each at least as strong.
- A circle from `explain` starts with the overruled precedence and joins up. Its other steps are all accepted. By trust, they come from the same list or from those that outrank it. By vote, each is at least as strong, and names its first voter.

**Proved of the code itself,** for calls that return:
- The item that stands for a key is the first that has it, in the earliest list for `merge`, and in the list that outranks the others with that key for a ruling. So naming keys never changes it.
- Naming no keys, or only keys that no list has, changes nothing. That's proved of the step that moves keys to the back, and only tested for a whole merge.
- Read to its end, `overruled` yields every precedence that the order breaks, each once, and no other.
- `explain` returns none exactly when the precedence wasn't overruled.
- `voters` gives exactly the most trusted of the lists that state the precedence, lowest first.
- Take its displaced keys out of a list, and the order respects what's left. No fewer would do.

**Where the proofs stop.** They don't show that a call ends, or that it never panics. They cover Int items and keys with any key function, and the types that the demo and the benchmark use. Other types run the same code and the same checks, and your release doesn't have to prove any of it again. core/specs/rules.stet defines the words that the claims use.

**Only tested,** against plain models of the rules:
- No check refuses an answer. This is tried on generated lists, on every three lists of three keys (four, for a ruling), and on forty sheets of up to 15,000 columns. test/forty_sheets.stet also judges such rulings for itself: by trust, every pair in sheets of up to 200 columns and a sample in full ones, and by vote, every pair in sheets of up to 500.
- On generated lists that agree, no other order puts more single-list items beside a neighbor, and items that always come as a pair aren't parted.
- After a contradiction, with the shared keys in the order that was chosen, no other places for the single-list items put more of them beside a neighbor, without breaking the rule on overruling. A row of them isn't parted. Which neighbor an item keeps is tried on every two orders of five keys, and who wins a contested place only by examples, both just by trust.
- Adding less trusted lists doesn't change what a list loses among the keys that it already shared, or make it lose for the first time.
- On generated lists, a shared item is followed by its most usual follower, and with no keys named, a list that shares no key stays in one piece.
- Lists that agree get the same order by vote as by trust.
- On generated sheets in two layouts that only disagree about one column, a vote keeps each row of shared columns between its neighbors, if both layouts have them and neither is that column. Which neighbor it keeps otherwise is tried by examples, and against a plain model of how ties are broken.
- Named keys go right to the back, and the others keep their order, unless that would break a rule on overruling, change what a list loses among its shared keys, or leave an unnamed single-list item without a neighbor. In those cases, the same precedences are overruled as with no names. This is tried on generated lists, and on every two lists of four keys with any names. Where a key can't reach the back, a search finds no better places for the named keys, and no item that went along with one but could have kept its other neighbor. The other tests of neighbors and followers name no keys.
- On generated lists, a whole merge gives the same order with names that no list has as with none.
- Among equally few displaced keys, a list keeps its earliest ones, and they're reported by trust, then by list, then in the list's order.
- The report of what's overruled starts with the most trusted list, a loss to the exact opposite is explained in two steps, and `merge`'s circle has at most one step from each list.

The tests also run the example and the demo above, and compare what they print with this page. Others release a program that has six kinds of key, time merges in which many items compete for places, and time votes with repeated layouts and with columns of a sheet's own.
