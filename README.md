# weave
This Stet package merges several partial orderings of the same items into one list that respects them all. If forty spreadsheets each have some of the same columns, it finds one sensible order for the export, or explains why there isn't one.

You pass it the lists, and a function that gives each item's *key*. Items with the same key are the same column, and the result has one item for each key.

## Which merge to choose
When a list has one key anywhere before another, that's a *precedence*. Lists contradict one another when their precedences form a *circle*, such as a before b, b before c, and c before a. No order can respect all of those, and the three merges differ in what they do about it.

- **Use `merge(lists, key)` if the lists ought to agree.** It returns an order that respects them all, or else fails with a `Contradiction` that shows you a circle.
- **Use `merge_by_trust(sources, key)` if some lists are more reliable than others.** Each `Source` is a list with a number, its `trust`, which is 0 unless you give one. A list *outranks* another if it's more trusted, or equally trusted and earlier, and then it wins however many others disagree.
- **Use `merge_by_vote(sources, key)` if the majority should win.** Trust still comes first, but equally trusted lists can outvote one another. A vote can be far slower on large lists that disagree a lot.

The last two return a `Ruling`, whose `order` is the result. A precedence is *accepted* if that order respects it, and *overruled* if it doesn't. If the lists agree, nothing is overruled, and both give the same order.

## Running it
In a new folder, run `stet new . tool empty` and then `stet add PATH/TO/weave acme/weave`. Put this in src/main.stet, and run it with `stet run src/main.stet`. It prints what the comments on the right show.

```stet
import acme/weave { Source }

fn main() {
  customers: List<Text> = ["ID", "Name", "Email", "City"]
  shipping: List<Text> = ["id", "name", "Street", "city"]
  legacy: List<Text> = ["id", "email", "name"]

  // The function gives each item's key. Items with the same key are the same column.
  columns = weave.merge([customers, shipping], title => title.lower_ascii())
  Console.print(columns.join(" "))  // ID Name Email Street City

  // Lists that disagree fail with the circle of disagreements.
  _ = weave.merge([customers, legacy], title => title.lower_ascii()) catch contradiction {
    Console.print("{contradiction}")  // list 0 has name before email, but list 1 has email before name
  }

  // Or the more trusted list can win.
  sources = [Source { items: legacy, trust: 1 }, Source { items: customers, trust: 2 }]
  ruling = weave.merge_by_trust(sources, title => title.lower_ascii())
  Console.print(ruling.order.join(" "))  // ID Name Email City
  for lost in ruling.overruled() {
    Console.print("overruled: {lost}")  // overruled: list 0 has email before name
  }

  // Or equally trusted lists can outvote the odd one.
  odd: List<Text> = ["city", "id", "name"]
  sheets = [Source { items: odd }, Source { items: customers }, Source { items: shipping }]
  vote = weave.merge_by_vote(sheets, title => title.lower_ascii())
  Console.print(vote.order.join(" "))  // id name Email Street city
  Console.print("{vote.voters("id", "city")}")  // [1, 2]
  for column in vote.displaced() {
    Console.print("{column}")  // list 0 has city out of place
  }

  // Any of the three merges can send keys to the back.
  remarks: List<Text> = ["ID", "Notes"]
  orders: List<Text> = ["id", "price", "qty"]
  exported = weave.merge([remarks, orders], title => title.lower_ascii(), back: ["notes"])
  Console.print(exported.join(" "))  // ID price qty Notes
}
```

Items can be of any type that can be copied, and keys of any type that owns its data and can be a Map's key.

This package has a longer example in demo/main.stet. From the package's folder, `stet build demo/main.stet -o tmp/demo && tmp/demo` prints:

```text
Three sheets that agree:
  ID, Title, Name, Nickname, Email, Street, Apartment, City, Country
With a fourth that doesn't:
  list 0 has name before email, but list 3 has email before name
Trusting that one less:
  ID, Title, Name, Nickname, Email, Fax, Street, Apartment, City, Country
  overruled: list 3 has fax before name, but list 0 has name before email, and list 3 has email before fax
  overruled: list 3 has email before name, but list 0 has name before email
```

## What a ruling can tell you
Lists are numbered from 0, in the order in which you passed them.

- `ruling.overruled()` iterates over every precedence that was overruled. Each is a `Precedence { list, before, after }`.
- `ruling.explain(precedence)` returns the circle that an overruled precedence would have closed, or none if it wasn't overruled.
- `ruling.voters(before, after)` returns that precedence's *voters*, which are the most trusted of the lists that state it. It gives their numbers, lowest first, and is empty if no list states it.
- `ruling.displaced()` returns the *displaced* keys, which are the fewest that must be taken out of each list for the order to respect the rest. Each is a `Displaced { list, key }`.

## How the order is chosen
A key is *shared* if several lists have it. An item that's in only one list, such as a sheet's own column, is a *stray*. An item's *neighbors* are those on either side of it in its list.

- The item that stands for a key is the first that has it, in the list that outranks the others with that key. For `merge`, that's the earliest list.
- If a list repeats a key, only its first place there counts. The repeat is no contradiction, and isn't reported.
- A stray goes directly after the neighbor before it, or directly before its other neighbor if that place is taken. Several strays in a row stay together.
- A shared key is followed by the one that follows it in the most lists, among those that can come next. Other ties go to the list that outranks the rest.

A contradiction can limit those last two rules, and NOTES.md has the details.

In a vote, the *stronger* of two precedences has the more trusted voters, or else more voters, or else the earlier first voter. A precedence is overruled only for a circle of accepted ones that are each at least as strong. So a majority can lose, but only to others that are no weaker.

Where strength leaves a choice, a shared column or a row of them stays between its neighbors, and loses its precedence with the column that moved. So `total id street city` three times and `id name street apt city total` twice give `total id name street apt city`.

If it could keep either neighbor but not both, it stays with the neighbor before it, even if that's the column that moved. So `id city total` three times and `total row id city` twice give `id city total row`. Row has gone along with total, and it's id and city that are displaced in the last two lists.

## Sending keys to the back
Each merge takes an optional `back`, a list of keys (not items). These *named* keys go to the back in the order in which they're named, and the other keys keep their order. A key that no list has is ignored, and so is a repeat. The names aren't a list and don't vote, and a ruling's reports describe the order that it returns.

The lists come before the names, so there are two exceptions. Neither is an error, or is reported.
- **A named key doesn't pass a key that a list has after it,** even another named one, unless that precedence is overruled for a circle. It goes as far back as it can, so with `id notes total`, naming only notes leaves it before total. Name both, in that order, to send both.
- **An unnamed stray keeps a neighbor.** Either will do, so with `id notes total` and `id price total`, naming notes gives `id price notes total`. It goes along with a named shared key, past other keys, only if it would otherwise have no neighbor. So with `memo notes`, `notes` and `id price`, naming notes gives `id price memo notes`.

A named stray may leave its neighbor, though, even one that then has no other. With just `memo notes` and `id price`, naming notes gives `memo id price notes`.

## Limits
These answers follow the rules, but may surprise you.

- **A named key that can't move can stop another from changing sides,** that is, from going to the other end of a contradiction. With `a b c z`, `z x a b c`, and `p q` twice, naming x puts it last in either ruling. Naming p and then x leaves x first.
- **A place that a named key leaves isn't given out again.** With `id notes`, `id city total` and `qty total`, naming notes gives `id qty city total notes`. City could have moved up beside id, and let qty be beside total.
- **One sheet's own column can hold a named key back.** With `id notes` twice, `id notes fax`, and `id price` twice, naming notes gives `id notes fax price`. Name fax after it to get `id price notes fax`.
- **By trust, a better list of one key can pull that column from its neighbors.** The lists `apt`, `total id street city`, and `id street apt city total` twice give `apt total id street city`.
- **A less trusted list can send a better one's own column right across.** In either ruling, `id a b c total` with trust 2 and `total memo id a b c` with trust 1 give `memo id a b c total`. Adding `row id` with trust 0 gives `row id a b c total memo`.

**Explaining every loss can take seconds with only a few hundred columns.** Each call of `explain` or `voters` may read all the lists, and large sheets can lose a million precedences. So explain only those that you show.

## Speed
Forty sheets of about 15,000 columns each take 0.1 to 0.2 s in `merge` or `merge_by_trust`, whether they agree or are shuffled. Listing all that's displaced in them takes under 0.1 s. Sending a few keys to the back adds about a tenth to any of the merges. bench/main.stet measures these and larger inputs.

Both rulings can be slow if thousands of lists contradict one another. By trust, 10,000 random pairs take 0.3 s, and 100,000 take a minute. A single circle of 10,000 pairs takes 1 to 2 s, and one of 40,000 takes half a minute or more.

Two things make a vote slow on just a few sheets.
- A sheet's *layout* is its shared columns, in its order. For each layout, a vote counts the votes on every pair that it overrules. Sheets with the same layout cost little more than one, and strays cost about what they do by trust, but layouts that differ at all are each paid for in full.
- A *tangle* is a set of columns that still form circles once each precedence whose exact opposite is stronger has been dropped. A vote counts every pair in one, so its time and memory grow at least with the square of its size. A moved column makes a tangle if it wins against some of the columns that it passed and loses to others. That happens if the odd sheet is the most trusted but lacks some of those columns, and it can if the sheets overlap very little.

These times are for `merge_by_vote` on forty sheets. Expect ten minutes and a few GB for shuffled sheets of 15,000 columns, so merge those by trust.

| Columns in each | The sheets | Time |
|-|-|-|
| 15,000 | agree, or each swap ten adjacent columns | 0.1 to 0.4 s |
| 15,000 | agree, but one has a column moved right across | 0.2 s |
| 15,000 | the same, but the move makes a tangle of all the columns | 50 s, and 1.2 GB |
| 15,000 | are half or nearly all strays, and 13 have a column moved right across | 0.5 s |
| 15,000 | come in two layouts, one with 1,000 columns moved right across | 15 s, however many have each |
| 15,000 | the same in 19 sheets, but each sheet lacks a different column | 3 minutes |
| 15,000 | agree, but one is shuffled or backward | 30 to 45 s |
| 500 | are shuffled | 0.3 to 0.7 s |
| 500 | are shuffled, and drawn from thousands of columns | 1 to 5 s |
| 2,000 | are shuffled | 6 s |
| 5,000 | are shuffled | 50 s, and 0.3 GB |

## What's proved, and what's only tested
**Some rules are checked on every call.** The code that finds an order or a circle isn't proved, but the checks on its answer are. So whichever keys you name, a call would panic rather than return an answer that breaks one of these rules.
- All three merges return every distinct key exactly once, and no other.
- If some order respects all the lists, all three return one that does.
- When `merge` fails, each step of its circle is in the list that it names, the steps join up, and no order respects all the lists.
- By trust, a precedence is overruled only when it would close a circle with accepted ones, from its own list or from those that outrank it. So a list loses nothing if some order respects both it and all that outrank it, and the list that outranks all others never loses anything.
- By vote, a precedence is overruled only when it would close a circle with accepted ones that are each at least as strong.
- A circle from `explain` is such a circle, and starts with the overruled precedence. By vote, each of its other steps names its first voter.

**Some are proved of the code itself,** for calls that return.
- The item that stands for a key is the first that has it, in the list that outranks the others with that key. So naming keys never changes it.
- Read to its end, `overruled` yields every precedence that the order breaks, each once, and no other.
- `explain` returns none exactly when the precedence wasn't overruled.
- `voters` gives exactly the most trusted of the lists that state the precedence, lowest first.
- If you take its displaced keys out of a list, the order respects what's left, and no fewer would do.
- The step that sends keys to the back changes nothing if you name no keys, or only keys that no list has. For a whole merge, that's only tested.

The proofs don't show that a call ends, or that it never panics. They cover Int items and keys with any key function, and the types that the demo and the benchmark use. Other types run the same code and the same checks, and your release doesn't have to prove any of it again. core/specs/rules.stet defines the words that the claims use.

**Everything else is only tested,** by examples and against slow, plain models of the rules. In particular, nothing proves or checks:
- that a merge finds an answer that passes its checks, and so doesn't panic
- that strays stay beside their neighbors, that shared keys keep their usual followers, or that a vote keeps a shared column between its neighbors
- that named keys go as far back as they can, and the others keep their order
- that adding a less trusted list doesn't change what a better one loses among the keys that it already shared
- how ties are broken, which circle is shown, the order of the reports, or how long a call takes

To run the proofs and the tests, use `stet prove --thorough` and then `stet test --thorough --scripts`. The tests also run both examples on this page, and compare what they print with it.
