# weave
Merges several partial orderings of the same items into one list that respects them all. If forty spreadsheets each have some of the same columns, it finds one sensible order for the export, or explains why there isn't one.

Add the package with `stet add PATH/TO/weave acme/weave`, and then:

```stet
import acme/weave { Source }

fn main() {
  customers: List<Text> = ["ID", "Name", "Email", "City"]
  shipping: List<Text> = ["id", "name", "Street", "city"]
  legacy: List<Text> = ["id", "email", "name"]

  // The function gives each item's key. Items with the same key are the same column.
  columns = weave.merge([customers, shipping], title => title.lower_ascii())
  Console.print(columns.join(" "))  // ID Name Email Street City

  // Lists that disagree fail with the circle of disagreements.
  _ = weave.merge([customers, legacy], title => title.lower_ascii()) catch contradiction {
    Console.print("{contradiction}")  // list 0 has name before email, but list 1 has email before name
  }

  // Or the more trusted list can win.
  sources = [Source { items: legacy, trust: 1 }, Source { items: customers, trust: 2 }]
  ruling = weave.merge_by_trust(sources, title => title.lower_ascii())
  Console.print(ruling.order.join(" "))  // ID Name Email City
  for lost in ruling.overruled() {
    Console.print("overruled: {lost}")  // overruled: list 0 has email before name
  }
}
```

demo/main.stet is a longer example. To try it, run `stet build demo/main.stet -o tmp/demo && tmp/demo`, which prints:

```text
Three sheets that agree:
  ID, Title, Name, Nickname, Email, Street, Apartment, City, Country
With a fourth that doesn't:
  list 0 has name before email, but list 3 has email before name
Trusting that one less:
  ID, Title, Name, Nickname, Email, Fax, Street, Apartment, City, Country
  overruled: list 3 has fax before name, but list 0 has name before email, and list 3 has email before fax
  overruled: list 3 has email before name, but list 0 has name before email
```

| Call | What it returns |
|-|-|
| `merge(lists, key)` | One item for each key, in an order that respects every list. If there's no such order, it fails with a `Contradiction`, whose `circle` is a list of precedences. |
| `merge_by_trust(sources, key)` | A `Ruling`, whose `order` has one item for each key. The higher `trust` wins a disagreement, and on a tie, the earlier list does. |
| `ruling.overruled()` | An iterator over every precedence that the order breaks. |
| `ruling.explain(precedence)` | The circle that an overruled precedence would have closed, or none if it wasn't overruled. |

A `Precedence { list, before, after }` says that a list, numbered from 0, has one key somewhere before another. They needn't be side by side. Items can be of any type that can be copied, and keys of any type that owns its data and can be a Map's key.

## How the order is chosen
- An item that's in only one list goes directly after its neighbor there, or directly before its other neighbor if that place is taken. Several such items in a row stay together.
- A shared item is followed by the one that follows it in the most lists, among those that can come next. Other ties go to the earlier or more trusted list.
- If a list repeats a key, only its first place there counts.
- The item that stands for a key is the first that has it, in the earliest or most trusted list.

## Speed
Forty sheets of about 15,000 columns each take 0.1 s in `merge` and 0.2 s in `merge_by_trust`, whether they agree or are shuffled. bench/main.stet measures these and larger inputs.

For each list that disagrees with those before it, `merge_by_trust` may go through all the keys that the disagreement involves. That matters only if thousands of lists are tangled together: 10,000 random pairs take 0.3 s, and 100,000 take a minute.

## What's proved, checked and tested
These rules are checked on every call. It's proved that no answer that breaks one gets past the checks, so a bug in the search would cause a panic and not a wrong answer:
- Both merges return every distinct key exactly once, and no other.
- If some order respects all the lists, both return one that does.
- When `merge` fails, each step of its circle is in the list that it names, the steps join up, and no order respects all the lists.

The package's own proofs use Int for items and keys. The same checks run for every type.

The rest is only tested, against a plain model of the rules. The tests try generated lists, and every way to make three lists from three keys (from four, for `merge_by_trust`):
- The checks never panic.
- A precedence is overruled only when it would close a circle with those accepted from equally or more trusted lists.
- `overruled` lists exactly the precedences that the order breaks, and `explain` gives a real circle for each.

On generated lists that agree, it's tested that no other order puts more single-list items beside a neighbor, and that items which always come as a pair aren't parted. Where such items go after a contradiction, and which item stands for a key, are tested by examples.
