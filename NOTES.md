# Notes

## Open questions about the spec
- **Is a key that's repeated in one list a contradiction?** `[a, b, a]` could be read as "a before b, and b before a". Real spreadsheets repeat headings, so only a key's first place in a list counts, and the repeat isn't reported.
- **What is a precedence?** It's taken to be any two keys of one list, and not only two that are side by side. Otherwise overruling "b before c" in `[a, b, c]` would silently lose "a before c" as well.
- **Who wins between equally trusted lists?** The one that was passed first, however many later ones disagree with it.
- **What if several items need the same place beside a neighbor?** In `[a, x]` and `[a, y]`, only one can follow a directly. As many as possible get a place, and the others queue behind them.
- **Should shared keys move for the sake of a single-list item?** They're ordered first, and it's fitted in afterward. So `acd, axbd, b, c` gives `axcbd`, though `axbcd` has x beside both neighbors. After a contradiction it can miss both: `ceda, cb, abcxde` gives `cbxeda`, though `cxedab` is fair too. The alternative is to search among the shared keys' orders, which would be slower and could part their own neighbors.
- **Will anyone pass tens of thousands of lists that contradict one another?** `merge_by_trust` is built for a few long lists, and is quadratic in that case (README.md has the times). Many short lists would need a second kind of search.

## Rules that must always hold
1. No column is lost, doubled or made up: every distinct key appears exactly once.
2. If some order respects all my lists, I get one that does, and nothing is refused or overruled.
3. A circle that I'm shown is real: each step is something that the named list says, and the steps lead back to where they began.
4. A precedence is overruled only when it would close a circle with precedences already accepted from equally or more trusted lists.
5. Nothing is overruled in silence: the report has exactly the precedences that the order breaks.
6. An item that's in only one list stays beside a neighbor from that list, unless other such items need the places, or rule 4 lets it be beside neither, given the order of the shared keys.
7. Adding a less trusted list never changes what a better one loses among the keys that it already shared.

## Other rules that a user would notice
- When single-list items compete for a place, a lone item beats a row of several, whose members at least have each other. Both beat an item that a contradiction has parted from both of its neighbors. Among equals, the earlier or more trusted list is nearer to the neighbor.
- A shared item's followers are counted as if the single-list items weren't there, and after a contradiction, as if each list were rearranged to match the order.
- A list that shares no key with any other is kept in one piece.
- If a contradiction parts an item's two neighbors, it prefers the one that moved less, and takes the other if that gives more items a place. Moves are counted among its list's shared keys, and a tie goes to the neighbor before it. If rule 4 lets it be beside neither, it goes between an item that came before it in its list and one that came after.
- An item that changes sides breaks different precedences of its own list, and perhaps more. It does that even for an item from a less trusted list.
- `merge` reports one circle, which has at most one step from each list, but may not be the shortest.
- `explain` gives a circle of two steps if a list that outranks the loser says the exact opposite.
- `overruled` starts with the most trusted list. A pair of keys is reported once for each list that lost on it.
- Trust decides, and not the number of lists that agree. The order may not be the one that overrules the fewest precedences.
