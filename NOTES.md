# Notes

## Open questions about the spec
None.

## Rules that must always hold
1. No column is lost, doubled or made up: every distinct key appears exactly once.
2. If some order respects all my lists, I get one that does, and nothing is refused or overruled.
3. A circle that I'm shown is real: each step is something that the named list says, and the steps lead back to where they began.
4. A precedence is overruled only when it would close a circle with precedences already accepted from equally or more trusted lists.
5. Nothing is overruled in silence: the report has exactly the precedences that the order breaks.
6. An item that's in only one list stays beside a neighbor from that list, unless other such items need the places, or rule 4 lets it be beside neither, given the order of the shared keys. A named key that's in only one list may leave its neighbors, even one that then has no other.
7. Adding a less trusted list never changes what a better one loses among the keys that it already shared.
8. A vote overrules a precedence only for a circle of accepted ones that are each at least as strong.
9. Take its displaced keys out of a list, and the order respects what's left. No fewer would do.
10. Naming no keys, or only keys that no list has, changes nothing.
11. Naming keys never changes which item stands for a key.
12. When two layouts disagree only about where one column goes, a vote keeps a shared column between its two neighbors, if both layouts have them and neither is that column.
13. A named key goes as far back as accepted precedences and single-list items' neighbors allow.

## Other rules that a user would notice
- A key that's repeated in one list is no contradiction, and the repeat isn't reported.
- A precedence is any two keys of one list, so overruling "b before c" in `abc` leaves "a before c" standing.
- By trust, the first of equally trusted lists wins, however many later ones disagree with it.
- If several items need the same place beside a neighbor, as in `ax, ay`, as many as possible get a place, and the others queue behind them.
- Shared keys are ordered first, and needn't move for a single-list item. So `acd, axbd, b, c` gives `axcbd`, though `axbcd` has x beside both neighbors. After a contradiction it can miss both: by trust, `ceda, cb, abcxde` gives `cbxeda`.
- Tens of thousands of lists that contradict one another needn't merge fast.
- When single-list items compete for a place, a lone item beats a row of several, whose members at least have each other. Both beat an item that a contradiction has parted from both of its neighbors. Among equals, the earlier or more trusted list is nearer to the neighbor.
- A shared item's followers are counted as if the single-list items weren't there, and after a contradiction, as if each list were rearranged to match the order.
- A list that shares no key with any other is kept in one piece, except that its named keys may leave it: naming notes in `memo notes`, `id price` gives `memo id price notes`.
- If a contradiction parts an item's two neighbors, it prefers the one that moved less, and takes the other if that gives more items a place. Moves are counted among its list's shared keys, and a tie goes to the neighbor before it. If rule 4 lets it be beside neither, it goes between an item that came before it in its list and one that came after.
- An item that changes sides breaks different precedences of its own list, and perhaps more. It does that even for an item from a less trusted list.
- `merge` reports one circle, which has at most one step from each list, but may not be the shortest.
- By trust, `explain` gives a circle of two steps if a list that outranks the loser says the exact opposite.
- `overruled` starts with the most trusted list. A pair of keys is reported once for each list that lost on it.
- A ruling's order may not be the one that overrules the fewest precedences, or displaces the fewest keys.
- A precedence's voters are the most trusted of the lists that state it. The stronger precedence has the more trusted voters, or else more voters, or else the earlier first voter.
- Of equally strong precedences, a vote first tries those between neighbors, from the start of their first voter, and then the rest, from its end. A key's neighbor there is the nearest earlier key whose precedence with it is no weaker.
- In a vote, lists that agree get the order that they get by trust, and the same item stands for each key.
- By vote, each step of a circle after the first names its first voter, and there are two steps if the exact opposite is stronger.
- Among equally few displaced keys, a list keeps its first key if it can, then its second, and so on. They're reported by trust, then by list, then in the list's order.
- Named keys go to the back in the order in which they were first named, and the others keep their order. Where that clashes with the lists, the lists come first, in the next three ways.
- A named key doesn't pass a key that an accepted precedence has after it: naming notes in `id notes price` changes nothing. Likewise, `notes total` stays in that order if total is named first.
- An unnamed single-list item goes along with a named shared key if it would otherwise have no neighbor, and only then. It may pass other keys: naming notes in `memo notes`, `notes`, `id price` gives `id price memo notes`.
- Names never settle a contradiction among shared keys, even one that could fairly go either way.
- After a clash, each named key goes as far back as it can without breaking a precedence that would have been accepted, or leaving an unnamed single-list item without a neighbor. Either of its two will do. Of those that could take a place, the one named last does.
- Names never change what a list loses among its shared keys. If there's no clash, a single-list item may change sides in a contradiction, and the reports follow: by trust, naming x in `abcz, zxabc` gives `abczx`.
