# Notes
README.md explains the terms that these rules use.

## Rules that must always hold
1. No column is lost, doubled or made up: every distinct key appears exactly once.
2. If some order respects all my lists, I get one that does, and nothing is refused or overruled.
3. A circle that I'm shown is real: each step is something that the named list says, and the steps lead back to where they began.
4. A precedence is overruled only when it would close a circle with precedences already accepted from equally or more trusted lists.
5. Nothing is overruled in silence: the report has exactly the precedences that the order breaks.
6. A stray stays beside a neighbor from its list, unless other strays need the places, or rule 4 lets it be beside neither, given the order of the shared keys. A named stray may leave its neighbors, even one that then has no other.
7. Adding a less trusted list never changes what a better one loses among the keys that it already shared.
8. A vote overrules a precedence only for a circle of accepted ones that are each at least as strong.
9. Take its displaced keys out of a list, and the order respects what's left. No fewer would do.
10. Naming no keys, or only keys that no list has, changes nothing.
11. Naming keys never changes which item stands for a key.
12. When two layouts disagree only about where one column goes, a vote keeps a shared column between its two neighbors, if both layouts have them and neither is that column.
13. A named key goes as far back as accepted precedences and strays' neighbors allow.

## Other rules that a user would notice
### The order
- A ruling's order may not be the one that overrules the fewest precedences, or displaces the fewest keys.
- A list that shares no key is kept in one piece, except that its named keys may leave it.
- With no keys named, items that always come as a pair aren't parted in a vote, or if the lists agree.
- A shared key's followers are counted as if the strays weren't there, and after a contradiction, as if each list were rearranged to match the order.
- Adding less trusted lists doesn't make a better one lose for the first time.
- Of equally strong precedences, a vote first tries those between neighbors, from the start of their first voter, and then the rest, from its end. A key's neighbor there is the nearest earlier key whose precedence with it is no weaker.

### Strays
- Shared keys are ordered first, and needn't move for a stray. Writing each list as a word, `acd, axbd, b, c` gives `axcbd`, though `axbcd` has x beside both neighbors. After a contradiction it can miss both: by trust, `ceda, cb, abcxde` gives `cbxeda`.
- If strays compete for the places beside their neighbors, as many as possible get one, and the others queue behind them. A lone stray beats a row of several, and both beat one that a contradiction has parted from both of its neighbors. Among equals, the earlier or more trusted list is nearer to the neighbor.
- If a contradiction parts a stray's two neighbors, it prefers the one that moved less among its list's shared keys, or on a tie, the one before it. It takes the other if that gives more strays a place, even one from a less trusted list, and though it then breaks different precedences of its own list, or more. If rule 4 lets it be beside neither, it goes between an item that came before it in its list and one that came after.

### Named keys
- Names never settle a contradiction among shared keys, or change what a list loses among them, even where it could fairly go either way.
- If all the named keys can go right to the back, a stray may change sides in a contradiction, and the reports follow: by trust, naming x in `abcz, zxabc` gives `abczx`. Otherwise the same precedences are overruled as with no names, and of the named keys that could take a place, counting from the back, the one named last does.

### Circles and reports
- `merge` reports one circle, which has at most one step from each list, but may not be the shortest.
- `explain` gives a circle of two steps if the exact opposite comes from a list that outranks the loser, or in a vote, if it's stronger.
- `overruled` starts with the most trusted list, and has a pair of keys once for each list that lost on it.
- Among equally few displaced keys, a list keeps its first key if it can, then its second, and so on. They're reported by trust, then by list, then in the list's order.
