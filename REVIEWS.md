# Reviews

## 2027-01-08, at 6165eb6
I called the package from a separate, optimized program. It ran the ticket's seven cases, and 400,000 random small ones, with and without names, including ties, repeated keys, empty lists and the extreme trusts. An independent model judged the items, losses, explanations, voters and displaced keys. None was wrong, and nothing panicked. I also searched the smaller cases for better places for the named keys, and timed about thirty shapes of large input. That found four bugs.

### Bugs
1. **A named key stays where it is, though it could go further back.** All three merges do this.
   - Input: `id notes total` and `id price total`, naming notes.
   - Right: `id price notes total`. README.md and NOTES.md say that a named key goes as far back as it can. That order respects both lists, and price is beside its neighbor id, so neither exception holds notes in front of price.
   - Got: `id notes price total`, as with no names. Hundreds of the random cases had a named key that could go further.

2. **A vote takes minutes when a column has moved and the sheets have columns of their own.**
   - Input: forty equally trusted sheets of 15,000 columns, and no names. Column i of sheet s is `c{i}`, or `c{i}_{s}` if i is even. Sheets 0 to 12 also have `total` in front, and the other 27 have it last.
   - Right: a second or so. There's no tangle, and only pairs with total are overruled. README.md gives 0.2 s for a column moved right across, and names nothing that would make this slower. With every column shared, the same vote takes 0.2 s, and by trust this input takes 0.3 s.
   - Got: **99 s**. With only every tenth column a sheet's own, it takes 5.6 s. If each sheet is `id`, 15,000 columns of its own and `city`, with `total` placed as above, it takes **157 s**, or 16 s if only sheet 0 has `total` in front.

3. **Naming a key that can't move keeps other named keys from the back, and reorders the unnamed ones.** All three merges do this.
   - Input: `id total`, `id memo notes`, `id notes`, and `id price tax` twice, naming price, total and notes.
   - Right: `id memo price tax total notes`, which is what naming only total and notes gives. Price can't pass tax, but memo is beside its neighbor id, so it needn't go along with notes. The ticket says that the other keys keep their order, which with no names is `id memo price tax`.
   - Got: `id price tax total memo notes`. Memo has passed price and tax, and stands between two named keys.

4. **Naming one key can make a vote fourteen times slower.**
   - Input: forty equally trusted sheets. Sheet 0 is `total notes id`, 15,000 columns of its own, and `city`. Each of the others is `id city total`, and then 15,000 of its own. Name notes.
   - Right: about the 1.1 s that it takes with no names. The ticket says that naming a few keys should add little at this size, and README.md says a tenth.
   - Got: 15.7 s.

### For the owner to decide
These follow the rules as written, or come from two rules that conflict, but could hurt a user. The caller isn't told of any of them.
- One sheet can hold a named key back for all the others, even with a column that only it has. With `id notes` twice, `id notes fax` and `id price` twice, naming notes gives `id notes fax price`. Would `id price notes fax` be better, or a report? This is open question 1 in NOTES.md.
- A key that can't move stops an unrelated one from changing sides. With `a b c z`, `z x a b c` and `p q` twice, by trust or by vote, naming x puts it last. Naming p and then x leaves x first. NOTES.md allows this, but README.md doesn't warn of it.
- A place that a named key leaves isn't given out again. With `id notes`, `id city total` and `qty total`, naming notes gives `id qty city total notes`, so city keeps qty from its neighbor, though city could be beside id. Rule 6 asks for `id city qty total notes`, but the ticket says that the other keys keep their order. NOTES.md doesn't list this clash.
- An unnamed single-list item loses its only neighbor if that's a named single-list key. With `memo notes` and `id price`, naming notes gives `memo id price notes`. The ticket and rule 6 allow it, but README.md says in bold that such an item keeps a neighbor.
