# Reviews
The seven bugs below have since been fixed. The points for the owner still describe how the package behaves.

## 2027-01-08, at 6165eb6
I called the package from a separate, optimized program. It ran the ticket's seven cases, and 400,000 random small ones, with and without names, including ties, repeated keys, empty lists and the extreme trusts. An independent model judged the items, losses, explanations, voters and displaced keys. None was wrong, and nothing panicked. I also searched the smaller cases for better places for the named keys, and timed about thirty shapes of large input. That found four bugs.

### Bugs
1. **A named key stays where it is, though it could go further back.** All three merges do this.
   - Input: `id notes total` and `id price total`, naming notes.
   - Right: `id price notes total`. README.md and NOTES.md say that a named key goes as far back as it can. That order respects both lists, and price is beside its neighbor id, so neither exception holds notes in front of price.
   - Got: `id notes price total`, as with no names. Hundreds of the random cases had a named key that could go further.

2. **A vote takes minutes when a column has moved and the sheets have columns of their own.**
   - Input: forty equally trusted sheets of 15,000 columns, and no names. Column i of sheet s is `c{i}`, or `c{i}_{s}` if i is even. Sheets 0 to 12 also have `total` in front, and the other 27 have it last.
   - Right: a second or so. There's no tangle, and only pairs with total are overruled. README.md gives 0.2 s for a column moved right across, and names nothing that would make this slower. With every column shared, the same vote takes 0.2 s, and by trust this input takes 0.3 s.
   - Got: **99 s**. With only every tenth column a sheet's own, it takes 5.6 s. If each sheet is `id`, 15,000 columns of its own and `city`, with `total` placed as above, it takes **157 s**, or 16 s if only sheet 0 has `total` in front.

3. **Naming a key that can't move keeps other named keys from the back, and reorders the unnamed ones.** All three merges do this.
   - Input: `id total`, `id memo notes`, `id notes`, and `id price tax` twice, naming price, total and notes.
   - Right: `id memo price tax total notes`, which is what naming only total and notes gives. Price can't pass tax, but memo is beside its neighbor id, so it needn't go along with notes. The ticket says that the other keys keep their order, which with no names is `id memo price tax`.
   - Got: `id price tax total memo notes`. Memo has passed price and tax, and stands between two named keys.

4. **Naming one key can make a vote fourteen times slower.**
   - Input: forty equally trusted sheets. Sheet 0 is `total notes id`, 15,000 columns of its own, and `city`. Each of the others is `id city total`, and then 15,000 of its own. Name notes.
   - Right: about the 1.1 s that it takes with no names. The ticket says that naming a few keys should add little at this size, and README.md says a tenth.
   - Got: 15.7 s.

### For the owner to decide
These follow the rules as written, or come from two rules that conflict, but could hurt a user. The caller isn't told of any of them.
- One sheet can hold a named key back for all the others, even with a column that only it has. With `id notes` twice, `id notes fax` and `id price` twice, naming notes gives `id notes fax price`. Would `id price notes fax` be better, or a report? This is open question 1 in NOTES.md.
- A key that can't move stops an unrelated one from changing sides. With `a b c z`, `z x a b c` and `p q` twice, by trust or by vote, naming x puts it last. Naming p and then x leaves x first. NOTES.md allows this, but README.md doesn't warn of it.
- A place that a named key leaves isn't given out again. With `id notes`, `id city total` and `qty total`, naming notes gives `id qty city total notes`, so city keeps qty from its neighbor, though city could be beside id. Rule 6 asks for `id city qty total notes`, but the ticket says that the other keys keep their order. NOTES.md doesn't list this clash.
- An unnamed single-list item loses its only neighbor if that's a named single-list key. With `memo notes` and `id price`, naming notes gives `memo id price notes`. The ticket and rule 6 allow it, but README.md says in bold that such an item keeps a neighbor.

## 2027-01-08, second review, at 5d6e9ae
The code hasn't changed, so the four bugs above are still open. I looked at what that review didn't, from a separate program, and found three more. All three are in the vote, with no names.

These held:
- On 40,000 random cases, by trust and by vote, with and without names: rule 7 held, and no row of unnamed single-list items was parted. With no names, no item missed a free place beside its neighbor, and empty lists changed nothing.
- On 6,000 larger ones, of up to 45 lists with blocks of columns moved: an independent model accepted all 1.5 million explanations, and unnamed keys that always come as a pair stayed together.
- Calls from a user's `stet run` and `stet test` at full size, huge and negative keys, odd text, large items, and reading a report twice.

### Bugs
1. **A vote tears columns from their neighbors, when the sheets only disagree about where `total` goes.**
   - Input: `total id street city` three times, then `id name street apt city total` twice, all equally trusted.
   - Right: `total id name street apt city`, as by trust. It meets rule 8, and displaces only total. SPEC.md says that natural neighbors are kept together, and the vote's ticket (6182494) says that the rules on neighbors apply where strength leaves a choice. NOTES.md lets an order overrule more than the fewest, but no list disputes where name or apt goes.
   - Got: **`name apt total id street city`**. It overrules id before name and street before apt, and reports name and apt as out of place. With every list written backward, it gives the right order, backward.
   - Larger: 21 sheets of `total c0 … c499` that lack c9, c19, c29 and so on, then 19 of `c0 … c499 total`. The order begins `c9 c19 … c499 total c0`, with 969 keys displaced. By trust, 19 are.
   - A list that agrees can set it off. `total id street city` with trust 2 and `id name street apt city total` with trust 1 give the right order. Add `street apt` with trust 0, and it's `apt total id name street city`.

2. **A vote takes minutes when the sheets come in just two layouts.**
   - Input: forty equally trusted sheets of `c0 … c14999`, of which the first 19 have their first 1,000 columns moved to the end.
   - Right: seconds. There's no tangle, and README.md says that votes are counted on each pair that's overruled. With only one such sheet, the same pairs are overruled in under 20 s. By trust, it takes 0.2 s.
   - Got: **141 s**. With 500 sheets of 500 columns, of which the first 200 have their halves swapped, it takes 45 s, though five such sheets, with two swapped, take 0.01 s. With 1,000 of 1,000 and 400 swapped, I stopped it after **eight minutes**, and by trust it takes 0.3 s.

3. **One moved column in one sheet makes a vote of a thousand or two sheets take about a minute.**
   - Input: 1,000 equally trusted sheets of `c0 … c14999 total`, except that sheet 0 has `total` in front.
   - Right: about the 3.5 s that it takes when they all agree, or the 3.1 s by trust. There's no tangle, and only 15,000 pairs are overruled. README.md and NOTES.md only excuse tens of thousands of lists that contradict one another.
   - Got: **83 s**. With 2,000 sheets of 2,000 columns it takes over 50 s, against 1.1 s when they agree.

### For the owner to decide
README.md or NOTES.md allows each of these, but they could hurt a user.
- By trust, a list that states no precedence at all can move a column away from its neighbors. `total id street city`, then `id street apt city total` twice, gives `total id street apt city`. Put a list of just `apt` first, and it's `apt total id street city`, with apt reported as out of place in both full sheets.
- The least trusted list can send a better list's own column right across. `id a b c total` with trust 2 and `total memo id a b c` with trust 1 give `memo id a b c total`. Add `row id` with trust 0, and both rulings give `row id a b c total memo`, and report memo as out of place. Should row queue behind memo instead?
- Explaining every loss is slow well below the full size that README.md warns of. By trust, `c499 c0` and then 39 sheets of `c0 … c499` merge in 6 ms, and their 19,461 losses take 2.8 s to explain. With 5,000 columns, I stopped it after five minutes.
