# Notes

## Open questions about the spec
None.

## Rules that must always hold
1. The map holds exactly what I put in and haven't removed, in key order. Each entry is under the key
   that I last gave it, and a new key never changes its value.
2. A cut or a merge never loses or doubles an entry. Between them, the two maps hold the same keys
   and values as before.
3. A search gives me the same answer from any finger.
4. The count that a call gives me is all the comparisons that it made, including those that picked an
   automatic finger. It's within the limits in README.md, so a search that passes d entries costs
   comparisons logarithmic in d, however large the map is.
5. My finger stays on its entry until I move it, whatever is inserted or removed around it, and
   whatever key the entry is given. If the entry is removed, it's on the next one, or at the end.
6. A short move takes an automatic finger that's within 20 entries of the key. It never takes a
   resting one when one that isn't resting is that near.
7. My finger works in the map that made it, and in every later copy, until I drop it there. No map
   mistakes it for one with another name. README.md gives the chance that one could, which has to
   stay too small ever to meet.
8. Every value's cleanup runs exactly once, when the value is finally dropped, and never because the
   map moved it.

## Other rules
- A finger at the end stays at the end when a greater key is added.
- Any text can be a finger's name.
- The automatic fingers start at the end.
- Of the fingers that a short move may take, it takes the nearest, and the earlier one wins a tie.
  But one that's up to 5 entries before the key comes ahead of any that's on or after it.
- A call that's given a named finger takes no automatic one. Nor does `peek`, a read, a cut with
  neither key, or a merge of an empty map. So none of those counts among the last 100 calls.
- A cut with only a high key searches for that one, so that's the search that picks its automatic
  finger.
- A merge treats the other map's automatic fingers as it does the named ones. It picks none of them.
- A read refuses a finger when it's called, even if I never go through the entries.
- A `rekey` to another entry's key still reports the comparisons that found that out.
