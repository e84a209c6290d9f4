# Notes

## Open questions about the spec
None.

## Rules that must always hold
1. The map holds exactly what I put in and haven't removed, in key order, each entry under the key
   that I last gave it.
2. A search gives me the same answer from any finger.
3. A search that passes d entries costs comparisons logarithmic in d, however large the map is.
4. My finger stays on its entry until I move it, whatever is inserted or removed around it, and
   whatever key the entry is given.
5. If my finger's entry is removed, the finger is on the next entry, or at the end.
6. The count that I'm given is all the comparisons that were made, including those that picked an
   automatic finger.
7. A short move takes an automatic finger that's within 20 entries of the key. It never takes a
   resting one when one that isn't resting is that near.
8. A map never mistakes the finger that I pass for one with another name. README.md gives the chance
   that it could, which has to stay too small ever to meet.
9. My finger works in the map that made it, and in every later copy, until I drop it there.
10. A cut or a merge never loses or doubles an entry. Between them, the two maps hold the same keys
    and values as before.
11. The count that a read, a cut, a merge or a `rekey` gives me is complete, and within the limits
    in README.md.
12. Giving an entry a new key never changes its value.
13. Every value's cleanup runs exactly once, when the value is finally dropped, and never because the
    map moved it.

## Other rules
- A finger at the end stays at the end when a greater key is added. So does one that was made while
  the map was empty.
- `put` on a key that's already there keeps the entry, so the fingers on it stay.
- Any text can be a finger's name, and a dropped finger's name is free again.
- A `Finger` is a plain value, which can be a constant, or a Map's key. Making one takes no id from
  the caller, and no permission.
- A call that's given a named finger doesn't move the automatic ones, unless it removes their entry.
  If it gives their entry a new key, they go along, and that doesn't count as using them.
- `rekey` to a key that another entry has reports false and changes nothing, since replacing that
  entry would break rule 1. It still reports the comparisons that found that out.
- The automatic fingers start at the end.
- Of the fingers that a short move may take, it takes the nearest. But one that's up to 5 entries
  before the key comes ahead of any that's on or after it, and the earlier one wins a tie.
- `peek` and a read take no automatic finger, so they don't count among the last 100 calls.
- A cut with only a high key searches for that one, so that's the search that picks its automatic
  finger. A cut with neither key, and a merge of an empty map, pick none.
- A read makes all its comparisons when it's called, and refuses a finger then too, even if I never
  go through the entries.
- A merge treats the other map's automatic fingers as it does the named ones. It picks none of them.
