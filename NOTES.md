# Notes

## Open questions about the spec
- **Should a finger from another map be refused?** Taken as no. Two maps' first fingers are equal,
  so a merge that mixes them up, as in `b.remove_at(finger_of_a)`, removes the wrong entry with no
  warning. So can a finger that was made after the copy that an undo restores. To refuse them, each
  map or finger would need a unique id, from the caller or from `Random`, which importers would have
  to grant.
- **Should a busy sweep with long strides keep to one automatic finger?** Taken as no. Each stride
  of over 20 entries may be a new place, so seven in a row take all seven fingers. A higher limit
  would make places that are closer than it share one.
- **What is one comparison?** Taken as one `<` or one `==` between two keys. A search has to find
  its place and then ask whether the key there is the one it wants, so the shortest usually costs 3.
- **Where does a search for a missing key leave its finger?** On the next greater entry, or at the
  end. That's where the spec sends a finger whose entry is removed.
- **Is a long search's exact count part of its answer?** Taken as no. It has to be true and within
  the limit, but it depends on the tree's shape, which tuning changed.
- **Is a "named finger" a handle or a text?** Both. It's made with a name, and used by its handle.

## Rules that must always hold
1. The map holds exactly what I put in and haven't removed, in key order.
2. A search gives me the same answer from any finger.
3. A search that passes d entries costs comparisons logarithmic in d, however large the map is.
4. My finger stays on its entry until I move it, whatever is inserted or removed around it.
5. If my finger's entry is removed, the finger is on the next entry, or at the end.
6. The count that I'm given is all the comparisons that were made, including those that picked an
   automatic finger.
7. A short move never takes an automatic finger that I left somewhere else.

## Other rules
- A finger at the end stays at the end when a greater key is added. So does one that was made while
  the map was empty.
- `put` on a key that's already there keeps the entry, so the fingers on it stay.
- Any text can be a finger's name, and a dropped finger's name is free again. The old handle doesn't
  stand for the new finger.
- A call that's given a named finger doesn't move the automatic ones, unless it removes their entry.
- The automatic fingers start at the end.
