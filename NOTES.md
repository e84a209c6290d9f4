# Notes

## Open questions about the spec
- **What is one comparison?** Taken as one `<` or one `==` between two keys. A search has to find
  its place and then ask whether the key there is the one it wants, so the shortest usually costs 3.
- **Where does a search for a missing key leave its finger?** On the next greater entry, or at the
  end. That's where the spec sends a finger whose entry is removed.
- **Is a "named finger" a handle or a text?** Both. It's made with a name, and used by its handle.

## Rules that must always hold
1. The map holds exactly what I put in and haven't removed, in key order.
2. A search gives me the same answer from any finger.
3. A search that passes d entries costs comparisons logarithmic in d, however large the map is.
4. My finger stays on its entry until I move it, whatever is inserted or removed around it.
5. If my finger's entry is removed, the finger is on the next entry, or at the end.
6. The count that I'm given is all the comparisons that were made, including those that picked an
   automatic finger.
