# fingermap
An ordered map for keys that are looked up near ones that you've just visited, as in sweeps, playback and merging. A search starts from a *finger*, which is a saved position on an entry or at the end. Its cost depends on how far it moves, and not on the size of the map.

Add it with `stet add DIR scope/fingermap`, where DIR is this folder.

```stet
import scope/fingermap { FingerMap }

fn main() {
  var squares = FingerMap<Int, Int>.new()
  for n in 0..1_000_000 { squares.put(n, n * n) }  // With no finger, the map picks its own.

  reader = squares.add_finger("reader")
  _ = squares.seek(500_000, reader)
  found = squares.get(500_001, reader)
  Console.print("{found.value else 0} in {found.comparisons} comparisons")  // 250001000001 in 3 comparisons

  squares.remove(500_001)
  Console.print("The reader is now on {squares.key_at(reader) else -1}")  // 500002
}
```

demo/main.stet is a longer program to start from.

## Calls
A key can be an integer, a text, a tuple or any other ordered type that could be a Map's key. A search for a Text or a List also takes a Str or a slice, which it copies. Where `finger?` is left out, a search, a read, a cut or a merge picks an automatic finger, and the other calls use the one that moved last.

| Call | What it does |
|-|-|
| `seek(key, finger?)` | Moves the finger to the first entry at or after the key, or to the end. Returns `is_found` and `comparisons`. |
| `get(key, finger?)` | Seeks, and returns a copy of the `value`, and `comparisons`. |
| `peek(key, finger?)` | Returns the same with no copy, and moves no finger, so the map can be read-only. |
| `put(key, value, finger?)` | Sets the value and moves the finger to it. Returns the old `value`, and `comparisons`. |
| `remove(key, finger?)` | Seeks, and removes the key if it's there. Returns its `value`, and `comparisons`. |
| `remove_at(finger)` | Removes the finger's entry, with no comparisons. |
| `rekey(finger, key)` | Gives the finger's entry a new key, unless another entry has it. Returns `has_key` and `comparisons`. |
| `key_at(finger?)`, `value_at(finger?)` | Read the finger's entry, or return none at the end. The value can be edited in place. |
| `advance(finger)`, `retreat(finger)` | Move by one entry, and return false if there's nowhere to go. |
| `move_to_first(finger)`, `move_to_end(finger)`, `move_to(finger, other?)` | Jump, with no comparisons. |
| `add_finger(name)` | Makes a finger on the first entry. Fails with `NameTaken` if the name is in use. |
| `finger_named(name)`, `has_finger(finger)`, `drop_finger(finger)` | Find, test and forget a finger. |
| `entries()`, `entries_from(finger?)` | Go through `(key, value)` pairs in ascending order. |
| `entries_between(low?, high?, order?, finger?)` | Goes through a stretch's pairs, `:ascending` or `:descending`. The iterator has `comparisons`. It moves no finger, so the map can be read-only. |
| `cut(low?, high?, finger?)` | Removes a stretch. Returns it as a new `map`, and `comparisons`. |
| `merge(edit other, winner, finger?)` | Moves another map's entries into this one. Returns `new_keys` and `comparisons`. |
| `size()`, `is_empty()` | Count the entries. |

A finger stays on its entry whatever happens around it. If the entry is removed, the finger moves to the next one, or to the end.

Values that can't be copied work in every call but `get`. That includes those with a cleanup, even one that calls your own ports. It runs exactly once, when the value is finally dropped, and never because the map moved it. A value that a call returns is yours, so drop it with `_ =` if you don't want it.

## Changing a key
`rekey` takes a named finger, and a key that's earlier or later than its entry's by any distance. It's the same entry afterwards, with the same value, so every finger that was on it still is, whether named or automatic. It works for values that can't be copied.

```stet
_ = cues.seek(30, editor)
if not cues.rekey(editor, 33).has_key { Console.print("There's already a cue at 33") }
```

`has_key` says whether the entry now has the key. In these cases nothing changes:

| If | `has_key` |
|-|-|
| The entry already has the key | true |
| Another entry has the key. To replace that one, `remove` it first | false |
| The finger is at the end. This makes no comparisons | false |

## Stretches
A *stretch* runs from a low key, included, to a high key, excluded. Neither has to be in the map, and either may be none or left out, for no limit on that side. If the low key isn't below the high one, the stretch is empty. The three calls work for values that can't be copied.

```stet
for (time, cue) in cues.entries_between(1000, 2000, :descending) { Console.print("{time} {cue}") }

var passage = cues.cut(1000, 2000, editor).map
merged = cues.merge(edit passage, :incoming, editor)
```

- **A read** makes all its comparisons when it's called. If you stop early, the rest of the entries take no time.
- **A cut** returns a map with no named fingers, whose automatic ones are at the end. Fingers on the cut entries stay with the old map, on the first entry after the stretch, or at the end. The finger that you used ends on the first remaining entry at or after the low key, or at the end, even if nothing was cut. With no low key, it ends on the first remaining entry.
- **A merge** keeps the `:existing` value or the `:incoming` one, as you choose, where both maps have a key. The losing value is left in the other map under that key, and nothing else is. Fingers on that key stay, in both maps, and the other map's other fingers go to its next remaining entry, or to its end. The finger that you used ends on the lowest incoming key. Merging an empty map changes nothing.

Given no finger, a cut or a merge takes the one automatic finger that its first search would.

## Fingers and several maps
A finger works in the map that made it, and separately in every later copy, until you drop it there. From then on that map refuses it, even if you make another finger under its name.

A map also refuses a finger from another map or copy, if it has no finger of that name. Fingers with different names are never equal, and are never taken for each other. `has_finger` returns false for a finger that's refused, and every other call that's given one panics before it changes anything.

There are two limits:
- **Use different names for the fingers of maps that are used together.** If two maps, or two copies of one, have each made a finger under the same name, either may refuse the other's finger, or take it for its own of that name. That includes a name that you use again after going back to an earlier copy.
- Names are told apart by a fingerprint, which is 128 bits of their SHA-256, so that a search doesn't have to read the name. The chance that two given names share one is 1 in 2^128, which is too small ever to meet. Refusing a finger that the map has dropped doesn't depend on chance.

## Costs
A comparison is one `<` or `==` between two keys. A search, insertion or removal that passes d entries makes at most:

| From | Comparisons | For the next entry |
|-|-|-|
| A named finger | 3 + 3 log2(d + 1) | 3 |
| The nearest of the seven automatic fingers | 9 + 3 log2(d + 1), including those that pick it | 5 |

In the next table, a search means that limit, from the finger to the key.

| Call | Comparisons |
|-|-|
| `rekey` | A search for the new key |
| A read or a cut of n entries | A search for the low key, plus 3 + 3 log2(n + 1) |
| The same, with one key | A search for that key |
| The same with no key, or a merge of an empty map | None |
| A merge | A search for the lowest incoming key, plus 3 + 3 log2(r + 1) for each run of r entries from there to the highest incoming key |

A *run* is as many neighbors in the merged map as came from the same map. A key that both had is a run by itself.

The automatic fingers can follow seven places at once. A *short move*, which ends within 20 entries of any of them, takes one of those along, and a longer jump takes the one that has gone unused longest. So give a named finger to a busy sweep with longer strides, or it will take all seven. You can hold any number of named ones.

An automatic finger is *resting* if none of the last 100 calls that took an automatic finger took it. One that has never been taken is resting, and going with its entry to a new key isn't being taken. A short move takes a resting finger only if every automatic finger within 20 entries of the key is resting. Otherwise it takes one of those that isn't, even if a resting one is nearer, is on the key, or lies between. That goes for every call that takes an automatic finger, including a cut and a merge. So a sweep passes a resting finger and leaves it there. **A finger that isn't resting yet can still be carried off, so a place that has to be kept needs a named finger.**

Within those limits, the exact count of a long search depends on the tree's shape, and may change from one version to the next.

These times are from one machine, and vary by a fifth or so from run to run. bench/timeline.stet loads a timeline, plays it back, merges into it and sweeps it, on 2 million Int keys or half a million Text keys:

| Nanoseconds for each | Int, named | Int, automatic | Text, named | Text, automatic |
|-|-|-|-|-|
| `put`, in nearly ascending order | 45 | 32 | 63 | 55 |
| `get`, from four playheads that sometimes skip | 23 | 30 | 75 | 90 |
| `put`, merging four sorted runs | 73 | 73 | 160 | 170 |
| Removal, from the front | 29 | 34 | 42 | 60 |

bench/main.stet compares it with `SortedMap` on a million Int keys. A `get` in a plain sweep takes under 15 ns, where `SortedMap` takes about 50 ns. For keys in no order they're about even, though at ten thousand keys `SortedMap` is up to three times as fast. It also appends about twice as fast.

A cut or a merge takes time for each entry that it moves, but not for those that it passes. bench/stretches.stet compares them with a loop that moves the same Int keys one at a time. In a long run an entry takes about 15 ns, where the loop takes 70 ns, and runs of ten are about twice as fast as the loop. Runs of one to three are only about a tenth faster, and single entries that are a thousand apart are even with it.

An insertion or a removal slides the entries beside it, up to 128 of them, and adjusts the named fingers on those. So it's slower with large values (about 3 µs at 512 bytes, so put those in a `Box`), or with a finger on nearly every entry (about 200 ns). Any number of fingers on one entry cost about as much as a few.

`rekey` is a search, a removal and an insertion. With Int keys and values, a nudge takes about 110 ns however large the map is, where `remove_at` and `put` together take about 85 ns.

An entry with an Int key and an Int value takes about 18 bytes. The space of removed entries is reused, and is given back only as leaves merge.

## How it works
tree.stet is a B+ tree, and level.stet links its nodes to their neighbors on every level. A finger holds a slot in a leaf, and the tree reports every slot that a change moves, so that the fingers can follow. search.stet gallops along a level, climbs when its strides outgrow a node, and comes down once it has overshot. When a finger enters another leaf, the next few are prefetched. named.stet and automatic.stet keep the fingers. None of those five can compare keys, so every comparison is made, and counted, in wanted.stet.

`rekey` takes the entry out and puts it back. Meanwhile its fingers wait in a *siding*, a place that no change to the tree reaches. If automatic ones went along, the seven are then sorted by their places in the tree, which takes no comparisons.

stretches.stet finds a stretch's ends with two searches, and merges by searching each map in turn for the other's next key. runs.stet, which is part of the tree, then moves the entries, up to a leaf at a time.

proofs/ has the lemmas. They speak of a slot's *rank*, which is how many entries come before it, and which only proofs keep.

## What's proved
These hold for maps from Int to Int, of any size and after any calls. The calls that bench/ and demo/ make with Text keys or values, such as `put` and `get`, are proved for those too. `rekey`, reads, cuts and merges aren't among them. Other types run the same code, but aren't proved here.

**Entries**
- A new map is empty. The keys always ascend, and none is there twice.
- `get`, `peek`, `put` and `remove` return the key's own value, or none if it wasn't there. `seek` says whether it's there. So the answer is the same from any finger.
- `put` sets that key's value, and `remove` and `remove_at` take out that key. They leave every other entry as it was, and the size changes to match.
- `seek`, `get` and the calls that add, drop or move a finger change no entry.
- `entries()` gives each entry once, in key order, and `entries_from` starts at the finger.
- `key_at` and `value_at` read the finger's own entry. Writing through `value_at` changes only that value.

**Fingers**
- `seek` and `get` leave your finger on the first entry at or after the key, `put` on the value that it put, and `remove` on the next greater key. If there's no such entry, it's at the end.
- Every other finger stays on its key, or at the end, through every split and merge. If its entry is removed, it's on the next greater key, or at the end.
- `advance` and `retreat` move by one entry, and return false only if there's nowhere to go. The `move_to` calls land where they say. None of those moves another finger.
- `add_finger` fails only if the name is in use. Its finger is on the first entry, and isn't one that the map already has. `drop_finger` removes that finger and no other. That it's refused from then on, whatever fingers you add, is only tested.
- Fingers whose names have different fingerprints are never equal, and no map takes one for the other. That different names get different fingerprints is left to SHA-256, and is only tested.
- If `has_finger` is false for a finger, no other call that's given it returns. That goes for either finger of `move_to`.

**Automatic fingers**
- Until a search takes one, it stays on its entry as a named finger does. The seven are always in key order.
- A call that's given no finger takes at most one of the seven for its search.
- A short move never takes a distant finger: if any is within 20 entries of the key, then all those that are more than 20 away stay. For a cut or a merge, that's the first key that it searches for.
- A short move never takes a resting finger when one that isn't resting is within 20 entries of the key. It takes one of those, and the other six stay. Which of them it takes isn't proved.
- A new map's fingers are resting. A call that takes one starts that finger's count of 100 again, and adds one to the others' counts. No other call changes the counts, though for `rekey` that's only tested.

**Changing a key**
- If the finger is on an entry and no entry has the new key, `rekey` puts that entry's value under the new key, and the old key is gone. Every other entry is as it was. In any other case nothing changes at all.
- `has_key` says whether the finger is now on that key, and the size never changes.
- Every named finger stays on its entry, or at the end, and reads the value that it did. So does the automatic finger that moved last. Each entry, and the end, has as many automatic fingers as before.

**Stretches**
- A read gives each entry of the stretch once, in the order that you asked for, and no other.
- A cut moves just the stretch's entries to the new map, with their values, and leaves the rest as they were. The new map has no named fingers, and its automatic ones are resting at the end.
- After a merge, this map has every key of either map, with the winning value where both had it. The other map has just the losing values. `new_keys` is how much this map grew.
- Neither a cut nor a merge loses or doubles an entry, and merging a piece back restores the entries that the map had.
- The finger that you used ends where Stretches says. Every other finger, in both maps, stays on its key if that's still in its map, and is otherwise on the next entry there, or at the end.
- Merging an empty map changes neither map.

**Comparisons**
- The count that a search, insertion, removal, `rekey`, read, cut or merge reports is within its formula under Costs, for every shape of tree, start and distance. That holds even with the logarithm rounded down. `rekey` reports none if its finger is at the end.
- Neither `remove_at` nor going through a stretch makes any of the comparisons in wanted.stet, which is where the map compares keys.
- Each comparison there adds one to its own search's tally. That a call reports all of its tallies, and so makes no more comparisons than it says, is only tested. So are the lower counts for the next entry.

**Where the proofs stop.** They're about calls that return. It isn't proved that a call can't panic or run forever, and nothing is proved about time or memory.

## What's only tested
The tests compare the map, and all of its fingers, with a sorted list, and check every link of the tree as it splits and merges. They cover:
- That calls return, on small, deep trees and among a million entries.
- That the count which a call reports is all the comparisons that it made. This is a `tested claim` on each call, which counts those made in wanted.stet, and long searches for one key are also counted a second time. The search can't get at the key in any other way, but nothing would notice a bare `<` or `==` that was added to fingermap.stet or stretches.stet.
- The exact counts of some short searches that were worked by hand.
- That a long jump takes the automatic finger that has gone unused longest, and that a cut or a merge takes the one that its first search would.
- That two sweeps which run ten entries apart keep their own fingers, even as they pass a resting one.
- That an automatic finger which goes with its entry to a new key keeps the time of its last use.
- That `rekey` stays quick among a million entries, at any distance and with a crowd of fingers on the entry.
- That short reads, cuts and merges stay quick among a million entries. Their speed beside a loop is only measured, by bench/stretches.stet.
- That `finger_named` goes on finding a finger, and that a dropped finger's name is free again.
- That a map refuses a finger that another made under a different name, in every call, and through any mix of making, dropping and copying. That includes names that are nearly alike.
- That removed nodes and fingers are reused, and that a crowd of fingers on one entry stays cheap.
- That the whole of the benchmark's load gives the answers that it did before the map was tuned.
- That each value's cleanup runs exactly once, and only when the value is dropped. A program whose values have a cleanup that calls its own port can make every call but `get`.
- That a program with its own key type can import the map, and pass `stet prove`.

Indexes, overflow and the finger that you pass are checked at run time. Each call checks its fingers before it changes anything, but that order is neither proved nor tested, since a test can't see a map after its call has panicked.
