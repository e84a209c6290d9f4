# fingermap
An ordered map for keys that are looked up near ones that you've just visited, as in sweeps, playback and merging. A search starts from a *finger*, which is a saved position on an entry or at the end. Its cost depends on how far it moves, and not on the size of the map.

Add it with `stet add DIR scope/fingermap`, where DIR is this folder.

```stet
import scope/fingermap { FingerMap }

fn main() {
  var squares = FingerMap<Int, Int>.new()
  for n in 0..1_000_000 { squares.put(n, n * n) }  // With no finger, the map picks its own.

  reader = squares.add_finger("reader")
  _ = squares.seek(500_000, reader)
  found = squares.get(500_001, reader)
  Console.print("{found.value else 0} in {found.comparisons} comparisons")  // 250001000001 in 3 comparisons

  squares.remove(500_001)
  Console.print("The reader is now on {squares.key_at(reader) else -1}")  // 500002
}
```

demo/main.stet is a longer program to start from.

## Calls
A key can be an integer, a text, a tuple or any other ordered type that could be a Map's key. Where `finger?` is left out, a search picks an automatic finger, and the other calls use the one that moved last.

| Call | What it does |
|-|-|
| `seek(key, finger?)` | Moves the finger to the first entry at or after the key, or to the end. Returns `is_found` and `comparisons`. |
| `get(key, finger?)` | Seeks, and returns a copy of the `value`, and `comparisons`. |
| `peek(key, finger?)` | Returns the same with no copy, and moves no finger, so the map can be read-only. |
| `put(key, value, finger?)` | Sets the value and moves the finger to it. Returns the old `value`, and `comparisons`. |
| `remove(key, finger?)` | Seeks, and removes the key if it's there. Returns its `value`, and `comparisons`. |
| `remove_at(finger)` | Removes the finger's entry, with no comparisons. |
| `key_at(finger?)`, `value_at(finger?)` | Read the finger's entry, or return none at the end. The value can be edited in place. |
| `advance(finger)`, `retreat(finger)` | Move by one entry, and return false if there's nowhere to go. |
| `move_to_first(finger)`, `move_to_end(finger)`, `move_to(finger, other?)` | Jump, with no comparisons. |
| `add_finger(name)` | Makes a finger on the first entry. Fails with `NameTaken` if the name is in use. |
| `finger_named(name)`, `has_finger(finger)`, `drop_finger(finger)` | Find, test and forget a finger. |
| `entries()`, `entries_from(finger?)` | Go through `(key, value)` pairs in ascending order. |
| `size()`, `is_empty()` | Count the entries. |

A finger stays on its entry whatever happens around it. If the entry is removed, the finger moves to the next one, or to the end. Using a dropped finger panics. Nothing ties a finger to one map, so use it only with the map that made it, or a later copy of that.

## Costs
A comparison is one `<` or `==` between two keys. A search, insertion or removal that passes d entries makes at most:

| From | Comparisons | For the next entry |
|-|-|-|
| A named finger | 3 + 3 log2(d + 1) | 3 |
| The nearest of the seven automatic fingers | 9 + 3 log2(d + 1), including those that pick it | 5 |

The automatic fingers can follow seven places at once. A short move takes its finger along, and a long jump takes the one that has gone unused longest. You can hold any number of named ones.

Within those limits, the exact count of a long search depends on the tree's shape, and may change from one version to the next.

These times are from one machine, and vary by a fifth or so from run to run. bench/timeline.stet runs the load in TICKET.md, on 2 million Int keys or half a million Text keys:

| Nanoseconds for each | Int, named | Int, automatic | Text, named | Text, automatic |
|-|-|-|-|-|
| `put`, in nearly ascending order | 45 | 32 | 63 | 55 |
| `get`, from four playheads that sometimes skip | 23 | 30 | 75 | 90 |
| `put`, merging four sorted runs | 73 | 73 | 160 | 170 |
| Removal, from the front | 29 | 34 | 42 | 60 |

bench/main.stet compares it with `SortedMap` on a million Int keys. A `get` in a plain sweep takes under 15 ns, where `SortedMap` takes about 50 ns. For keys in no order they're about even, though at ten thousand keys `SortedMap` is up to three times as fast. It also appends about twice as fast.

An insertion or a removal slides the entries beside it, up to 128 of them, and adjusts the named fingers on those. So it's slower with large values (about 3 µs at 512 bytes, so put those in a `Box`), or with a finger on nearly every entry (about 200 ns). Any number of fingers on one entry cost about as much as a few.

An entry with an Int key and an Int value takes about 18 bytes. The space of removed entries is reused, and is given back only as leaves merge.

## How it works
tree.stet is a B+ tree, and level.stet links its nodes to their neighbors on every level. A finger holds a slot in a leaf, and the tree reports every slot that a change moves, so that the fingers can follow. search.stet gallops along a level, climbs when its strides outgrow a node, and comes down once it has overshot. When a finger enters another leaf, the next few are prefetched. named.stet and automatic.stet keep the fingers. None of those five can compare keys, so every comparison is made, and counted, in one function of fingermap.stet.

## What's proved
These are proved for maps from Int to Int, and for calls that return.
- `seek` and `get` change no entry, and leave your finger where the tree's search ended.
- After `put`, the size has grown by one if no value was replaced, and is otherwise the same.
- If `remove_at` returns no value, it has changed nothing.
- The table of named fingers refuses a name only if it's in use. A finger that it adds or moves is where it was asked to be, and one that it drops is gone.
- The automatic fingers follow each move of slots that the tree reports. That it reports the right ones is only tested.

## What's only tested
Nothing is proved about the tree's shape or the search itself, or about what a call does to the other named fingers. The tests compare the map with a sorted list, and check every link of the tree as it splits and merges. They cover:
- That the map holds the right entries in order, and that each keeps its key and value through splits and merges.
- That every finger stays on its entry, or goes to the next when that's removed, and that `put` leaves yours on the value that you put. These are also stated as `tested claim`s.
- That a search gives the same answer from any finger. Every pair of start and answer is tried on small, deep trees.
- The limits on comparisons, and the exact counts of some short searches that were worked by hand.
- Picking and moving the automatic fingers, walking and iterating.
- That the whole of the benchmark's load gives the answers that it did before the map was tuned.

Indexes and dropped fingers are checked at run time.
