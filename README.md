# fingermap
This Stet package is an ordered map for programs that look up keys near ones they've just visited, as sweeps, playback and merging do. Each search starts from a *finger*, which is a saved position on an entry or at the end. Its cost depends on how far it moves, and not on the size of the map.

## Getting started
Run `stet add DIR scope/fingermap` in your project, where DIR is this folder. Make a named finger for each place that you work at, and pass it to each call. If you pass none, the map picks one of its own seven *automatic* fingers.

```stet
import scope/fingermap { FingerMap }

fn main() {
  var cues = FingerMap<Int, Text>.new()
  for n in 0..100_000 { cues.put(10 * n, "cue {n}") }

  // Once a finger is in place, the keys near it are cheap.
  editor = cues.add_finger("editor")
  _ = cues.seek(5000, editor)
  found = cues.get(5010, editor)
  Console.print("Found {found.value else "nothing"} in {found.comparisons} comparisons")

  // A finger moves on if its entry is removed, and goes along if its entry gets a new key.
  cues.remove(5010)
  Console.print("The editor is on {cues.key_at(editor) else -1}")
  if cues.rekey(editor, 5033).has_key { Console.print("Now it's on {cues.key_at(editor) else -1}") }

  // A whole stretch can be read, cut out and merged back.
  for (time, cue) in cues.entries_between(5000, 5040) { Console.print("{time}: {cue}") }
  var passage = cues.cut(5000, 5040, editor).map
  Console.print("Merged {cues.merge(edit passage, :incoming, editor).new_keys} cues back")
}
```

That prints:

```text
Found cue 501 in 3 comparisons
The editor is on 5020
Now it's on 5033
5000: cue 500
5030: cue 503
5033: cue 502
Merged 3 cues back
```

demo/main.stet is a longer program to start from.

## Calls
Where `finger?` is left out, a search, a read, a cut or a merge picks an automatic finger, and the other calls use the one that moved last.

| Call | What it does |
|-|-|
| `seek(key, finger?)` | Moves the finger to the first entry at or after the key, or to the end. Returns `is_found` and `comparisons`. |
| `get(key, finger?)` | Seeks, and returns a copy of the `value`, and `comparisons`. |
| `peek(key, finger?)` | Returns the same with no copy. It moves no finger, so the map can be read-only. |
| `put(key, value, finger?)` | Sets the value and moves the finger to it. Returns the old `value`, and `comparisons`. |
| `remove(key, finger?)` | Seeks, and removes the key if it's there. Returns its `value`, and `comparisons`. |
| `remove_at(finger)` | Removes the finger's entry, with no comparisons. |
| `rekey(finger, key)` | Gives the finger's entry a new key. Returns `has_key` and `comparisons`. |
| `key_at(finger?)`, `value_at(finger?)` | Read the finger's entry, or return none at the end. The value can be edited in place. |
| `advance(finger)`, `retreat(finger)` | Move by one entry, and return false if there's nowhere to go. |
| `move_to_first(finger)`, `move_to_end(finger)`, `move_to(finger, other?)` | Jump, with no comparisons. |
| `add_finger(name)` | Makes a finger on the first entry. Fails with `NameTaken` if the name is in use. |
| `finger_named(name)`, `has_finger(finger)`, `drop_finger(finger)` | Find, test and forget a finger. Dropping one frees its name. |
| `entries()`, `entries_from(finger?)` | Go through `(key, value)` pairs in ascending order. |
| `entries_between(low?, high?, order?, finger?)` | *Reads* a stretch, `:ascending` or `:descending`. The iterator has `comparisons`. Like `peek`, it moves no finger. |
| `cut(low?, high?, finger?)` | Removes a stretch. Returns it as a new `map`, and `comparisons`. |
| `merge(edit other, winner, finger?)` | Moves another map's entries into this one. Returns `new_keys` and `comparisons`. |
| `size()`, `is_empty()` | Count the entries. |

**Keys** can be of any ordered type that could be a Map's key, such as an integer, a text or a tuple. A search for a Text or a List also takes a Str or a slice, which it copies.

**Values** that can't be copied work in every call but `get`. A value's cleanup may call your own ports. It runs exactly once, when the value is finally dropped, and never because the map moved it. A returned value is yours, so drop it with `_ =` if you don't want it.

**A new key** can be any distance from the old one. The entry keeps its value and all of its fingers, named or automatic. `has_key` says whether it now has the key. Nothing changes if it already had it (true), if another entry has it (false, so `remove` that one first), or if the finger is at the end (false, with no comparisons).

**A stretch** runs from a low key, included, to a high key, excluded. Neither has to be in the map, and either may be none, for no limit. It's empty if the low key isn't below the high one.
- A read makes all its comparisons when it's called. If you stop early, the rest takes no time.
- A cut returns a map with no named fingers, whose automatic ones are resting at the end. Fingers on the cut entries stay in the old map, as after a removal. The one that you used ends on the first remaining entry at or after the low key, or at the end, even if nothing was cut. With no low key, it ends on the first entry.
- A merge keeps the `:existing` or the `:incoming` value, as you choose, where both maps have a key. The other map is left with just those keys and their losing values. Fingers on them stay, and its other fingers move as after a removal. The finger that you used ends on the lowest incoming key. Merging an empty map changes nothing.

## Fingers
A finger stays on its entry whatever happens around it, even if `put` replaces the value. If the entry is removed, the finger moves to the next one, or to the end.

### Named fingers
You can hold any number. A `Finger` is a plain value, so it can be a constant or a Map's key. It works in the map that made it, and separately in every later copy, until you drop it there. From then on that map refuses it, even if you use its name again.

A map also refuses another map's finger, if it has none of that name. `has_finger` returns false for a refused finger, and every other call panics before it changes anything. There are two limits:
- **Use different names for the fingers of maps that are used together.** If two maps or copies have each made a finger under one name, either may refuse the other's, or take it for its own. That includes a name that you use again after going back to an earlier copy.
- Fingers with different names are never equal, or taken for each other. They're told apart by a *fingerprint*, which is 128 bits of the name's SHA-256. The chance that two given names share one is 1 in 2^128. Refusing a dropped finger doesn't depend on chance.

### Automatic fingers
A *short move*, which ends within 20 entries of any of the seven, takes one of those along. A longer jump takes the one that has gone unused longest, so give a named finger to a busy sweep with longer strides, or it will take all seven. A cut or a merge takes just the one that its first search would.

A finger is *resting* if it has never been taken, or none of the last 100 calls that took an automatic finger took it. Going with its entry to a new key isn't being taken. A short move takes a resting finger only if all those within 20 entries are resting, even if a resting one is nearer, is on the key or lies between. So a sweep passes a resting finger and leaves it there. **A sweep can take a finger that isn't resting yet, so use a named one for a place that you have to keep.**

## Costs
A comparison is one `<` or `==` between two keys. These are the most that a call makes. Within them, the count of a long search depends on the tree's shape, and may change between versions.

| Call | Comparisons |
|-|-|
| A search, insertion or removal that passes d entries from a named finger | 3 + 3 log2(d + 1), and 3 for the next entry |
| The same, from the nearest automatic finger, including picking it | 9 + 3 log2(d + 1), and 5 for the next entry |
| `rekey` | A search for the new key |
| A read or a cut of n entries | A search for the low key, plus 3 + 3 log2(n + 1) |
| The same with one key | A search for that key |
| The same with no key, or a merge of an empty map | None |
| A merge | A search for the lowest incoming key, plus 3 + 3 log2(r + 1) for each run of r entries from there to the highest |

A *run* is as many neighbors in the merged map as came from the same map. A key that both had is a run by itself.

These times are from the programs in bench/, on one machine, and vary by a fifth or so. The table is for 2 million Int keys, or half a million Text keys.

| Nanoseconds for each | Int, named | Int, automatic | Text, named | Text, automatic |
|-|-|-|-|-|
| `put`, in nearly ascending order | 45 | 32 | 63 | 55 |
| `get`, from four playheads that sometimes skip | 23 | 30 | 75 | 90 |
| `put`, merging four sorted runs | 73 | 73 | 160 | 170 |
| Removal, from the front | 29 | 34 | 42 | 60 |

- Among a million Int keys, a `get` in a sweep takes under 15 ns, where `SortedMap` takes 50 ns. For keys in no order they're about even, though at ten thousand keys `SortedMap` is up to three times as fast. It also appends twice as fast.
- A cut or a merge takes time for the entries that it moves, and not for those that it passes. In a long run each takes 15 ns, where a loop of single calls takes 70 ns. Runs of ten are twice as fast as the loop, runs of one to three a tenth faster, and single entries a thousand apart even with it.
- An insertion or a removal slides up to 128 entries, and the named fingers on them. So it's slower with large values (3 µs at 512 bytes, so put those in a `Box`), or with a finger on nearly every entry (200 ns). Any number of fingers on one entry cost about as much as a few.
- A small change of an Int key takes 110 ns in a map of any size, where `remove_at` and `put` together take 85 ns.
- An entry of two Ints takes about 18 bytes. Removed entries' space is reused, and is given back only as leaves merge.

## What's proved
The proofs are for maps from Int to Int, of any size and after any calls. The calls that bench/ and demo/ make with Text keys or values are proved for those too, but `rekey`, reads, cuts and merges aren't among them. Other types run the same code, unproved.

- **Entries.** A new map is empty, and the keys always ascend. Every search gives the right answer from any finger. Each call changes just the entries that it's said to above, and the size to match. Going through entries, or a stretch, gives each once, in the right order.
- **Fingers.** Each call leaves your finger where it's said to above. Every other that it doesn't take stays on its entry or at the end, or moves to the next if its entry is removed. `key_at` and `value_at` read the finger's own entry, and a write there changes only that value.
- **Names.** `add_finger` fails only if the name is in use, and otherwise makes a finger that the map didn't have. `drop_finger` removes only that finger. Fingers with different fingerprints are never equal, or taken for each other. If `has_finger` is false, no other call that's given the finger returns.
- **Automatic fingers.** They're always in key order, and a call takes at most one. A short move takes none that's more than 20 entries away, and no resting one if one that isn't resting is that near. A new map's are resting. Taking one starts its count of 100 again and adds one to the others', and no other call changes the counts, though for `rekey` that's only tested.
- **New keys.** `rekey` changes the key in just the cases above, and `has_key` is right. Every named finger, and the automatic one that moved last, keeps its entry and its value. Each entry, and the end, has as many automatic fingers as before.
- **Cuts and merges.** The entries and fingers of both maps end up as Calls says, `new_keys` is how much the map grew, and no entry is lost or doubled. Merging a piece back restores the entries that the map had.
- **Comparisons.** Every reported count is within its formula, even with the logarithm rounded down, and `rekey` reports none at the end. Each comparison in wanted.stet, where the map compares keys, adds one to its search's tally. Neither `remove_at` nor going through a stretch makes any of those.

The proofs are about calls that return. It isn't proved that a call can't panic or run forever, and nothing is proved about time or memory.

## What's only tested
The tests compare the map and its fingers with a sorted list, and check every link of the tree. They also show that:
- Calls return, on small, deep trees and among a million entries, and the benchmark's answers haven't changed.
- A call reports every comparison that it made in wanted.stet, and the next entry costs what Costs says. Nothing would notice a bare `<` or `==` that was added to fingermap.stet or its parts.
- A short move takes the right one of the fingers that it may, a long jump takes the one unused longest, and a cut or a merge takes the one that its first search would. Two sweeps ten entries apart keep their own.
- `finger_named` goes on finding a finger. A dropped one stays refused, and its name is free.
- Every call refuses another map's finger. Different names get different fingerprints, which is otherwise left to SHA-256.
- `rekey` and short reads, cuts and merges stay quick among a million entries, and so does a crowd of fingers on one entry. Removed nodes and fingers are reused.
- Each cleanup runs exactly once, and only when its value is dropped.
- A program with its own key type can import the map and pass `stet prove`, and the example above prints what's shown.

Indexes, overflow and the finger that you pass are checked at run time. That the finger is checked before anything changes is neither proved nor tested, since a test can't see a map after a panic.

## Finding your way around
- fingermap.stet, rekey.stet and stretches.stet have the public calls, and terms.stet defines the terms of their claims. proofs/ has the lemmas.
- tree.stet, level.stet and runs.stet are a B+ tree whose nodes are linked along every level. It reports each slot that moves, so that the fingers in named.stet and automatic.stet can follow. finger_tables.stet pairs those two.
- locate.stet starts a search, and search.stet gallops along a level, climbs, and comes down once it has overshot. It leaves every comparison to wanted.stet, which counts them.
- tests/ has Stet tests that use the map as a caller would, while test/ has shell scripts that build real programs, which `stet test --scripts` runs. The .tests files beside the code look inside it.
