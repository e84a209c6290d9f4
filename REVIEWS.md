# Reviews

## 2027-01-09, at abc61aa
One more small bug, which stops some programs from building. I found no wrong answer, lost entry,
panic or slow case. The code hasn't changed since the review below, so its bug and its two questions
are still open.

### Bug, since fixed: the map can't hold a value whose cleanup calls one of the program's own ports
```stet
import scope/fingermap { FingerMap }

shared port Seats = Hall { release }
type Hall { free: Int = 0 }
fn Hall.release(edit self) { @free += 1 }
unique type Hold { seat: Int } cleanup Seats.release()

fn main() {
  with Seats = Hall {} {
    var holds = FingerMap<Int, Hold>.new()
    _ = holds.put(30, Hold { seat: 1 })
    Console.print("{holds.is_empty()}")
  }
}
```
- **The right answer** is to print `false`, as the same program does with `Map` or `SortedMap`.
  `Seats` is provided for the map's whole life, and README.md says that `rekey`, reads, cuts and
  merges work for values that can't be copied. A reservation like this is the language guide's own
  example of one (`stet doc BRIEF.tasks`).
- **The program** doesn't build: ``no-provider: `main` reaches `Seats.release` ``, with advice to add
  the `with` that's already there. Making an empty map is enough. Neither a `Box` around the value
  nor `default Seats = Hall {}` helps.
- A cleanup that only uses std's ports, such as one that removes a file, works.
- The compiler seems to share the blame, since a small generic type of my own got the same error. But
  the package can avoid it, as a throwaway copy did.

### What I tried
- Two million random steps against a model of my own, with Text values, and with keys that are Text,
  a record, i128, Moment, Char and Decimal. They checked every named finger, the latest automatic one,
  and the counts of searches, `rekey`, reads, cuts and merges. Valgrind found nothing in a shorter run.
- Values with cleanups, through `put`, `remove`, `rekey`, cuts and merges. Each of 21,000 ran once.
- 80 million entries, which is a level deeper than ten million: a million jumps of every length, each
  with a `rekey` to anywhere and back, and then a cut of all but ten entries that was merged back.
- Eight tasks that cut from one shared map and merge back, `peek` from several cores, a map that's a
  constant, values of 64 KB, and three million fingers that were made and dropped.
- Callers that change the map while they hold a key, a `peek` or a read from it. None was slowed by a
  hidden copy of the map.
- The package's tests as JavaScript and as Wasm, and `stet prove deps` in an importing program. All
  passed, and README.md's first program prints what it says.
- The benchmarks. Most times were about half as long again as README.md's on this machine, and so
  were `SortedMap`'s and the plain loop's.

## 2027-01-09, at ee1a7b4
One small bug, which costs comparisons. I found no wrong value, lost entry, misplaced named finger,
panic or count over its formula.

### Bug, since fixed: a sweep of one-entry moves carries off an automatic finger that was left elsewhere
```stet
var map = FingerMap<Int, Int>.new()
loader = map.add_finger("loader")
for key in 0..100_000 { map.put(key, key, loader) }
_ = map.seek(50_000)  // This leaves an automatic finger there.
for key in 49_000..90_000 {
  for offset in [-1, 0, 1] { _ = map.get(key + offset) }  // An entry and its two neighbors.
}
Console.print("{map.peek(50_001).comparisons}")
```
- **The right answer** is at most 5, README.md's cost for the next entry. Only two places are in use,
  and after its first `get` the sweep never moves by more than one entry. Rule 7 in NOTES.md says
  that a short move never takes an automatic finger that I left somewhere else, and README.md says
  that a move of up to 20 entries takes its own finger along.
- **The program** prints 32, since no finger is left near 50,000. It prints 4 if the sweep reads only
  `key`, or starts at 51,000.
- Nearly ascending `put`s that pass the finger do the same (28 comparisons). Scrubbing back and forth
  over it by single entries moves it 6 entries each time, so 100 passes left it 600 entries away.
- With six slow sweeps beside the one above, among a million entries, passing one of them cost six
  searches of up to 38 comparisons in place of 5. They recovered after that.

### For the owner to decide
README.md gives both of these, and an earlier ticket accepted them.
- **Fingers with the same name in two maps can change the wrong entry, with no warning.** `a` holds 1,
  3 and 5, `b` holds 2, 4 and 6, and each has made a finger "editor". With `a`'s finger, which is on
  5, `b.has_finger` is true, and `b.rekey(finger, 9)` reports true and turns `b`'s 2 into 9.
- **Seven strides of 21 entries take all seven automatic fingers.** Another sweep's next entry then
  took 32 comparisons in place of 5.

### What I tried
All of it ran in programs that import the package.
- Half a million random steps against a sorted list of my own, on two maps that trade cuts and
  merges, with up to a million entries and 2,000 named fingers each. They mixed `rekey` with crowds,
  automatic fingers, copies and dropped fingers, and checked the counts of searches and `rekey`.
- Keys: the ends of Int, u8 and u64, empty and long texts, NUL and emoji, lists, records, tuples,
  `Box`, `Frozen`, `()`, and a key borrowed from the map that's being changed. Values: optional, `()`,
  uncopyable, nested maps, and lists of a megabyte, which no call copied needlessly.
- Times at 10,000, 100,000 and a million entries, with a finger on every entry or all on one, and
  merges that are all ties or alternate. None grew much with the size, and a nudge took about 90 ns.
- Memory: 18 to 20 bytes an entry at ten million, loaded up, down or at random. A queue, and repeated
  cuts and merges, stayed small.
- Another map's finger in `rekey`, `remove_at`, a read, a cut and a merge that had nothing to do. Each
  panicked. An importing program also passed `stet test` and `stet release`.
