// Times a timeline's whole life. Its optional arguments are how many rounds, and how many Int keys.
//
// Keys are made a batch at a time while the clock is stopped, so the times are the map's alone. The
// answers go to standard output, to compare two builds by, and the times go to the log.

import fingermap { Finger, FingerMap }
import random

const batch_size = 2048

const bookmark_count = 1000

// The loaded keys are this far apart, which leaves room for those that are merged in or missing.
const spacing = 8

table Phase | calls_per_entry: F64 {
  load      | 1.0
  play      | 10.0
  merge     | 0.5
  thin      | 0.5
  expire    | 0.5
}

type Run<K: Key + Ordered + Copy + Owned> {
  size: Int,
  key_for: fn(Int) -> K,
  map: FingerMap<K, Int> = FingerMap.new(),
  // These are all none if the map is to pick its own.
  hands: [Finger?; 4] = [none; 4],
  bookmarks: List<Finger> = [],
  rng: random.Rng = random.new(1),
  checksum: Int = 0,
  comparisons: Int = 0,
  times: [Duration; 5] = [0s; 5],
}

fn Run.note(edit self, phase: Phase, start: MonotonicTime, sum: Int, comparisons: Int) {
  @times[Int(phase)] += Clock.monotonic() - start
  @checksum = @checksum *% 31 +% sum
  @comparisons += comparisons
}

// The first `hand_count` hands take turns.
fn Run.put_all(edit self, phase: Phase, moments: [Int], hand_count: Int) {
  keys = moments.map(moment => @key_for(moment))
  var sum = 0, comparisons = 0
  start = Clock.monotonic()
  for at, key in take keys {
    outcome = @map.put(key, moments[at], @hands[at & (hand_count - 1)])
    sum += outcome.value else 1
    comparisons += outcome.comparisons
  }

  @note(phase, start, sum, comparisons)
}

// One key in ten arrives up to 100 places late. Bookmarks are set as the timeline grows.
fn Run.load(edit self) {
  var late = List.filled(128, List<Int>()), batch = List<Int>()
  for rank in 0..@size + 101 {
    if rank < @size {
      delay = if @rng.below(10) == 0 { 1 + @rng.below(100) } else { 0 }
      late[(rank + delay) % 128].push(spacing * rank)
    }

    batch.extend(late[rank % 128])
    late[rank % 128].clear()
    if batch.size < batch_size and rank < @size + 100 { continue }
    @put_all(:load, batch, 1)
    batch.clear()
    while @bookmarks.size < bookmark_count and @bookmarks.size * @size / bookmark_count <= rank {
      bookmark = @map.add_finger("bookmark {@bookmarks.size}") catch _ { panic("it's a new name") }
      _ = @map.seek(@key_for(spacing * (@bookmarks.size * @size / bookmark_count)), bookmark)
      @bookmarks.push(bookmark)
    }
  }
}

// Three playheads go forward and one goes back. A third of the keys are missing.
fn Run.play(edit self) {
  var ranks = [0, @size / 4, @size / 2, @size - 1]
  for done in 0..10 * @size by batch_size {
    keys = List.filled_by(min(batch_size, 10 * @size - done), at => {
      roll = @rng.below(1000)
      step = if roll < 50 { @rng.below(201) } else { @rng.below(4) }
      moved = ranks[at % 4] + if at % 4 == 3 { -step } else { step }
      ranks[at % 4] = if roll == 999 { @rng.below(@size) } else { moved.floor_mod(@size) }
      @key_for(spacing * ranks[at % 4] + if @rng.below(3) == 0 { spacing - 1 } else { 0 })
    })

    var sum = 0, comparisons = 0
    start = Clock.monotonic()
    for at, key in keys {
      outcome = @map.get(key, @hands[at % 4])
      sum += outcome.value else 1
      comparisons += outcome.comparisons
    }

    @note(:play, start, sum, comparisons)
  }
}

// Each of four sorted runs covers the whole timeline, at an uneven pace.
fn Run.merge(edit self) {
  var ranks = [0; 4]
  for done in 0..@size / 2 by batch_size {
    batch = List.filled_by(min(batch_size, @size / 2 - done), at => {
      ranks[at % 4] += 1 + @rng.below(15)
      spacing * ranks[at % 4] + 1 + at % 4
    })

    @put_all(:merge, batch, 4)
  }
}

// Goes through the first `count` entries, and removes one in each `stride`.
fn Run.sweep(edit self, phase: Phase, count: Int, stride: Int) {
  hand = @hands[0] else return @sweep_by_key(phase, count, stride)
  var sum = 0
  start = Clock.monotonic()
  @map.move_to_first(hand)
  for _ in 0..count / stride {
    for _ in 1..stride { @map.advance(hand) }
    sum += @map.remove_at(hand).value else 1
  }

  @note(phase, start, sum, 0)
}

// The automatic fingers only move by searching.
fn Run.sweep_by_key(edit self, phase: Phase, count: Int, stride: Int) {
  _ = @map.seek(@key_for(0))
  for done in 0..count / stride by batch_size {
    var keys = List<K>(), passed = 0
    for (key, _) in @map.entries_from() {
      passed += 1
      if passed % stride == 0 { keys.push(key) }
      if keys.size == min(batch_size, count / stride - done) { break }
    }

    var sum = 0, comparisons = 0
    start = Clock.monotonic()
    for key in keys {
      outcome = @map.remove(key)
      sum += outcome.value else 1
      comparisons += outcome.comparisons
    }

    @note(phase, start, sum, comparisons)
  }
}

// Returns how long the map took.
fn time_load<K: Key + Ordered + Copy + Owned>(
  label: Str,
  size: Int,
  take key_for: fn(Int) -> K,
  is_named: Bool,
) -> Duration {
  var run = Run<K> { size, key_for }
  if is_named {
    for at in 0..4 {
      run.hands[at] = run.map.add_finger("hand {at}") catch _ { panic("it's a new name") }
    }
  }

  run.load()
  run.play()
  run.merge()
  run.sweep(:thin, run.map.size(), 3)
  run.sweep(:expire, run.map.size() / 2, 1)

  var checksum = run.checksum
  for bookmark in run.bookmarks {
    checksum = checksum *% 31 +% (run.map.value_at(bookmark) else 1)
  }

  for (_, value) in run.map.entries() { checksum = checksum *% 31 +% value }
  Console.print("{label}: {run.map.size()} entries are left, with checksum {checksum}")

  phases = Phase.all.map(phase => {
    each = run.times[Int(phase)].float_seconds() * 1e9 / (phase.calls_per_entry * F64(size))
    "{phase.name} {each.to_fixed(1).pad_start(5)}"
  })

  total = run.times.sum()
  millions = (F64(run.comparisons) / 1e6).to_fixed(1)
  Log.line("{label.pad_end(15)} {total.ms()} ms, {millions}M comparisons, ns: {phases.join(", ")}")
  total
}

fn int_key(moment: Int) -> Int { 1_700_000_000_000 + moment }

fn text_key(moment: Int) -> Text { "timeline/main/{moment.zero_pad(10)}" }

fn main() {
  numbers = Env.args().map(arg => arg.to_int() else panic("an argument is a number"))
  size = numbers.get(1) else 2_000_000
  for _ in 0..(numbers.get(0) else 3) {
    total = time_load("Int, named", size, int_key(_), true)
      + time_load("Int, automatic", size, int_key(_), false)
      + time_load("Text, named", size / 4, text_key(_), true)
      + time_load("Text, automatic", size / 4, text_key(_), false)
    Log.line("in all, {total.ms()} ms")
  }
}
