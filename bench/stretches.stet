// Times cuts and merges beside moving the same entries one at a time, through named fingers.

import fingermap { Finger, FingerMap }

const map_size = 1_000_000

type Way = whole | one_at_a_time

type Track { map: FingerMap<Int, Int>, hand: Finger }

// Has the keys below `map_size` that pass a test.
fn Track.new(has: fn(Int) -> Bool) -> Track {
  var map = FingerMap<Int, Int>.new()
  hand = map.add_finger("hand") catch _ { panic("a new map has no fingers") }
  for key in 0..map_size {
    if has(key) { map.put(key, key, hand) }
  }

  map.move_to_first(hand)
  Track { map, hand }
}

// Moves the entries from the other's finger up to a key. A value that's replaced is put back.
fn Track.take_from(edit self, edit other: Track, high: Int) {
  while other.map.key_at(other.hand) is some(key) and key < high {
    value = other.map.value_at(other.hand) else panic("it has a key")
    if @map.put(key, value, @hand).value is some(loser) {
      if edit other.map.value_at(other.hand) is some(kept) { kept = loser }
      other.map.advance(other.hand)
    } else {
      other.map.remove_at(other.hand)
    }
  }
}

// Cuts stretches of one length, with gaps as long between them.
fn time_cuts(way: Way, length: Int) -> Duration {
  var track = Track(_ => true), moved = 0
  blank = Track(_ => false)
  start = Clock.monotonic()
  for low in 0..map_size by 2 * length {
    if way is :whole {
      moved += track.map.cut(low, low + length, track.hand).map.size()
    } else {
      var piece = copy blank
      _ = track.map.seek(low, track.hand)
      piece.take_from(edit track, low + length)
      moved += piece.map.size()
    }
  }

  if moved != map_size / 2 { panic("a cut was wrong") }
  Clock.monotonic() - start
}

// Merges runs of one length, which start every `period` keys.
fn time_merge(way: Way, length: Int, period: Int, are_shared: Bool) -> Duration {
  var track = Track(key => are_shared or key % period >= length)
  var other = Track(key => key % period < length)
  start = Clock.monotonic()
  match way {
    :whole => track.map.merge(edit other.map, :incoming, track.hand)
    :one_at_a_time => track.take_from(edit other, map_size)
  }

  if track.map.size() != map_size { panic("a merge was wrong") }
  Clock.monotonic() - start
}

// Prints the best of several times for each way, in nanoseconds an entry.
fn report(label: Str, entries: Int, time: fn(Way) -> Duration) {
  var best = [F64.infinity(); 2]
  for _ in 0..9 {
    for way in Way.all {
      best[Int(way)] = min(best[Int(way)], time(way).float_seconds() * 1e9 / F64(entries))
    }
  }

  Console.print(label.pad_end(36) + best.map(each => each.to_fixed(1).pad_start(15)).join(""))
}

fn main() {
  Console.print("{"".pad_end(36)}{"whole".pad_start(15)}{"one at a time".pad_start(15)}")
  for length in [1, 10, 100, 500_000] {
    report("cut {length}", map_size / 2, way => time_cuts(way, length))
  }

  for (length, period) in [
    (1, 1000),
    (1, 20),
    (1, 2),
    (2, 4),
    (5, 10),
    (10, 20),
    (100, 200),
    (500_000, map_size),
  ] {
    entries = map_size / period * length
    report("merge {length} in every {period}", entries, way => {
      time_merge(way, length, period, false)
    })
  }

  report("merge keys that both have", map_size, way => time_merge(way, 1, 1, true))
}
