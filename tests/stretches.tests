// Reading, cutting and merging, as a user sees them. fingermap.tests compares them with a model.

import fingermap { Finger, FingerMap, Merged, Order, Winner }
import sim
import tasks

type Ints = FingerMap<Int, Int>

// Each value is ten times its key. They're put by name, so the automatic fingers are at the end.
fn map_of(keys: [Int]) -> Ints {
  var map = Ints.new()
  loader = map.add_finger("loader")
  for key in keys { map.put(key, 10 * key, loader) }
  map.drop_finger(loader)
  map
}

fn finger_on(edit map: Ints, name: Str, key: Int) -> Finger {
  finger = map.add_finger(name)
  _ = map.seek(key, finger)
  finger
}

// The keys of the fingers with these names, with 0 for the end.
fn keys_on(map: Ints, names: [Str]) -> List<Int> {
  names.map(name => map.key_at(map.finger_named(name) else panic("no {name}")) else 0)
}

type Timeline { map: Ints, editor: Finger }

fn Timeline.new() -> Timeline {
  var map = map_of([10, 20, 30, 40, 50, 60])
  editor = finger_on(edit map, "editor", 10)
  for (name, key) in [("playhead", 30), ("mark", 50), ("tail", 99)] {
    _ = finger_on(edit map, name, key)
  }

  Timeline { map, editor }
}

const all_four: [Str; 4] = ["editor", "playhead", "mark", "tail"]

fn Timeline.read(self, low: Int?, high: Int?, order: Order = :ascending) -> List<Int> {
  @map.entries_between(low, high, order, @editor).map(((key, value)) => {
    expect value == 10 * key
    copy key
  })
}

test "a read goes through a stretch either way, and moves no finger" {
  timeline = Timeline()
  expect timeline.read(20, 50) == [20, 30, 40]
  expect timeline.read(20, 50, :descending) == [40, 30, 20]
  expect timeline.read(25, none) == [30, 40, 50, 60]
  expect timeline.read(none, 30, :descending) == [20, 10]
  for (low, high) in [(30, 30), (31, 39), (50, 20)] {
    expect timeline.read(low, high, each(Order.all)) == []
  }

  expect keys_on(timeline.map, all_four) == [10, 30, 50, 0]
}

test "the counts of short reads are exact" {
  Timeline { map, editor } = Timeline()
  expect map.entries_between(finger: editor).comparisons == 0

  // 10 < 20, 20 < 20 and 20 == 20.
  expect map.entries_between(low: 20, finger: editor).comparisons == 3
  expect map.entries_between(high: 20, finger: editor).comparisons == 3

  // The same, and then 20 < 10.
  expect map.entries_between(20, 10, finger: editor).comparisons == 4

  // The same, and then 20 < 30 for the two keys, 20 < 30 for the entry, and 30 < 30.
  expect map.entries_between(20, 30, finger: editor).comparisons == 6
}

test "a stretch of Text keys can be given by borrowed ones" {
  var map = FingerMap<Text, Int>.new()
  for at, word in ["pear", "apple", "fig"] { map.put(word, at) }
  (low, high) = "b-g".cut('-')
  expect map.entries_between(low, high).map(((key, _)) => copy key) == ["fig"]
}

fn keys_of(map: Ints) -> List<Int> { map.entries().map(((key, _)) => copy key) }

fn pairs_of(map: Ints) -> List<(Int, Int)> {
  map.entries().map(((key, value)) => (copy key, copy value))
}

test "a cut returns a stretch as a new map, which can be merged back" {
  var timeline = Timeline()
  var piece = timeline.map.cut(20, 50, timeline.editor).map
  expect keys_of(piece) == [20, 30, 40] and keys_of(timeline.map) == [10, 50, 60]
  expect piece.key_at() is none
  for name in all_four {
    expect piece.finger_named(name) is none
    expect not piece.has_finger(try timeline.map.finger_named(name))
  }

  expect keys_on(timeline.map, all_four) == [50, 50, 50, 0]

  expect timeline.map.merge(edit piece, each(Winner.all), timeline.editor).new_keys == 3
  expect piece.is_empty() and pairs_of(timeline.map) == pairs_of(Timeline().map)
  expect keys_on(timeline.map, all_four) == [20, 50, 50, 0]
}

test "a cut of nothing moves its finger, and a cut of everything compares nothing" {
  var timeline = Timeline()
  expect timeline.map.cut(45, 20, timeline.editor).map.is_empty()
  expect keys_on(timeline.map, all_four) == [50, 30, 50, 0]

  var whole = timeline.map.cut(finger: timeline.editor)
  expect keys_of(whole.map) == [10, 20, 30, 40, 50, 60] and whole.comparisons == 0
  expect timeline.map.is_empty() and keys_on(timeline.map, all_four) == [0, 0, 0, 0]

  timeline.map.merge(edit whole.map, each(Winner.all), timeline.editor)
  expect keys_on(timeline.map, all_four) == [10, 0, 0, 0]
}

test "a cut with no low key leaves its finger on the first entry" {
  var map = Timeline().map
  finger: Finger? = if each(true, false) { map.finger_named("tail") } else { none }
  (high, first) = each((5, 10), (25, 30))
  map.cut(none, high, finger)
  expect map.key_at(finger) == first
}

test "a merge leaves the losing values in the other map, whose fingers stay there" {
  (winner, won, lost) = each((Winner.incoming, (2, 4), (300, 600)), (:existing, (300, 600), (2, 4)))
  var timeline = Timeline(), other = Ints.new()
  for at, key in [5, 30, 35, 60, 70] { other.put(key, at + 1) }
  for (name, key) in [("x", 5), ("y", 35), ("z", 70)] { _ = finger_on(edit other, name, key) }

  expect timeline.map.merge(edit other, winner, timeline.editor).new_keys == 3
  expect keys_of(timeline.map) == [5, 10, 20, 30, 35, 40, 50, 60, 70]
  expect pairs_of(timeline.map).map(pair => pair.1) == [1, 100, 200, won.0, 3, 400, 500, won.1, 5]
  expect keys_on(timeline.map, all_four) == [5, 30, 50, 0]
  expect pairs_of(other) == [(30, lost.0), (60, lost.1)]
  expect keys_on(other, ["x", "y", "z"]) == [30, 60, 0]
}

test "merging an empty map changes nothing" {
  var timeline = Timeline(), empty = Ints.new()
  _ = timeline.map.seek(40, timeline.editor)
  merged = timeline.map.merge(edit empty, each(Winner.all), timeline.editor)
  expect merged == Merged { new_keys: 0, comparisons: 0 }
  expect keys_on(timeline.map, all_four) == [40, 30, 50, 0]
}

test "a million entries are cut, and merged back, in at most 65 comparisons each" {
  set_time_limit(120s)
  var map = map_of(List.filled_by(2_000_000, key => key))
  finger = finger_on(edit map, "editor", 500_000)
  var cut = map.cut(500_000, 1_500_000, finger)
  expect cut.map.size() == 1_000_000 and map.size() == 1_000_000 and cut.comparisons <= 65
  merged = map.merge(edit cut.map, :incoming, finger)
  expect merged.new_keys == 1_000_000 and merged.comparisons <= 65 and cut.map.is_empty()
  expect pairs_of(map) == List.filled_by(2_000_000, key => (key, 10 * key))
}

test "a merge takes one automatic finger, however many places it visits" {
  var map = map_of(List.filled_by(100_000, n => 10 * n))
  var other = map_of(List.filled_by(1000, n => 5 + 500 * n))
  for key in [700_000, 800_000, 900_000] { _ = map.get(key) }
  map.merge(edit other, :incoming)
  expect map.key_at() == 5
  for key in [700_010, 800_010, 900_010] { expect map.get(key).comparisons <= 5 }
}

// If any of these went through the rest of the map, the test would run out of time.
test "short reads, cuts and merges stay quick in a large map" {
  set_time_limit(120s)
  size = 1_000_000
  var map = map_of(List.filled_by(size, key => key))
  for key in 0..size / 2 by 10 {
    expect map.entries_between(low: key).first()?.0 == key
    expect map.entries_between(order: :descending).first()?.0 == size - 1

    // The two ends of this merge are half the map apart.
    var piece = map.cut(key, key + 5).map
    piece.put(key + size / 2, 0)
    expect map.merge(edit piece, :existing).new_keys == 5 and piece.size() == 1
  }
}

test "a finger on every entry follows a cut, and a merge that leaves some of them behind" {
  keys = List.filled_by(2000, n => n + 1)
  names = keys.map(key => "on {key}")
  var map = map_of(keys), other = map_of(keys.filter(key => key % 150 == 0))
  for at, key in keys { _ = finger_on(edit map, names[at], key) }
  map.cut(301, 900)
  expect keys_on(map, names.map(name => name[..]))
    == keys.map(key => if 301 <= key < 900 { 900 } else { key })

  other.merge(edit map, :incoming)
  left = [150, 300, 900, 1050, 1200, 1350, 1500, 1650, 1800, 1950]
  expect keys_of(map) == left
  expect keys_on(map, names.map(name => name[..]))
    == keys.map(key => left.first_where(kept => kept >= key) else 0)
}

unique type Take { number: Int }

fn takes(keys: [Int], number: Int) -> FingerMap<Int, Take> {
  var map = FingerMap<Int, Take>.new()
  for key in keys { _ = map.put(key, Take { number }) }
  map
}

test "values that can't be copied are read, cut and merged" {
  var map = takes([1, 2, 3], 1), other = takes([2, 4], 2)
  map.merge(edit other, :incoming)
  var piece = map.cut(2, 5).map
  expect piece.entries_between().map(((_, value)) => value.number) == [2, 1, 2]
  expect map.size() == 1 and other.peek(2).value?.number == 1
  expect map.merge(edit piece, :existing).new_keys == 3
}

type Call = read | cut | merge

// Gives a finger to a call that has nothing to do, and returns true if that panics.
fn refuses(map: Ints, call: Call, key: Int?, finger: Finger) -> Bool {
  tasks.isolated(() => {
    var edited = copy map, empty = Ints.new()
    match call {
      :read => _ = map.entries_between(key, key, finger: finger)
      :cut => _ = edited.cut(key, key, finger)
      :merge => _ = edited.merge(edit empty, :incoming, finger)
    }

    false
  }) catch _ {
    true
  }
}

test "a dropped finger panics, even if there's nothing to do" {
  sim.allow_panics(1)
  call = each(Call.all)
  key = each(some(30), none)
  var map = Timeline().map
  editor = try map.finger_named("editor")
  expect not refuses(map, call, key, editor)
  map.drop_finger(editor)
  expect refuses(map, call, key, editor)
}
