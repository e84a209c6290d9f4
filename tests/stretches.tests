// Reading, cutting and merging, as a user sees them. fingermap.tests compares them with a model.

import fingermap { Finger, FingerMap, Merged, Order, Winner }
import ./helpers { Cues, Ints, Take, finger_on, keys_of, keys_on, load, map_of, pairs_of }

fn fresh_cues() -> Cues { Cues(editor: 10, playhead: 30, mark: 50) }

fn Cues.read(self, low: Int?, high: Int?, order: Order = :ascending) -> List<Int> {
  @map.entries_between(low, high, order, @editor).map(((key, value)) => {
    expect value == 10 * key
    copy key
  })
}

test "a read goes through a stretch either way, and moves no finger" {
  cues = fresh_cues()
  expect cues.read(20, 50) == [20, 30, 40]
  expect cues.read(20, 50, :descending) == [40, 30, 20]
  expect cues.read(25, none) == [30, 40, 50, 60]
  expect cues.read(none, 30, :descending) == [20, 10]
  for (low, high) in [(30, 30), (31, 39), (50, 20)] {
    expect cues.read(low, high, each(Order.all)) == []
  }

  expect cues.finger_keys() == [10, 30, 50, 0]
}

test "the counts of short reads are exact" {
  Cues { map, editor, .. } = fresh_cues()
  expect map.entries_between(finger: editor).comparisons == 0

  // 10 < 20, 20 < 20 and 20 == 20.
  expect map.entries_between(low: 20, finger: editor).comparisons == 3
  expect map.entries_between(high: 20, finger: editor).comparisons == 3

  // The same, and then 20 < 10.
  expect map.entries_between(20, 10, finger: editor).comparisons == 4

  // The same, and then 20 < 30 for the two keys, 20 < 30 for the entry, and 30 < 30.
  expect map.entries_between(20, 30, finger: editor).comparisons == 6
}

test "a stretch of Text keys can be given by borrowed ones" {
  var map = FingerMap<Text, Int>.new()
  for at, word in ["pear", "apple", "fig"] { map.put(word, at) }
  (low, high) = "b-g".cut('-')
  expect map.entries_between(low, high).map(((key, _)) => copy key) == ["fig"]
}

test "a cut returns a stretch as a new map, which can be merged back" {
  var cues = fresh_cues()
  var piece = cues.map.cut(20, 50, cues.editor).map
  expect keys_of(piece) == [20, 30, 40] and keys_of(cues.map) == [10, 50, 60]
  expect piece.key_at() is none
  for name in ["editor", "playhead", "mark", "tail"] {
    expect piece.finger_named(name) is none
    expect not piece.has_finger(try cues.map.finger_named(name))
  }

  expect cues.finger_keys() == [50, 50, 50, 0]

  expect cues.map.merge(edit piece, each(Winner.all), cues.editor).new_keys == 3
  expect piece.is_empty() and pairs_of(cues.map) == pairs_of(fresh_cues().map)
  expect cues.finger_keys() == [20, 50, 50, 0]
}

test "a cut of nothing moves its finger, and a cut of everything compares nothing" {
  var cues = fresh_cues()
  expect cues.map.cut(45, 20, cues.editor).map.is_empty()
  expect cues.finger_keys() == [50, 30, 50, 0]

  var whole = cues.map.cut(finger: cues.editor)
  expect keys_of(whole.map) == [10, 20, 30, 40, 50, 60] and whole.comparisons == 0
  expect cues.map.is_empty() and cues.finger_keys() == [0, 0, 0, 0]

  cues.map.merge(edit whole.map, each(Winner.all), cues.editor)
  expect cues.finger_keys() == [10, 0, 0, 0]
}

test "a cut with no low key leaves its finger on the first entry" {
  var map = fresh_cues().map
  finger: Finger? = if each(true, false) { map.finger_named("tail") } else { none }
  (high, first) = each((5, 10), (25, 30))
  map.cut(none, high, finger)
  expect map.key_at(finger) == first
}

test "the least and the greatest Int can be the ends of a stretch" {
  (least, greatest) = (Int.min_value(), Int.max_value())
  var map = load([least, 0, greatest], key => key)
  expect map.entries_between(least, greatest, :descending).map(((key, _)) => copy key) == [0, least]

  audio = map.add_finger("audio")
  expect pairs_of(map.cut(greatest, none, audio).map) == [(greatest, greatest)]
  expect keys_of(map) == [least, 0] and map.key_at(audio) is none

  // The finger still has its name, and asking for that again doesn't move it.
  var shown = ""
  _ = map.add_finger("audio") catch failure { shown = "{failure}" }
  expect shown == `there's already a finger named "audio"` and map.key_at(audio) is none
}

test "a merge leaves the losing values in the other map, whose fingers stay there" {
  (winner, won, lost) = each((Winner.incoming, (2, 4), (300, 600)), (:existing, (300, 600), (2, 4)))
  var cues = fresh_cues(), other = Ints.new()
  for at, key in [5, 30, 35, 60, 70] { other.put(key, at + 1) }
  others = [5, 35, 70].map(key => finger_on(edit other, "on {key}", key))

  expect cues.map.merge(edit other, winner, cues.editor).new_keys == 3
  expect keys_of(cues.map) == [5, 10, 20, 30, 35, 40, 50, 60, 70]
  expect pairs_of(cues.map).map(pair => pair.1) == [1, 100, 200, won.0, 3, 400, 500, won.1, 5]
  expect cues.finger_keys() == [5, 30, 50, 0]
  expect pairs_of(other) == [(30, lost.0), (60, lost.1)]
  expect keys_on(other, others) == [30, 60, 0]
}

test "merging an empty map changes nothing" {
  var cues = fresh_cues(), empty = Ints.new()
  _ = cues.map.seek(40, cues.editor)
  merged = cues.map.merge(edit empty, each(Winner.all), cues.editor)
  expect merged == Merged { new_keys: 0, comparisons: 0 }
  expect cues.finger_keys() == [40, 30, 50, 0]
}

test "a million entries are cut, and merged back, in at most 65 comparisons each" {
  set_time_limit(120s)
  var map = map_of(List.filled_by(2_000_000, key => key))
  finger = finger_on(edit map, "editor", 500_000)
  var cut = map.cut(500_000, 1_500_000, finger)
  expect cut.map.size() == 1_000_000 and map.size() == 1_000_000 and cut.comparisons <= 65
  merged = map.merge(edit cut.map, :incoming, finger)
  expect merged.new_keys == 1_000_000 and merged.comparisons <= 65 and cut.map.is_empty()
  expect pairs_of(map) == List.filled_by(2_000_000, key => (key, 10 * key))
}

test "a merge takes one automatic finger, however many places it visits" {
  var map = map_of(List.filled_by(100_000, n => 10 * n))
  var other = map_of(List.filled_by(1000, n => 5 + 500 * n))
  for key in [700_000, 800_000, 900_000] { _ = map.get(key) }
  map.merge(edit other, :incoming)
  expect map.key_at() == 5
  for key in [700_010, 800_010, 900_010] { expect map.get(key).comparisons <= 5 }
}

// If any of these went through the rest of the map, the test would run out of time.
test "short reads, cuts and merges stay quick in a large map" {
  set_time_limit(120s)
  size = 1_000_000
  var map = map_of(List.filled_by(size, key => key))
  for key in 0..size / 2 by 10 {
    expect map.entries_between(low: key).first()?.0 == key
    expect map.entries_between(order: :descending).first()?.0 == size - 1

    // The two ends of this merge are half the map apart.
    var piece = map.cut(key, key + 5).map
    piece.put(key + size / 2, 0)
    expect map.merge(edit piece, :existing).new_keys == 5 and piece.size() == 1
  }
}

test "a finger on every entry follows a cut, and a merge that leaves some of them behind" {
  keys = List.filled_by(2000, n => n + 1)
  var map = map_of(keys), other = map_of(keys.filter(key => key % 150 == 0))
  fingers = keys.map(key => finger_on(edit map, "on {key}", key))
  map.cut(301, 900)
  expect keys_on(map, fingers) == keys.map(key => if 301 <= key < 900 { 900 } else { key })

  other.merge(edit map, :incoming)
  left = [150, 300, 900, 1050, 1200, 1350, 1500, 1650, 1800, 1950]
  expect keys_of(map) == left
  expect keys_on(map, fingers) == keys.map(key => left.first_where(kept => kept >= key) else 0)
}

test "values that can't be copied are read, cut and merged" {
  var map = load([1, 2, 3], _ => Take { number: 1 }), other = load([2, 4], _ => Take { number: 2 })
  map.merge(edit other, :incoming)
  var piece = map.cut(2, 5).map
  expect piece.entries_between().map(((_, value)) => value.number) == [2, 1, 2]
  expect map.size() == 1 and other.peek(2).value?.number == 1
  expect map.merge(edit piece, :existing).new_keys == 3
}
