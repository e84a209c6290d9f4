// The maps that the examples start from, and ways to look at them.

import fingermap { Finger, FingerMap }

pub type Ints = FingerMap<Int, Int>

// The keys are put through a named finger, so the automatic ones are still resting at the end.
pub fn load<V: Owned>(keys: [Int], value_for: fn(Int) -> V) -> FingerMap<Int, V> {
  var map = FingerMap<Int, V>.new()
  loader = map.add_finger("loader") catch _ { panic("a new map has no fingers") }
  for key in keys { _ = map.put(key, value_for(key), loader) }
  map.drop_finger(loader)
  map
}

// Each value is ten times its key.
pub fn map_of(keys: [Int]) -> Ints { load(keys, key => 10 * key) }

// Has the keys from 0 up to `size`, each with itself as its value.
pub fn counting(size: Size) -> Ints { load(List.filled_by(size, n => n), key => key) }

// A value that can't be copied.
pub unique type Take { pub number: Int }

pub fn finger_on(edit map: Ints, name: Str, key: Int) -> Finger {
  finger = map.add_finger(name)
  _ = map.seek(key, finger)
  finger
}

pub fn keys_of(map: Ints) -> List<Int> { map.entries().map(((key, _)) => copy key) }

pub fn pairs_of(map: Ints) -> List<(Int, Int)> {
  map.entries().map(((key, value)) => (copy key, copy value))
}

// The keys that these fingers are on, with 0 for the end.
pub fn keys_on(map: Ints, fingers: [Finger]) -> List<Int> {
  fingers.map(finger => map.key_at(finger) else 0)
}

// Shows where the automatic fingers are, since the entry just after one costs at most 5.
pub fn is_cheap(map: Ints, key: Int) -> Bool { map.peek(key).comparisons <= 5 }

// The keys 10 to 60, with three fingers on the keys that a test asks for, and the tail at the end.
pub data Cues { map: Ints, editor: Finger, playhead: Finger, mark: Finger, tail: Finger }

pub fn Cues.new(editor: Int, playhead: Int, mark: Int) -> Cues {
  var map = map_of([10, 20, 30, 40, 50, 60])
  fingers = [("editor", editor), ("playhead", playhead), ("mark", mark), ("tail", 99)].map(
    ((name, key)) => finger_on(edit map, name, key)
  )
  Cues { map, editor: fingers[0], playhead: fingers[1], mark: fingers[2], tail: fingers[3] }
}

// The keys of the editor, the playhead, the mark and the tail.
pub fn Cues.finger_keys(self) -> List<Int> { keys_on(@map, [@editor, @playhead, @mark, @tail]) }

// The left finger is on 5 in `a`, and the right one is on 2 in `b`.
pub data TwoMaps { a: Ints, left: Finger, b: Ints, right: Finger }

pub fn TwoMaps.new() -> TwoMaps {
  var a = map_of([1, 3, 5]), b = map_of([2, 4, 6])
  left = a.add_finger("left")
  right = b.add_finger("right")
  _ = a.seek(5, left)
  TwoMaps { a, left, b, right }
}
