// Fingers that are given to a map which didn't make them, or to another copy of one that did.

import fingermap { Finger, FingerMap }
import sim
import tasks

// Each value is ten times its key.
fn map_of(keys: [Int]) -> FingerMap<Int, Int> {
  var map = FingerMap<Int, Int>.new()
  for key in keys { map.put(key, 10 * key) }
  map
}

// The left finger is on 5 in `a`, and the right one is on 2 in `b`.
type Merge { a: FingerMap<Int, Int>, left: Finger, b: FingerMap<Int, Int>, right: Finger }

fn Merge.new() -> Merge {
  var a = map_of([1, 3, 5]), b = map_of([2, 4, 6])
  left = a.add_finger("left")
  right = b.add_finger("right")
  _ = a.seek(5, left)
  Merge { a, left, b, right }
}

test "each map has its own finger, and not the other's" {
  Merge { a, left, b, right } = Merge()
  expect a.has_finger(left) and b.has_finger(right)
  expect not b.has_finger(left) and not a.has_finger(right)
  expect left != right
}

type Call =
  | seek
  | get
  | peek
  | put
  | remove
  | remove_at
  | key_at
  | value_at
  | advance
  | retreat
  | move_to_first
  | move_to_end
  | move_to_it
  | move_it_to
  | entries_from
  | drop_finger

// Gives a finger to a copy of `b`, and returns true if that panics.
fn Merge.b_refuses(self, call: Call, finger: Finger) -> Bool {
  tasks.isolated(() => {
    var b = copy @b
    match call {
      :seek => _ = b.seek(4, finger)
      :get => _ = b.get(4, finger)
      :peek => _ = b.peek(4, finger)
      :put => _ = b.put(3, 30, finger)
      :remove => _ = b.remove(4, finger)
      :remove_at => _ = b.remove_at(finger)
      :key_at => _ = b.key_at(finger)
      :value_at => _ = b.value_at(finger)
      :advance => _ = b.advance(finger)
      :retreat => _ = b.retreat(finger)
      :move_to_first => b.move_to_first(finger)
      :move_to_end => b.move_to_end(finger)
      :move_to_it => b.move_to(@right, finger)
      :move_it_to => b.move_to(finger, @right)
      :entries_from => _ = b.entries_from(finger)
      :drop_finger => b.drop_finger(finger)
    }

    false
  }) catch _ {
    true
  }
}

test "every call panics on the other map's finger" {
  sim.allow_panics(1)
  merge = Merge()
  call = each(Call.all)
  expect not merge.b_refuses(call, merge.right)
  expect merge.b_refuses(call, merge.left)
}

test "a finger that was undone isn't taken for the next one" {
  var a = Merge().a
  left = try a.finger_named("left")
  saved = copy a
  mark = a.add_finger("mark")
  a = saved
  playhead = a.add_finger("playhead")
  expect not a.has_finger(mark)
  expect a.key_at(left) == 5 and a.key_at(playhead) == 1
}

test "a finger that was made before a copy works in both maps, separately" {
  Merge { a, left, .. } = Merge()
  var c = copy a
  expect c.remove_at(left).value == 50
  expect c.key_at(left) is none and a.key_at(left) == 5
  c.drop_finger(left)
  expect a.has_finger(left) and not c.has_finger(left)
}

test "a finger that's made again under its name has a new handle" {
  var merge = Merge()
  merge.a.drop_finger(merge.left)
  again = merge.a.add_finger("left")
  expect not merge.a.has_finger(merge.left)
  expect merge.a.key_at(again) == 1 and merge.a.finger_named("left") == again
}

test "new maps with different names have none of each other's fingers" {
  long = "x".repeat(999)
  (a_names, b_names): (List<Text>, List<Text>) = each(
    (List.filled_by(1000, n => "a{n}"), List.filled_by(1000, n => "b{n}")),
    ([""], [" "]),
    (["ab"], ["ba"]),
    (["{long}a"], ["{long}b"]),
  )

  var a = map_of([]), b = map_of([])
  a_fingers = a_names.map(name => a.add_finger(name))
  b_fingers = b_names.map(name => b.add_finger(name))
  expect a_fingers.all(finger => a.has_finger(finger) and not b.has_finger(finger))
  expect b_fingers.all(finger => b.has_finger(finger) and not a.has_finger(finger))
}

test "one map merges into another, with a finger in each" {
  var merge = Merge()
  merge.a.move_to_first(merge.left)
  while merge.a.key_at(merge.left) is some(key) {
    value = try merge.a.remove_at(merge.left).value
    merge.b.put(key, value, merge.right)
  }

  expect merge.a.is_empty()
  expect merge.b.entries().map(((key, value)) => (Int(key), Int(value)))
    == List.filled_by(6, n => (n + 1, 10 * (n + 1)))
  expect merge.b.key_at(merge.right) == 5
}
