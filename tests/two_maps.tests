// Fingers that are given to a map which didn't make them, or to another copy of one that did.

import fingermap { Finger }
import sim
import tasks
import ./helpers { Ints, map_of, pairs_of }

// The left finger is on 5 in `a`, and the right one is on 2 in `b`.
type Merge { a: Ints, left: Finger, b: Ints, right: Finger }

fn Merge.new() -> Merge {
  var a = map_of([1, 3, 5]), b = map_of([2, 4, 6])
  left = a.add_finger("left")
  right = b.add_finger("right")
  _ = a.seek(5, left)
  Merge { a, left, b, right }
}

test "each map has its own finger, and not the other's" {
  Merge { a, left, b, right } = Merge()
  expect a.has_finger(left) and b.has_finger(right)
  expect not b.has_finger(left) and not a.has_finger(right)
  expect left != right
}

type Call =
  | seek
  | get
  | peek
  | put
  | remove
  | remove_at
  | rekey
  | key_at
  | value_at
  | advance
  | retreat
  | move_to_first
  | move_to_end
  | move_to_it
  | move_it_to
  | entries_from
  | drop_finger

// Gives a finger to a copy of `b`, and returns true if that panics.
fn Merge.b_refuses(self, call: Call, finger: Finger) -> Bool {
  tasks.isolated(() => {
    var b = copy @b
    match call {
      :seek => _ = b.seek(4, finger)
      :get => _ = b.get(4, finger)
      :peek => _ = b.peek(4, finger)
      :put => _ = b.put(3, 30, finger)
      :remove => _ = b.remove(4, finger)
      :remove_at => _ = b.remove_at(finger)
      :rekey => _ = b.rekey(finger, 3)
      :key_at => _ = b.key_at(finger)
      :value_at => _ = b.value_at(finger)
      :advance => _ = b.advance(finger)
      :retreat => _ = b.retreat(finger)
      :move_to_first => b.move_to_first(finger)
      :move_to_end => b.move_to_end(finger)
      :move_to_it => b.move_to(@right, finger)
      :move_it_to => b.move_to(finger, @right)
      :entries_from => _ = b.entries_from(finger)
      :drop_finger => b.drop_finger(finger)
    }

    false
  }) catch _ {
    true
  }
}

test "every call panics on the other map's finger" {
  sim.allow_panics(1)
  merge = Merge()
  call = each(Call.all)
  expect not merge.b_refuses(call, merge.right)
  expect merge.b_refuses(call, merge.left)
}

test "a finger that was undone isn't taken for the next one" {
  var a = Merge().a
  left = try a.finger_named("left")
  saved = copy a
  mark = a.add_finger("mark")
  a = saved
  playhead = a.add_finger("playhead")
  expect not a.has_finger(mark)
  expect a.key_at(left) == 5 and a.key_at(playhead) == 1
}

test "a finger that was made before a copy works in both maps, separately" {
  Merge { a, left, .. } = Merge()
  var c = copy a
  expect c.remove_at(left).value == 50
  expect c.key_at(left) is none and a.key_at(left) == 5
  c.drop_finger(left)
  expect a.has_finger(left) and not c.has_finger(left)
}

test "a finger that's made again under its name has a new handle" {
  var merge = Merge()
  merge.a.drop_finger(merge.left)
  again = merge.a.add_finger("left")
  expect not merge.a.has_finger(merge.left)
  expect merge.a.key_at(again) == 1 and merge.a.finger_named("left") == again
}

test "new maps with different names have none of each other's fingers" {
  long = "x".repeat(999)
  (a_names, b_names): (List<Text>, List<Text>) = each(
    (List.filled_by(1000, n => "a{n}"), List.filled_by(1000, n => "b{n}")),
    ([""], [" "]),
    (["ab"], ["ba"]),
    (["{long}a"], ["{long}b"]),
  )

  var a = Ints.new(), b = Ints.new()
  a_fingers = a_names.map(name => a.add_finger(name))
  b_fingers = b_names.map(name => b.add_finger(name))
  expect a_fingers.all(finger => a.has_finger(finger) and not b.has_finger(finger))
  expect b_fingers.all(finger => b.has_finger(finger) and not a.has_finger(finger))
}

test "one map merges into another, with a finger in each" {
  var merge = Merge()
  merge.a.move_to_first(merge.left)
  while merge.a.key_at(merge.left) is some(key) {
    value = try merge.a.remove_at(merge.left).value
    merge.b.put(key, value, merge.right)
  }

  expect merge.a.is_empty()
  expect pairs_of(merge.b) == List.filled_by(6, n => (n + 1, 10 * (n + 1)))
  expect merge.b.key_at(merge.right) == 5
}

// Which of three maps, or of three names. With so few, steps often meet.
type Choice = first | second | third

type Step = add(Choice, Choice) | drop(Choice, Choice) | overwrite(Choice, Choice)

// Each finger is put on a key of its own, which is its position among all that have been made.
type Made { finger: Finger, name: Text }

// A map, and the keys of the fingers that it holds and has dropped. A copy inherits both.
type Version { map: Ints, held: Map<Text, Int> = Map(), dropped: Set<Int> = Set() }

fn Version.check(self, made: [Made]) {
  for key, Made { finger, name } in made {
    own = @held.get(name)
    if own == key {
      expect @map.finger_named(name) == finger and @map.has_finger(finger)
    } else if own is none or @dropped.has(key) {
      expect not @map.has_finger(finger)
    }

    // That leaves a finger that another map made under a name which this one uses. It may be taken,
    // but only for the finger of that name.
    if @map.has_finger(finger) { expect @map.key_at(finger) == own }
  }
}

fn check_steps(names: [Text], steps: [Step]) {
  var versions = List.filled(3, Version { map: Ints.new() }), made = List<Made>()
  for step in steps {
    match step {
      :add(which, named) => {
        edit version = versions[Int(which)]
        name = names[Int(named)]
        if version.held.has(name) { continue }
        finger = version.map.add_finger(name)
        expect made.all(other => other.name == name or other.finger != finger)
        version.map.put(made.size, 0, finger)
        version.held[name] = made.size
        made.push(Made { finger, name })
      }
      :drop(which, named) => {
        edit version = versions[Int(which)]
        key = version.held.swap_remove(names[Int(named)]) else continue
        version.map.drop_finger(made[key].finger)
        version.dropped.add(key)
      }
      :overwrite(which, source) => versions[Int(which)] = copy versions[Int(source)]
    }

    for version in versions { version.check(made) }
  }
}

test "no map or copy takes a finger for one with another name" (names: [Text; 3], steps: [Step]) {
  check_steps(names, steps)
}

// These are what a careless summary of a name would confuse. The sizes span several hash blocks.
test "names that differ only in one byte, or in their size, make unequal fingers" {
  var names = Set<Text>()
  for size in 0..140 {
    names.extend(["a".repeat(size), "\0".repeat(size), " ".repeat(size)])
    for at in 0..size { names.add("a".repeat(at) + "A" + "a".repeat(size - at - 1)) }
  }

  var fingers = Set<Finger>()
  for name in names {
    var map = Ints.new()
    fingers.add(map.add_finger(name))
  }

  expect fingers.size == names.size
}

const made_at_build_time = Merge.new() catch _ { panic("the names are new") }

fn twice<T: Plain>(value: T) -> [T; 2] { [value; 2] }

test "a finger is a plain value, and one that's a constant works in its own map alone" {
  Merge { a, left, b, .. } = made_at_build_time
  expect twice(left).all(finger => a.key_at(finger) == 5 and not b.has_finger(finger))
}
