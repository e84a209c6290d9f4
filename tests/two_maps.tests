// Fingers that are given to a map which didn't make them, or to another copy of one that did.
// refusals.tests has the panics.

import fingermap { Finger }
import ./helpers { Ints, TwoMaps, pairs_of }

test "each map has its own finger, and not the other's" {
  TwoMaps { a, left, b, right } = TwoMaps()
  expect a.has_finger(left) and b.has_finger(right)
  expect not b.has_finger(left) and not a.has_finger(right)
  expect left != right
}

test "a finger that was undone isn't taken for the next one" {
  var a = TwoMaps().a
  left = try a.finger_named("left")
  saved = copy a
  mark = a.add_finger("mark")
  a = saved
  playhead = a.add_finger("playhead")
  expect not a.has_finger(mark)
  expect a.key_at(left) == 5 and a.key_at(playhead) == 1
}

test "a finger that was made before a copy works in both maps, separately" {
  TwoMaps { a, left, .. } = TwoMaps()
  var c = copy a
  expect c.remove_at(left).value == 50
  expect c.key_at(left) is none and a.key_at(left) == 5
  c.drop_finger(left)
  expect a.has_finger(left) and not c.has_finger(left)
}

test "a finger that's made again under its name has a new handle" {
  var maps = TwoMaps()
  maps.a.drop_finger(maps.left)
  again = maps.a.add_finger("left")
  expect not maps.a.has_finger(maps.left)
  expect maps.a.key_at(again) == 1 and maps.a.finger_named("left") == again
}

test "new maps with different names have none of each other's fingers" {
  long = "x".repeat(999)
  (a_names, b_names): (List<Text>, List<Text>) = each(
    (List.filled_by(1000, n => "a{n}"), List.filled_by(1000, n => "b{n}")),
    ([""], [" "]),
    (["ab"], ["ba"]),
    (["{long}a"], ["{long}b"]),
  )

  var a = Ints.new(), b = Ints.new()
  a_fingers = a_names.map(name => a.add_finger(name))
  b_fingers = b_names.map(name => b.add_finger(name))
  expect a_fingers.all(finger => a.has_finger(finger) and not b.has_finger(finger))
  expect b_fingers.all(finger => b.has_finger(finger) and not a.has_finger(finger))
}

test "entries are moved one at a time from one map to another, with a finger in each" {
  var maps = TwoMaps()
  maps.a.move_to_first(maps.left)
  while maps.a.key_at(maps.left) is some(key) {
    value = try maps.a.remove_at(maps.left).value
    maps.b.put(key, value, maps.right)
  }

  expect maps.a.is_empty()
  expect pairs_of(maps.b) == List.filled_by(6, n => (n + 1, 10 * (n + 1)))
  expect maps.b.key_at(maps.right) == 5
}

test "one map merges into another, with a finger in each" {
  var maps = TwoMaps()
  expect maps.b.merge(edit maps.a, :incoming, maps.right).new_keys == 3
  expect maps.a.is_empty() and pairs_of(maps.b) == List.filled_by(6, n => (n + 1, 10 * (n + 1)))
  expect maps.b.key_at(maps.right) == 1 and maps.a.key_at(maps.left) is none
  expect not maps.b.has_finger(maps.left)
}

// Which of three maps, or of three names. With so few, steps often meet.
type Choice = first | second | third

type Step = add(Choice, Choice) | drop(Choice, Choice) | overwrite(Choice, Choice)

// Each finger is put on a key of its own, which is its position among all that have been made.
type Made { finger: Finger, name: Text }

// A map, and the keys of the fingers that it holds and has dropped. A copy inherits both.
type Version { map: Ints, held: Map<Text, Int> = Map(), dropped: Set<Int> = Set() }

fn Version.check(self, made: [Made]) {
  for key, Made { finger, name } in made {
    own = @held.get(name)
    if own == key {
      expect @map.finger_named(name) == finger and @map.has_finger(finger)
    } else if own is none or @dropped.has(key) {
      expect not @map.has_finger(finger)
    }

    // That leaves a finger that another map made under a name which this one uses. It may be taken,
    // but only for the finger of that name.
    if @map.has_finger(finger) { expect @map.key_at(finger) == own }
  }
}

fn check_steps(names: [Text], steps: [Step]) {
  var versions = List.filled(3, Version { map: Ints.new() }), made = List<Made>()
  for step in steps {
    match step {
      :add(which, named) => {
        edit version = versions[Int(which)]
        name = names[Int(named)]
        if version.held.has(name) { continue }
        finger = version.map.add_finger(name)
        expect made.all(other => other.name == name or other.finger != finger)
        version.map.put(made.size, 0, finger)
        version.held[name] = made.size
        made.push(Made { finger, name })
      }
      :drop(which, named) => {
        edit version = versions[Int(which)]
        key = version.held.swap_remove(names[Int(named)]) else continue
        version.map.drop_finger(made[key].finger)
        version.dropped.add(key)
      }
      :overwrite(which, source) => versions[Int(which)] = copy versions[Int(source)]
    }

    for version in versions { version.check(made) }
  }
}

test "no map or copy takes a finger for one with another name" (names: [Text; 3], steps: [Step]) {
  check_steps(names, steps)
}

// These are what a careless summary of a name would confuse. The sizes span several hash blocks.
test "names that differ only in one byte, or in their size, make unequal fingers" {
  var names = Set<Text>()
  for size in 0..140 {
    names.extend(["a".repeat(size), "\0".repeat(size), " ".repeat(size)])
    for at in 0..size { names.add("a".repeat(at) + "A" + "a".repeat(size - at - 1)) }
  }

  var fingers = Set<Finger>()
  for name in names {
    var map = Ints.new()
    fingers.add(map.add_finger(name))
  }

  expect fingers.size == names.size
}

const made_at_build_time = TwoMaps.new() catch _ { panic("the names are new") }

fn twice<T: Plain>(value: T) -> [T; 2] { [value; 2] }

test "a finger is a plain value, and one that's a constant works in its own map alone" {
  TwoMaps { a, left, b, .. } = made_at_build_time
  expect twice(left).all(finger => a.key_at(finger) == 5 and not b.has_finger(finger))
}
