import fingermap { FingerMap, NameTaken, Outcome, Search }
import ./helpers { load }

// Has the keys 10, 20 and so on, each with its own text as its value.
fn tens(count: Size) -> FingerMap<Int, Text> {
  load(List.filled_by(count, n => 10 * (n + 1)), key => "{key}")
}

test "an empty map has nothing to compare with" {
  var map = tens(0)
  finger = map.add_finger("a")
  expect map.is_empty() and map.key_at(finger) is none and map.value_at(finger) is none
  expect map.seek(1, finger) == Search { is_found: false, comparisons: 0 }
  expect map.remove(1, finger) == Outcome { value: none, comparisons: 0 }
  expect map.put(1, "one", finger) == Outcome { value: none, comparisons: 0 }
  expect map.size() == 1 and map.key_at(finger) == 1
}

test "a search for a missing key stops on the next entry, or at the end" {
  var map = tens(3)
  finger = map.add_finger("a")
  expect map.get(15, finger).value is none and map.key_at(finger) == 20
  expect map.get(31, finger).value is none and map.key_at(finger) is none
  expect map.get(Int.min_value(), finger).value is none and map.key_at(finger) == 10
}

test "the counts of short searches are exact" {
  var map = tens(100)
  finger = map.add_finger("a")

  // 10 < 20, 20 < 20 and 20 == 20.
  expect map.get(20, finger) == Outcome { value: "20", comparisons: 3 }

  // 20 < 20, 10 < 20 and 20 == 20.
  expect map.put(20, "twenty", finger) == Outcome { value: "20", comparisons: 3 }

  // 20 < 50, 30 < 50, 70 < 50, 50 < 50, 40 < 50 and 50 == 50.
  expect map.remove(50, finger) == Outcome { value: "50", comparisons: 6 }

  // To append, the last key is the only one to compare with.
  _ = map.seek(1000, finger)
  expect map.put(1001, "last", finger).comparisons == 1
}

test "every finger on a removed entry moves to the next, and then to the end" {
  var map = tens(3)
  a = map.add_finger("a")
  b = map.add_finger("b")
  remover = map.add_finger("remover")
  _ = map.seek(20, b)
  map.remove(10, remover)
  expect map.key_at(a) == 20 and map.key_at(b) == 20
  map.remove(20, remover)
  expect map.key_at(a) == 30 and map.key_at(b) == 30
  map.remove(30, remover)
  expect map.key_at(a) is none and map.key_at(b) is none

  // The end isn't an entry, so they stay there.
  map.put(40, "40", remover)
  expect map.key_at(a) is none and map.key_at(b) is none
}

test "a finger on every entry survives the map growing fiftyfold and shrinking again" {
  var map = tens(0)
  worker = map.add_finger("worker")
  fingers = List.filled_by(200, n => map.add_finger("{n}"))
  for n, finger in fingers { map.put(50 * n, "kept", finger) }
  others = List.filled_by(10_000, n => n * 7919 % 10_000).filter(key => key % 50 != 0)
  for key in others { map.put(key, "passing", worker) }
  for n, finger in fingers { expect map.key_at(finger) == 50 * n }
  for key in others { map.remove(key, worker) }
  for n, finger in fingers { expect map.key_at(finger) == 50 * n }
  expect map.size() == 200
}

test "a name belongs to one finger until that's dropped" {
  var map = tens(3)
  first = map.add_finger("audio")
  expect map.add_finger("audio") fails NameTaken { name: "audio" }
  expect map.finger_named("audio") == first and map.finger_named("video") is none
  map.drop_finger(first)
  expect map.finger_named("audio") is none
  second = map.add_finger("audio")
  expect map.has_finger(second) and not map.has_finger(first)
}

test "keys can be texts, and a value can be edited in place" {
  var map = FingerMap<Text, List<Int>>.new()
  finger = map.add_finger("a")
  for word in ["pear", "apple", "fig"] { map.put(word, [], finger) }
  expect not map.seek("banana", finger).is_found and map.key_at(finger) == "fig"
  if edit map.value_at(finger) is some(pages) { pages.push(7) }
  expect map.remove("fig", finger).value == [7]
}

test "a search takes a borrowed text or slice, such as a key that the map returned" {
  var words = FingerMap<Text, Int>.new()
  for word in "pear apple fig".words() { words.put(word, word.size) }
  for word in "pear apple".words() {
    expect words.peek(word).value == word.size and words.get(word).value == word.size
    expect words.seek(word).is_found
  }

  expect words.remove(try words.key_at()).value == 5 and words.key_at() == "fig"

  var paths = FingerMap<List<Int>, Int>.new()
  route: List<Int> = [4, 2, 7]
  paths.put(route[..2], 1)
  expect paths.peek(route[..2]).value == 1 and paths.get(route[..2]).value == 1
  expect paths.seek(route[..2]).is_found and paths.remove(try paths.key_at()).value == 1
}

test "a copy of a map has its own entries and fingers" {
  var map = tens(3)
  finger = map.add_finger("a")
  var other = copy map
  other.remove(10, finger)
  expect map.key_at(finger) == 10 and other.key_at(finger) == 20
}

test "a finger walks to either end and stops there" {
  var map = tens(200)
  finger = map.add_finger("a")
  for n in 1..=200 { expect map.key_at(finger) == 10 * n and map.advance(finger) }
  expect not map.advance(finger) and map.key_at(finger) is none
  for n in reverse 1..=200 { expect map.retreat(finger) and map.key_at(finger) == 10 * n }
  expect not map.retreat(finger) and map.key_at(finger) == 10
}

test "reading the map leaves its fingers alone" {
  var map = tens(3)
  finger = map.add_finger("a")
  map.advance(finger)
  expect map.peek(30, finger).value == "30" and map.peek(5, finger).value is none
  expect map.entries().map(((key, value)) => "{key}={value}") == ["10=10", "20=20", "30=30"]
  expect map.entries_from(finger).map(((key, _)) => key) == [20, 30]
  expect map.key_at(finger) == 20
}

test "a sweep can remove entries as it goes" {
  var map = tens(300)
  finger = map.add_finger("a")
  while map.key_at(finger) is some(key) {
    if key % 1000 == 0 { map.advance(finger) } else { map.remove_at(finger) }
  }

  expect map.remove_at(finger) == Outcome { value: none, comparisons: 0 }
  expect map.entries().map(((key, _)) => key) == [1000, 2000, 3000]
}
