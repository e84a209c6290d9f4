// Rules about several calls, and about `value_at`, which can't have claims of its own. Each makes
// the calls that a user would. Nothing calls these, so they're only here to be proved.

part of fingermap

// Wherever two fingers were, seeking the same key brings them together.
fn _seek_from_both(edit map: FingerMap<Int, Int>, key: Int, a: Finger, b: Finger?) -> Bool {
  claim result

  from_a = map.get(key, a).value
  from_b = map.get(key, b).value
  from_a == from_b and map.key_at(a) == map.key_at(b)
}

// A search never skips an entry, and never stops short.
fn _seek_and_read(edit map: FingerMap<Int, Int>, key: Int, finger: Finger?) -> Int? {
  claim if result is some(found) { key <= found and map.lookup(found) is not none }
  claim every other: Int {
    if key <= other and map.lookup(other) is not none { result is some(found) and found <= other }
  }

  _ = map.seek(key, finger)
  map.key_at(finger)
}

// A finger whose entry is removed never goes back, and never skips an entry.
fn _remove_under(
  edit map: FingerMap<Int, Int>,
  key: Int,
  holder: Finger,
  remover: Finger?,
) -> Int? {
  require map.key_at(holder) == key
  claim if result is some(next) { key < next and map.lookup(next) is not none }
  claim every other: Int {
    if key < other and map.lookup(other) is not none { result is some(next) and next <= other }
  }

  map.remove(key, remover)
  map.key_at(holder)
}

// Whichever maps made two fingers, they're only equal if their names have the same fingerprint.
fn _make_in_both(edit a: FingerMap<Int, Int>, edit b: FingerMap<Int, Int>, x: Str, y: Str) -> Bool {
  claim if succeeds and result { named.fingerprint_of(x) == named.fingerprint_of(y) }

  a.add_finger(x) == b.add_finger(y)
}

// A finger reads the value of its own key.
fn _read_at(map: FingerMap<Int, Int>, finger: Finger?) -> Int? {
  claim map.holds(finger)
  claim result == if map.key_on(finger) is some(key) { map.lookup(key) } else { none }

  map.value_at(finger)
}

// Editing that value changes no other, and moves no finger.
fn _write_at(edit map: FingerMap<Int, Int>, finger: Finger?, value: Int) {
  claim if map.key_on(finger) is some(key) {
    map.lookup(key) == value and map.kept_other_entries(old map, key)
  } else {
    identical(map, old map)
  }

  claim map.kept_named(old map, none, none), map.kept_automatic(old map, none)

  if edit map.value_at(finger) is some(stored) { stored = value }
}

// Iterating gives each entry once, in key order, and nothing else.
fn _list_entries(map: FingerMap<Int, Int>) -> List<(Int, Int)> {
  claim result.size == map.keys().size
  claim every at in 0..result.size {
    result[at].0 == map.keys()[at] and map.lookup(result[at].0) == result[at].1
  }

  var listed = List<(Int, Int)>()
  for (key, value) in map.entries() {
    invariant identical(_rest.tree, map.tree),
      _rest.rank() == listed.size,
      listed.size <= map.keys().size

    listed.push((key, value))
  }

  listed
}
