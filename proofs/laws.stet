// Rules about several calls, and about `value_at`, which can't have claims of its own. Each makes
// the calls that a user would. Nothing calls these, so they're only here to be proved.

part of fingermap

// Wherever two fingers were, seeking the same key brings them together.
fn _seek_from_both(edit map: FingerMap<Int, Int>, key: Int, a: Finger, b: Finger?) -> Bool {
  claim result

  from_a = map.get(key, a).value
  from_b = map.get(key, b).value
  from_a == from_b and map.key_at(a) == map.key_at(b)
}

// A search never skips an entry, and never stops short.
fn _seek_and_read(edit map: FingerMap<Int, Int>, key: Int, finger: Finger?) -> Int? {
  claim if result is some(found) { key <= found and map.lookup(found) is not none }
  claim every other: Int {
    if key <= other and map.lookup(other) is not none { result is some(found) and found <= other }
  }

  _ = map.seek(key, finger)
  map.key_at(finger)
}

// A finger whose entry is removed never goes back, and never skips an entry.
fn _remove_under(
  edit map: FingerMap<Int, Int>,
  key: Int,
  holder: Finger,
  remover: Finger?,
) -> Int? {
  require map.key_at(holder) == key
  claim if result is some(next) { key < next and map.lookup(next) is not none }
  claim every other: Int {
    if key < other and map.lookup(other) is not none { result is some(next) and next <= other }
  }

  map.remove(key, remover)
  map.key_at(holder)
}

// A finger never moves because another entry is removed.
fn _remove_beside(edit map: FingerMap<Int, Int>, key: Int, holder: Finger, remover: Finger?) {
  require remover != holder, map.key_at(holder) != key
  claim map.key_on(holder) == (old map).key_on(holder)

  map.remove(key, remover)
  proof if (old map).key_on(holder) is some(own) {
    (old map).rank_tells(own)
    map.rank_tells(own)
  }
}

// A finger never moves because of what's put through another.
fn _put_beside(edit map: FingerMap<Int, Int>, key: Int, holder: Finger, putter: Finger?) {
  require putter != holder, map.has_finger(holder)
  claim map.key_on(holder) == (old map).key_on(holder)

  map.put(key, 0, putter)
  proof if (old map).key_on(holder) is some(own) {
    (old map).rank_tells(own)
    map.rank_tells(own)
  }
}

// Whichever maps made two fingers, they're only equal if their names have the same fingerprint.
fn _make_in_both(edit a: FingerMap<Int, Int>, edit b: FingerMap<Int, Int>, x: Str, y: Str) -> Bool {
  claim if succeeds and result { named.fingerprint_of(x) == named.fingerprint_of(y) }

  a.add_finger(x) == b.add_finger(y)
}

// A finger reads the value of its own key.
fn _read_at(map: FingerMap<Int, Int>, finger: Finger?) -> Int? {
  claim map.holds(finger)
  claim result == if map.key_on(finger) is some(key) { map.lookup(key) } else { none }

  map.value_at(finger)
}

// Editing that value changes no other, and moves no finger.
fn _write_at(edit map: FingerMap<Int, Int>, finger: Finger?, value: Int) {
  claim if map.key_on(finger) is some(key) {
    map.lookup(key) == value and map.kept_other_entries(old map, key)
  } else {
    identical(map, old map)
  }

  claim map.kept_named(old map, none), map.kept_automatic(old map)

  if edit map.value_at(finger) is some(stored) { stored = value }
}

// Iterating gives each entry once, in key order, and nothing else.
fn _list_entries(map: FingerMap<Int, Int>) -> List<(Int, Int)> {
  claim result.size == map.keys().size
  claim every at in 0..result.size {
    result[at].0 == map.keys()[at] and map.lookup(result[at].0) == result[at].1
  }

  var listed = List<(Int, Int)>()
  for (key, value) in map.entries() {
    invariant identical(_rest.tree, map.tree),
      _rest.rank() == listed.size,
      listed.size <= map.keys().size

    listed.push((key, value))
  }

  listed
}

// Reading a stretch gives each of its entries once, in the order that was asked for, and no other.
fn _list_stretch(
  map: FingerMap<Int, Int>,
  low: Int?,
  high: Int?,
  order: Order,
  finger: Finger?,
) -> List<(Int, Int)> {
  claim every (key, value) in result { is_inside(key, low, high) and map.lookup(key) == value }
  claim every key in map.keys() {
    if is_inside(key, low, high) {
      any entry in result { entry.0 == key }
    }
  }

  claim every at in 1..result.size {
    if order is :ascending {
      result[at - 1].0 < result[at].0
    } else {
      result[at - 1].0 > result[at].0
    }
  }

  var listed = List<(Int, Int)>()
  stretch = map.entries_between(low, high, order, finger)
  spec (from, to) = (stretch.low_rank(), stretch.high_rank())
  for (key, value) in stretch {
    invariant _rest.low_rank() == from + if order is :ascending { listed.size } else { 0 }
    invariant _rest.high_rank() == to - if order is :descending { listed.size } else { 0 }
    invariant every at in 0..listed.size {
      rank = if order is :ascending { from + at } else { to - 1 - at }
      map.keys().get(rank) == listed[at].0 and map.tree.value_of(rank) == listed[at].1
    }

    listed.push((key, value))
  }

  prove every rank in from..to {
    listed.get(if order is :ascending { rank - from } else { to - 1 - rank })?.0
      == map.keys().get(rank)
  }

  listed
}

// Merging a piece back undoes the cut, whichever value would win.
fn _cut_and_merge_back(
  edit map: FingerMap<Int, Int>,
  low: Int?,
  high: Int?,
  winner: Winner,
  finger: Finger?,
) -> FingerMap<Int, Int> {
  claim every key: Int {
    map.lookup(key) == (old map).lookup(key) and result.lookup(key) is none
  }

  var piece = map.cut(low, high, finger).map
  map.merge(edit piece, winner, finger)
  piece
}
