// An ordered map whose fingers make nearby searches cheap.
//
// A finger is a saved position: on an entry, or at the end. A search that starts from one and
// passes d entries makes at most 3 + 3 log2(d + 1) comparisons, however large the map is. A
// comparison is one `<` or `==` between two keys.
//
// A call that's given no finger uses seven automatic ones, which follow the latest searches. That
// costs at most 6 more comparisons, with d counted from the nearest of them.
//
// terms.stet defines the terms that the claims are written in.

pub module

part finger_tables, locate, rekey, stretches, terms
part proofs/fingermap, proofs/laws, proofs/rekey, proofs/stretches

import ./automatic
import ./level { Place }
import ./named
import ./search { distance, log2 }
import ./tree { Followers, Removed, Shift, Tree }
import ./wanted { Counted, comparisons_made }

// Nodes have 32 to 128 slots. The limits on comparisons depend on this number.
const min_node_width = 32

// Keys can't be floats, since a NaN has no place in the order.
pub type FingerMap<K: Key + Ordered + Copy + Owned, V: Owned> {
  tree: Tree<K, V>,
  fingers: FingerTables,
}
  // The keys ascend, so none is there twice.
  claim every j in 0..@keys().size {
    every i in 0..j { @keys()[i] < @keys()[j] }
  }
  claim @tree.is_valid(), @tree.min_width == min_node_width
  // Every finger is on an entry or at the end, and the automatic ones are in key order.
  claim @fingers.named.is_valid(), @fingers.automatic.is_valid(@tree)
  claim every id: named.FingerId {
    if @fingers.named.position(id) is some(place) { @tree.has_slot(place) }
  }

// A handle for a named finger. It works in the map that made it, and in later copies. Any other map
// refuses it, unless that has a finger of the same name, which it may take this one for.
pub type Finger { id: named.FingerId }

Finger is Equal

// The value that a key had before the call, if it had one, and what it cost to find that out.
pub data Outcome<V> { value: V?, comparisons: Size }

pub data Search { is_found: Bool, comparisons: Size }

pub data NameTaken { name: Text }

NameTaken is Shown {
  fn text(self) -> Text { "there's already a finger named \"{@name}\"" }
}

pub fn FingerMap.new() -> FingerMap<K, V> {
  claim result.keys().is_empty(), result.has_fresh_fingers()

  FingerMap { tree: Tree.new(min_node_width), fingers: FingerTables.new() }
}

pub fn FingerMap.size(self) -> Size {
  claim result == @keys().size

  @tree.size
}

pub fn FingerMap.is_empty(self) -> Bool {
  claim result == @keys().is_empty()

  @tree.size == 0
}

// Moves the finger to the first entry whose key is at least `key`, or to the end if there's none.
pub fn FingerMap.seek(edit self, key: K, finger: Finger? = none) -> Search {
  claim (old self).holds(finger)
  claim result.is_found == @keys().has(key)
  claim @key_on(finger) == @first_from(key)
  claim @kept_other_fingers(old self, finger), @kept_far_automatic(old self, key)
  claim if finger is none { @kept_resting_automatic(old self, key) }
  claim (old self).is_cheap(result.comparisons, key, finger)
  tested claim result.comparisons == comparisons_made()
  claim identical(@tree, old @tree)

  landing = @locate(key, finger)
  @move(landing.follower, landing.place)
  Search { is_found: landing.is_found, comparisons: landing.comparisons }
}

// Seeks a key, and returns a copy of its value. To avoid the copy, use `seek` and `value_at`.
pub inline fn FingerMap.get<K, V: Owned + Copy>(
  edit self,
  key: K,
  finger: Finger? = none,
) -> Outcome<V> {
  claim (old self).holds(finger)
  claim identical(result.value, @lookup(key))
  claim @key_on(finger) == @first_from(key)
  claim @kept_other_fingers(old self, finger), @kept_far_automatic(old self, key)
  claim if finger is none { @kept_resting_automatic(old self, key) }
  claim (old self).is_cheap(result.comparisons, key, finger)
  tested claim result.comparisons == comparisons_made()
  claim identical(@tree, old @tree)

  Landing { place, is_found, comparisons, follower } = @locate(key, finger)
  @move(follower, place)
  value = @tree.value_at(place) else return Outcome { value: none, comparisons }
  Outcome { value: if is_found { value } else { none }, comparisons }
}

// Looks a key up without moving the finger, so it works on a map that can only be read.
pub fn FingerMap.peek(self, key: K, finger: Finger? = none) -> Outcome<read V> {
  from self
  claim @holds(finger)
  claim identical(result.value, @lookup(key))
  claim @is_cheap(result.comparisons, key, finger)
  tested claim result.comparisons == comparisons_made()

  Landing { place, is_found, comparisons, .. } = @locate(key, finger)
  if not is_found { return Outcome { value: none, comparisons } }
  Outcome { value: @tree.value_at(place), comparisons }
}

// Sets a key's value, and returns the one that it replaces. The finger ends on the key's entry.
pub fn FingerMap.put(
  edit self,
  take key: K,
  take value: V,
  finger: Finger? = none,
) -> ignorable Outcome<V> {
  claim (old self).holds(finger)
  claim identical(result.value, (old self).lookup(key)), identical(@lookup(key), some(value))
  claim @kept_other_entries(old self, key)
  claim @keys().size == (old self).keys().size + Int(result.value is none)
  claim @key_on(finger) == key, identical(@value_on(finger), some(value))
  claim @kept_other_fingers(old self, finger), @kept_far_automatic(old self, key)
  claim if finger is none { @kept_resting_automatic(old self, key) }
  claim (old self).is_cheap(result.comparisons, key, finger)
  tested claim result.comparisons == comparisons_made()

  Landing { place, is_found, comparisons, follower } = @locate(key, finger)
  if not is_found {
    inserted = @insert_entry(place, key, value)
    spec grown = self
    @move(follower, inserted)
    proof @takes_after_keeping(grown, old self)
    return Outcome { value: none, comparisons }
  }

  @move(follower, place)
  Outcome { value: @replace_value(place, value), comparisons }
}

// Removes a key, and returns its value. Whether or not the key was there, the finger ends on the
// next greater entry, or at the end. So does every finger that was on the removed entry.
pub fn FingerMap.remove(edit self, key: K, finger: Finger? = none) -> ignorable Outcome<V> {
  claim (old self).holds(finger)
  claim identical(result.value, (old self).lookup(key)), @lookup(key) is none
  claim @kept_other_entries(old self, key)
  claim @keys().size == (old self).keys().size - Int(result.value is not none)
  claim @key_on(finger) == (old self).first_after(key)
  claim @kept_other_fingers(old self, finger), @kept_far_automatic(old self, key)
  claim if finger is none { @kept_resting_automatic(old self, key) }
  claim (old self).is_cheap(result.comparisons, key, finger)
  tested claim result.comparisons == comparisons_made()

  Landing { place, is_found, comparisons, follower } = @locate(key, finger)
  @move(follower, place)
  if not is_found { return Outcome { value: none, comparisons } }
  spec moved = self
  value = @remove_entry(place)
  proof @keeps_again(moved, old self)
  Outcome { value, comparisons }
}

// Makes a finger on the first entry, or at the end if the map is empty.
pub fn FingerMap.add_finger(edit self, name: Str) -> Finger fails NameTaken {
  claim fails == ((old @fingers.named).find(name) is not none)
  claim if succeeds {
    @holds(result) and not (old self).holds(result) and @fingers.named.find(name) == result.id
  }

  claim if succeeds {
    @key_on(result) == @keys().first() and @only_moved(old self, result)
  }

  claim if succeeds { result.id.fits(name) }
  claim if fails { @only_moved(old self, none) }

  Finger { id: @fingers.named.add(name, tree.first) else fail NameTaken { name } }
}

pub fn FingerMap.finger_named(self, name: Str) -> Finger? {
  claim if result is some(finger) { @holds(finger) and finger.id.fits(name) }

  Finger { id: try @fingers.named.find(name) }
}

// Returns false if the finger has been dropped, or the map refuses it as another's. Every other
// call that's given such a finger panics, before it changes anything.
pub fn FingerMap.has_finger(self, finger: Finger) -> Bool {
  claim result == @holds(finger)

  // The map only takes a finger for one that it has under a name with the same fingerprint.
  claim if result {
    any name: Text {
      @fingers.named.find(name) == finger.id and finger.id.fits(name)
    }
  }

  @fingers.named.has(finger.id)
}

// Forgets a finger, and frees its name.
pub fn FingerMap.drop_finger(edit self, finger: Finger) {
  claim (old self).holds(finger)
  claim not @holds(finger), @only_moved(old self, finger)

  @fingers.named.remove(finger.id)
}

// Returns the key of the finger's entry, or none at the end. Here and below, leaving the finger out
// means the automatic one that moved last.
pub fn FingerMap.key_at(self, finger: Finger? = none) -> read K? {
  claim @holds(finger)
  claim result == @key_on(finger)

  @tree.key_at(@place_of(finger))
}

// Returns the value of the finger's entry, to read or edit in place, or none at the end.
pub fn FingerMap.value_at(self, finger: Finger? = none) -> edit V? {
  @tree.value_at(@place_of(finger))
}

// Moves a finger to the next entry, or from the last one to the end. Returns false if it was
// already at the end.
pub fn FingerMap.advance(edit self, finger: Finger) -> ignorable Bool {
  claim (old self).holds(finger)
  claim result == ((old self).key_on(finger) is not none)
  claim @rank_on(finger) == (old self).rank_on(finger) + Int(result)
  claim @holds(finger), @only_moved(old self, finger)

  place = @place_of(finger)
  if @tree.key_at(place) is none { return false }
  @fingers.named.move(finger.id, @tree.step(place, 1))
  true
}

// Moves a finger to the previous entry. Returns false, and leaves it alone, if there isn't one.
pub fn FingerMap.retreat(edit self, finger: Finger) -> ignorable Bool {
  claim (old self).holds(finger)
  claim result == ((old self).rank_on(finger) > 0)
  claim @rank_on(finger) == (old self).rank_on(finger) - Int(result)
  claim @holds(finger), @only_moved(old self, finger)

  place = @place_of(finger)
  if place == tree.first { return false }
  @fingers.named.move(finger.id, @tree.step(place, -1))
  true
}

pub fn FingerMap.move_to_first(edit self, finger: Finger) {
  claim (old self).holds(finger)
  claim @holds(finger), @key_on(finger) == @keys().first(), @only_moved(old self, finger)

  @fingers.named.move(finger.id, tree.first)
}

pub fn FingerMap.move_to_end(edit self, finger: Finger) {
  claim (old self).holds(finger)
  claim @holds(finger), @key_on(finger) is none, @only_moved(old self, finger)

  @fingers.named.move(finger.id, @tree.last())
}

// Puts a finger where another one is.
pub fn FingerMap.move_to(edit self, finger: Finger, other: Finger? = none) {
  claim (old self).holds(finger), (old self).holds(other)
  claim @holds(finger), @key_on(finger) == (old self).key_on(other), @only_moved(old self, finger)

  @fingers.named.move(finger.id, @place_of(other))
}

// Removes the finger's entry, as `remove` does, with no comparisons. At the end, it does nothing.
pub fn FingerMap.remove_at(edit self, finger: Finger) -> ignorable Outcome<V> {
  claim (old self).holds(finger)
  claim if (old self).key_on(finger) is some(key) {
    identical(result.value, (old self).lookup(key))
      and @lookup(key) is none
      and @kept_other_entries(old self, key)
      and @kept_named(old self, none)
      and @kept_automatic(old self)
  } else {
    identical(self, old self)
  }

  claim (result.value is none) == ((old self).key_on(finger) is none)
  claim @keys().size == (old self).keys().size - Int(result.value is not none)
  claim result.comparisons == 0, comparisons_made() == 0

  place = @place_of(finger)
  if @tree.key_at(place) is none { return Outcome { value: none, comparisons: 0 } }
  Outcome { value: @remove_entry(place), comparisons: 0 }
}

// Goes through the keys and values in ascending order, as in `for (key, value) in map.entries()`.
pub fn FingerMap.entries(self) -> Entries<K, V> {
  claim identical(result.tree, @tree), result.rank() == 0

  Entries { tree: @tree, place: tree.first }
}

// Goes through the finger's entry and those after it, without moving the finger.
pub fn FingerMap.entries_from(self, finger: Finger? = none) -> Entries<K, V> {
  claim @holds(finger)
  claim identical(result.tree, @tree), result.rank() == @rank_on(finger)

  Entries { tree: @tree, place: @place_of(finger) }
}

pub type Entries<K: Copy + Owned, V: Owned> { tree: read Tree<K, V>, place: Place }
  claim @tree.has_valid_row(), @tree.has_slot(@place)

pub Entries<K, V> is Iterator {
  fn next(edit self) -> (read K, read V)? {
    spec rank = (old self).rank()

    claim identical(@tree, old @tree), (result is none) == (rank == @tree.size)
    claim @rank() == rank + Int(result is not none)
    claim if result is some((key, value)) {
      identical(@tree.keys().get(rank), some(key)) and identical(@tree.value_of(rank), some(value))
    }

    key = try @tree.key_at(@place)
    value = @tree.entry_value(@place)
    @place = @tree.step(@place, 1)
    (key, value)
  }
}

inline fn FingerMap.insert_entry(edit self, place: Place, take key: K, take value: V) -> Place {
  spec at = (old self).rank_of(old key)

  proved require @tree.has_place(place, at), @keys().get(at) != key
  claim @tree.added(old @tree, at, key, value), @tree.has_place(result, at)
  claim (old self).slid_to(@tree, @fingers, at, 1)
  claim @kept_named(old self, none), @kept_automatic(old self), @has_keys_of(old self)

  inserted = @tree.insert(place, key, value, edit @fingers)
  proof fingers_slide(@tree, @fingers, old self, at, 1)
  proof @gain_keeps(old self, at, 1)
  inserted
}

inline fn FingerMap.replace_value(edit self, place: Place, take value: V) -> V {
  spec at = (old @tree).rank(place)

  proved require @tree.has_slot(place)
  claim identical((old @tree).value_of(at), some(result)),
    identical(@tree.value_of(at), some(value))
  claim identical(@keys(), (old self).keys()), (old self).slid_to(@tree, @fingers, 0, 0)
  claim @kept_named(old self, none), @kept_automatic(old self)
  claim every rank in 0..@tree.size {
    rank == at or identical(@tree.value_of(rank), (old @tree).value_of(rank))
  }

  proof @fingers_are_on_their_keys()
  replace(edit @tree.entry_value(place), value)
}

inline fn FingerMap.remove_entry(edit self, place: Place) -> V {
  spec at = (old @tree).rank(place)

  proved require @tree.has_slot(place)
  claim @tree.removed(old @tree, at), identical((old @tree).value_of(at), some(result))
  claim (old self).slid_to(@tree, @fingers, at + 1, -1)
  claim @kept_named(old self, none), @kept_automatic(old self)

  Removed { value, .. } = take @tree.remove(place, edit @fingers)
  proof fingers_slide(@tree, @fingers, old self, at + 1, -1)
  proof @removal_keeps(old self, at)
  value
}

fn FingerMap.place_of(self, finger: Finger?) -> Place {
  claim @holds(finger), @tree.has_place(result, @rank_on(finger))

  if finger is some(held) {
    @fingers.named.place_of(held.id)
  } else {
    @fingers.automatic.latest_place()
  }
}
