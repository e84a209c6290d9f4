// An ordered map whose fingers make nearby searches cheap.
//
// A finger is a saved position: on an entry, or at the end. A search that starts from one and
// passes d entries makes at most 3 + 3 log2(d + 1) comparisons, however large the map is. A
// comparison is one `<` or `==` between two keys.
//
// A call that's given no finger uses seven automatic ones, which follow the latest searches. That
// costs at most 6 more comparisons, with d counted from the nearest of them.

pub module

import ./automatic
import ./level { Place }
import ./named
import ./search
import ./tree { Shift, Tree }
import ./wanted as counting { Counted }

// Nodes have 32 to 128 slots. The limits on comparisons depend on this number.
const min_node_width = 32

// Keys can't be floats, since a NaN has no place in the order.
pub type FingerMap<K: Key + Ordered + Copy + Owned, V: Owned> {
  tree: Tree<K, V>,
  named: named.Fingers,
  automatic: automatic.Fingers,
}
  claim @named.is_valid()
  tested claim @is_valid()

// A handle for a named finger. Use it only with the map that it came from, or a later copy of that.
pub type Finger { id: named.FingerId }

Finger is Equal

// The value that a key had before the call, if it had one, and what it cost to find that out.
pub data Outcome<V> { value: V?, comparisons: Size }

pub data Search { is_found: Bool, comparisons: Size }

pub data NameTaken { name: Text }

NameTaken is Shown {
  fn text(self) -> Text { "there's already a finger named \"{@name}\"" }
}

// Where a search ended: on the key's entry, or else on the one that would follow it.
type Landing { place: Place, is_found: Bool, comparisons: Size, follower: Follower }

// The finger that's to end up where a search did.
type Follower = named(named.FingerId) | automatic(automatic.Choice)

pub fn FingerMap.new() -> FingerMap<K, V> {
  FingerMap {
    tree: Tree.new(min_node_width),
    named: named.Fingers.new(),
    automatic: automatic.Fingers.new(),
  }
}

pub fn FingerMap.size(self) -> Size { @tree.size }

pub fn FingerMap.is_empty(self) -> Bool { @tree.size == 0 }

// Moves the finger to the first entry whose key is at least `key`, or to the end if there's none.
pub fn FingerMap.seek(edit self, key: read K, finger: Finger? = none) -> Search {
  tested claim @kept_other_fingers(old self, finger)
  claim @place_of(finger) == (old self).locate(key, finger).place
  tested claim result.comparisons == comparisons_made()
  claim identical(@tree, old @tree)

  landing = @locate(key, finger)
  @move(landing.follower, landing.place)
  Search { is_found: landing.is_found, comparisons: landing.comparisons }
}

// Seeks a key, and returns a copy of its value. To avoid the copy, use `seek` and `value_at`.
pub inline fn FingerMap.get<K, V: Owned + Copy>(
  edit self,
  key: read K,
  finger: Finger? = none,
) -> Outcome<V> {
  tested claim @kept_other_fingers(old self, finger)
  claim @place_of(finger) == (old self).locate(key, finger).place
  tested claim result.comparisons == comparisons_made()
  claim identical(@tree, old @tree)

  Landing { place, is_found, comparisons, follower } = @locate(key, finger)
  @move(follower, place)
  value = @tree.value_at(place) else return Outcome { value: none, comparisons }
  Outcome { value: if is_found { value } else { none }, comparisons }
}

// Looks a key up without moving the finger, so it works on a map that can only be read.
pub fn FingerMap.peek(self, key: read K, finger: Finger? = none) -> Outcome<read V> {
  from self
  tested claim result.comparisons == comparisons_made()

  Landing { place, is_found, comparisons, .. } = @locate(key, finger)
  if not is_found { return Outcome { value: none, comparisons } }
  Outcome { value: @tree.value_at(place), comparisons }
}

// Sets a key's value, and returns the one that it replaces. The finger ends on the key's entry.
pub fn FingerMap.put(
  edit self,
  take key: K,
  take value: V,
  finger: Finger? = none,
) -> ignorable Outcome<V> {
  tested claim @kept_other_fingers(old self, finger)
  tested claim identical(@value_at(finger), some(old value))
  claim @size() == (old self).size() + Int(result.value is none)
  tested claim result.comparisons == comparisons_made()

  Landing { place, is_found, comparisons, follower } = @locate(key, finger)
  if not is_found {
    inserted = @tree.insert(place, key, value, shift => follow(edit @named, edit @automatic, shift))
    @move(follower, inserted)
    return Outcome { value: none, comparisons }
  }

  @move(follower, place)
  edit stored = @tree.value_at(place) else panic("an entry that has a key has a value")
  Outcome { value: replace(edit stored, value), comparisons }
}

// Removes a key, and returns its value. Whether or not the key was there, the finger ends on the
// next greater entry, or at the end. So does every finger that was on the removed entry.
pub fn FingerMap.remove(edit self, key: read K, finger: Finger? = none) -> ignorable Outcome<V> {
  tested claim if result.value is none { @kept_other_fingers(old self, finger) }
  tested claim if result.value is not none {
    @passed_fingers_on(old self, (old self).locate(key, finger).place, finger)
  }

  tested claim result.comparisons == comparisons_made()

  Landing { place, is_found, comparisons, follower } = @locate(key, finger)
  @move(follower, place)
  Outcome { value: if is_found { @remove_entry(place) } else { none }, comparisons }
}

// Makes a finger on the first entry, or at the end if the map is empty.
pub fn FingerMap.add_finger(edit self, name: Str) -> Finger fails NameTaken {
  Finger { id: @named.add(name, tree.first) else fail NameTaken { name } }
}

pub fn FingerMap.finger_named(self, name: Str) -> Finger? { Finger { id: try @named.find(name) } }

// Returns false once the finger has been dropped. Every other use of a dropped finger panics.
pub fn FingerMap.has_finger(self, finger: Finger) -> Bool { @named.has(finger.id) }

// Forgets a finger, and frees its name.
pub fn FingerMap.drop_finger(edit self, finger: Finger) { @named.remove(finger.id) }

// Returns the key of the finger's entry, or none at the end. Here and below, leaving the finger out
// means the automatic one that moved last.
pub fn FingerMap.key_at(self, finger: Finger? = none) -> read K? { @tree.key_at(@place_of(finger)) }

// Returns the value of the finger's entry, to read or edit in place, or none at the end.
pub fn FingerMap.value_at(self, finger: Finger? = none) -> edit V? {
  @tree.value_at(@place_of(finger))
}

// Moves a finger to the next entry, or from the last one to the end. Returns false if it was
// already at the end.
pub fn FingerMap.advance(edit self, finger: Finger) -> ignorable Bool {
  place = @place_of(finger)
  if @tree.key_at(place) is none { return false }
  @named.move(finger.id, @tree.leaves.step(place, 1))
  true
}

// Moves a finger to the previous entry. Returns false, and leaves it alone, if there isn't one.
pub fn FingerMap.retreat(edit self, finger: Finger) -> ignorable Bool {
  place = @place_of(finger)
  if place == tree.first { return false }
  @named.move(finger.id, @tree.leaves.step(place, -1))
  true
}

pub fn FingerMap.move_to_first(edit self, finger: Finger) { @named.move(finger.id, tree.first) }

pub fn FingerMap.move_to_end(edit self, finger: Finger) { @named.move(finger.id, @tree.last()) }

// Puts a finger where another one is.
pub fn FingerMap.move_to(edit self, finger: Finger, other: Finger? = none) {
  @named.move(finger.id, @place_of(other))
}

// Removes the finger's entry, as `remove` does, with no comparisons. At the end, it does nothing.
pub fn FingerMap.remove_at(edit self, finger: Finger) -> ignorable Outcome<V> {
  claim if result.value is none { identical(self, old self) }
  tested claim if result.value is not none {
    @passed_fingers_on(old self, (old self).place_of(finger), none)
  }

  place = @place_of(finger)
  if @tree.key_at(place) is none { return Outcome { value: none, comparisons: 0 } }
  Outcome { value: @remove_entry(place), comparisons: 0 }
}

// Goes through the keys and values in ascending order, as in `for (key, value) in map.entries()`.
pub fn FingerMap.entries(self) -> Entries<K, V> { Entries { tree: @tree, place: tree.first } }

// Goes through the finger's entry and those after it, without moving the finger.
pub fn FingerMap.entries_from(self, finger: Finger? = none) -> Entries<K, V> {
  Entries { tree: @tree, place: @place_of(finger) }
}

pub type Entries<K: Copy + Owned, V: Owned> { tree: read Tree<K, V>, place: Place }

pub Entries<K, V> is Iterator {
  fn next(edit self) -> (read K, read V)? {
    key = try @tree.key_at(@place)
    value = @tree.value_at(@place) else panic("an entry that has a key has a value")
    @place = @tree.leaves.step(@place, 1)
    (key, value)
  }
}

inline fn FingerMap.locate(self, key: read K, finger: Finger?) -> Landing {
  // The search ends on the first entry that isn't before the key, wherever it started.
  tested claim if @tree.key_at(result.place) is some(found) { key <= found }
  tested claim if result.place != tree.first {
    @tree.key_at(@tree.leaves.step(result.place, -1)) is some(passed) and passed < key
  }

  var wanted = Counted.new(key, proof_only(0))
  (place, follower) = @search(finger, edit wanted)
  is_found = @tree.key_at(place) is some(other) and wanted.matches(other)
  Landing { place, is_found, comparisons: wanted.comparisons, follower }
}

inline fn FingerMap.search(self, finger: Finger?, edit wanted: Counted<K>) -> (Place, Follower) {
  if finger is some(held) {
    return (search.from_place(@tree, @place_of(held), edit wanted), :named(held.id))
  }

  (place, choice) = @automatic.search(@tree, edit wanted)
  (place, :automatic(choice))
}

inline fn FingerMap.move(edit self, follower: Follower, place: Place) {
  match follower {
    :named(id) => @named.move(id, place)
    :automatic(choice) => @automatic.move(choice, place)
  }
}

inline fn FingerMap.remove_entry(edit self, place: Place) -> V {
  tested claim @passed_fingers_on(old self, place, none)

  @tree.remove(place, shift => follow(edit @named, edit @automatic, shift))
}

// Keeps every finger on its entry while the tree changes.
inline fn follow(edit by_name: named.Fingers, edit unnamed: automatic.Fingers, shift: Shift) {
  by_name.follow(shift)
  unnamed.follow(shift)
}

fn FingerMap.place_of(self, finger: Finger?) -> Place {
  if finger is some(held) { @named.place_of(held.id) } else { @automatic.latest_place() }
}

// The claims are written in these terms, which are never compiled.

spec fn comparisons_made() -> Int { counting.is_less.calls.size + counting.is_same.calls.size }

// The keys ascend, and every finger is on a slot.
spec fn FingerMap.is_valid(self) -> Bool {
  @tree.is_valid()
    and (every id in @named.all() { @tree.has_slot(@named.place_of(id)) })
    and @automatic.places().all(place => @tree.has_slot(place))
    and every leaf in @tree.leaves.all {
      (every index in 1..leaf.keys.size { leaf.keys[index - 1] < leaf.keys[index] })
        and if leaf.next is some(next) {
          leaf.keys[leaf.keys.size - 1] < @tree.leaves.at(next).keys[0]
        }
    }
}

// Every named finger but the one that was used is on the key that it was on before.
spec fn FingerMap.kept_other_fingers(self, before: FingerMap<K, V>, used: Finger?) -> Bool {
  every id in before.named.all() {
    used?.id == id or (@named.has(id) and @key_at(Finger { id }) == before.key_at(Finger { id }))
  }
}

// The same, except that those that were on the entry at `removed` are on the one in the next slot.
spec fn FingerMap.passed_fingers_on(
  self,
  before: FingerMap<K, V>,
  removed: Place,
  used: Finger?,
) -> Bool {
  next = before.tree.leaves.step(removed, 1)
  every id in before.named.all() {
    was = before.named.place_of(id)
    key = before.tree.key_at(if was == removed { next } else { was })
    used?.id == id or (@named.has(id) and @key_at(Finger { id }) == key)
  }
}
