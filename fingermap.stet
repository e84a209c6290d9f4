// An ordered map whose fingers make nearby searches cheap.
//
// A finger is a saved position: on an entry, or at the end. A search that starts from one and
// passes d entries makes at most 3 + 3 log2(d + 1) comparisons, however large the map is. A
// comparison is one `<` or `==` between two keys.
//
// A call that's given no finger uses seven automatic ones, which follow the latest searches. That
// costs at most 6 more comparisons, with d counted from the nearest of them.

pub module

part finger_tables, rekey, stretches
part proofs/fingermap, proofs/laws, proofs/rekey, proofs/stretches

import ./automatic
import ./level { Place }
import ./named
import ./search { distance, log2 }
import ./tree { Followers, Removed, Shift, Tree }
import ./wanted { Counted, comparisons_made }

// Nodes have 32 to 128 slots. The limits on comparisons depend on this number.
const min_node_width = 32

// Keys can't be floats, since a NaN has no place in the order.
pub type FingerMap<K: Key + Ordered + Copy + Owned, V: Owned> {
  tree: Tree<K, V>,
  fingers: FingerTables,
}
  // The keys ascend, so none is there twice.
  claim every j in 0..@keys().size {
    every i in 0..j { @keys()[i] < @keys()[j] }
  }
  claim @tree.is_valid(), @tree.min_width == min_node_width
  // Every finger is on an entry or at the end, and the automatic ones are in key order.
  claim @fingers.named.is_valid(), @fingers.automatic.is_valid(@tree)
  claim every id: named.FingerId {
    if @fingers.named.position(id) is some(place) { @tree.has_slot(place) }
  }

// A handle for a named finger. It works in the map that made it, and in later copies. Any other map
// refuses it, unless that has a finger of the same name, which it may take this one for.
pub type Finger { id: named.FingerId }

Finger is Equal

// The value that a key had before the call, if it had one, and what it cost to find that out.
pub data Outcome<V> { value: V?, comparisons: Size }

pub data Search { is_found: Bool, comparisons: Size }

pub data NameTaken { name: Text }

NameTaken is Shown {
  fn text(self) -> Text { "there's already a finger named \"{@name}\"" }
}

// Where a search ended: on the key's entry, or else on the one that would follow it.
type Landing { place: Place, is_found: Bool, comparisons: Size, follower: Follower }

// The finger that's to end up where a search did.
type Follower = named(named.FingerId) | automatic(automatic.Choice)

pub fn FingerMap.new() -> FingerMap<K, V> {
  claim result.keys().is_empty(), result.has_fresh_fingers()

  FingerMap { tree: Tree.new(min_node_width), fingers: FingerTables.new() }
}

pub fn FingerMap.size(self) -> Size {
  claim result == @keys().size

  @tree.size
}

pub fn FingerMap.is_empty(self) -> Bool {
  claim result == @keys().is_empty()

  @tree.size == 0
}

// Moves the finger to the first entry whose key is at least `key`, or to the end if there's none.
pub fn FingerMap.seek(edit self, key: K, finger: Finger? = none) -> Search {
  claim (old self).holds(finger)
  claim result.is_found == @keys().has(key)
  claim @key_on(finger) == @first_from(key)
  claim @kept_other_fingers(old self, finger), @kept_far_automatic(old self, key)
  claim if finger is none { @kept_resting_automatic(old self, key) }
  claim (old self).is_cheap(result.comparisons, key, finger)
  tested claim result.comparisons == comparisons_made()
  claim identical(@tree, old @tree)

  landing = @locate(key, finger)
  @move(landing.follower, landing.place)
  Search { is_found: landing.is_found, comparisons: landing.comparisons }
}

// Seeks a key, and returns a copy of its value. To avoid the copy, use `seek` and `value_at`.
pub inline fn FingerMap.get<K, V: Owned + Copy>(
  edit self,
  key: K,
  finger: Finger? = none,
) -> Outcome<V> {
  claim (old self).holds(finger)
  claim identical(result.value, @lookup(key))
  claim @key_on(finger) == @first_from(key)
  claim @kept_other_fingers(old self, finger), @kept_far_automatic(old self, key)
  claim if finger is none { @kept_resting_automatic(old self, key) }
  claim (old self).is_cheap(result.comparisons, key, finger)
  tested claim result.comparisons == comparisons_made()
  claim identical(@tree, old @tree)

  Landing { place, is_found, comparisons, follower } = @locate(key, finger)
  @move(follower, place)
  value = @tree.value_at(place) else return Outcome { value: none, comparisons }
  Outcome { value: if is_found { value } else { none }, comparisons }
}

// Looks a key up without moving the finger, so it works on a map that can only be read.
pub fn FingerMap.peek(self, key: K, finger: Finger? = none) -> Outcome<read V> {
  from self
  claim @holds(finger)
  claim identical(result.value, @lookup(key))
  claim @is_cheap(result.comparisons, key, finger)
  tested claim result.comparisons == comparisons_made()

  Landing { place, is_found, comparisons, .. } = @locate(key, finger)
  if not is_found { return Outcome { value: none, comparisons } }
  Outcome { value: @tree.value_at(place), comparisons }
}

// Sets a key's value, and returns the one that it replaces. The finger ends on the key's entry.
pub fn FingerMap.put(
  edit self,
  take key: K,
  take value: V,
  finger: Finger? = none,
) -> ignorable Outcome<V> {
  claim (old self).holds(finger)
  claim identical(result.value, (old self).lookup(key)), identical(@lookup(key), some(value))
  claim @kept_other_entries(old self, key)
  claim @keys().size == (old self).keys().size + Int(result.value is none)
  claim @key_on(finger) == key, identical(@value_on(finger), some(value))
  claim @kept_other_fingers(old self, finger), @kept_far_automatic(old self, key)
  claim if finger is none { @kept_resting_automatic(old self, key) }
  claim (old self).is_cheap(result.comparisons, key, finger)
  tested claim result.comparisons == comparisons_made()

  Landing { place, is_found, comparisons, follower } = @locate(key, finger)
  if not is_found {
    inserted = @insert_entry(place, key, value)
    spec grown = self
    @move(follower, inserted)
    proof @takes_after_keeping(grown, old self)
    return Outcome { value: none, comparisons }
  }

  @move(follower, place)
  Outcome { value: @replace_value(place, value), comparisons }
}

// Removes a key, and returns its value. Whether or not the key was there, the finger ends on the
// next greater entry, or at the end. So does every finger that was on the removed entry.
pub fn FingerMap.remove(edit self, key: K, finger: Finger? = none) -> ignorable Outcome<V> {
  claim (old self).holds(finger)
  claim identical(result.value, (old self).lookup(key)), @lookup(key) is none
  claim @kept_other_entries(old self, key)
  claim @keys().size == (old self).keys().size - Int(result.value is not none)
  claim @key_on(finger) == (old self).first_after(key)
  claim @kept_other_fingers(old self, finger), @kept_far_automatic(old self, key)
  claim if finger is none { @kept_resting_automatic(old self, key) }
  claim (old self).is_cheap(result.comparisons, key, finger)
  tested claim result.comparisons == comparisons_made()

  Landing { place, is_found, comparisons, follower } = @locate(key, finger)
  @move(follower, place)
  if not is_found { return Outcome { value: none, comparisons } }
  spec moved = self
  value = @remove_entry(place)
  proof @keeps_again(moved, old self)
  Outcome { value, comparisons }
}

// Makes a finger on the first entry, or at the end if the map is empty.
pub fn FingerMap.add_finger(edit self, name: Str) -> Finger fails NameTaken {
  claim fails == ((old @fingers.named).find(name) is not none)
  claim if succeeds {
    @holds(result) and not (old self).holds(result) and @fingers.named.find(name) == result.id
  }

  claim if succeeds {
    @key_on(result) == @keys().first() and @only_moved(old self, result)
  }

  claim if succeeds { result.id.fits(name) }
  claim if fails { @only_moved(old self, none) }

  Finger { id: @fingers.named.add(name, tree.first) else fail NameTaken { name } }
}

pub fn FingerMap.finger_named(self, name: Str) -> Finger? {
  claim if result is some(finger) { @holds(finger) and finger.id.fits(name) }

  Finger { id: try @fingers.named.find(name) }
}

// Returns false if the finger has been dropped, or the map refuses it as another's. Every other
// call that's given such a finger panics, before it changes anything.
pub fn FingerMap.has_finger(self, finger: Finger) -> Bool {
  claim result == @holds(finger)

  // The map only takes a finger for one that it has under a name with the same fingerprint.
  claim if result {
    any name: Text {
      @fingers.named.find(name) == finger.id and finger.id.fits(name)
    }
  }

  @fingers.named.has(finger.id)
}

// Forgets a finger, and frees its name.
pub fn FingerMap.drop_finger(edit self, finger: Finger) {
  claim (old self).holds(finger)
  claim not @holds(finger), @only_moved(old self, finger)

  @fingers.named.remove(finger.id)
}

// Returns the key of the finger's entry, or none at the end. Here and below, leaving the finger out
// means the automatic one that moved last.
pub fn FingerMap.key_at(self, finger: Finger? = none) -> read K? {
  claim @holds(finger)
  claim result == @key_on(finger)

  @tree.key_at(@place_of(finger))
}

// Returns the value of the finger's entry, to read or edit in place, or none at the end.
pub fn FingerMap.value_at(self, finger: Finger? = none) -> edit V? {
  @tree.value_at(@place_of(finger))
}

// Moves a finger to the next entry, or from the last one to the end. Returns false if it was
// already at the end.
pub fn FingerMap.advance(edit self, finger: Finger) -> ignorable Bool {
  claim (old self).holds(finger)
  claim result == ((old self).key_on(finger) is not none)
  claim @rank_on(finger) == (old self).rank_on(finger) + Int(result)
  claim @holds(finger), @only_moved(old self, finger)

  place = @place_of(finger)
  if @tree.key_at(place) is none { return false }
  @fingers.named.move(finger.id, @tree.step(place, 1))
  true
}

// Moves a finger to the previous entry. Returns false, and leaves it alone, if there isn't one.
pub fn FingerMap.retreat(edit self, finger: Finger) -> ignorable Bool {
  claim (old self).holds(finger)
  claim result == ((old self).rank_on(finger) > 0)
  claim @rank_on(finger) == (old self).rank_on(finger) - Int(result)
  claim @holds(finger), @only_moved(old self, finger)

  place = @place_of(finger)
  if place == tree.first { return false }
  @fingers.named.move(finger.id, @tree.step(place, -1))
  true
}

pub fn FingerMap.move_to_first(edit self, finger: Finger) {
  claim (old self).holds(finger)
  claim @holds(finger), @key_on(finger) == @keys().first(), @only_moved(old self, finger)

  @fingers.named.move(finger.id, tree.first)
}

pub fn FingerMap.move_to_end(edit self, finger: Finger) {
  claim (old self).holds(finger)
  claim @holds(finger), @key_on(finger) is none, @only_moved(old self, finger)

  @fingers.named.move(finger.id, @tree.last())
}

// Puts a finger where another one is.
pub fn FingerMap.move_to(edit self, finger: Finger, other: Finger? = none) {
  claim (old self).holds(finger), (old self).holds(other)
  claim @holds(finger), @key_on(finger) == (old self).key_on(other), @only_moved(old self, finger)

  @fingers.named.move(finger.id, @place_of(other))
}

// Removes the finger's entry, as `remove` does, with no comparisons. At the end, it does nothing.
pub fn FingerMap.remove_at(edit self, finger: Finger) -> ignorable Outcome<V> {
  claim (old self).holds(finger)
  claim if (old self).key_on(finger) is some(key) {
    identical(result.value, (old self).lookup(key))
      and @lookup(key) is none
      and @kept_other_entries(old self, key)
      and @kept_named(old self, none)
      and @kept_automatic(old self)
  } else {
    identical(self, old self)
  }

  claim (result.value is none) == ((old self).key_on(finger) is none)
  claim @keys().size == (old self).keys().size - Int(result.value is not none)
  claim result.comparisons == 0, comparisons_made() == 0

  place = @place_of(finger)
  if @tree.key_at(place) is none { return Outcome { value: none, comparisons: 0 } }
  Outcome { value: @remove_entry(place), comparisons: 0 }
}

// Goes through the keys and values in ascending order, as in `for (key, value) in map.entries()`.
pub fn FingerMap.entries(self) -> Entries<K, V> {
  claim identical(result.tree, @tree), result.rank() == 0

  Entries { tree: @tree, place: tree.first }
}

// Goes through the finger's entry and those after it, without moving the finger.
pub fn FingerMap.entries_from(self, finger: Finger? = none) -> Entries<K, V> {
  claim @holds(finger)
  claim identical(result.tree, @tree), result.rank() == @rank_on(finger)

  Entries { tree: @tree, place: @place_of(finger) }
}

pub type Entries<K: Copy + Owned, V: Owned> { tree: read Tree<K, V>, place: Place }
  claim @tree.has_valid_row(), @tree.has_slot(@place)

pub Entries<K, V> is Iterator {
  fn next(edit self) -> (read K, read V)? {
    spec rank = (old self).rank()

    claim identical(@tree, old @tree), (result is none) == (rank == @tree.size)
    claim @rank() == rank + Int(result is not none)
    claim if result is some((key, value)) {
      identical(@tree.keys().get(rank), some(key)) and identical(@tree.value_of(rank), some(value))
    }

    key = try @tree.key_at(@place)
    value = @tree.value_at(@place) else panic("an entry that has a key has a value")
    @place = @tree.step(@place, 1)
    (key, value)
  }
}

inline fn FingerMap.locate(self, key: read K, finger: Finger?) -> Landing {
  // The search ends on the first entry that isn't before the key, wherever it started.
  claim @tree.has_place(result.place, @rank_of(key))
  claim result.is_found == (@keys().get(@rank_of(key)) == key)
  claim @can_move(result.follower, @rank_of(key)), result.follower.is_for(finger)
  claim @spares_far_seats(result.follower, key), @spares_resting_seats(result.follower, key)
  claim @is_cheap(result.comparisons, key, finger)

  var wanted = Counted.new(key, proof_only(@rank_of(key)))
  (place, follower) = @search(finger, edit wanted)
  proof @tree.reads_by_rank(place)
  is_found = @tree.key_at(place) is some(other) and wanted.matches(other)
  Landing { place, is_found, comparisons: wanted.comparisons, follower }
}

inline fn FingerMap.search(self, finger: Finger?, edit wanted: Counted<K>) -> (Place, Follower) {
  if finger is some(held) {
    return (search.from_place(@tree, @place_of(held), edit wanted), :named(held.id))
  }

  (place, choice) = @fingers.automatic.search(@tree, edit wanted)
  (place, :automatic(choice))
}

inline fn FingerMap.move(edit self, follower: Follower, place: Place) {
  proved require @tree.has_slot(place), @can_move(follower, @tree.rank(place))
  claim identical(@tree, old @tree), @has_keys_of(old self)
  claim every finger: Finger? {
    if follower.is_for(finger) {
      @holds(finger)
        and @rank_on(finger) == @tree.rank(place)
        and @kept_other_fingers(old self, finger)
    }
  }

  claim every seat in 1..=automatic.finger_count {
    if follower.leaves_alone(seat) { @rank_in(seat) == (old self).rank_in(seat) }
  }

  claim if follower.near_seat() is some(seat) { @took_automatic(old self, seat) }

  proof @fingers_are_on_their_keys()
  match follower {
    :named(id) => @fingers.named.move(id, place)
    :automatic(choice) => @fingers.automatic.move(choice, place)
  }
}

inline fn FingerMap.insert_entry(edit self, place: Place, take key: K, take value: V) -> Place {
  spec at = (old self).rank_of(old key)

  proved require @tree.has_place(place, at), @keys().get(at) != key
  claim @tree.added(old @tree, at, key, value), @tree.has_place(result, at)
  claim (old self).slid_to(@tree, @fingers, at, 1)
  claim @kept_named(old self, none), @kept_automatic(old self), @has_keys_of(old self)

  inserted = @tree.insert(place, key, value, edit @fingers)
  proof fingers_slide(@tree, @fingers, old self, at, 1)
  proof @gain_keeps(old self, at, 1)
  inserted
}

inline fn FingerMap.replace_value(edit self, place: Place, take value: V) -> V {
  spec at = (old @tree).rank(place)

  proved require @tree.has_slot(place)
  claim identical((old @tree).value_of(at), some(result)),
    identical(@tree.value_of(at), some(value))
  claim identical(@keys(), (old self).keys()), (old self).slid_to(@tree, @fingers, 0, 0)
  claim @kept_named(old self, none), @kept_automatic(old self)
  claim every rank in 0..@tree.size {
    rank == at or identical(@tree.value_of(rank), (old @tree).value_of(rank))
  }

  proof @fingers_are_on_their_keys()
  edit stored = @tree.value_at(place) else panic("an entry that has a key has a value")
  replace(edit stored, value)
}

inline fn FingerMap.remove_entry(edit self, place: Place) -> V {
  spec at = (old @tree).rank(place)

  proved require @tree.has_slot(place)
  claim @tree.removed(old @tree, at), identical((old @tree).value_of(at), some(result))
  claim (old self).slid_to(@tree, @fingers, at + 1, -1)
  claim @kept_named(old self, none), @kept_automatic(old self)

  Removed { value, .. } = take @tree.remove(place, edit @fingers)
  proof fingers_slide(@tree, @fingers, old self, at + 1, -1)
  proof @removal_keeps(old self, at)
  value
}

fn FingerMap.place_of(self, finger: Finger?) -> Place {
  claim @holds(finger), @tree.has_place(result, @rank_on(finger))

  if finger is some(held) {
    @fingers.named.place_of(held.id)
  } else {
    @fingers.automatic.latest_place()
  }
}

// The claims are written in these terms, which are never compiled.

// What `entries` yields is these keys, each with the tree's value of the same rank.
inline spec fn FingerMap.keys(self) -> [K] { @tree.keys() }

// A key's value, found by looking through all the keys.
spec fn FingerMap.lookup(self, key: K) -> V? { @tree.value_of(try @keys().find(key)) }

spec fn FingerMap.first_from(self, key: K) -> K? { @keys().get(@rank_of(key)) }

spec fn FingerMap.first_after(self, key: K) -> K? {
  @keys().get(try @keys().find_where(other => other > key))
}

// How many keys are less than this one.
spec fn FingerMap.rank_of(self, key: K) -> Int {
  @keys().find_where(other => other >= key) else @keys().size
}

spec fn FingerMap.kept_other_entries(self, before: FingerMap<K, V>, key: K) -> Bool {
  every other: K {
    other == key or identical(@lookup(other), before.lookup(other))
  }
}

// The value that was under one key is under the other, and the other entries are as they were.
spec fn FingerMap.renamed_entry(self, before: FingerMap<K, V>, from: K, to: K) -> Bool {
  identical(@lookup(to), before.lookup(from)) and @lookup(from) is none and every other: K {
    other == from or other == to or identical(@lookup(other), before.lookup(other))
  }
}

// The finger is one of this map's, and hasn't been dropped. A call that claims this of the map that
// it was given can't return otherwise.
inline spec fn FingerMap.holds(self, finger: Finger?) -> Bool {
  if finger is some(held) { @fingers.named.position(held.id) is not none }
}

// How many entries are before a finger.
inline spec fn FingerMap.rank_on(self, finger: Finger?) -> Int {
  held = finger else return @rank_in(@fingers.automatic.latest_seat())
  if @fingers.named.position(held.id) is some(place) { @tree.rank(place) } else { -1 }
}

// The same, for the automatic finger in a seat from 1 to 7.
inline spec fn FingerMap.rank_in(self, seat: Int) -> Int {
  @tree.rank(@fingers.automatic.place_in(seat))
}

inline spec fn FingerMap.key_on(self, finger: Finger?) -> K? { @keys().get(@rank_on(finger)) }

inline spec fn FingerMap.value_on(self, finger: Finger?) -> V? { @tree.value_of(@rank_on(finger)) }

// A finger that had the rank `was` is on the first entry at or after its old key, or else at the
// end. So it has stayed if that key is still there, and has otherwise fallen to the next entry. A
// finger is *kept* if this is true of it.
inline spec fn FingerMap.stayed_or_fell(self, now: Int, before: FingerMap<K, V>, was: Int) -> Bool {
  now == if before.keys().get(was) is some(key) { @rank_of(key) } else { @keys().size }
}

// Every named finger but `used` is kept, and none has come or gone.
spec fn FingerMap.kept_named(self, before: FingerMap<K, V>, used: Finger?) -> Bool {
  every id: named.FingerId {
    finger = Finger { id }
    finger == used
      or (@holds(finger) == before.holds(finger)
        and if @holds(finger) {
          @stayed_or_fell(@rank_on(finger), before, before.rank_on(finger))
        })
  }
}

spec fn FingerMap.kept_automatic(self, before: FingerMap<K, V>) -> Bool {
  @fingers.automatic.history() == before.fingers.automatic.history()
    and every seat in 1..=automatic.finger_count {
      @stayed_or_fell(@rank_in(seat), before, before.rank_in(seat))
    }
}

// The one in the seat `moved` was taken. The other six are kept, though they may have slid along
// by a seat.
spec fn FingerMap.took_automatic(self, before: FingerMap<K, V>, moved: Int) -> Bool {
  @fingers.automatic.took(before.fingers.automatic, moved)
    and every seat in 1..=automatic.finger_count {
      seat == moved
        or @stayed_or_fell(
          @rank_in(@fingers.automatic.seat_after(seat, moved)),
          before,
          before.rank_in(seat),
        )
    }
}

spec fn FingerMap.kept_six_automatic(self, before: FingerMap<K, V>) -> Bool {
  any moved in 1..=automatic.finger_count { @took_automatic(before, moved) }
}

// Going on with one sweep never costs another its finger. If any of the seven was within 20 entries
// of the key, then all those that were further away are kept.
spec fn FingerMap.kept_far_automatic(self, before: FingerMap<K, V>, key: K) -> Bool {
  if (any seat in 1..=automatic.finger_count { before.is_near(seat, key) }) {
    every seat in 1..=automatic.finger_count {
      before.is_near(seat, key) or @stayed_or_fell(@rank_in(seat), before, before.rank_in(seat))
    }
  }
}

// A sweep never takes a finger that was left to rest. If any that wasn't resting was within
// 20 entries of the key, then one of those was taken.
spec fn FingerMap.kept_resting_automatic(self, before: FingerMap<K, V>, key: K) -> Bool {
  if (any seat in 1..=automatic.finger_count { before.is_busy_near(seat, key) }) {
    any moved in 1..=automatic.finger_count {
      before.is_busy_near(moved, key) and @took_automatic(before, moved)
    }
  }
}

inline spec fn FingerMap.is_near(self, seat: Int, key: K) -> Bool {
  distance(@rank_of(key), @rank_in(seat)) <= 20
}

inline spec fn FingerMap.is_resting(self, seat: Int) -> Bool {
  @fingers.automatic.wait_in(seat) >= 100
}

inline spec fn FingerMap.is_busy_near(self, seat: Int, key: K) -> Bool {
  @is_near(seat, key) and not @is_resting(seat)
}

// Every finger is kept, except the one that a search was given, or else the one that it picked.
spec fn FingerMap.kept_other_fingers(self, before: FingerMap<K, V>, used: Finger?) -> Bool {
  @holds(used)
    and @kept_named(before, used)
    and if used is none { @kept_six_automatic(before) } else { @kept_automatic(before) }
}

// The slot with the rank `now` has the entry that had the rank `was`, or both are the end.
inline spec fn FingerMap.is_same_entry(
  self,
  now: Int,
  before: FingerMap<K, V>,
  was: Int,
  from: K,
  to: K,
) -> Bool {
  @keys().get(now) == if before.keys().get(was) == from { some(to) } else { before.keys().get(was) }
}

// An entry's key has changed, and every finger is on the entry that it was. The automatic ones may
// have changed seats, so each entry has as many of them as before, and the latest is the same.
spec fn FingerMap.fingers_went_along(self, before: FingerMap<K, V>, from: K, to: K) -> Bool {
  (every finger: Finger? {
    @holds(finger) == before.holds(finger)
      and if @holds(finger) {
        @is_same_entry(@rank_on(finger), before, before.rank_on(finger), from, to)
      }
  })
    and every was in 0..=before.keys().size {
      every now in 0..=@keys().size {
        if @is_same_entry(now, before, was, from, to) {
          @fingers.automatic.count_at(@tree, now)
            == before.fingers.automatic.count_at(before.tree, was)
        }
      }
    }
}

// Nothing has changed but this finger.
spec fn FingerMap.only_moved(self, before: FingerMap<K, V>, finger: Finger?) -> Bool {
  identical(@tree, before.tree)
    and identical(@fingers.automatic, before.fingers.automatic)
    and @kept_named(before, finger)
}

// The limits on a search. Without a named finger, it's within the limit for each automatic one.
spec fn FingerMap.is_cheap(self, comparisons: Int, key: K, finger: Finger?) -> Bool {
  if finger is not none {
    return comparisons <= 3 + 3 * log2(distance(@rank_of(key), @rank_on(finger)) + 1)
  }

  every seat in 1..=automatic.finger_count {
    comparisons <= 9 + 3 * log2(distance(@rank_of(key), @rank_in(seat)) + 1)
  }
}

inline spec fn Entries.rank(self) -> Int { @tree.rank(@place) }
