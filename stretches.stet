// The calls that work on a whole stretch of entries.
//
// A stretch runs from a low key, included, to a high key, excluded. Either may be none, for no
// limit on that side. If the low key isn't below the high one, the stretch is empty.

part of fingermap

pub type Order = ascending | descending

// Goes through a stretch's keys and values, without moving a finger. The result's `comparisons` are
// those that found the two ends, and going through it makes no more.
pub fn FingerMap.entries_between(
  self,
  low: K? = none,
  high: K? = none,
  order: Order = :ascending,
  finger: Finger? = none,
) -> Stretch<K, V> {
  tested claim result.comparisons == comparisons_made()

  Ends { start, end, comparisons, .. } = @find_ends(low, high, finger)
  Stretch { tree: @tree, start, end, order, comparisons }
}

// The entries that are left are those from `start` up to `end`.
pub type Stretch<K: Copy + Owned, V: Owned> {
  tree: read Tree<K, V>,
  start: Place,
  end: Place,
  order: Order,
  pub readonly comparisons: Size,
}

pub Stretch<K, V> is Iterator {
  fn next(edit self) -> (read K, read V)? {
    if @start == @end { return none }
    var place = @start
    match @order {
      :ascending => @start = @tree.step(@start, 1)
      :descending => {
        @end = @tree.step(@end, -1)
        place = @end
      }
    }

    key = @tree.key_at(place) else panic("only the end has no key")
    value = @tree.value_at(place) else panic("an entry that has a key has a value")
    (key, value)
  }
}

// The entries that were cut, and what it cost to find them.
pub data Cut<K: Key + Ordered + Copy + Owned, V: Owned> { map: FingerMap<K, V>, comparisons: Size }

// Removes a stretch, and returns it as a new map. The finger ends on the first entry that's left at
// or after the low key, or at the end. So does every finger that was in the stretch.
pub fn FingerMap.cut(
  edit self,
  low: K? = none,
  high: K? = none,
  finger: Finger? = none,
) -> ignorable Cut<K, V> {
  tested claim result.comparisons == comparisons_made()

  Ends { start, end, comparisons, first_search } = @find_ends(low, high, finger)
  if first_search is some(landing) { @move(landing.follower, landing.place) }
  var map = FingerMap<K, V>.new()
  _ = @move_entries(start, end, edit map, tree.first)
  Cut { map, comparisons }
}

// Whose value a merge keeps, where both maps have a key.
pub type Winner = existing | incoming

pub data Merged { new_keys: Size, comparisons: Size }

// Moves another map's entries into this one. Where both have a key, the losing value is left in the
// other map, and nothing else is. The finger ends on the lowest incoming key, if there is one.
pub fn FingerMap.merge(
  edit self,
  edit other: FingerMap<K, V>,
  winner: Winner,
  finger: Finger? = none,
) -> ignorable Merged {
  tested claim result.comparisons == comparisons_made()

  @check_finger(finger)
  lowest = other.tree.key_at(tree.first) else return Merged { new_keys: 0, comparisons: 0 }
  old_size = @size()
  Landing { place, is_found, comparisons, follower } = @locate(lowest, finger)
  var front = Front { here: place, there: tree.first, comparisons }
  count = @take_run(edit other, edit front, is_found, winner)
  @move(follower, @tree.step(front.here, -count))

  // Each map in turn is searched for the other's next key, so a run costs one search.
  while other.tree.key_at(front.there) is some(key) {
    is_shared = @skip_run(key, edit front)
    _ = @take_run(edit other, edit front, is_shared, winner)
  }

  Merged { new_keys: @size() - old_size, comparisons: front.comparisons }
}

// How far a merge has got: the first slot that it hasn't dealt with, in this map and in the other.
type Front { here: Place, there: Place, comparisons: Size }

// Passes the entries that are before the next incoming key. Returns whether this map has that key.
inline fn FingerMap.skip_run(self, key: read K, edit front: Front) -> Bool {
  var wanted = Counted.new(key, proof_only(@rank_of(key)))
  front.here = search.from_place(@tree, front.here, edit wanted)
  is_shared = @tree.key_at(front.here) is some(own) and wanted.matches(own)
  front.comparisons += wanted.comparisons
  is_shared
}

// Takes in a key that both maps have, or else all the incoming entries that are before this map's
// next one. Returns how many entries that is.
inline fn FingerMap.take_run(
  edit self,
  edit other: FingerMap<K, V>,
  edit front: Front,
  is_shared: Bool,
  winner: Winner,
) -> Int {
  if is_shared {
    if winner is :incoming { @swap_values(front.here, edit other, front.there) }
    front.here = @tree.step(front.here, 1)
    front.there = other.tree.step(front.there, 1)
    return 1
  }

  end = if @tree.key_at(front.here) is some(key) {
    other.end_of_run(front.there, key, edit front.comparisons)
  } else {
    other.tree.last()
  }

  old_size = @size()
  (there, here) = other.move_entries(front.there, end, edit self, front.here)
  front.here = here
  front.there = there
  @size() - old_size
}

// Finds the first slot that isn't before a key, given that the one at `start` is.
inline fn FingerMap.end_of_run(self, start: Place, key: read K, edit comparisons: Size) -> Place {
  var wanted = Counted.new(key, proof_only(@rank_of(key))), end = @tree.step(start, 1)

  // With a whole search for each run of one entry, a merge would be slower than a loop of `put`s.
  if @tree.key_at(end) is some(second) and wanted.is_after(second) {
    end = search.from_place(@tree, end, edit wanted)
  }

  comparisons += wanted.comparisons
  end
}

inline fn FingerMap.swap_values(edit self, here: Place, edit other: FingerMap<K, V>, there: Place) {
  edit own = @tree.value_at(here) else panic("an entry that has a key has a value")
  edit incoming = other.tree.value_at(there) else panic("an entry that has a key has a value")
  swap(edit own, edit incoming)
}

// A stretch's first slot, and the one after its last.
type Ends { start: Place, end: Place, comparisons: Size, first_search: Landing? }

fn FingerMap.find_ends(self, low: K?, high: K?, finger: Finger?) -> Ends {
  @check_finger(finger)
  var ends = Ends { start: tree.first, end: @tree.last(), comparisons: 0, first_search: none }
  first_key = low else high else return ends
  landing = @locate(first_key, finger)
  ends.first_search = landing
  ends.comparisons = landing.comparisons
  if low is none { return Ends { ..ends, end: landing.place } }
  ends.start = landing.place
  high_key = high else return ends

  // Without the first comparison, the search could go a long way back for an empty stretch.
  var wanted = Counted.new(high_key, proof_only(@rank_of(high_key)))
  is_empty = not wanted.is_after(first_key)
  ends.end = if is_empty { ends.start } else { search.from_place(@tree, ends.start, edit wanted) }
  ends.comparisons += wanted.comparisons
  ends
}

// Moves the entries from `start` up to `end` to just before `to` in another map, where they have to
// belong. Returns the new places of `end` and `to`.
inline fn FingerMap.move_entries(
  edit self,
  start: Place,
  end: Place,
  edit other: FingerMap<K, V>,
  to: Place,
) -> (Place, Place) {
  count = @tree.count_between(start, end)
  @tree.move_entries(start, count, edit @fingers, edit other.tree, to, edit other.fingers)
}

// A search checks its own finger, but these calls may have nothing to search for.
fn FingerMap.check_finger(self, finger: Finger?) {
  if finger is some(held) and not @has_finger(held) { panic("the map doesn't have this finger") }
}
