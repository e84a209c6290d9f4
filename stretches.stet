// The calls that work on a whole stretch of entries.
//
// A stretch runs from a low key, included, to a high key, excluded. Either may be none, for no
// limit on that side. If the low key isn't below the high one, the stretch is empty.

part of fingermap

pub type Order = ascending | descending

// Goes through a stretch's keys and values, without moving a finger. The result's `comparisons` are
// those that found the two ends, and going through it makes no more.
pub fn FingerMap.entries_between(
  self,
  low: K? = none,
  high: K? = none,
  order: Order = :ascending,
  finger: Finger? = none,
) -> Stretch<K, V> {
  tested claim result.comparisons == comparisons_made()

  Ends { start, end, comparisons, .. } = @find_ends(low, high, finger)
  Stretch { tree: @tree, start, end, order, comparisons }
}

// The entries that are left are those from `start` up to `end`.
pub type Stretch<K: Copy + Owned, V: Owned> {
  tree: read Tree<K, V>,
  start: Place,
  end: Place,
  order: Order,
  pub readonly comparisons: Size,
}

pub Stretch<K, V> is Iterator {
  fn next(edit self) -> (read K, read V)? {
    if @start == @end { return none }
    var place = @start
    match @order {
      :ascending => @start = @tree.step(@start, 1)
      :descending => {
        @end = @tree.step(@end, -1)
        place = @end
      }
    }

    key = @tree.key_at(place) else panic("only the end has no key")
    value = @tree.value_at(place) else panic("an entry that has a key has a value")
    (key, value)
  }
}

// The entries that were cut, and what it cost to find them.
pub data Cut<K: Key + Ordered + Copy + Owned, V: Owned> { map: FingerMap<K, V>, comparisons: Size }

// Removes a stretch, and returns it as a new map. The finger ends on the first entry that's left at
// or after the low key, or at the end. So does every finger that was in the stretch.
pub fn FingerMap.cut(
  edit self,
  low: K? = none,
  high: K? = none,
  finger: Finger? = none,
) -> ignorable Cut<K, V> {
  tested claim result.comparisons == comparisons_made()

  Ends { start, end, comparisons, first_search } = @find_ends(low, high, finger)
  if first_search is some(landing) { @move(landing.follower, landing.place) }
  var map = FingerMap<K, V>.new()
  _ = @move_entries(start, end, edit map, tree.first)
  Cut { map, comparisons }
}

// A stretch's first slot, and the one after its last.
type Ends { start: Place, end: Place, comparisons: Size, first_search: Landing? }

fn FingerMap.find_ends(self, low: K?, high: K?, finger: Finger?) -> Ends {
  @check_finger(finger)
  var ends = Ends { start: tree.first, end: @tree.last(), comparisons: 0, first_search: none }
  first_key = low else high else return ends
  landing = @locate(first_key, finger)
  ends.first_search = landing
  ends.comparisons = landing.comparisons
  if low is none { return Ends { ..ends, end: landing.place } }
  ends.start = landing.place
  high_key = high else return ends

  // Without the first comparison, the search could go a long way back for an empty stretch.
  var wanted = Counted.new(high_key, proof_only(@rank_of(high_key)))
  is_empty = not wanted.is_after(first_key)
  ends.end = if is_empty { ends.start } else { search.from_place(@tree, ends.start, edit wanted) }
  ends.comparisons += wanted.comparisons
  ends
}

// Moves the entries from `start` up to `end` to just before `to` in another map, where they have to
// belong. Returns the new places of `end` and `to`.
inline fn FingerMap.move_entries(
  edit self,
  start: Place,
  end: Place,
  edit other: FingerMap<K, V>,
  to: Place,
) -> (Place, Place) {
  count = @tree.count_between(start, end)
  @tree.move_entries(start, count, edit @fingers, edit other.tree, to, edit other.fingers)
}

// A search checks its own finger, but these calls may have nothing to search for.
fn FingerMap.check_finger(self, finger: Finger?) {
  if finger is some(held) and not @has_finger(held) { panic("the map doesn't have this finger") }
}
