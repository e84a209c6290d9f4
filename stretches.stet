// The calls that work on a whole stretch of entries.
//
// A stretch runs from a low key, included, to a high key, excluded. Either may be none, for no
// limit on that side. If the low key isn't below the high one, the stretch is empty.

part of fingermap

pub type Order = ascending | descending

// Goes through a stretch's keys and values, without moving a finger. The result's `comparisons` are
// those that found the two ends, and going through it makes no more.
pub fn FingerMap.entries_between(
  self,
  low: K? = none,
  high: K? = none,
  order: Order = :ascending,
  finger: Finger? = none,
) -> Stretch<K, V> {
  tested claim result.comparisons == comparisons_made()

  Ends { start, end, comparisons, .. } = @find_ends(low, high, finger)
  Stretch { tree: @tree, start, end, order, comparisons }
}

// The entries that are left are those from `start` up to `end`.
pub type Stretch<K: Copy + Owned, V: Owned> {
  tree: read Tree<K, V>,
  start: Place,
  end: Place,
  order: Order,
  pub readonly comparisons: Size,
}

pub Stretch<K, V> is Iterator {
  fn next(edit self) -> (read K, read V)? {
    if @start == @end { return none }
    var place = @start
    match @order {
      :ascending => @start = @tree.step(@start, 1)
      :descending => {
        @end = @tree.step(@end, -1)
        place = @end
      }
    }

    key = @tree.key_at(place) else panic("only the end has no key")
    value = @tree.value_at(place) else panic("an entry that has a key has a value")
    (key, value)
  }
}

// A stretch's first slot, and the one after its last.
type Ends { start: Place, end: Place, comparisons: Size }

fn FingerMap.find_ends(self, low: K?, high: K?, finger: Finger?) -> Ends {
  @check_finger(finger)
  low_key = low else {
    high_key = high else return Ends { start: tree.first, end: @tree.last(), comparisons: 0 }
    Landing { place, comparisons, .. } = @locate(high_key, finger)
    return Ends { start: tree.first, end: place, comparisons }
  }

  Landing { place, comparisons, .. } = @locate(low_key, finger)
  high_key = high else return Ends { start: place, end: @tree.last(), comparisons }

  // Without the first comparison, the search could go a long way back for an empty stretch.
  var wanted = Counted.new(high_key, proof_only(@rank_of(high_key)))
  end = if wanted.is_after(low_key) { search.from_place(@tree, place, edit wanted) } else { place }
  Ends { start: place, end, comparisons: comparisons + wanted.comparisons }
}

// A search checks its own finger, but these calls may have nothing to search for.
fn FingerMap.check_finger(self, finger: Finger?) {
  if finger is some(held) and not @has_finger(held) { panic("the map doesn't have this finger") }
}
