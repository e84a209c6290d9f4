// The calls that work on a whole stretch of entries.
//
// A stretch runs from a low key, included, to a high key, excluded. Either may be none, for no
// limit on that side. If the low key isn't below the high one, the stretch is empty.

part of fingermap

pub type Order = ascending | descending

// Goes through a stretch's keys and values, without moving a finger. The result's `comparisons` are
// those that found the two ends, and going through it makes no more.
pub fn FingerMap.entries_between(
  self,
  low: K? = none,
  high: K? = none,
  order: Order = :ascending,
  finger: Finger? = none,
) -> Stretch<K, V> {
  claim @holds(finger)
  claim identical(result.tree, @tree), result.order == order
  claim every rank, key in @keys() { result.has_rank(rank) == is_inside(key, low, high) }
  claim @is_cheap_stretch(result.comparisons, low, high, finger)
  tested claim result.comparisons == comparisons_made()

  Ends { start, end, comparisons, .. } = @find_ends(low, high, finger)
  Stretch { tree: @tree, start, end, order, comparisons }
}

// The entries that are left are those from `start` up to `end`.
pub type Stretch<K: Copy + Owned, V: Owned> {
  tree: read Tree<K, V>,
  start: Place,
  end: Place,
  order: Order,
  pub readonly comparisons: Size,
}
  claim @tree.has_valid_row(), @tree.has_slot(@start), @tree.has_slot(@end)
  claim @low_rank() <= @high_rank()

pub Stretch<K, V> is Iterator {
  fn next(edit self) -> (read K, read V)? {
    spec was = old self
    spec rank = if was.order is :ascending { was.low_rank() } else { was.high_rank() - 1 }

    claim identical(@tree, was.tree), @order == was.order, @comparisons == was.comparisons
    claim (result is none) == (was.low_rank() == was.high_rank())
    claim @low_rank() == was.low_rank() + Int(result is not none and @order is :ascending)
    claim @high_rank() == was.high_rank() - Int(result is not none and @order is :descending)
    claim if result is some((key, value)) {
      identical(@tree.keys().get(rank), some(key)) and identical(@tree.value_of(rank), some(value))
    }

    claim comparisons_made() == 0

    if @start == @end { return none }
    var place = @start
    match @order {
      :ascending => @start = @tree.step(@start, 1)
      :descending => {
        @end = @tree.step(@end, -1)
        place = @end
      }
    }

    key = @tree.key_at(place) else panic("only the end has no key")
    (key, @tree.entry_value(place))
  }
}

// The entries that were cut, and what it cost to find them.
pub data Cut<K: Key + Ordered + Copy + Owned, V: Owned> { map: FingerMap<K, V>, comparisons: Size }

// Removes a stretch, and returns it as a new map. The finger ends on the first entry that's left at
// or after the low key, or at the end. So does every finger that was in the stretch.
pub fn FingerMap.cut(
  edit self,
  low: K? = none,
  high: K? = none,
  finger: Finger? = none,
) -> ignorable Cut<K, V> {
  claim (old self).holds(finger)
  claim every key: K {
    @is_cut_from(old self, result.map, key, is_inside(key, low, high))
  }

  claim @keys().size + result.map.keys().size == (old self).keys().size
  claim result.map.has_fresh_fingers()
  claim @holds(finger),
    @key_on(finger) == if low is some(key) { @first_from(key) } else { @keys().first() }
  claim @kept_named(old self, finger)
  claim if finger is none and (low else high) is some(key) {
    @kept_six_automatic(old self)
      and @kept_far_automatic(old self, key)
      and @kept_resting_automatic(old self, key)
  } else {
    @kept_automatic(old self)
  }

  claim (old self).is_cheap_stretch(result.comparisons, low, high, finger)
  tested claim result.comparisons == comparisons_made()

  Ends { start, end, comparisons, first_search } = @find_ends(low, high, finger)
  if first_search is some(landing) { @move(landing.follower, landing.place) }
  var map = FingerMap<K, V>.new()
  spec (whole, blank) = (self, map)
  _ = @move_entries(start, end, edit map, tree.first)
  proof whole.fingers_are_on_their_keys()
  proof @keeps_again(whole, old self)

  // What moved was a run of ranks, but the claims speak of keys.
  proof @cut_between(map, whole, blank, low, high)
  Cut { map, comparisons }
}

// Whose value a merge keeps, where both maps have a key.
pub type Winner = existing | incoming

pub data Merged { new_keys: Size, comparisons: Size }

// Moves another map's entries into this one. Where both have a key, the losing value is left in the
// other map, and nothing else is. The finger ends on the lowest incoming key, if there is one.
pub fn FingerMap.merge(
  edit self,
  edit other: FingerMap<K, V>,
  winner: Winner,
  finger: Finger? = none,
) -> ignorable Merged {
  claim (old self).holds(finger)
  claim every key: K {
    identical(@both_values(other, key), (old self).merged_values(old other, key, winner))
  }

  claim @keys().size == (old self).keys().size + result.new_keys

  // No entry is lost or doubled.
  claim @keys().size + other.keys().size == (old self).keys().size + (old other).keys().size
  claim every key: K {
    (own, incoming) = (old self).both_values(old other, key)
    identical(@both_values(other, key), (own, incoming))
      or identical(@both_values(other, key), (incoming, own))
  }

  claim other.kept_named(old other, none), other.kept_automatic(old other)
  claim if (old other).keys().first() is some(lowest) {
    @key_on(finger) == lowest
      and @kept_other_fingers(old self, finger)
      and @kept_far_automatic(old self, lowest)
      and if finger is none { @kept_resting_automatic(old self, lowest) }
  } else {
    identical(self, old self) and identical(other, old other)
  }

  claim (old self).is_cheap_merge(result.comparisons, old other, finger)
  tested claim result.comparisons == comparisons_made()

  @check_finger(finger)
  lowest = other.tree.key_at(tree.first) else return Merged { new_keys: 0, comparisons: 0 }
  old_size = @size()
  Landing { place, is_found, comparisons, follower } = @locate(lowest, finger)
  var front = Front { here: place, there: tree.first, comparisons }
  prove identical(other.keys_from(front.there), other.keys())
  proof other.fingers_are_on_their_keys()
  count = @take_run(edit other, edit front, is_found, winner)
  spec begun = self
  @move(follower, @tree.step(front.here, -count))
  spec moved = self
  @take_the_rest(edit other, edit front, winner, proof_only(old other))
  proof @only_one_moves(moved, begun, old self, finger)
  Merged { new_keys: @size() - old_size, comparisons: front.comparisons }
}

// Each map in turn is searched for the other's next key, so a run costs one search. `origin` is the
// other map as it was before the merge.
inline fn FingerMap.take_the_rest(
  edit self,
  edit other: FingerMap<K, V>,
  edit front: Front,
  winner: Winner,
  origin: ProofOnly<FingerMap<K, V>>,
) {
  proved require @is_behind(other, front)
  proved require other.kept_named(origin, none), other.kept_automatic(origin)
  claim @keys().size + other.keys().size == (old self).keys().size + (old other).keys().size
  claim every key: K {
    identical(@both_values(other, key), (old self).final_values(old other, old front, key, winner))
  }

  claim @kept_named(old self, none), @kept_automatic(old self), @has_keys_of(old self)
  claim other.kept_named(origin, none), other.kept_automatic(origin)
  claim front.comparisons <= (old self).cost_from_behind(old other, old front)

  proof @fingers_are_on_their_keys()
  while other.tree.key_at(front.there) is some(key) {
    invariant @is_behind(other, front)
    invariant @keys().size + other.keys().size == (old self).keys().size + (old other).keys().size
    invariant every sought: K {
      identical(
        @final_values(other, front, sought, winner),
        (old self).final_values(old other, old front, sought, winner),
      )
    }

    invariant @kept_named(old self, none), @kept_automatic(old self), @has_keys_of(old self)
    invariant other.kept_named(origin, none), other.kept_automatic(origin)
    invariant @cost_from_behind(other, front) <= (old self).cost_from_behind(old other, old front)

    is_shared = @skip_run(other, key, edit front)
    spec (own, before, from) = (self, other, other.tree.rank(front.there))
    _ = @take_run(edit other, edit front, is_shared, winner)
    proof @keeps_again(own, old self)
    proof other.keeps_after_loss(before, origin, from, before.keys().size - other.keys().size)
  }

  // The loop only ends at the other map's end, where there's nothing left to move or to pay for.
  proof @merge_ends(other, front)
}

// How far a merge has got: the first slot that it hasn't dealt with, in this map and in the other.
type Front { here: Place, there: Place, comparisons: Size }

// Passes the entries that are before the next incoming key. Returns whether this map has that key.
inline fn FingerMap.skip_run(self, other: FingerMap<K, V>, key: read K, edit front: Front) -> Bool {
  proved require @is_behind(other, front), other.keys().get(other.tree.rank(front.there)) == key
  claim @is_level(other, front, result), front.there == old front.there
  claim @cost_from_level(other, front, result) <= @cost_from_behind(other, old front)

  var wanted = Counted.new(key, proof_only(@rank_of(key)))
  front.here = search.from_place(@tree, front.here, edit wanted)
  is_shared = @tree.key_at(front.here) is some(own) and wanted.matches(own)
  front.comparisons += wanted.comparisons
  is_shared
}

// Takes in a key that both maps have, or else all the incoming entries that are before this map's
// next one. Returns how many entries that is.
inline fn FingerMap.take_run(
  edit self,
  edit other: FingerMap<K, V>,
  edit front: Front,
  is_shared: Bool,
  winner: Winner,
) -> Int {
  spec at = (old self).tree.rank((old front).here)
  spec from = (old other).tree.rank((old front).there)
  spec added = if is_shared { 0 } else { result }

  proved require @is_level(other, front, is_shared)
  claim @is_behind(other, front), result >= 1, @tree.rank(front.here) == at + result
  claim @keys().get(at) == (old other).keys().get(from)
  claim @keys().size == (old self).keys().size + added,
    other.keys().size == (old other).keys().size - added
  claim every key: K {
    identical(
      @final_values(other, front, key, winner),
      (old self).final_values(old other, old front, key, winner),
    )
  }

  claim (old self).slid_to(@tree, @fingers, at, added)
  claim @kept_named(old self, none), @kept_automatic(old self), @has_keys_of(old self)
  claim other.closed_up(old other, from, added)
  claim @cost_from_behind(other, front)
    <= (old self).cost_from_level(old other, old front, is_shared)

  proof @first_run(at, other, from)
  if is_shared {
    if winner is :incoming { @swap_values(front.here, edit other, front.there) }
    front.here = @tree.step(front.here, 1)
    front.there = other.tree.step(front.there, 1)
    prove every key: K {
      identical(
        @final_values(other, front, key, winner),
        (old self).final_values(old other, old front, key, winner),
      )
    } by {
      (old self).rank_tells(key)
      (old other).rank_tells(key)
    }

    proof @gain_keeps(old self, at, 0)
    return 1
  }

  end = if @tree.key_at(front.here) is some(key) {
    other.end_of_run(front.there, key, edit front.comparisons)
  } else {
    other.tree.last()
  }

  old_size = @size()
  (there, here) = other.move_entries(front.there, end, edit self, front.here)
  front.here = here
  front.there = there
  spec end_rank = (old other).tree.rank(end)
  prove identical(@keys_from(here), (old self).keys()[at..])
  prove identical(other.keys_from(there), (old other).keys()[end_rank..])
  proof @gain_keeps(old self, at, end_rank - from)
  @size() - old_size
}

// Finds the first slot that isn't before a key, given that the one at `start` is.
inline fn FingerMap.end_of_run(self, start: Place, key: read K, edit comparisons: Size) -> Place {
  proved require @tree.has_slot(start), @tree.rank(start) < @rank_of(key)
  claim @tree.has_place(result, @rank_of(key))
  claim comparisons - old comparisons <= run_limit(@rank_of(key) - @tree.rank(start))

  var wanted = Counted.new(key, proof_only(@rank_of(key))), end = @tree.step(start, 1)

  // With a whole search for each run of one entry, a merge would be slower than a loop of `put`s.
  if @tree.key_at(end) is some(second) and wanted.is_after(second) {
    end = search.from_place(@tree, end, edit wanted)
  }

  proof search.log2_ascends(
    @rank_of(key) - @tree.rank(start),
    @rank_of(key) - @tree.rank(start) + 1,
  )
  comparisons += wanted.comparisons
  end
}

inline fn FingerMap.swap_values(edit self, here: Place, edit other: FingerMap<K, V>, there: Place) {
  spec key = (old self).keys().get((old self).tree.rank(here))

  proved require @tree.has_slot(here),
    other.tree.has_slot(there),
    other.keys().get(other.tree.rank(there)) == key
  claim every sought: K {
    (own, incoming) = (old self).both_values(old other, sought)
    identical(
      @both_values(other, sought),
      if sought == key { (incoming, own) } else { (own, incoming) },
    )
  }

  claim @only_changed_values(old self), other.only_changed_values(old other)

  swap(edit @tree.entry_value(here), edit other.tree.entry_value(there))
}

// A stretch's first slot, and the one after its last.
type Ends { start: Place, end: Place, comparisons: Size, first_search: Landing? }

fn FingerMap.find_ends(self, low: K?, high: K?, finger: Finger?) -> Ends {
  spec low_rank = if low is some(key) { @rank_of(key) } else { 0 }
  spec high_rank = if high is some(key) { @rank_of(key) } else { @keys().size }

  claim @holds(finger)
  claim @tree.has_place(result.start, low_rank),
    @tree.has_place(result.end, max(low_rank, high_rank))
  claim @is_cheap_stretch(result.comparisons, low, high, finger)
  claim if (low else high) is some(key) {
    result.first_search is some(landing)
      and @tree.has_place(landing.place, @rank_of(key))
      and @can_move(landing.follower, @rank_of(key))
      and landing.follower.is_for(finger)
      and @spares_far_seats(landing.follower, key)
      and @spares_resting_seats(landing.follower, key)
  } else {
    result.first_search is none
  }

  @check_finger(finger)
  var ends = Ends { start: tree.first, end: @tree.last(), comparisons: 0, first_search: none }
  first_key = low else high else return ends
  landing = @locate(first_key, finger)
  ends.first_search = landing
  ends.comparisons = landing.comparisons
  if low is none { return Ends { ..ends, end: landing.place } }
  ends.start = landing.place
  high_key = high else return ends

  // Without the first comparison, the search could go a long way back for an empty stretch.
  var wanted = Counted.new(high_key, proof_only(@rank_of(high_key)))
  is_empty = not wanted.is_after(first_key)
  ends.end = if is_empty { ends.start } else { search.from_place(@tree, ends.start, edit wanted) }
  ends.comparisons += wanted.comparisons
  ends
}

// Moves the entries from `start` up to `end` to just before `to` in another map, where they have to
// belong. Returns the new places of `end` and `to`.
inline fn FingerMap.move_entries(
  edit self,
  start: Place,
  end: Place,
  edit other: FingerMap<K, V>,
  to: Place,
) -> (Place, Place) {
  spec from = (old self).tree.rank(start)
  spec moved = (old self).tree.rank(end) - from
  spec at = (old other).tree.rank(to)

  proved require @tree.has_slot(start), @tree.has_slot(end), other.tree.has_slot(to), moved >= 0
  proved require other.has_room_for(self, from, moved, at)
  claim @tree.lost_run(old @tree, from, moved), @tree.has_place(result.0, from)
  claim other.tree.gained_run(old other.tree, at, old @tree, from, moved),
    other.tree.has_place(result.1, at + moved)
  claim @closed_up(old self, from, moved), @gave_run(other, old self, old other, from, moved)
  claim (old other).slid_to(other.tree, other.fingers, at, moved)

  count = @tree.count_between(start, end)
  places = @tree.move_entries(start, count, edit @fingers, edit other.tree, to, edit other.fingers)
  prove other.tree.gained_run(old other.tree, at, old @tree, from, moved)
  proof fingers_slide(@tree, @fingers, old self, from + moved, -moved)
  proof fingers_slide(other.tree, other.fingers, old other, at, moved)
  prove every key: K {
    @rank_of(key) == tree.slide((old self).rank_of(key), from + moved, -moved)
  } by {
    @key_after_loss(old self, from, moved, key)
  }

  prove every key: K {
    identical(
      @lookup(key),
      if (old self).has_in_run(key, from, moved) { none } else { (old self).lookup(key) },
    )
  } by {
    @key_after_loss(old self, from, moved, key)
  }

  prove every key: K {
    if (old self).has_in_run(key, from, moved) {
      identical(other.lookup(key), (old self).lookup(key)) and (old other).lookup(key) is none
    } else {
      identical(other.lookup(key), (old other).lookup(key))
    }
  } by {
    other.key_after_gain(old other, at, old self, from, moved, key)
  }

  places
}

// A search checks its own finger, but these calls may have nothing to search for.
fn FingerMap.check_finger(self, finger: Finger?) {
  if finger is some(held) and not @has_finger(held) { panic("the map doesn't have this finger") }
}
