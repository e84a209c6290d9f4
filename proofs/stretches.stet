// What the helpers of a cut and a merge tell each other.

part of fingermap

// A run of another map's entries can go in at this rank, and the keys will still ascend.
spec fn FingerMap.has_room_for(
  self,
  source: FingerMap<K, V>,
  from: Int,
  count: Int,
  at: Int,
) -> Bool {
  every rank in from..from + count {
    source.keys().get(rank) is some(key) and @rank_of(key) == at and @keys().get(at) != key
  }
}

// The keys and the fingers are where they were.
spec fn FingerMap.only_changed_values(self, before: FingerMap<K, V>) -> Bool {
  identical(@keys(), before.keys()) and identical(@fingers, before.fingers) and every place: Place {
    @tree.has_slot(place) == before.tree.has_slot(place)
      and @tree.rank(place) == before.tree.rank(place)
  }
}

// Some entries have gone from this rank, and the keys and fingers have slid back over them.
spec fn FingerMap.closed_up(self, before: FingerMap<K, V>, at: Int, count: Int) -> Bool {
  before.slid_to(@tree, @fingers, at + count, -count)
    and @keys().size == tree.slide(before.keys().size, at + count, -count)
    and every key: K {
      @rank_of(key) == tree.slide(before.rank_of(key), at + count, -count)
    }
}

inline spec fn FingerMap.key_from(self, place: Place) -> K? { @keys().get(@tree.rank(place)) }

inline spec fn FingerMap.keys_from(self, place: Place) -> [K] { @keys()[@tree.rank(place)..] }

// The merge hasn't passed the slot where the next incoming key belongs.
spec fn FingerMap.is_behind(self, other: FingerMap<K, V>, front: Front) -> Bool {
  @tree.has_slot(front.here)
    and other.tree.has_slot(front.there)
    and if other.key_from(front.there) is some(key) { @tree.rank(front.here) <= @rank_of(key) }
}

// It's on that slot.
spec fn FingerMap.is_level(self, other: FingerMap<K, V>, front: Front, is_shared: Bool) -> Bool {
  other.tree.has_slot(front.there)
    and other.key_from(front.there) is some(key)
    and @tree.has_place(front.here, @rank_of(key))
    and is_shared == (@key_from(front.here) == key)
}

// The values that a key will have in the two maps, once the rest of the merge is done.
spec fn FingerMap.final_values(
  self,
  other: FingerMap<K, V>,
  front: Front,
  key: K,
  winner: Winner,
) -> (V?, V?) {
  if other.key_from(front.there) is some(next) and next <= key {
    @merged_values(other, key, winner)
  } else {
    @both_values(other, key)
  }
}

// These two bound what the whole merge will have cost. A search that passes none of this map's
// entries takes 3 comparisons. A shared key's limit of 6 pays for one that ends on it, and for one
// after it, and no other can happen.

spec fn FingerMap.cost_from_behind(self, other: FingerMap<K, V>, front: Front) -> Int {
  require @is_behind(other, front)

  is_incoming_next = other.key_from(front.there) is some(next)
    and if @key_from(front.here) is some(own) { next < own }
  front.comparisons
    + limit_for_runs(@keys_from(front.here), other.keys_from(front.there))
    + 3 * Int(is_incoming_next)
}

spec fn FingerMap.cost_from_level(
  self,
  other: FingerMap<K, V>,
  front: Front,
  is_shared: Bool,
) -> Int {
  require @is_level(other, front, is_shared)

  front.comparisons
    + limit_for_runs(@keys_from(front.here), other.keys_from(front.there))
    - 3 * Int(is_shared)
}

inline spec fn FingerMap.has_in_run(self, key: K, from: Int, count: Int) -> Bool {
  from <= @rank_of(key) < from + count and @lookup(key) is not none
}

// The run's values have gone from this map to the other, and every other key's have stayed.
spec fn FingerMap.gave_run(
  self,
  other: FingerMap<K, V>,
  before: FingerMap<K, V>,
  other_before: FingerMap<K, V>,
  from: Int,
  count: Int,
) -> Bool {
  every key: K {
    if before.has_in_run(key, from, count) {
      @lookup(key) is none
        and other_before.lookup(key) is none
        and identical(other.lookup(key), before.lookup(key))
    } else {
      identical(@lookup(key), before.lookup(key))
        and identical(other.lookup(key), other_before.lookup(key))
    }
  }
}

// These two say what moving a run does to one key, in each map.

proof fn FingerMap.key_after_loss(self, before: FingerMap<K, V>, from: Int, count: Int, key: K) {
  require @tree.lost_run(before.tree, from, count)
  claim @rank_of(key) == tree.slide(before.rank_of(key), from + count, -count)
  claim identical(
    @lookup(key),
    if before.has_in_run(key, from, count) { none } else { before.lookup(key) },
  )

  @rank_tells(key)
}

proof fn FingerMap.key_after_gain(
  self,
  before: FingerMap<K, V>,
  at: Int,
  source: FingerMap<K, V>,
  from: Int,
  count: Int,
  key: K,
) {
  require @tree.gained_run(before.tree, at, source.tree, from, count)
  require 0 <= from <= from + count <= source.keys().size
  claim if source.has_in_run(key, from, count) {
    identical(@lookup(key), source.lookup(key)) and before.lookup(key) is none
  } else {
    identical(@lookup(key), before.lookup(key))
  }

  // A key that was there before has slid along with its value.
  if before.keys().find(key) is some(was) {
    prove @tree.has_entry_of(tree.slide(was, at, count), before.tree, was)
  }
}

// The run between the ranks of a stretch's ends is that stretch.
proof fn FingerMap.cut_between(
  self,
  piece: FingerMap<K, V>,
  whole: FingerMap<K, V>,
  blank: FingerMap<K, V>,
  low: K?,
  high: K?,
) {
  from = if low is some(key) { whole.rank_of(key) } else { 0 }
  count = max((if high is some(key) { whole.rank_of(key) } else { whole.keys().size }) - from, 0)

  require blank.keys().is_empty(), @gave_run(piece, whole, blank, from, count)

  claim every key: K { @is_cut_from(whole, piece, key, is_inside(key, low, high)) }
}

// Fingers that have been kept so far still are, after another run has gone.
proof fn FingerMap.keeps_after_loss(
  self,
  middle: FingerMap<K, V>,
  before: FingerMap<K, V>,
  at: Int,
  count: Int,
) {
  require middle.kept_named(before, none),
    middle.kept_automatic(before),
    @closed_up(middle, at, count)
  claim @kept_named(before, none), @kept_automatic(before)
}

// A finger is moved between two changes that leave them all alone.
proof fn FingerMap.only_one_moves(
  self,
  moved: FingerMap<K, V>,
  begun: FingerMap<K, V>,
  before: FingerMap<K, V>,
  finger: Finger?,
) {
  require begun.kept_named(before, none), begun.kept_automatic(before), begun.has_keys_of(before)
  require moved.kept_other_fingers(begun, finger), identical(moved.tree, begun.tree)
  require @kept_named(moved, none), @kept_automatic(moved), @has_keys_of(moved)
  claim @kept_other_fingers(before, finger), @key_on(finger) == moved.key_on(finger)
  claim every seat in 1..=automatic.finger_count {
    if moved.took_automatic(begun, seat) { @took_automatic(before, seat) }
  }

  moved.takes_after_keeping(begun, before)
  @keeps_again(moved, before)
}

// A merge is done once the other map has no key at the front.
proof fn FingerMap.merge_ends(self, other: FingerMap<K, V>, front: Front) {
  require @is_behind(other, front), other.tree.key_in(front.there) is none
  claim other.key_from(front.there) is none, @cost_from_behind(other, front) == front.comparisons
}

// The limit on a merge's runs is that of the first, and then of the rest.
proof fn FingerMap.first_run(self, here: Int, other: FingerMap<K, V>, there: Int) {
  require 0 <= here <= @keys().size, 0 <= there < other.keys().size

  own = @keys()[here..]
  incoming = other.keys()[there..]
  next = other.keys()[there]
  end = if @keys().get(here) is some(key) { other.rank_of(key) } else { other.keys().size }

  claim limit_for_runs(own, incoming)
    == if @keys().get(here) == next {
      run_limit(1) + limit_for_runs(@keys()[here + 1..], other.keys()[there + 1..])
    } else if here < @rank_of(next) {
      run_limit(@rank_of(next) - here) + limit_for_runs(@keys()[@rank_of(next)..], incoming)
    } else {
      run_limit(end - there) + limit_for_runs(own, other.keys()[end..])
    }
}
