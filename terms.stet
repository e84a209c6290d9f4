// The terms that the map's public claims are written in. They're never compiled. They have their
// own numbers, such as 20 and 100, so that a slip in the code's can't change them too.

part of fingermap

// The entries.

// What `entries` yields is these keys, each with the tree's value of the same rank.
inline spec fn FingerMap.keys(self) -> [K] { @tree.keys() }

// A key's value, found by looking through all the keys.
spec fn FingerMap.lookup(self, key: K) -> V? { @tree.value_of(try @keys().find(key)) }

// How many keys are less than this one.
spec fn FingerMap.rank_of(self, key: K) -> Int {
  @keys().find_where(other => other >= key) else @keys().size
}

spec fn FingerMap.first_from(self, key: K) -> K? { @keys().get(@rank_of(key)) }

spec fn FingerMap.first_after(self, key: K) -> K? {
  @keys().get(try @keys().find_where(other => other > key))
}

spec fn FingerMap.kept_other_entries(self, before: FingerMap<K, V>, key: K) -> Bool {
  every other: K {
    other == key or identical(@lookup(other), before.lookup(other))
  }
}

inline spec fn Entries.rank(self) -> Int { @tree.rank(@place) }

// Where the fingers are.

// The finger is one of this map's, and hasn't been dropped. A call that claims this of the map that
// it was given can't return otherwise.
inline spec fn FingerMap.holds(self, finger: Finger?) -> Bool {
  if finger is some(held) { @fingers.named.position(held.id) is not none }
}

// How many entries are before a finger.
inline spec fn FingerMap.rank_on(self, finger: Finger?) -> Int {
  held = finger else return @rank_in(@fingers.automatic.latest_seat())
  if @fingers.named.position(held.id) is some(place) { @tree.rank(place) } else { -1 }
}

// The same, for the automatic finger in a seat from 1 to 7.
inline spec fn FingerMap.rank_in(self, seat: Int) -> Int {
  @tree.rank(@fingers.automatic.place_in(seat))
}

inline spec fn FingerMap.key_on(self, finger: Finger?) -> K? { @keys().get(@rank_on(finger)) }

inline spec fn FingerMap.value_on(self, finger: Finger?) -> V? { @tree.value_of(@rank_on(finger)) }

inline spec fn FingerMap.is_near(self, seat: Int, key: K) -> Bool {
  distance(@rank_of(key), @rank_in(seat)) <= 20
}

inline spec fn FingerMap.is_resting(self, seat: Int) -> Bool {
  @fingers.automatic.wait_in(seat) >= 100
}

inline spec fn FingerMap.is_awake_and_near(self, seat: Int, key: K) -> Bool {
  @is_near(seat, key) and not @is_resting(seat)
}

// It has no named fingers, and the automatic ones are resting at the end.
spec fn FingerMap.has_fresh_fingers(self) -> Bool {
  (every id: named.FingerId { not @holds(Finger { id }) })
    and every seat in 1..=automatic.finger_count {
      @rank_in(seat) == @keys().size and @is_resting(seat)
    }
}

// What a call does to the fingers that it wasn't given.

// A finger that had the rank `was` is on the first entry at or after its old key, or else at the
// end. So it has stayed if that key is still there, and has otherwise fallen to the next entry. A
// finger is *kept* if this is true of it.
inline spec fn FingerMap.stayed_or_fell(self, now: Int, before: FingerMap<K, V>, was: Int) -> Bool {
  now == if before.keys().get(was) is some(key) { @rank_of(key) } else { @keys().size }
}

// Every named finger but `used` is kept, and none has come or gone.
spec fn FingerMap.kept_named(self, before: FingerMap<K, V>, used: Finger?) -> Bool {
  every id: named.FingerId {
    finger = Finger { id }
    finger == used
      or (@holds(finger) == before.holds(finger)
        and if @holds(finger) {
          @stayed_or_fell(@rank_on(finger), before, before.rank_on(finger))
        })
  }
}

spec fn FingerMap.kept_automatic(self, before: FingerMap<K, V>) -> Bool {
  @fingers.automatic.history() == before.fingers.automatic.history()
    and every seat in 1..=automatic.finger_count {
      @stayed_or_fell(@rank_in(seat), before, before.rank_in(seat))
    }
}

// The one in the seat `moved` was taken. The other six are kept, though they may have slid along
// by a seat.
spec fn FingerMap.took_automatic(self, before: FingerMap<K, V>, moved: Int) -> Bool {
  @fingers.automatic.took(before.fingers.automatic, moved)
    and every seat in 1..=automatic.finger_count {
      seat == moved
        or @stayed_or_fell(
          @rank_in(@fingers.automatic.seat_after(seat, moved)),
          before,
          before.rank_in(seat),
        )
    }
}

spec fn FingerMap.kept_six_automatic(self, before: FingerMap<K, V>) -> Bool {
  any moved in 1..=automatic.finger_count { @took_automatic(before, moved) }
}

// Going on with one sweep never costs another its finger. If any of the seven was within 20 entries
// of the key, then all those that were further away are kept.
spec fn FingerMap.kept_far_automatic(self, before: FingerMap<K, V>, key: K) -> Bool {
  if (any seat in 1..=automatic.finger_count { before.is_near(seat, key) }) {
    every seat in 1..=automatic.finger_count {
      before.is_near(seat, key) or @stayed_or_fell(@rank_in(seat), before, before.rank_in(seat))
    }
  }
}

// A sweep never takes a finger that was left to rest. If any that was awake was within
// 20 entries of the key, then one of those was taken.
spec fn FingerMap.kept_resting_automatic(self, before: FingerMap<K, V>, key: K) -> Bool {
  if (any seat in 1..=automatic.finger_count { before.is_awake_and_near(seat, key) }) {
    any moved in 1..=automatic.finger_count {
      before.is_awake_and_near(moved, key) and @took_automatic(before, moved)
    }
  }
}

// Every finger is kept, except the one that a search was given, or else the one that it picked.
spec fn FingerMap.kept_other_fingers(self, before: FingerMap<K, V>, used: Finger?) -> Bool {
  @holds(used)
    and @kept_named(before, used)
    and if used is none { @kept_six_automatic(before) } else { @kept_automatic(before) }
}

// Nothing has changed but this finger.
spec fn FingerMap.only_moved(self, before: FingerMap<K, V>, finger: Finger?) -> Bool {
  identical(@tree, before.tree)
    and identical(@fingers.automatic, before.fingers.automatic)
    and @kept_named(before, finger)
}

// Changing a key.

// The value that was under one key is under the other, and the other entries are as they were.
spec fn FingerMap.renamed_entry(self, before: FingerMap<K, V>, from: K, to: K) -> Bool {
  identical(@lookup(to), before.lookup(from)) and @lookup(from) is none and every other: K {
    other == from or other == to or identical(@lookup(other), before.lookup(other))
  }
}

// The slot with the rank `now` has the entry that had the rank `was`, or both are the end.
inline spec fn FingerMap.is_same_entry(
  self,
  now: Int,
  before: FingerMap<K, V>,
  was: Int,
  from: K,
  to: K,
) -> Bool {
  @keys().get(now) == if before.keys().get(was) == from { some(to) } else { before.keys().get(was) }
}

// An entry's key has changed, and every finger is on the entry that it was. The automatic ones may
// have changed seats, so each entry has as many of them as before, and the latest is the same.
spec fn FingerMap.fingers_went_along(self, before: FingerMap<K, V>, from: K, to: K) -> Bool {
  (every finger: Finger? {
    @holds(finger) == before.holds(finger)
      and if @holds(finger) {
        @is_same_entry(@rank_on(finger), before, before.rank_on(finger), from, to)
      }
  })
    and every was in 0..=before.keys().size {
      every now in 0..=@keys().size {
        if @is_same_entry(now, before, was, from, to) {
          @fingers.automatic.count_at(@tree, now)
            == before.fingers.automatic.count_at(before.tree, was)
        }
      }
    }
}

// Stretches.

spec fn is_inside<K: Exact + Ordered>(key: K, low: K?, high: K?) -> Bool {
  (if low is some(limit) { limit <= key }) and if high is some(limit) { key < limit }
}

inline spec fn Stretch.low_rank(self) -> Int { @tree.rank(@start) }

inline spec fn Stretch.high_rank(self) -> Int { @tree.rank(@end) }

inline spec fn Stretch.has_rank(self, rank: Int) -> Bool { @low_rank() <= rank < @high_rank() }

// A key's value in this map, and in the other.
inline spec fn FingerMap.both_values(self, other: FingerMap<K, V>, key: K) -> (V?, V?) {
  (@lookup(key), other.lookup(key))
}

// If the key was to be cut, its value has gone to the piece, and otherwise it has stayed.
spec fn FingerMap.is_cut_from(
  self,
  before: FingerMap<K, V>,
  piece: FingerMap<K, V>,
  key: K,
  is_cut: Bool,
) -> Bool {
  identical(
    @both_values(piece, key),
    if is_cut { (none, before.lookup(key)) } else { (before.lookup(key), none) },
  )
}

// What those should be after a merge.
spec fn FingerMap.merged_values(self, other: FingerMap<K, V>, key: K, winner: Winner) -> (V?, V?) {
  (own, incoming) = @both_values(other, key)
  if own is none or (incoming is not none and winner is :incoming) {
    (incoming, own)
  } else {
    (own, incoming)
  }
}

// The limits on comparisons.

// The limits on a search. Without a named finger, it's within the limit for each automatic one.
spec fn FingerMap.is_cheap(self, comparisons: Int, key: K, finger: Finger?) -> Bool {
  if finger is not none {
    return comparisons <= 3 + 3 * log2(distance(@rank_of(key), @rank_on(finger)) + 1)
  }

  every seat in 1..=automatic.finger_count {
    comparisons <= 9 + 3 * log2(distance(@rank_of(key), @rank_in(seat)) + 1)
  }
}

// What a stretch or a run of this many entries may cost.
inline spec fn run_limit(size: Int) -> Int { 3 + 3 * log2(size + 1) }

// The limits on a read or a cut.
spec fn FingerMap.is_cheap_stretch(
  self,
  comparisons: Int,
  low: K?,
  high: K?,
  finger: Finger?,
) -> Bool {
  match (low, high) {
    (some(from), some(to)) =>
      @is_cheap(comparisons - run_limit(max(@rank_of(to) - @rank_of(from), 0)), from, finger)
    (some(key), none) | (none, some(key)) => @is_cheap(comparisons, key, finger)
    (none, none) => comparisons == 0
  }
}

// The limit on a merge.
spec fn FingerMap.is_cheap_merge(
  self,
  comparisons: Int,
  other: FingerMap<K, V>,
  finger: Finger?,
) -> Bool {
  lowest = other.keys().first() else return comparisons == 0
  @is_cheap(comparisons - limit_for_runs(@keys()[@rank_of(lowest)..], other.keys()), lowest, finger)
}

// Adds up the limit for each run in the merge of two lists, until the incoming one is used up.
spec fn limit_for_runs<K: Exact + Ordered>(own: [K], incoming: [K]) -> Int {
  opaque

  claim result >= 0
  decreases own.size + incoming.size

  next = incoming.first() else return 0
  own_next = own.first() else return run_limit(incoming.size)
  if own_next == next {
    return run_limit(1) + limit_for_runs(own[1..], incoming[1..])
  }

  if own_next < next {
    size = own.find_where(key => key >= next) else own.size
    run_limit(size) + limit_for_runs(own[size..], incoming)
  } else {
    size = incoming.find_where(key => key >= own_next) else incoming.size
    run_limit(size) + limit_for_runs(own, incoming[size..])
  }
}
