// What the map's helpers tell each other, and why that gives the map's claims.

part of fingermap

spec fn Follower.is_for(self, finger: Finger?) -> Bool {
  match self {
    :named(id) => finger == Finger { id }
    :automatic(_) => finger is none
  }
}

spec fn FingerMap.can_move(self, follower: Follower, rank: Int) -> Bool {
  if follower is :automatic(choice) { @fingers.automatic.has_room_for(choice, @tree, rank) }
}

inline spec fn Follower.leaves_alone(self, seat: Int) -> Bool {
  if self is :automatic(choice) { choice.leaves_alone(seat) }
}

spec fn FingerMap.spares_far_seats(self, follower: Follower, key: K) -> Bool {
  if (any seat in 1..=automatic.finger_count { @is_near(seat, key) }) {
    every seat in 1..=automatic.finger_count { @is_near(seat, key) or follower.leaves_alone(seat) }
  }
}

inline spec fn Follower.near_seat(self) -> Int? {
  if self is :automatic(choice) and choice.near is some(seat) { seat } else { none }
}

spec fn FingerMap.spares_resting_seats(self, follower: Follower, key: K) -> Bool {
  if follower is :automatic(_)
      and (any seat in 1..=automatic.finger_count { @is_busy_near(seat, key) }) {
    follower.near_seat() is some(near) and @is_busy_near(near, key)
  }
}

// A named finger, or a seat among the automatic ones.
type AnyFinger = named(named.FingerId) | seat(Int)

// The fingers from a rank on have slid by `change`, and swept up any that were in the way.
spec fn FingerMap.slid_to(
  self,
  after: Tree<K, V>,
  fingers: Fingers,
  from: Int,
  change: Int,
) -> Bool {
  fingers.rest() == @fingers.rest()
    and (every seat in 1..=automatic.finger_count + 1 {
      after.has_place(fingers.automatic.place_in(seat), tree.slide(@rank_in(seat), from, change))
    })
    and every id: named.FingerId {
      if @fingers.named.position(id) is some(was) {
        fingers.named.position(id) is some(now)
          and after.has_place(now, tree.slide(@tree.rank(was), from, change))
      } else {
        fingers.named.position(id) is none
      }
    }
}

proof fn fingers_slide<K: Key + Ordered + Copy + Owned, V: Owned>(
  after: Tree<K, V>,
  fingers: Fingers,
  before: FingerMap<K, V>,
  from: Int,
  change: Int,
) {
  require after.slid(fingers, before.tree, before.fingers, from, change)
  claim before.slid_to(after, fingers, from, change)

  prove every seat in 1..=automatic.finger_count + 1 {
    before.fingers.place_of(:seat(seat)) == before.fingers.automatic.place_in(seat)
      and fingers.place_of(:seat(seat)) == fingers.automatic.place_in(seat)
  }

  prove every id: named.FingerId {
    before.fingers.place_of(:named(id)) == before.fingers.named.position(id)
      and fingers.place_of(:named(id)) == fingers.named.position(id)
  }
}

// A key's rank divides the keys, and says where its value is.
proof fn FingerMap.rank_tells(self, key: K) {
  rank = @rank_of(key)

  claim 0 <= rank <= @keys().size, @keys().size == @tree.size
  claim every at, other in @keys() { (other < key) == (at < rank) }
  claim identical(@lookup(key), if @keys().get(rank) == key { @tree.value_of(rank) } else { none })
  claim (@lookup(key) is not none) == (@keys().get(rank) == key)
}

// Fingers that haven't moved are kept.
proof fn FingerMap.fingers_are_on_their_keys(self) {
  claim every rank, key in @keys() { @rank_of(key) == rank }
  claim @kept_named(self, none), @kept_automatic(self)
}

// No key has gone, so a finger that's kept has stayed.
spec fn FingerMap.has_keys_of(self, before: FingerMap<K, V>) -> Bool {
  every key in before.keys() { @first_from(key) == key }
}

// Fingers that slide along with their keys, to make room for some new entries, are kept.
proof fn FingerMap.gain_keeps(self, before: FingerMap<K, V>, at: Int, count: Int) {
  require before.slid_to(@tree, @fingers, at, count), 0 <= at <= before.keys().size, count >= 0
  require @keys().size == before.keys().size + count
  require every rank, key in before.keys() { @keys().get(tree.slide(rank, at, count)) == key }
  claim @kept_named(before, none), @kept_automatic(before), @has_keys_of(before)

  @fingers_are_on_their_keys()
}

// So are those that slide back over an entry that has gone.
proof fn FingerMap.removal_keeps(self, before: FingerMap<K, V>, at: Int) {
  require before.slid_to(@tree, @fingers, at + 1, -1), @tree.removed(before.tree, at)
  claim @kept_named(before, none), @kept_automatic(before)

  prove every rank, key in before.keys() { @rank_of(key) == tree.slide(rank, at + 1, -1) } by {
    @rank_tells(key)
  }
}

// What a change did to the fingers still holds after another that keeps them all, so long as the
// first lost no key.
proof fn FingerMap.keeps_again(self, middle: FingerMap<K, V>, before: FingerMap<K, V>) {
  require middle.has_keys_of(before), @kept_named(middle, none), @kept_automatic(middle)
  claim every used: Finger? {
    if middle.kept_named(before, used) { @kept_named(before, used) }
  }

  claim if middle.kept_automatic(before) { @kept_automatic(before) }
  claim every seat in 1..=automatic.finger_count {
    if middle.took_automatic(before, seat) { @took_automatic(before, seat) }
  }

  claim if @has_keys_of(middle) { @has_keys_of(before) }
}

// The same, when it's the second change that takes an automatic finger.
proof fn FingerMap.takes_after_keeping(self, middle: FingerMap<K, V>, before: FingerMap<K, V>) {
  require middle.has_keys_of(before), middle.kept_automatic(before)
  claim every seat in 1..=automatic.finger_count {
    if @took_automatic(middle, seat) { @took_automatic(before, seat) }
  }
}

// Where a rank goes when the entry at `from` is taken out, and put back so that it's at `to`.
inline spec fn rank_after_move(rank: Int, from: Int, to: Int) -> Int {
  if rank == from { to } else { tree.slide(tree.slide(rank, from + 1, -1), to, 1) }
}

// One entry has a new rank and a new key. Every entry has its value, and the others their keys.
spec fn FingerMap.moved_entry(self, after: Tree<K, V>, from: Int, to: Int, key: K) -> Bool {
  after.keys().size == @keys().size and 0 <= to < @keys().size and every rank, own in @keys() {
    now = rank_after_move(rank, from, to)
    after.keys().get(now) == (if rank == from { key } else { own })
      and identical(after.value_of(now), @tree.value_of(rank))
  }
}

// A removal, and then an insertion of the same value, move an entry.
proof fn FingerMap.entry_moves(
  self,
  shortened: Tree<K, V>,
  after: Tree<K, V>,
  from: Int,
  to: Int,
  key: K,
  value: V,
) {
  require shortened.removed(@tree, from), identical(@tree.value_of(from), some(value))
  require shortened.size == @keys().size - 1, after.added(shortened, to, key, value)
  claim @moved_entry(after, from, to, key)

  prove every rank in 0..@keys().size {
    rank == from or identical(shortened.value_of(rank - Int(rank > from)), @tree.value_of(rank))
  }
}

// What moving an entry does to one key's value.
proof fn FingerMap.key_after_move(
  self,
  before: FingerMap<K, V>,
  from: Int,
  to: Int,
  new_key: K,
  key: K,
) {
  require before.moved_entry(@tree, from, to, new_key),
    0 <= from < before.keys().size,
    before.lookup(new_key) is none
  claim identical(
    @lookup(key),
    if key == new_key {
      before.tree.value_of(from)
    } else if key == before.keys()[from] {
      none
    } else {
      before.lookup(key)
    },
  )

  if @keys().find(key) is some(now) {
    was = rank_after_move(now, to, from)
    prove now == to or before.keys().get(was) == key
  }
}

// In terms of keys, moving an entry renames it.
proof fn FingerMap.move_renames(self, before: FingerMap<K, V>, from: Int, to: Int, key: K) {
  require before.moved_entry(@tree, from, to, key),
    0 <= from < before.keys().size,
    before.lookup(key) is none
  claim @renamed_entry(before, before.keys()[from], key)
  claim every rank in 0..=before.keys().size {
    identical(@tree.value_of(rank_after_move(rank, from, to)), before.tree.value_of(rank))
  }

  @key_after_move(before, from, to, key, before.keys()[from])
  prove every other: K {
    other == key or other == before.keys()[from] or identical(@lookup(other), before.lookup(other))
  } by {
    @key_after_move(before, from, to, key, other)
  }
}

// The entry at `from` is back in the tree, with the rank `to`. Apart from the one that was used,
// its fingers are still in the siding, and the others are on their own entries.
spec fn FingerMap.waits_for_move(
  self,
  after: Tree<K, V>,
  fingers: Fingers,
  used: Finger,
  from: Place,
  to: Int,
) -> Bool {
  every id: AnyFinger {
    if @fingers.place_of(id) is some(was) {
      fingers.place_of(id) is some(now)
        and (id == :named(used.id)
          or if was == from {
            now == tree.siding(from.node)
          } else {
            after.has_place(now, rank_after_move(@tree.rank(was), @tree.rank(from), to))
          })
    } else {
      fingers.place_of(id) is none
    }
  }
}

// The map's own claims, in the tree's terms.
proof fn FingerMap.followers_are_on_slots(self) {
  claim every id: AnyFinger {
    if @fingers.place_of(id) is some(place) { @tree.has_slot(place) }
  }

  claim @fingers.place_of(:seat(automatic.finger_count + 1)) is some(end)
    and @tree.rank(end) == @keys().size
}

// What it means for each kind of finger that all the followers have gone with their entries.
proof fn FingerMap.fingers_move(self, after: Tree<K, V>, fingers: Fingers, from: Int, to: Int) {
  require after.has_valid_row()
  require fingers.rest() == @fingers.rest(),
    after.size == @keys().size,
    0 <= from < after.size,
    0 <= to < after.size
  require every id: AnyFinger {
    if @fingers.place_of(id) is some(was) {
      fingers.place_of(id) is some(now)
        and after.has_place(now, rank_after_move(@tree.rank(was), from, to))
    } else {
      fingers.place_of(id) is none
    }
  }

  claim every seat in 1..=automatic.finger_count + 1 {
    after.has_place(fingers.automatic.place_in(seat), rank_after_move(@rank_in(seat), from, to))
  }

  claim every id: named.FingerId {
    if @fingers.named.position(id) is some(was) {
      fingers.named.position(id) is some(now)
        and after.has_place(now, rank_after_move(@tree.rank(was), from, to))
    } else {
      fingers.named.position(id) is none
    }
  }

  claim every rank: Int {
    fingers.automatic.count_at(after, rank_after_move(rank, from, to))
      == @fingers.automatic.count_at(@tree, rank)
  }

  // The other entries keep their order, so the automatic fingers do too, unless one has moved.
  claim if (every seat in 1..=automatic.finger_count { @rank_in(seat) != from }) {
    fingers.automatic.is_valid(after)
  }

  @fingers.are_followers()
  fingers.are_followers()

  prove every rank: Int {
    every seat in 1..=automatic.finger_count {
      (after.rank(fingers.automatic.place_in(seat)) == rank_after_move(rank, from, to))
        == (@rank_in(seat) == rank)
    }
  }
}

// Each finger's rank has gone where its entry's did.
spec fn FingerMap.fingers_moved(self, before: FingerMap<K, V>, from: Int, to: Int) -> Bool {
  (every finger: Finger? {
    @holds(finger) == before.holds(finger)
      and if @holds(finger) {
        @rank_on(finger) == rank_after_move(before.rank_on(finger), from, to)
      }
  })
    and every rank: Int {
      @fingers.automatic.count_at(@tree, rank_after_move(rank, from, to))
        == before.fingers.automatic.count_at(before.tree, rank)
    }
}

// What the tree says of its followers is said of each kind of finger.
proof fn Fingers.are_followers(self) {
  claim every seat in 1..=automatic.finger_count + 1 {
    @place_of(:seat(seat)) == @automatic.place_in(seat)
  }

  claim every id: named.FingerId { @place_of(:named(id)) == @named.position(id) }
}
