// What the map's helpers tell each other, and why that gives the map's claims.

part of fingermap

spec fn Follower.is_for(self, finger: Finger?) -> Bool {
  match self {
    :named(id) => finger == Finger { id }
    :automatic(_) => finger is none
  }
}

spec fn FingerMap.can_move(self, follower: Follower, rank: Int) -> Bool {
  if follower is :automatic(choice) { @fingers.automatic.has_room_for(choice, @tree, rank) }
}

inline spec fn Follower.leaves_alone(self, seat: Int) -> Bool {
  if self is :automatic(choice) { choice.leaves_alone(seat) }
}

spec fn FingerMap.spares_far_seats(self, follower: Follower, key: K) -> Bool {
  if (any seat in 1..=automatic.finger_count { @is_near(seat, key) }) {
    every seat in 1..=automatic.finger_count { @is_near(seat, key) or follower.leaves_alone(seat) }
  }
}

inline spec fn Follower.near_seat(self) -> Int? {
  if self is :automatic(choice) and choice.near is some(seat) { seat } else { none }
}

spec fn FingerMap.spares_resting_seats(self, follower: Follower, key: K) -> Bool {
  if follower is :automatic(_)
      and (any seat in 1..=automatic.finger_count { @is_awake_and_near(seat, key) }) {
    follower.near_seat() is some(near) and @is_awake_and_near(near, key)
  }
}

// The fingers from a rank on have slid by `change`, and swept up any that were in the way.
spec fn FingerMap.slid_to(
  self,
  after: Tree<K, V>,
  fingers: FingerTables,
  from: Int,
  change: Int,
) -> Bool {
  fingers.rest() == @fingers.rest()
    and (every seat in 1..=automatic.finger_count + 1 {
      after.has_place(fingers.automatic.place_in(seat), tree.slide(@rank_in(seat), from, change))
    })
    and every id: named.FingerId {
      if @fingers.named.position(id) is some(was) {
        fingers.named.position(id) is some(now)
          and after.has_place(now, tree.slide(@tree.rank(was), from, change))
      } else {
        fingers.named.position(id) is none
      }
    }
}

// What the tree says of its followers is said of each kind of finger.
proof fn FingerTables.are_followers(self) {
  claim every seat in 1..=automatic.finger_count + 1 {
    @place_of(:seat(seat)) == @automatic.place_in(seat)
  }

  claim every id: named.FingerId { @place_of(:named(id)) == @named.position(id) }
}

proof fn fingers_slide<K: Key + Ordered + Copy + Owned, V: Owned>(
  after: Tree<K, V>,
  fingers: FingerTables,
  before: FingerMap<K, V>,
  from: Int,
  change: Int,
) {
  require after.slid(fingers, before.tree, before.fingers, from, change)
  claim before.slid_to(after, fingers, from, change)

  // The tree speaks of followers, both before and after.
  before.fingers.are_followers()
  fingers.are_followers()
}

// A key's rank divides the keys, and says where its value is.
proof fn FingerMap.rank_tells(self, key: K) {
  rank = @rank_of(key)

  claim 0 <= rank <= @keys().size, @keys().size == @tree.size
  claim every at, other in @keys() { (other < key) == (at < rank) }
  claim identical(@lookup(key), if @keys().get(rank) == key { @tree.value_of(rank) } else { none })
  claim (@lookup(key) is not none) == (@keys().get(rank) == key)
}

// Fingers that haven't moved are kept.
proof fn FingerMap.fingers_are_on_their_keys(self) {
  claim every rank, key in @keys() { @rank_of(key) == rank }
  claim @kept_named(self, none), @kept_automatic(self)
}

// No key has gone, so a finger that's kept has stayed.
spec fn FingerMap.has_keys_of(self, before: FingerMap<K, V>) -> Bool {
  every key in before.keys() { @first_from(key) == key }
}

// Fingers that slide along with their keys, to make room for some new entries, are kept.
proof fn FingerMap.gain_keeps(self, before: FingerMap<K, V>, at: Int, count: Int) {
  require before.slid_to(@tree, @fingers, at, count), 0 <= at <= before.keys().size, count >= 0
  require @keys().size == before.keys().size + count
  require every rank, key in before.keys() { @keys().get(tree.slide(rank, at, count)) == key }
  claim @kept_named(before, none), @kept_automatic(before), @has_keys_of(before)
}

// So are those that slide back over an entry that has gone.
proof fn FingerMap.removal_keeps(self, before: FingerMap<K, V>, at: Int) {
  require before.slid_to(@tree, @fingers, at + 1, -1), @tree.removed(before.tree, at)
  claim @kept_named(before, none), @kept_automatic(before)

  prove every rank, key in before.keys() { @rank_of(key) == tree.slide(rank, at + 1, -1) }
}

// What a change did to the fingers still holds after another that keeps them all, so long as the
// first lost no key.
proof fn FingerMap.keeps_again(self, middle: FingerMap<K, V>, before: FingerMap<K, V>) {
  require middle.has_keys_of(before), @kept_named(middle, none), @kept_automatic(middle)
  claim every used: Finger? {
    if middle.kept_named(before, used) { @kept_named(before, used) }
  }

  claim if middle.kept_automatic(before) { @kept_automatic(before) }
  claim every seat in 1..=automatic.finger_count {
    if middle.took_automatic(before, seat) { @took_automatic(before, seat) }
  }

  claim if @has_keys_of(middle) { @has_keys_of(before) }
}

// The same, when it's the second change that takes an automatic finger.
proof fn FingerMap.takes_after_keeping(self, middle: FingerMap<K, V>, before: FingerMap<K, V>) {
  require middle.has_keys_of(before), middle.kept_automatic(before)
  claim every seat in 1..=automatic.finger_count {
    if @took_automatic(middle, seat) { @took_automatic(before, seat) }
  }
}
