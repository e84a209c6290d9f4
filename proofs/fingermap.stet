// What the map's helpers tell each other, and why that gives the map's claims.

part of fingermap

spec fn Follower.is_for(self, finger: Finger?) -> Bool {
  match self {
    :named(id) => finger == Finger { id }
    :automatic(_) => finger is none
  }
}

spec fn FingerMap.can_move(self, follower: Follower, rank: Int) -> Bool {
  if follower is :automatic(choice) { @fingers.automatic.has_room_for(choice, @tree, rank) }
}

inline spec fn Follower.leaves_alone(self, seat: Int) -> Bool {
  if self is :automatic(choice) { choice.leaves_alone(seat) }
}

spec fn FingerMap.spares_far_seats(self, follower: Follower, key: K) -> Bool {
  if (any seat in 1..=automatic.finger_count { @is_near(seat, key) }) {
    every seat in 1..=automatic.finger_count { @is_near(seat, key) or follower.leaves_alone(seat) }
  }
}

// A named finger, or a seat among the automatic ones.
type AnyFinger = named(named.FingerId) | seat(Int)

// The fingers from a rank on have slid by `change`, and swept up any that were in the way.
spec fn FingerMap.slid_to(
  self,
  after: Tree<K, V>,
  fingers: Fingers,
  from: Int,
  change: Int,
) -> Bool {
  fingers.rest() == @fingers.rest()
    and (every seat in 1..=automatic.finger_count + 1 {
      after.has_place(fingers.automatic.place_in(seat), tree.slide(@rank_in(seat), from, change))
    })
    and every id: named.FingerId {
      if @fingers.named.position(id) is some(was) {
        fingers.named.position(id) is some(now)
          and after.has_place(now, tree.slide(@tree.rank(was), from, change))
      } else {
        fingers.named.position(id) is none
      }
    }
}

proof fn fingers_slide<K: Key + Ordered + Copy + Owned, V: Owned>(
  after: Tree<K, V>,
  fingers: Fingers,
  before: FingerMap<K, V>,
  from: Int,
  change: Int,
) {
  require after.slid(fingers, before.tree, before.fingers, from, change)
  claim before.slid_to(after, fingers, from, change)

  prove every seat in 1..=automatic.finger_count + 1 {
    before.fingers.place_of(:seat(seat)) == before.fingers.automatic.place_in(seat)
      and fingers.place_of(:seat(seat)) == fingers.automatic.place_in(seat)
  }

  prove every id: named.FingerId {
    before.fingers.place_of(:named(id)) == before.fingers.named.position(id)
      and fingers.place_of(:named(id)) == fingers.named.position(id)
  }
}
