// The table of named fingers and the table of automatic ones, as a pair that follows the tree.

part of fingermap

type FingerTables { named: named.Fingers, automatic: automatic.Fingers }

// A named finger, or a seat among the automatic ones.
type AnyFinger = named(named.FingerId) | seat(Int)

fn FingerTables.new() -> FingerTables {
  FingerTables { named: named.Fingers.new(), automatic: automatic.Fingers.new() }
}

// Moves all the fingers that are at one place to another, and says whether any was automatic.
inline fn FingerTables.carry(edit self, from: Place, to: Place) -> Bool {
  proved require @is_valid(), @place_of(:seat(automatic.finger_count + 1)) != from
  claim @is_valid(), @rest() == (old self).rest()
  claim every id: AnyFinger {
    @place_of(id)
      == if (old self).place_of(id) == from { some(to) } else { (old self).place_of(id) }
  }

  claim result
    == any seat in 1..=automatic.finger_count { (old self).place_of(:seat(seat)) == from }

  @named.carry(from, to)
  @automatic.carry(from, to)
}

inline fn FingerTables.move_named(edit self, finger: Finger, to: Place) {
  proved require @is_valid()
  claim @is_valid(), @rest() == (old self).rest()
  claim every id: AnyFinger {
    @place_of(id) == if id == :named(finger.id) { some(to) } else { (old self).place_of(id) }
  }

  @named.move(finger.id, to)
}

// Keeps every finger on its entry while the tree changes.
FingerTables is Followers {
  Id = AnyFinger
  Rest = (automatic.History, Place)

  inline fn follow(edit self, shift: Shift) {
    @named.follow(shift)
    @automatic.follow(shift)
  }

  spec fn place_of(self, id: AnyFinger) -> Place? {
    opaque

    match id {
      :named(finger) => @named.position(finger)
      :seat(seat) => if 1 <= seat <= automatic.finger_count + 1 {
        @automatic.place_in(seat)
      } else {
        none
      }
    }
  }

  spec fn is_valid(self) -> Bool { @named.is_valid() }

  spec fn rest(self) -> (automatic.History, Place) {
    (@automatic.history(), @automatic.place_in(0))
  }
}
