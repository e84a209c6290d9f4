// Why taking an entry out and putting it back gives the claims of `rekey`.

part of fingermap

// Where a rank goes when the entry at `from` is taken out, and put back so that it's at `to`.
inline spec fn rank_after_move(rank: Int, from: Int, to: Int) -> Int {
  if rank == from { to } else { tree.slide(tree.slide(rank, from + 1, -1), to, 1) }
}

// One entry has a new rank and a new key. Every entry has its value, and the others their keys.
spec fn FingerMap.moved_entry(self, after: Tree<K, V>, from: Int, to: Int, key: K) -> Bool {
  after.keys().size == @keys().size and 0 <= to < @keys().size and every rank, own in @keys() {
    now = rank_after_move(rank, from, to)
    after.keys().get(now) == (if rank == from { key } else { own })
      and identical(after.value_of(now), @tree.value_of(rank))
  }
}

// A removal, and then an insertion of the same value, move an entry.
proof fn FingerMap.entry_moves(
  self,
  shortened: Tree<K, V>,
  after: Tree<K, V>,
  from: Int,
  to: Int,
  key: K,
  value: V,
) {
  require shortened.removed(@tree, from), identical(@tree.value_of(from), some(value))
  require shortened.size == @keys().size - 1, after.added(shortened, to, key, value)
  claim @moved_entry(after, from, to, key)

  prove every rank in 0..@keys().size {
    rank == from or identical(shortened.value_of(rank - Int(rank > from)), @tree.value_of(rank))
  }
}

// What moving an entry does to one key's value.
proof fn FingerMap.key_after_move(
  self,
  before: FingerMap<K, V>,
  from: Int,
  to: Int,
  new_key: K,
  key: K,
) {
  require before.moved_entry(@tree, from, to, new_key),
    0 <= from < before.keys().size,
    before.lookup(new_key) is none
  claim identical(
    @lookup(key),
    if key == new_key {
      before.tree.value_of(from)
    } else if key == before.keys()[from] {
      none
    } else {
      before.lookup(key)
    },
  )

  if @keys().find(key) is some(now) {
    was = rank_after_move(now, to, from)
    prove now == to or before.keys().get(was) == key
  }
}

// In terms of keys, moving an entry renames it.
proof fn FingerMap.move_renames(self, before: FingerMap<K, V>, from: Int, to: Int, key: K) {
  require before.moved_entry(@tree, from, to, key),
    0 <= from < before.keys().size,
    before.lookup(key) is none
  claim @renamed_entry(before, before.keys()[from], key)
  claim every rank in 0..=before.keys().size {
    identical(@tree.value_of(rank_after_move(rank, from, to)), before.tree.value_of(rank))
  }

  @key_after_move(before, from, to, key, before.keys()[from])
  prove every other: K {
    other == key or other == before.keys()[from] or identical(@lookup(other), before.lookup(other))
  } by {
    @key_after_move(before, from, to, key, other)
  }
}

// The entry at `from` is back in the tree, with the rank `to`. Apart from the one that was used,
// its fingers are still in the siding, and the others are on their own entries.
spec fn FingerMap.waits_for_move(
  self,
  after: Tree<K, V>,
  fingers: FingerTables,
  used: Finger,
  from: Place,
  to: Int,
) -> Bool {
  every id: AnyFinger {
    if @fingers.place_of(id) is some(was) {
      fingers.place_of(id) is some(now)
        and (id == :named(used.id)
          or if was == from {
            now == tree.siding(from.node)
          } else {
            after.has_place(now, rank_after_move(@tree.rank(was), @tree.rank(from), to))
          })
    } else {
      fingers.place_of(id) is none
    }
  }
}

// The map's own claims, in the tree's terms.
proof fn FingerMap.followers_are_on_slots(self) {
  claim every id: AnyFinger {
    if @fingers.place_of(id) is some(place) { @tree.has_slot(place) }
  }

  claim @fingers.place_of(:seat(automatic.finger_count + 1)) is some(end)
    and @tree.rank(end) == @keys().size
}

// What it means for each kind of finger that all the followers have gone with their entries.
proof fn FingerMap.fingers_move(
  self,
  after: Tree<K, V>,
  fingers: FingerTables,
  from: Int,
  to: Int,
) {
  require after.has_valid_row()
  require fingers.rest() == @fingers.rest(),
    after.size == @keys().size,
    0 <= from < after.size,
    0 <= to < after.size
  require every id: AnyFinger {
    if @fingers.place_of(id) is some(was) {
      fingers.place_of(id) is some(now)
        and after.has_place(now, rank_after_move(@tree.rank(was), from, to))
    } else {
      fingers.place_of(id) is none
    }
  }

  claim every seat in 1..=automatic.finger_count + 1 {
    after.has_place(fingers.automatic.place_in(seat), rank_after_move(@rank_in(seat), from, to))
  }

  claim every id: named.FingerId {
    if @fingers.named.position(id) is some(was) {
      fingers.named.position(id) is some(now)
        and after.has_place(now, rank_after_move(@tree.rank(was), from, to))
    } else {
      fingers.named.position(id) is none
    }
  }

  claim every rank: Int {
    fingers.automatic.count_at(after, rank_after_move(rank, from, to))
      == @fingers.automatic.count_at(@tree, rank)
  }

  // The other entries keep their order, so the automatic fingers do too, unless one has moved.
  claim if (every seat in 1..=automatic.finger_count { @rank_in(seat) != from }) {
    fingers.automatic.is_valid(after)
  }

  @fingers.are_followers()
  fingers.are_followers()

  prove every rank: Int {
    every seat in 1..=automatic.finger_count {
      (after.rank(fingers.automatic.place_in(seat)) == rank_after_move(rank, from, to))
        == (@rank_in(seat) == rank)
    }
  }
}

// Each finger's rank has gone where its entry's did.
spec fn FingerMap.fingers_moved(self, before: FingerMap<K, V>, from: Int, to: Int) -> Bool {
  (every finger: Finger? {
    @holds(finger) == before.holds(finger)
      and if @holds(finger) {
        @rank_on(finger) == rank_after_move(before.rank_on(finger), from, to)
      }
  })
    and every rank: Int {
      @fingers.automatic.count_at(@tree, rank_after_move(rank, from, to))
        == before.fingers.automatic.count_at(before.tree, rank)
    }
}
