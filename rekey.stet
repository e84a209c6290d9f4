// Giving an entry a new key.

part of fingermap

// Whether an entry now has the key that it was offered.
pub data Rekeyed { has_key: Bool, comparisons: Size }

// Gives the finger's entry a new key. It's still the same entry, so it keeps its value and every
// finger that's on it. If another entry has the key, or the finger is at the end, nothing changes.
pub fn FingerMap.rekey(edit self, finger: Finger, take key: K) -> Rekeyed {
  claim (old self).holds(finger)
  claim result.has_key == (@key_on(finger) == key)
  claim if (old self).key_on(finger) is some(was) and (old self).lookup(key) is none {
    @renamed_entry(old self, was, key) and @fingers_went_along(old self, was, key)
  } else {
    identical(self, old self)
  }

  // No entry is lost, and no finger finds another value under it.
  claim @keys().size == (old self).keys().size
  claim every any_finger: Finger? {
    if (old self).holds(any_finger) {
      identical(@value_on(any_finger), (old self).value_on(any_finger))
    }
  }

  claim (old self).is_cheap(result.comparisons, key, finger)
  claim if (old self).key_on(finger) is none { result.comparisons == 0 }
  tested claim result.comparisons == comparisons_made()

  own = @place_of(finger)
  if @tree.key_at(own) is none { return Rekeyed { has_key: false, comparisons: 0 } }
  Landing { place, is_found, comparisons, .. } = @locate(key, finger)
  if is_found { return Rekeyed { has_key: place == own, comparisons } }
  spec (before, was) = (self, @tree.rank(own))
  proof @rank_tells(key)
  @move_entry(finger, own, place, key)
  proof @move_renames(before, was, tree.slide(before.rank_of(old key), was + 1, -1), old key)
  Rekeyed { has_key: true, comparisons }
}

// Takes the finger's entry out at `from`, and puts it back under a new key, just before `to`.
inline fn FingerMap.move_entry(edit self, finger: Finger, from: Place, to: Place, take key: K) {
  spec before = old self
  spec was = before.tree.rank(from)
  spec now = tree.slide(before.tree.rank(to), was + 1, -1)

  proved require @holds(finger), @tree.has_place(from, @rank_on(finger)), was < @keys().size
  proved require @tree.has_place(to, @rank_of(key)), @keys().get(@rank_of(key)) != key
  claim before.moved_entry(@tree, was, now, key), @fingers_moved(before, was, now)

  // The removal would mix the entry's fingers up with the next one's, so they wait in a siding.
  siding = tree.siding(from.node)
  _ = @fingers.carry(from, siding)

  // It may also move the slot at `to`, so the caller's finger keeps track of that.
  @fingers.move_named(finger, to)
  proof @tree.ranks_differ(from)
  proof before.followers_are_on_slots()
  Removed { value, .. } = take @tree.remove(from, edit @fingers)
  spec (shortened, moved_value) = (@tree, value)
  proof @fingers.are_followers()
  place = @tree.insert(@fingers.named.place_of(finger.id), key, value, edit @fingers)
  prove @tree.has_place(place, now)
  proof before.entry_moves(shortened, @tree, was, now, old key, moved_value)
  prove before.waits_for_move(@tree, @fingers, finger, from, now)
  proof @fingers.are_followers()

  @fingers.move_named(finger, place)
  has_automatic = @fingers.carry(siding, place)
  proof before.fingers_move(@tree, @fingers, was, now)
  prove every seat in 1..=automatic.finger_count { has_automatic or before.rank_in(seat) != was }
  if has_automatic { @fingers.automatic.sort(@tree) }
}
