// Moves a run of entries from one tree to another, as much of a leaf at a time as it can.

part of tree

// Fewer entries than this are faster to move one at a time than to gather into lists.
const min_batch = 4

// Moves `count` entries, starting at `from`, to just before `to` in another tree. Returns the place
// that's just after them, or after where they were, in this tree and then in the other.
internal inline fn Tree.move_entries(
  edit self,
  from: Place,
  count: Int,
  edit followers: any Followers,
  edit other: Tree<K, V>,
  to: Place,
  edit other_followers: any Followers,
) -> (Place, Place) {
  // A merge of short runs is a sixth slower if they go through the loop for batches.
  if count < min_batch {
    @move_singly(from, count, edit followers, edit other, to, edit other_followers)
  } else {
    @move_in_batches(from, count, edit followers, edit other, to, edit other_followers)
  }
}

inline fn Tree.move_singly(
  edit self,
  from: Place,
  count: Int,
  edit followers: any Followers,
  edit other: Tree<K, V>,
  to: Place,
  edit other_followers: any Followers,
) -> (Place, Place) {
  spec low = (old self).rank(from)
  spec at = (old other).rank(to)

  proved require @is_valid(), @has_slot(from), followers.is_valid(), 0 <= count <= @size - low
  proved require other.is_valid(), other.has_slot(to), other_followers.is_valid()
  claim @stayed_valid(old self), @lost_run(old self, low, count), @has_place(result.0, low)
  claim other.stayed_valid(old other), other.gained_run(old other, at, old self, low, count)
  claim other.has_place(result.1, at + count)
  claim @slid(followers, old self, old followers, low + count, -count)
  claim other.slid(other_followers, old other, old other_followers, at, count)

  var source = from, target = to
  for _moved in 0..count {
    invariant @stayed_valid(old self), @lost_run(old self, low, _moved), @has_place(source, low)

    // What this tree has lost, the other has gained.
    invariant other.stayed_valid(old other), other.gained_run(old other, at, old self, low, _moved)
    invariant other.has_place(target, at + _moved)

    // This tree's followers have slid by as many as have moved so far.
    invariant @slid(followers, old self, old followers, low + _moved, -_moved)

    // So have the other's.
    invariant other.slid(other_followers, old other, old other_followers, at, _moved)

    Removed { key, value, next } = take @remove(source, edit followers)
    spec (before, entry) = (other, (key, value))
    source = next
    target = other.step(other.insert(target, key, value, edit other_followers), 1)
    proof other.gained_one(before, at + _moved, entry.0, entry.1, old self, low + _moved)
  }

  (source, target)
}

fn Tree.move_in_batches(
  edit self,
  from: Place,
  count: Int,
  edit followers: any Followers,
  edit other: Tree<K, V>,
  to: Place,
  edit other_followers: any Followers,
) -> (Place, Place) {
  spec low = (old self).rank(from)
  spec at = (old other).rank(to)

  proved require @is_valid(), @has_slot(from), followers.is_valid(), 0 <= count <= @size - low
  proved require other.is_valid(), other.has_slot(to), other_followers.is_valid()
  claim @stayed_valid(old self), @lost_run(old self, low, count), @has_place(result.0, low)
  claim other.stayed_valid(old other), other.gained_run(old other, at, old self, low, count)
  claim other.has_place(result.1, at + count)
  claim @slid(followers, old self, old followers, low + count, -count)
  claim other.slid(other_followers, old other, old other_followers, at, count)

  var source = from, target = to, moved = 0
  while moved < count {
    invariant 0 <= moved <= count
    invariant @stayed_valid(old self), @lost_run(old self, low, moved), @has_place(source, low)
    invariant other.stayed_valid(old other), other.gained_run(old other, at, old self, low, moved)
    invariant other.has_place(target, at + moved)

    // This tree's followers have slid by as many as have moved so far.
    invariant @slid(followers, old self, old followers, low + moved, -moved)

    // So have the other's.
    invariant other.slid(other_followers, old other, old other_followers, at, moved)

    // A batch mustn't empty its leaf, or give the other more than one split can mend.
    leaf = @leaves.at(source.node)
    available = min(leaf.keys.size - source.index, leaf.width() - 1)
    size = min(count - moved, min(available, other.max_width()))
    spec before = other
    if size >= min_batch {
      (batch, next) = take @remove_batch(source, size, edit followers)
      source = next
      target = other.insert_batch(target, batch, edit other_followers)
    } else {
      places = @move_singly(source, size, edit followers, edit other, target, edit other_followers)
      source = places.0
      target = places.1
    }

    prove other.gained_run(before, at + moved, old self, low + moved, size)
    moved += size
  }

  (source, target)
}

// Some of a leaf's entries, on their way to another.
type Batch<K: Owned, V: Owned> { keys: List<K>, values: List<V> }

// Also returns the place of the slot that came after them.
fn Tree.remove_batch(
  edit self,
  place: Place,
  count: Int,
  edit followers: any Followers,
) -> (Batch<K, V>, Place) {
  spec at = (old self).rank(place)

  proved require @is_valid(), @can_spare(place, count), followers.is_valid()
  claim @is_valid(), @min_width == old @min_width
  claim @lost_run(old self, at, count), (old self).has_batch(result.0, at, count)
  claim @has_place(result.1, at), @slid(followers, old self, old followers, at + count, -count)

  batch = @remove_slots(place, count)

  // A shift only brings two slots together if they're neighbors.
  for _done in 0..count {
    invariant were_swept(followers, old followers, place, _done)

    followers.follow(Shift { from: Place { ..place, index: place.index + 1 }, to: place })
  }

  (batch, @close_gap(place, edit followers))
}

fn Tree.remove_slots(edit self, place: Place, count: Int) -> Batch<K, V> {
  spec at = (old self).rank(place)

  proved require @is_valid(), @can_spare(place, count)
  claim @has_gap_at(place), @rank(place) == at, @min_width == old @min_width
  claim @lost_run(old self, at, count), (old self).has_batch(result, at, count)
  claim every was: Place {
    every now: Place {
      if (old self).has_slot(was) and is_swept(was, now, place, count) {
        (@has_slot(now) or now == place)
          and @rank(now) == slide((old self).rank(was), at + count, -count)
      }
    }
  }

  edit leaf = @leaves.at(place.node)
  batch = Batch {
    keys: cut_out(edit leaf.keys, place.index, count),
    values: cut_out(edit leaf.items, place.index, count),
  }

  @size -= count
  @row = proof_only(@row.without_keys((old self).start(place.node), at, count))
  batch
}

fn cut_out<T: Owned>(edit items: List<T>, at: Int, count: Int) -> List<T> {
  after = items.split_off(at + count)
  removed = items.split_off(at)
  items.append(after)
  removed
}

// Adds entries just before the one at `place`, and returns where that one ends up.
fn Tree.insert_batch(
  edit self,
  place: Place,
  take batch: Batch<K, V>,
  edit followers: any Followers,
) -> Place {
  spec at = (old self).rank(place)

  proved require @is_valid(), @has_slot(place), followers.is_valid()
  proved require batch.values.size == batch.keys.size <= 4 * @min_width
  claim @is_valid(), @min_width == old @min_width
  claim @gained_batch(old self, at, batch), @has_place(result, at + batch.keys.size)
  claim @slid(followers, old self, old followers, at, batch.keys.size)

  count = batch.keys.size
  followers.follow(@add_slots(place, batch))
  if @leaves.at(place.node).width() > @max_width() { followers.follow(@split_leaf(place.node)) }
  @step(place, count)
}

fn Tree.add_slots(edit self, place: Place, take batch: Batch<K, V>) -> Shift {
  spec at = (old self).rank(place)

  proved require @is_valid(), @has_slot(place)
  proved require batch.values.size == batch.keys.size <= 4 * @min_width
  claim @has_valid_row(), @is_sound(), @has_fair_branches(), @has_fair_leaves_but(place.node)
  claim @min_width == old @min_width
  claim @has_slot(place), @rank(place) == at, not @is_narrow_leaf(place.node)
  claim @leaves.at(place.node).slots() <= 8 * @min_width
  claim @gained_batch(old self, at, batch)
  claim every was: Place {
    every now: Place {
      if (old self).has_slot(was) and result.sends(was, now) {
        @has_place(now, slide((old self).rank(was), at, batch.keys.size))
      }
    }
  }

  Batch { keys, values } = take batch
  count = keys.size
  edit leaf = @leaves.at(place.node)
  leaf.keys.reserve_exact(count)
  leaf.items.reserve_exact(count)
  leaf.keys.replace_range(place.index, place.index, keys)
  leaf.items.replace_range(place.index, place.index, values)
  @size += count
  @row = proof_only(@row.with_keys((old self).start(place.node), at, (old batch).keys))
  Shift { from: place, to: Place { ..place, index: place.index + count } }
}

// The claims are written in these terms, which are never compiled.

pub inline spec fn Tree.stayed_valid(self, before: Tree<K, V>) -> Bool {
  @is_valid() and @min_width == before.min_width
}

// The entry with this rank is the one that has the rank `was` in another tree.
pub inline spec fn Tree.has_entry_of(self, rank: Int, other: Tree<K, V>, was: Int) -> Bool {
  identical(@keys().get(rank), other.keys().get(was))
    and identical(@value_of(rank), other.value_of(was))
}

// Some entries have gone from this rank, and the others are as they were.
pub spec fn Tree.lost_run(self, before: Tree<K, V>, at: Int, count: Int) -> Bool {
  0 <= at <= at + count <= before.size
    and @size == before.size - count
    and every rank in 0..@size { @has_entry_of(rank, before, slide(rank, at, count)) }
}

// Some entries have come in at this rank, which `source` has at the rank `from`. The others are as
// they were.
pub spec fn Tree.gained_run(
  self,
  before: Tree<K, V>,
  at: Int,
  source: Tree<K, V>,
  from: Int,
  count: Int,
) -> Bool {
  0 <= at <= before.size and @size == before.size + count and every rank in 0..@size {
    if at <= rank < at + count {
      @has_entry_of(rank, source, rank - at + from)
    } else {
      @has_entry_of(rank, before, slide(rank, at + count, -count))
    }
  }
}

spec fn Tree.gained_batch(self, before: Tree<K, V>, at: Int, batch: Batch<K, V>) -> Bool {
  count = batch.keys.size
  0 <= at <= before.size
    and @size == before.size + count
    and @has_batch(batch, at, count)
    and every rank in 0..@size {
      at <= rank < at + count or @has_entry_of(rank, before, slide(rank, at + count, -count))
    }
}

spec fn Tree.has_batch(self, batch: Batch<K, V>, at: Int, count: Int) -> Bool {
  batch.keys.size == count and batch.values.size == count and every rank in at..at + count {
    identical(@keys().get(rank), batch.keys.get(rank - at))
      and identical(@value_of(rank), batch.values.get(rank - at))
  }
}

// The leaf has this many entries from the place on, and would still have a slot without them.
spec fn Tree.can_spare(self, place: Place, count: Int) -> Bool {
  @has_slot(place)
    and 0 < count < @leaves.at(place.node).slots()
    and place.index + count <= @leaves.at(place.node).keys.size
}

// Where a place goes when this many slots are removed at the gap.
inline spec fn is_swept(was: Place, now: Place, gap: Place, count: Int) -> Bool {
  now.node == was.node
    and now.index
      == if was.node == gap.node { slide(was.index, gap.index + count, -count) } else { was.index }
}

spec fn were_swept<F: Followers>(followers: F, before: F, gap: Place, count: Int) -> Bool {
  every id: F.Id {
    if before.place_of(id) is some(was) {
      followers.place_of(id) is some(now) and is_swept(was, now, gap, count)
    } else {
      followers.place_of(id) is none
    }
  }
}

proof fn Tree.gained_one(
  self,
  before: Tree<K, V>,
  at: Int,
  key: K,
  value: V,
  source: Tree<K, V>,
  from: Int,
) {
  require @has_valid_row(), before.has_valid_row(), @added(before, at, key, value)
  require identical(source.keys().get(from), some(key)),
    identical(source.value_of(from), some(value))
  claim @gained_run(before, at, source, from, 1)
}
