// A level-linked B+ tree. It keeps entries in the places where it's told to put them, and can't
// compare keys, since its K isn't Ordered.
//
// A branch's slot holds a child and a copy of that child's last key. An insertion always goes
// before some slot, so it never changes the key above it. A node's height is 0 for a leaf, 1 for a
// leaf's parent, and so on.

part runs, proofs/ranks, proofs/spans, proofs/tree

import ./level { Node, NodeId, Nodes, Place, Spot }

// A slot's index has to fit in a byte, even in two nodes that were just joined.
const max_min_width = 32

// Three leaves hold about 200 entries. Two, or four, were slower for a playhead that skips.
const leaves_ahead = 3

// A split or a merge keeps its left node, so the first leaf never changes.
const first_leaf = NodeId(0)

// Says that the slots from `from` to the end of its leaf have moved, and now start at `to`. A
// change reports each of these as it goes, which is how a finger survives splits and merges.
pub data Shift { from: Place, to: Place }

// Returns where the slot at `place` is after the shift.
pub fn Shift.apply(self, place: Place) -> Place {
  if place.node != @from.node or place.index < @from.index { return place }
  Place { node: @to.node, index: @to.index + place.index - @from.index }
}

// Says the same for claims, where a number can't overflow.
pub spec fn Shift.sends(self, before: Place, after: Place) -> Bool {
  if before.node == @from.node and before.index >= @from.index {
    after.node == @to.node and after.index == @to.index + before.index - @from.index
  } else {
    after == before
  }
}

// A siding is the place just before a leaf's first slot. Every shift starts at a slot, so none
// reaches a siding, even if its leaf is merged away. A follower can wait out a change there.
pub const siding_index = -1

pub fn siding(leaf: NodeId) -> Place { Place { node: leaf, index: siding_index } }

// The places that have to keep up with a change. The tree tells them of each shift.
internal trait Followers {
  type Id
  type Rest

  follow(edit self, shift: Shift)
    proved require @is_valid()
    claim @is_valid(), identical(@rest(), (old self).rest())
    claim every id: Self.Id {
      if (old self).place_of(id) is some(was) {
        @place_of(id) is some(now) and shift.sends(was, now)
      } else {
        @place_of(id) is none
      }
    }

  spec place_of(self, id: Self.Id) -> Place?

  // What `follow` needs and keeps, whatever the places are.
  spec is_valid(self) -> Bool

  // Whatever else they hold, which `follow` leaves alone.
  spec rest(self) -> Self.Rest
}

pub type Tree<K: Copy + Owned, V: Owned> {
  // The fewest slots that a node may have, unless it's the root.
  pub readonly min_width: Int,
  pub readonly size: Size = 0,
  pub readonly leaves: Nodes<K, V>,
  pub readonly branches: Nodes<K, NodeId>,
  last_leaf: NodeId = first_leaf,
  // Only proofs have these.
  row: ProofOnly<Row<K>> = proof_only(Row { keys: [], starts: [0] }),
  heights: ProofOnly<SpecMap<NodeId, Int>> = proof_only(SpecMap<NodeId, Int>()),
}

pub fn Tree.new(min_width: Int) -> Tree<K, V> {
  require 2 <= min_width <= max_min_width
  claim result.is_valid(), result.size == 0, result.min_width == min_width

  // Nothing here may drop a node, as `Nodes.add` can. In a generic function that isn't given any
  // values, the compiler doesn't find the provider of a port that their cleanup calls.
  Tree { min_width, leaves: Nodes.new([Node {}]), branches: Nodes.new([]) }
}

// The halves of a split are well above the minimum, so they aren't soon merged again.
fn Tree.max_width(self) -> Int { 4 * @min_width }

// The place of the first entry, which is the end if the tree is empty.
pub const first = Place { node: first_leaf, index: 0 }

// Returns the place of the end.
pub fn Tree.last(self) -> Place {
  claim if @has_valid_row() { @has_place(result, @size) }

  Place { node: @last_leaf, index: @leaves.at(@last_leaf).keys.size }
}

// Returns the place that's a few entries from another, either way.
internal inline fn Tree.step(self, place: Place, steps: Int) -> Place {
  proved require @has_valid_row(), @leaves.is_in_use(place.node), 0 <= @rank(place) + steps <= @size
  claim @has_place(result, @rank(place) + steps)

  proof @leaf_settles(place.node, place.index + steps)
  @leaves.step(place, steps)
}

// Counts the steps from one place to a later one, but only up to a limit that no leaf is narrower
// than.
internal inline fn Tree.steps_between(self, low: Place, high: Place, limit: Int) -> Int {
  proved require @is_valid(), @has_slot(low), @has_slot(high), @rank(low) <= @rank(high)
  proved require limit <= @min_width
  claim result == min(@rank(high) - @rank(low), limit)

  if low.node == high.node { return min(high.index - low.index, limit) }
  leaf = @leaves.at(low.node)
  if leaf.next != high.node { return limit }
  min(leaf.keys.size - low.index + high.index, limit)
}

// Counts all the steps from one place to a later one, a leaf at a time.
internal inline fn Tree.count_between(self, low: Place, high: Place) -> Int {
  proved require @has_valid_row(), @has_slot(low), @has_slot(high)
  claim result == @rank(high) - @rank(low)

  var id = low.node, count = high.index - low.index
  while id != high.node {
    invariant @leaves.is_in_use(id), count == @start(id) + high.index - @rank(low)

    count += @leaves.at(id).keys.size
    id = @leaves.at(id).next else panic("the later place is in a later leaf")
  }

  count
}

// Says whether one place is before another, by climbing from both until they meet in a node.
internal inline fn Tree.is_before(self, a: Place, b: Place) -> Bool {
  proved require @is_valid(), @has_slot(a), @has_slot(b)
  claim result == (@rank(a) < @rank(b))

  var over_a = a, over_b = b, height = 0
  while over_a.node != over_b.node {
    // Each slot is the one on this level that its own place is under.
    invariant height >= 0, @is_over(over_a, height, @rank(a)), @is_over(over_b, height, @rank(b))
    invariant height == 0 or over_a != over_b

    proof @climbs(over_a, height, @rank(a))
    proof @climbs(over_b, height, @rank(b))  // Both sides climb for the same reason.
    over_a = @place_above(over_a.node, height) else panic("a root has no neighbors")
    over_b = @place_above(over_b.node, height) else panic("a root has no neighbors")
    height += 1
  }

  proof @slots_ascend(over_a, over_b, height)
  proof @slots_ascend(over_b, over_a, height)
  over_a.index < over_b.index
}

// Returns none for the end.
pub fn Tree.key_at(self, place: Place) -> read K? { @leaves.key_at(place) }

// Returns none for the end.
pub fn Tree.value_at(self, place: Place) -> edit V? {
  @leaves.at(place.node).items.get(place.index)
}

// The same, for a place that's known not to be the end.
pub fn Tree.entry_value(self, place: Place) -> edit V {
  @value_at(place) else panic("an entry that has a key has a value")
}

// Returns the slot that holds a node, or none for the root.
pub fn Tree.place_above(self, id: NodeId, height: Int) -> Place? {
  if height == 0 { @leaves.at(id).place_above() } else { @branches.at(id).place_above() }
}

// A finger that has moved from one leaf to another will probably go on the same way, so this starts
// loading the next few leaves. Those that were already near the old leaf have been loaded before.
pub fn Tree.prefetch_beyond(self, from: NodeId, to: NodeId) {
  was = @leaves.at(from).place_above() else return
  now = @leaves.at(to).place_above() else return

  // A finger that has gone on to another branch is near the start of that one.
  sign = if (was.index < now.index) == (was.node == now.node) { 1 } else { -1 }
  passed = if was.node == now.node {
    min((now.index - was.index).abs(), leaves_ahead)
  } else {
    leaves_ahead
  }

  for n in leaves_ahead - passed..leaves_ahead {
    // A leaf's own fields are needed to find its keys, so they're loaded further ahead.
    if @child_near(now, sign * (n + 1 + leaves_ahead)) is some(id) { @leaves.all.prefetch(u32(id)) }
    if @child_near(now, sign * (n + 1)) is some(id) { @leaves.at(id).prefetch_keys() }
  }

  if @child_near(now, sign) is some(id) { @leaves.at(id).prefetch_items() }
  @branches.at(now.node).keys.prefetch(now.index + 8 * sign)
  @branches.at(now.node).items.prefetch(now.index + 16 * sign)
}

inline fn Tree.child_near(self, place: Place, steps: Int) -> NodeId? {
  near = @branches.step(place, steps)
  @branches.at(near.node).items.get(near.index)
}

// Adds an entry just before the one at `place`, and returns where it ends up. The caller sees to it
// that the key belongs there.
internal inline fn Tree.insert(
  edit self,
  place: Place,
  take key: K,
  take value: V,
  edit followers: any Followers,
) -> Place {
  spec at = (old self).rank(place)

  proved require @is_valid(), @has_slot(place), followers.is_valid()
  claim @is_valid(), @min_width == old @min_width
  claim @added(old self, at, key, value), @has_place(result, at)
  claim @slid(followers, old self, old followers, at, 1), kept_sidings(followers, old followers)

  followers.follow(@add_slot(place, key, value))
  if @leaves.at(place.node).width() <= @max_width() { return place }

  followers.follow(@split_leaf(place.node))
  @step(place, 0)
}

inline fn Tree.add_slot(edit self, place: Place, take key: K, take value: V) -> Shift {
  spec at = (old self).rank(place)

  proved require @is_valid(), @has_slot(place)
  claim @has_valid_row(), @is_sound(), @has_fair_branches(), @has_fair_leaves_but(place.node)
  claim @min_width == old @min_width, @size == old @size + 1
  claim @has_slot(place), @rank(place) == at, not @is_narrow_leaf(place.node)
  claim @leaves.at(place.node).slots() <= 4 * @min_width + 1
  claim @added(old self, at, key, value), result.spares_sidings()
  claim every was: Place {
    every now: Place {
      if (old self).has_slot(was) and result.sends(was, now) {
        @has_slot(now) and @rank(now) == (old self).rank(was) + Int((old self).rank(was) >= at)
      }
    }
  }

  edit leaf = @leaves.at(place.node)
  leaf.make_room()
  leaf.keys.insert(place.index, key)
  leaf.items.insert(place.index, value)
  @size += 1
  @row = proof_only(
    @row.with_keys((old self).start(place.node), at, [@leaves.at(place.node).keys[place.index]])
  )
  Shift { from: place, to: Place { ..place, index: place.index + 1 } }
}

// Moves the second half of a leaf to a new neighbor.
fn Tree.split_leaf(edit self, left: NodeId) -> Shift {
  proved require @has_valid_row(),
    @is_sound(),
    @has_fair_leaves_but(left),
    @has_no_wide_branch_but(none)
  proved require @leaves.is_in_use(left),
    4 * @min_width < @leaves.at(left).slots() <= 8 * @min_width
  claim @has_valid_row(), @is_sound(), @has_fair_leaves_but(none), @has_no_wide_branch_but(none)
  claim @kept_branches(old self), @min_width == old @min_width
  claim @kept_entries(old self), @kept_ranks(old self, result)
  claim @leaves.is_in_use(left), @start(left) == (old self).start(left)

  above = @leaves.at(left).place_above() else { @add_root(left, 1) }
  cut = Place { node: left, index: @leaves.at(left).width() / 2 }
  right = @leaves.split(cut)
  @row = proof_only(@row.with_start(right, @start(left) + cut.index))
  if left == @last_leaf { @last_leaf = right }
  prove @has_valid_row()
  prove @has_fair_leaves_but(none)
  prove @kept_entries(old self)
  spec halved = self
  @add_child_after(above, 1, copy @leaves.at(left).keys[cut.index - 1], right)
  proof @row_is_kept(halved)
  Shift { from: cut, to: Place { node: right, index: 0 } }
}

fn Tree.split_branch_if_too_wide(edit self, left: NodeId, height: Int) {
  proved require @is_sound(), height >= 1, @has_node(left, height), @has_no_wide_branch_but(left)
  claim @is_sound(), @has_no_wide_branch_but(none)
  claim @kept_row(old self), @kept_branches(old self)

  if @branches.at(left).width() <= @max_width() { return }
  above = @branches.at(left).place_above() else { @add_root(left, height + 1) }
  right = @halve_branch(left, height)
  key = copy @branches.at(left).keys[@branches.at(left).keys.size - 1]
  @add_child_after(above, height + 1, key, right)
}

// Moves the second half of a branch to a new neighbor, which the slot above doesn't yet know of.
fn Tree.halve_branch(edit self, left: NodeId, height: Int) -> NodeId {
  spec above = (old self).above(left, height) else first

  proved require @is_sound(), height >= 1, @has_node(left, height), @above(left, height) is not none
  proved require @has_no_wide_branch_but(left), @branches.at(left).slots() > 4 * @min_width
  claim @holds_two(above, height + 1, result), @child(above) == left, @has_no_wide_branch_but(none)
  claim @kept_row(old self), @kept_branches(old self)

  cut = Place { node: left, index: @branches.at(left).width() / 2 }
  right = @branches.split(cut)
  @heights = proof_only(@heights.with_entry(right, height))

  // Each slot but the one above still agrees with its child, wherever it is now.
  prove every id: NodeId {
    every index in 0..@slot_count(id) {
      (id == above.node and index == above.index)
        or @ends_with(id, index, @branches.at(id).items[index])
    }
  } by {
    if id == right {
      prove (old self).child_after(left, cut.index + index) == @child_after(id, index)
    } else {
      prove (old self).child_after(id, index) == @child_after(id, index)
    }
  }

  @adopt_children(Place { node: right, index: 0 }, height)
  right
}

// The child at `place` was split. Its old key is now the right half's last, and `key` is its own.
fn Tree.add_child_after(edit self, place: Place, height: Int, take key: K, right: NodeId) {
  proved require @holds_two(place, height, right), @has_no_wide_branch_but(none)
  proved require identical(@last_key_of(@child(place), height - 1), some(key))
  claim @is_sound(), @has_no_wide_branch_but(none)
  claim @kept_row(old self), @kept_branches(old self)

  edit branch = @branches.at(place.node)
  branch.keys.insert(place.index, key)
  branch.items.insert(place.index + 1, right)
  @adopt_children(place, height)

  // allow(may-not-terminate): each call is one level nearer the root.
  @split_branch_if_too_wide(place.node, height)
}

// Puts a new root above the old one, and returns its only slot.
fn Tree.add_root(edit self, old_root: NodeId, height: Int) -> Place {
  proved require @is_sound(),
    height >= 1,
    @has_node(old_root, height - 1),
    @above(old_root, height - 1) is none
  claim @is_sound(), @has_node(result.node, height), @above(old_root, height - 1) == result
  claim @kept_row(old self), @kept_branches(old self)
  claim every id: NodeId {
    if @branches.is_in_use(id) {
      @branches.at(id).slots()
        == if (old @branches).is_in_use(id) { (old @branches).at(id).slots() } else { 1 }
    }
  }

  place = Place { node: @branches.add(Node { items: [old_root] }), index: 0 }
  @heights = proof_only(@heights.with_entry(place.node, height))
  @adopt_children(place, height)
  place
}

// What was in a slot, and the place of the slot that came after it.
pub data Removed<K, V> { key: K, value: V, next: Place }

// Removes the entry at `place`. The shifts leave that place on the next entry.
internal inline fn Tree.remove(
  edit self,
  place: Place,
  edit followers: any Followers,
) -> Removed<K, V> {
  spec at = (old self).rank(place)

  proved require @is_valid(), @has_slot(place), followers.is_valid()
  claim @is_valid(), @min_width == old @min_width
  claim @removed(old self, at), identical((old self).value_of(at), some(result.value))
  claim identical((old self).keys()[at], result.key), @has_place(result.next, at)
  claim @slid(followers, old self, old followers, at + 1, -1)
  claim kept_sidings(followers, old followers)

  (key, value) = take @remove_slot(place)
  followers.follow(Shift { from: Place { ..place, index: place.index + 1 }, to: place })
  Removed { key, value, next: @close_gap(place, edit followers) }
}

// Mends the tree after a removal at `place`. Returns the place of the slot that came next.
inline fn Tree.close_gap(edit self, place: Place, edit followers: any Followers) -> Place {
  proved require @has_gap_at(place), followers.is_valid()
  claim @is_valid(), @min_width == old @min_width
  claim @kept_entries(old self), @has_place(result, (old self).rank(place))
  claim followers.is_valid(), identical(followers.rest(), (old followers).rest())
  claim @kept_followers(followers, old self, old followers, place)
  claim kept_sidings(followers, old followers)

  var next = place
  leaf = @leaves.at(place.node)
  if place.index == leaf.keys.size and leaf.next is some(node) {
    next = Place { node, index: 0 }
    followers.follow(Shift { from: place, to: next })
    @copy_last_key_up(place.node)
  }

  prove @kept_followers(followers, old self, old followers, place)
  if @leaves.at(place.node).width() < @min_width {
    next = @merge_leaf(place.node, next, edit followers)
  }

  next
}

inline fn Tree.remove_slot(edit self, place: Place) -> (K, V) {
  spec at = (old self).rank(place)

  proved require @is_valid(), @has_slot(place)
  claim @has_gap_at(place), @rank(place) == at
  claim @min_width == old @min_width, @size == old @size - 1
  claim @removed(old self, at), identical((old self).value_of(at), some(result.1))
  claim identical((old self).keys()[at], result.0)
  claim every was: Place {
    every now: Place {
      if (old self).has_slot(was)
          and Shift { from: Place { ..place, index: place.index + 1 }, to: place }.sends(was, now) {
        (@has_slot(now) or now == place)
          and @rank(now) == (old self).rank(was) - Int((old self).rank(was) > at)
      }
    }
  }

  edit leaf = @leaves.at(place.node)
  entry = (leaf.keys.remove(place.index), leaf.items.remove(place.index))
  @size -= 1
  @row = proof_only(@row.without_keys((old self).start(place.node), at, 1))
  entry
}

// Gives a leaf's new last key to each slot above it that had the old one.
fn Tree.copy_last_key_up(edit self, id: NodeId) {
  proved require @has_valid_row(), @has_stale_key_above(id, 0)
  claim @is_sound()
  claim @kept_slots(old self), identical(@leaves, old @leaves)
  claim if (old self).has_fair_branches() { @has_fair_branches() }

  leaf = @leaves.at(id)
  var above = leaf.place_above()
  spec var below = id
  spec var height = 0
  loop {
    invariant height >= 0, @has_stale_key_above(below, height), above == @above(below, height)
    invariant identical(@last_key_of(below, height), @last_key_of(id, 0))

    place = above else panic("only the last node of a level can be the root")
    edit branch = @branches.at(place.node)
    branch.keys[place.index] = leaf.keys[leaf.keys.size - 1]
    if place.index < branch.width() - 1 { break }
    above = branch.place_above()
    spec below = place.node
    spec height += 1
  }

  proof @row_is_kept(old self)
}

// Joins a leaf to a sibling. If that makes one that's too wide, it's split evenly again. Returns
// where the slot at `place` ends up.
fn Tree.merge_leaf(edit self, id: NodeId, place: Place, edit followers: any Followers) -> Place {
  proved require @has_valid_row(), @is_sound(), @has_fair_branches(), @has_fair_leaves_but(id)
  proved require @leaves.is_in_use(id), @leaves.at(id).slots() < @min_width, followers.is_valid()
  claim @is_valid(), @min_width == old @min_width
  claim @kept_entries(old self), @slid(followers, old self, old followers, 0, 0)
  claim kept_sidings(followers, old followers)
  claim if (old self).has_slot(place) { @has_place(result, (old self).rank(place)) }

  above = @leaves.at(id).place_above() else return place
  joined = @join_to_sibling(above)
  followers.follow(joined)
  var moved = joined.apply(place)
  if @leaves.at(joined.to.node).width() > @max_width() {
    halved = @split_leaf(joined.to.node)
    followers.follow(halved)
    moved = halved.apply(moved)
  }

  spec merged = self
  @merge_branch_if_too_narrow(above.node, 1)
  proof @row_is_kept(merged)
  moved
}

fn Tree.join_to_sibling(edit self, above: Place) -> Shift {
  proved require @has_valid_row(),
    @is_sound(),
    @has_fair_branches(),
    @has_branch_slot(above),
    @height(above.node) == 1
  proved require @has_fair_leaves_but(@child(above)), @leaves.at(@child(above)).slots() < @min_width
  claim @has_valid_row(), @is_sound(), @has_fair_leaves_but(result.to.node)
  claim @has_no_wide_branch_but(none),
    @has_no_narrow_branch_but(above.node),
    @has_node(above.node, 1)
  claim @leaves.is_in_use(result.to.node),
    @min_width <= @leaves.at(result.to.node).slots() <= 8 * @min_width
  claim @min_width == old @min_width
  claim @kept_entries(old self), @kept_ranks(old self, result)

  (left, right) = @remove_boundary_beside(above, 1)
  proof @row_is_kept(old self)
  @join_leaves(left, right)
}

fn Tree.join_leaves(edit self, left: NodeId, right: NodeId) -> Shift {
  proved require @has_valid_row(), @leaves.is_in_use(left)
  proved require @above(left, 0) is some(slot)
    and @holds_two(slot, 1, right)
    and @child(slot) == left
  claim @has_valid_row(), @is_sound(), @kept_entries(old self), @kept_ranks(old self, result)
  claim identical(self, Tree { ..old self, leaves: @leaves, last_leaf: @last_leaf })
  claim result.to.node == left, @leaves.kept_others(old @leaves, left, right)
  claim every id: NodeId {
    @leaves.is_in_use(id) == ((old @leaves).is_in_use(id) and id != right)
  }

  claim @leaves.at(left).slots() == (old @leaves).at(left).slots() + (old @leaves).at(right).slots()

  if right == @last_leaf { @last_leaf = left }
  seam = @leaves.join(left, right)

  // The joined leaf ends as the right one did, so every slot agrees with its child again.
  prove identical(@last_key_of(left, 0), (old self).last_key_of(right, 0))
  prove every id: NodeId {
    every index in 0..@slot_count(id) { @ends_with(id, index, @branches.at(id).items[index]) }
  }

  Shift { from: Place { node: right, index: 0 }, to: seam }
}

fn Tree.merge_branch_if_too_narrow(edit self, id: NodeId, height: Int) {
  proved require @is_sound(), height >= 1, @has_node(id, height)
  proved require @has_no_wide_branch_but(none), @has_no_narrow_branch_but(id)
  claim @is_sound(), @has_fair_branches()
  claim @kept_row(old self)

  if @branches.at(id).width() >= @min_width { return }
  above = @branches.at(id).place_above() else return @drop_root_if_needless(id, height)
  (left, right) = @remove_boundary_beside(above, height + 1)
  @join_branches(left, right, height)
  @split_branch_if_too_wide(left, height)

  // allow(may-not-terminate): each call is one level nearer the root.
  @merge_branch_if_too_narrow(above.node, height + 1)
}

fn Tree.join_branches(edit self, left: NodeId, right: NodeId, height: Int) {
  proved require height >= 1, @has_node(left, height)
  proved require @above(left, height) is some(slot)
    and @holds_two(slot, height + 1, right)
    and @child(slot) == left
  claim @is_sound(), @kept_row(old self), identical(@heights, old @heights)
  claim every id: NodeId {
    @branches.is_in_use(id) == ((old @branches).is_in_use(id) and id != right)
  }

  claim @branches.at(left).slots()
    == (old @branches).at(left).slots() + (old @branches).at(right).slots()
  claim every id: NodeId {
    if @branches.is_in_use(id) and id != left {
      @branches.at(id).slots() == (old @branches).at(id).slots()
        and @branches.at(id).is_alone() == (old @branches).at(id).is_alone()
    }
  }

  seam = @branches.join(left, right)

  // Each slot still agrees with its child, wherever it is now.
  prove every id: NodeId {
    every index in 0..@slot_count(id) { @ends_with(id, index, @branches.at(id).items[index]) }
  } by {
    if id != left or index < seam.index {
      prove (old self).child_after(id, index) == @child_after(id, index)
    }
  }

  @adopt_children(seam, height)
}

// Makes one slot of a branch's slot and its neighbor, and returns the two children, to be joined.
// The left one takes over the right one's key, since that will be its last.
fn Tree.remove_boundary_beside(edit self, place: Place, height: Int) -> (NodeId, NodeId) {
  spec slot = Place { ..place, index: max(place.index - 1, 0) }

  proved require @is_sound(), height >= 1, @has_node(place.node, height), @has_branch_slot(place)
  claim @holds_two(slot, height, result.1), @child(slot) == result.0
  claim (old self).child(place) == result.0 or (old self).child(place) == result.1
  claim @kept_row(old self), @kept_heights(old self)
  claim every id: NodeId {
    if @branches.is_in_use(id) {
      @branches.at(id).slots() == (old @branches).at(id).slots() - Int(id == place.node)
        and @branches.at(id).is_alone() == (old @branches).at(id).is_alone()
    }
  }

  index = max(place.index - 1, 0)
  edit branch = @branches.at(place.node)
  branch.keys.remove(index)
  children = (branch.items[index], branch.items.remove(index + 1))
  @adopt_children(Place { ..place, index }, height)
  children
}

fn Tree.drop_root_if_needless(edit self, root: NodeId, height: Int) {
  proved require @is_sound(), height >= 1, @has_node(root, height), @above(root, height) is none
  proved require @has_fair_branches()
  claim @is_sound(), @has_fair_branches()
  claim @kept_row(old self)

  if @branches.at(root).width() > 1 { return }
  proof @first_child_starts_level(root)
  child = @branches.remove(root).items[0]
  if height == 1 { @leaves.at(child).parent = none } else { @branches.at(child).parent = none }
}

// Points a branch's children back at their slots, from `start` on.
fn Tree.adopt_children(edit self, start: Place, height: Int) {
  proved require @branches.is_valid(),
    @branches.is_in_use(start.node),
    height >= 1,
    start.index >= 0
  proved require every child in @branches.at(start.node).items { @has_node(child, height - 1) }
  claim @adopted(old self, start, @branches.at(start.node).items.size, height)

  for index in start.index..@branches.at(start.node).items.size {
    invariant @adopted(old self, start, index, height)

    place = Place { ..start, index }
    child = @branches.at(start.node).items[index]
    if height == 1 {
      @leaves.at(child).hang_from(place)
    } else {
      @branches.at(child).hang_from(place)
    }
  }
}

// The claims are written in these terms, which are never compiled.

pub spec fn Tree.has_slot(self, place: Place) -> Bool {
  opaque

  @leaves.is_in_use(place.node) and 0 <= place.index < @leaves.at(place.node).slots()
}

// It's the slot that has this many entries before it.
pub inline spec fn Tree.has_place(self, place: Place, rank: Int) -> Bool {
  @has_slot(place) and @rank(place) == rank
}

// What `key_at` returns.
pub inline spec fn Tree.key_in(self, place: Place) -> K? {
  if @leaves.is_in_use(place.node) { @leaves.at(place.node).keys.get(place.index) } else { none }
}

// All the keys, from first to last.
pub inline spec fn Tree.keys(self) -> [K] { @row.keys }

// How many entries come before a place.
pub inline spec fn Tree.rank(self, place: Place) -> Int { @start(place.node) + place.index }

// The value that has this many entries before it.
pub spec fn Tree.value_of(self, rank: Int) -> V? {
  opaque

  id = @leaf_at(rank)
  if 0 <= rank < @size and @leaves.is_in_use(id) {
    @leaves.at(id).items.get(rank - @start(id))
  } else {
    none
  }
}

// There's one more entry, with this rank, and the others are as they were.
pub spec fn Tree.added(self, before: Tree<K, V>, at: Int, key: K, value: V) -> Bool {
  0 <= at <= before.keys().size
    and identical(@keys(), before.keys()[..at] + [key] + before.keys()[at..])
    and identical(@value_of(at), some(value))
    and every rank in 0..before.size {
      identical(@value_of(rank + Int(rank >= at)), before.value_of(rank))
    }
}

// The entry with this rank has gone, and the others are as they were.
pub spec fn Tree.removed(self, before: Tree<K, V>, at: Int) -> Bool {
  0 <= at < before.keys().size
    and identical(@keys(), before.keys()[..at] + before.keys()[at + 1..])
    and every rank in 0..@size {
      identical(@value_of(rank), before.value_of(rank + Int(rank >= at)))
    }
}

pub spec fn Tree.kept_entries(self, before: Tree<K, V>) -> Bool {
  @size == before.size
    and identical(@keys(), before.keys())
    and every rank in 0..@size { identical(@value_of(rank), before.value_of(rank)) }
}

// Where a rank goes when those from `from` on slide by `change`. Sliding back sweeps up the others
// that are in the way.
pub inline spec fn slide(rank: Int, from: Int, change: Int) -> Int {
  if rank >= from { rank + change } else { min(rank, from + change) }
}

// Each follower is still on a slot, and its rank has slid.
pub spec fn Tree.slid<K: Copy + Owned, V: Owned, F: Followers>(
  self,
  followers: F,
  before: Tree<K, V>,
  followers_before: F,
  from: Int,
  change: Int,
) -> Bool {
  followers.is_valid() and identical(followers.rest(), followers_before.rest()) and every id: F.Id {
    if followers_before.place_of(id) is some(was) {
      followers.place_of(id) is some(now)
        and if before.has_slot(was) { @has_place(now, slide(before.rank(was), from, change)) }
    } else {
      followers.place_of(id) is none
    }
  }
}

inline spec fn is_in_siding(place: Place) -> Bool { place.index <= siding_index }

inline spec fn Shift.spares_sidings(self) -> Bool { not is_in_siding(@from) }

// Each follower that was in a siding is still there.
pub spec fn kept_sidings<F: Followers>(followers: F, before: F) -> Bool {
  every id: F.Id {
    if before.place_of(id) is some(was) and is_in_siding(was) { followers.place_of(id) == was }
  }
}

// The shift takes every slot to where its entry now is, and doesn't reach a siding.
spec fn Tree.kept_ranks(self, before: Tree<K, V>, shift: Shift) -> Bool {
  shift.spares_sidings() and every was: Place {
    every now: Place {
      if before.has_slot(was) and shift.sends(was, now) {
        @has_slot(now) and @rank(now) == before.rank(was)
      }
    }
  }
}

// The leaves hold the keys in one row, the branches agree with the level below them, and every node
// has a fair width.
pub spec fn Tree.is_valid(self) -> Bool {
  @has_valid_row() and @is_sound() and @has_fair_leaves_but(none) and @has_fair_branches()
}
