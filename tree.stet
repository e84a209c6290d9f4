// A level-linked B+ tree. It keeps entries in the places where it's told to put them, and can't
// compare keys, since its K isn't Ordered.
//
// A branch's slot holds a child and a copy of that child's last key. An insertion always goes
// before some slot, so it never changes the key above it. A node's height is 0 for a leaf, 1 for a
// leaf's parent, and so on.

import ./level { Node, NodeId, Nodes, Place }

// A slot's index has to fit in a byte, even in two nodes that were just joined.
const max_min_width = 32

// Three leaves hold about 200 entries. Two, or four, were slower for a playhead that skips.
const leaves_ahead = 3

// A split or a merge keeps its left node, so the first leaf never changes.
const first_leaf = NodeId(0)

// Says that the slots from `from` to the end of its leaf have moved, and now start at `to`. A
// change reports each of these as it goes, which is how a finger survives splits and merges.
pub data Shift { from: Place, to: Place }

// Returns where the slot at `place` is after the shift.
pub fn Shift.apply(self, place: Place) -> Place {
  if place.node != @from.node or place.index < @from.index { return place }
  Place { node: @to.node, index: @to.index + place.index - @from.index }
}

// Says the same for claims, where a number can't overflow.
pub spec fn Shift.sends(self, before: Place, after: Place) -> Bool {
  if before.node == @from.node and before.index >= @from.index {
    after.node == @to.node and after.index == @to.index + before.index - @from.index
  } else {
    after == before
  }
}

pub type Tree<K: Copy + Owned, V: Owned> {
  // The fewest slots that a node may have, unless it's the root.
  pub readonly min_width: Int,
  pub readonly size: Size = 0,
  pub readonly leaves: Nodes<K, V>,
  pub readonly branches: Nodes<K, NodeId>,
  last_leaf: NodeId = first_leaf,
}

pub fn Tree.new(min_width: Int) -> Tree<K, V> {
  require 2 <= min_width <= max_min_width

  var leaves = Nodes<K, V>.new()
  _ = leaves.add(Node {})
  Tree { min_width, leaves, branches: Nodes.new() }
}

// The halves of a split are well above the minimum, so they aren't soon merged again.
fn Tree.max_width(self) -> Int { 4 * @min_width }

// The place of the first entry, which is the end if the tree is empty.
pub const first = Place { node: first_leaf, index: 0 }

// Returns the place of the end.
pub fn Tree.last(self) -> Place {
  Place { node: @last_leaf, index: @leaves.at(@last_leaf).keys.size }
}

// Returns none for the end.
pub fn Tree.key_at(self, place: Place) -> read K? { @leaves.key_at(place) }

// Returns none for the end.
pub fn Tree.value_at(self, place: Place) -> edit V? {
  @leaves.at(place.node).items.get(place.index)
}

// Returns the slot that holds a node, or none for the root.
pub fn Tree.place_above(self, id: NodeId, height: Int) -> Place? {
  if height == 0 { @leaves.at(id).place_above() } else { @branches.at(id).place_above() }
}

// A finger that has moved from one leaf to another will probably go on the same way, so this starts
// loading the next few leaves. Those that were already near the old leaf have been loaded before.
pub fn Tree.prefetch_beyond(self, from: NodeId, to: NodeId) {
  was = @leaves.at(from).place_above() else return
  now = @leaves.at(to).place_above() else return

  // A finger that has gone on to another branch is near the start of that one.
  sign = if (was.index < now.index) == (was.node == now.node) { 1 } else { -1 }
  passed = if was.node == now.node {
    min((now.index - was.index).abs(), leaves_ahead)
  } else {
    leaves_ahead
  }

  for n in leaves_ahead - passed..leaves_ahead {
    // A leaf's own fields are needed to find its keys, so they're loaded further ahead.
    if @child_near(now, sign * (n + 1 + leaves_ahead)) is some(id) { @leaves.all.prefetch(u32(id)) }
    if @child_near(now, sign * (n + 1)) is some(id) { @leaves.at(id).prefetch_keys() }
  }

  if @child_near(now, sign) is some(id) { @leaves.at(id).prefetch_items() }
  @branches.at(now.node).keys.prefetch(now.index + 8 * sign)
  @branches.at(now.node).items.prefetch(now.index + 16 * sign)
}

inline fn Tree.child_near(self, place: Place, steps: Int) -> NodeId? {
  near = @branches.step(place, steps)
  @branches.at(near.node).items.get(near.index)
}

// Adds an entry just before the one at `place`, and returns where it ends up. The caller sees to it
// that the key belongs there.
pub inline fn Tree.insert(
  edit self,
  place: Place,
  take key: K,
  take value: V,
  report: fn(Shift),
) -> Place {
  edit leaf = @leaves.at(place.node)
  leaf.make_room()
  leaf.keys.insert(place.index, key)
  leaf.items.insert(place.index, value)
  @size += 1
  report(Shift { from: place, to: Place { ..place, index: place.index + 1 } })
  if leaf.width() <= @max_width() { return place }

  report(@split_leaf(place.node))
  @leaves.step(place, 0)
}

// Moves the second half of a leaf to a new neighbor.
fn Tree.split_leaf(edit self, left: NodeId) -> Shift {
  above = @leaves.at(left).place_above() else { @add_root(left, 1) }
  cut = Place { node: left, index: @leaves.at(left).width() / 2 }
  right = @leaves.split(cut)
  if left == @last_leaf { @last_leaf = right }
  @add_child_after(above, 1, copy @leaves.at(left).keys[cut.index - 1], right)
  Shift { from: cut, to: Place { node: right, index: 0 } }
}

fn Tree.split_branch_if_too_wide(edit self, left: NodeId, height: Int) {
  if @branches.at(left).width() <= @max_width() { return }
  above = @branches.at(left).place_above() else { @add_root(left, height + 1) }
  cut = Place { node: left, index: @branches.at(left).width() / 2 }
  right = @branches.split(cut)
  @adopt_children(Place { node: right, index: 0 }, height)
  @add_child_after(above, height + 1, copy @branches.at(left).keys[cut.index - 1], right)
}

// The child at `place` was split. Its old key is now the right half's last, and `key` is its own.
fn Tree.add_child_after(edit self, place: Place, height: Int, take key: K, right: NodeId) {
  edit branch = @branches.at(place.node)
  branch.keys.insert(place.index, key)
  branch.items.insert(place.index + 1, right)
  @adopt_children(place, height)

  // allow(may-not-terminate): each call is one level nearer the root.
  @split_branch_if_too_wide(place.node, height)
}

// Puts a new root above the old one, and returns its only slot.
fn Tree.add_root(edit self, old_root: NodeId, height: Int) -> Place {
  place = Place { node: @branches.add(Node { items: [old_root] }), index: 0 }
  @adopt_children(place, height)
  place
}

// Removes the entry at `place`, and returns its value. The shifts leave that place on the next
// entry.
pub inline fn Tree.remove(edit self, place: Place, report: fn(Shift)) -> V {
  edit leaf = @leaves.at(place.node)
  leaf.keys.remove(place.index)
  value = leaf.items.remove(place.index)
  @size -= 1
  report(Shift { from: Place { ..place, index: place.index + 1 }, to: place })

  if place.index == leaf.keys.size and leaf.next is some(next) {
    report(Shift { from: place, to: Place { node: next, index: 0 } })
    @copy_last_key_up(place.node)
  }

  if @leaves.at(place.node).width() < @min_width { @merge_leaf(place.node, report) }
  value
}

// Gives a leaf's new last key to each slot above it that had the old one.
fn Tree.copy_last_key_up(edit self, id: NodeId) {
  leaf = @leaves.at(id)
  var above = leaf.place_above()
  loop {
    place = above else panic("only the last node of a level can be the root")
    edit branch = @branches.at(place.node)
    branch.keys[place.index] = leaf.keys[leaf.keys.size - 1]
    if place.index < branch.width() - 1 { return }
    above = branch.place_above()
  }
}

// Joins a leaf to a sibling. If that makes one that's too wide, it's split evenly again.
fn Tree.merge_leaf(edit self, id: NodeId, report: fn(Shift)) {
  above = @leaves.at(id).place_above() else return
  (left, right) = @remove_boundary_beside(above, 1)
  if right == @last_leaf { @last_leaf = left }
  report(Shift { from: Place { node: right, index: 0 }, to: @leaves.join(left, right) })
  if @leaves.at(left).width() > @max_width() { report(@split_leaf(left)) }
  @merge_branch_if_too_narrow(above.node, 1)
}

fn Tree.merge_branch_if_too_narrow(edit self, id: NodeId, height: Int) {
  if @branches.at(id).width() >= @min_width { return }
  above = @branches.at(id).place_above() else return @drop_root_if_needless(id, height)
  (left, right) = @remove_boundary_beside(above, height + 1)
  @adopt_children(@branches.join(left, right), height)
  @split_branch_if_too_wide(left, height)

  // allow(may-not-terminate): each call is one level nearer the root.
  @merge_branch_if_too_narrow(above.node, height + 1)
}

// Makes one slot of a branch's slot and its neighbor, and returns the two children, to be joined.
// The left one takes over the right one's key, since that will be its last.
fn Tree.remove_boundary_beside(edit self, place: Place, height: Int) -> (NodeId, NodeId) {
  index = max(place.index - 1, 0)
  edit branch = @branches.at(place.node)
  branch.keys.remove(index)
  children = (branch.items[index], branch.items.remove(index + 1))
  @adopt_children(Place { ..place, index }, height)
  children
}

fn Tree.drop_root_if_needless(edit self, root: NodeId, height: Int) {
  if @branches.at(root).width() > 1 { return }
  child = @branches.remove(root).items[0]
  if height == 1 { @leaves.at(child).parent = none } else { @branches.at(child).parent = none }
}

// Points a branch's children back at their slots, from `start` on.
fn Tree.adopt_children(edit self, start: Place, height: Int) {
  for index in start.index..@branches.at(start.node).items.size {
    place = Place { ..start, index }
    child = @branches.at(start.node).items[index]
    if height == 1 {
      @leaves.at(child).hang_from(place)
    } else {
      @branches.at(child).hang_from(place)
    }
  }
}

// The claims are written in these terms, which are never compiled.

pub spec fn Tree.has_slot(self, place: Place) -> Bool {
  @leaves.is_in_use(place.node) and 0 <= place.index < @leaves.at(place.node).width()
}

// What can be seen of the tree's shape from each node. The tests check the rest.
pub spec fn Tree.is_valid(self) -> Bool {
  2 <= @min_width <= max_min_width
    and @leaves.is_valid()
    and @branches.is_valid()
    and @leaves.ids().filter(id => @leaves.at(id).previous is none) == [first_leaf]
    and @leaves.ids().filter(id => @leaves.at(id).next is none) == [@last_leaf]
    and @size == @leaves.all.sum(leaf => leaf.items.size)
    and @branches.all.sum(branch => branch.items.size)
      == @leaves.ids().size + @branches.ids().size - 1
    and (every id in @leaves.ids() {
      leaf = @leaves.at(id)
      leaf.items.size == leaf.keys.size and @fits_in(id, leaf)
    })
    and every id in @branches.ids() {
      branch = @branches.at(id)
      branch.items.size == branch.width() and branch.width() >= 2 and @fits_in(id, branch)
    }
}

// The node has a fair width, and the slot above it has its id and its last key.
spec fn Tree.fits_in<K: Copy + Owned, V: Owned, T: Owned>(
  self,
  id: NodeId,
  node: Node<K, T>,
) -> Bool {
  node.width() <= @max_width()
    and if node.place_above() is some(above) {
      node.width() >= @min_width
        and @branches.is_in_use(above.node)
        and @branches.at(above.node).items.get(above.index) == id
        and identical(@branches.key_at(above), node.keys.get(node.width() - 1))
    } else {
      node.previous is none and node.next is none
    }
}
