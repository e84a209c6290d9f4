// The terms in which the tree's changes are proved right. None of this is compiled.

part of tree

// The leaves.

// All the keys, and how many of them come before each leaf. `starts` is indexed by NodeId.
spec data Row<K> { keys: List<K>, starts: List<Int> }

spec fn Row.with_start(self, id: NodeId, start: Int) -> Row<K> {
  starts = if u32(id) < @starts.size {
    @starts.with_item_at(u32(id), start)
  } else {
    @starts + [start]
  }

  Row { keys: @keys, starts }
}

// Adds keys to the leaf that begins at `start`.
spec fn Row.with_keys(self, start: Int, at: Int, keys: [K]) -> Row<K> {
  require 0 <= at <= @keys.size

  Row {
    keys: @keys[..at] + keys + @keys[at..],
    starts: @starts.map(other => other + if other > start { keys.size } else { 0 }),
  }
}

spec fn Row.without_keys(self, start: Int, at: Int, count: Int) -> Row<K> {
  require 0 <= at <= at + count <= @keys.size

  Row {
    keys: @keys[..at] + @keys[at + count..],
    starts: @starts.map(other => other - if other > start { count } else { 0 }),
  }
}

pub inline spec fn Tree.start(self, id: NodeId) -> Int {
  if u32(id) < @row.starts.size { @row.starts[u32(id)] } else { 0 }
}

// Each leaf holds its own stretch of the row, and is linked to the leaf that holds the next.
pub spec fn Tree.has_valid_row(self) -> Bool {
  opaque

  @leaves.is_valid()
    and 2 <= @min_width <= max_min_width
    and @row.keys.size == @size
    and @row.starts.size == @leaves.all.size
    and @leaves.is_in_use(first_leaf)
    and @start(first_leaf) == 0
    and @leaves.is_in_use(@last_leaf)
    and @leaves.at(@last_leaf).next is none
    and (every id: NodeId {
      if @leaves.is_in_use(id) {
        leaf = @leaves.at(id)
        end = @start(id) + leaf.keys.size
        leaf.items.size == leaf.keys.size
          and leaf.slots() > 0
          and 0 <= @start(id)
          and end <= @size
          and (leaf.previous is not none or id == first_leaf)
          and (if leaf.next is some(next) { @start(next) == end } else { end == @size })
          and every index in 0..leaf.keys.size {
            identical(leaf.keys[index], @row.keys[@start(id) + index])
          }
      }
    })
    and every a: NodeId {
      every b: NodeId {
        if a != b and @leaves.is_in_use(a) and @leaves.is_in_use(b) and @start(a) <= @start(b) {
          @start(a) + @leaves.at(a).slots() <= @start(b)
        }
      }
    }
}

// The leaf that holds the slot with this rank.
spec fn Tree.leaf_at(self, rank: Int) -> NodeId {
  opaque

  claim if @has_valid_row() and 0 <= rank <= @size {
    @leaves.is_in_use(result)
      and @start(result) <= rank < @start(result) + @leaves.at(result).slots()
  }

  if rank <= 0 or not @has_valid_row() { return first_leaf }
  id = @leaf_at(rank - 1)
  if @leaves.next_of(id) is some(next) and @start(next) == rank { next } else { id }
}

// A slot holds the key and the value that its rank says.
pub proof fn Tree.reads_by_rank(self, place: Place) {
  require @has_valid_row(), @has_slot(place)
  claim 0 <= @rank(place) <= @size
  claim identical(@leaves.at(place.node).keys.get(place.index), @keys().get(@rank(place)))
  claim identical(@leaves.at(place.node).items.get(place.index), @value_of(@rank(place)))
}

// No other slot has this one's rank.
pub proof fn Tree.ranks_differ(self, place: Place) {
  require @has_valid_row(), @has_slot(place)
  claim every other: Place {
    if @has_place(other, @rank(place)) { other == place }
  }
}

// Every slot has the rank, the key and the value that it had.
spec fn Tree.kept_slots(self, before: Tree<K, V>) -> Bool {
  @has_valid_row()
    and @kept_entries(before)
    and @min_width == before.min_width
    and identical(@row, before.row)
    and (every place: Place { @has_slot(place) == before.has_slot(place) })
    and (@has_fair_leaves_but(none) or not before.has_fair_leaves_but(none))
}

// Changes above the leaves leave the row and its entries alone.
proof fn Tree.row_is_kept(self, before: Tree<K, V>) {
  require @kept_row(before), before.has_valid_row()
  claim @kept_slots(before)

  prove @has_valid_row()
  prove every rank in 0..@size { identical(@value_of(rank), before.value_of(rank)) }
}

// Nothing about the leaves has changed, except for what they hang from.
spec fn Tree.kept_row(self, before: Tree<K, V>) -> Bool {
  opaque

  @min_width == before.min_width
    and @size == before.size
    and @last_leaf == before.last_leaf
    and identical(@row, before.row)
    and @leaves.only_rehung(before.leaves)
}

// The branches.

inline spec fn Tree.height(self, branch: NodeId) -> Int { @heights.get(branch) else 0 }

pub inline spec fn Tree.has_node(self, id: NodeId, height: Int) -> Bool {
  if height == 0 {
    @leaves.is_in_use(id)
  } else {
    @branches.is_in_use(id) and @height(id) == height
  }
}

inline spec fn Tree.has_branch_slot(self, place: Place) -> Bool {
  @branches.is_in_use(place.node) and 0 <= place.index < @branches.at(place.node).items.size
}

inline spec fn Tree.slot_count(self, id: NodeId) -> Int {
  if @branches.is_in_use(id) { @branches.at(id).items.size } else { 0 }
}

inline spec fn Tree.child(self, place: Place) -> NodeId {
  if @has_branch_slot(place) { @branches.at(place.node).items[place.index] } else { first_leaf }
}

inline spec fn Tree.above(self, id: NodeId, height: Int) -> Place? {
  if height == 0 { @leaves.above(id) } else { @branches.above(id) }
}

inline spec fn Tree.next_of(self, id: NodeId, height: Int) -> NodeId? {
  if height == 0 { @leaves.next_of(id) } else { @branches.next_of(id) }
}

inline spec fn Tree.has_previous(self, id: NodeId, height: Int) -> Bool {
  if height == 0 { @leaves.has_previous(id) } else { @branches.has_previous(id) }
}

inline spec fn Tree.last_key_of(self, id: NodeId, height: Int) -> K? {
  if height == 0 { @leaves.last_key_of(id) } else { @branches.last_key_of(id) }
}

// The child in the slot after this one, which may be in the next branch.
inline spec fn Tree.child_after(self, id: NodeId, index: Int) -> NodeId? {
  require @branches.is_in_use(id), index >= 0

  branch = @branches.at(id)
  if index + 1 < branch.items.size {
    some(branch.items[index + 1])
  } else if branch.next is some(next) and u32(next) < @branches.all.size {
    @branches.at(next).items.get(0)
  } else {
    none
  }
}

// What's under a branch's slot ends with the node `last`.
inline spec fn Tree.ends_with(self, id: NodeId, index: Int, last: NodeId) -> Bool {
  require @branches.is_in_use(id), index >= 0

  @next_of(last, @height(id) - 1) == @child_after(id, index)
    and identical(@branches.at(id).keys.get(index), @last_key_of(last, @height(id) - 1))
}

// The node is in the slot that it says it is, or else it's the root, and has no neighbors.
inline spec fn Tree.hangs(self, id: NodeId, height: Int) -> Bool {
  if @above(id, height) is some(above) {
    @has_branch_slot(above) and @height(above.node) == height + 1 and @child(above) == id
  } else {
    @next_of(id, height) is none and not @has_previous(id, height)
  }
}

pub spec fn Tree.is_sound(self) -> Bool { @is_sound_but(none, none, 0) }

// Each slot and its child point at each other. The slot has the child's last key, and the next slot
// has the child's neighbor. While the tree changes, that may be false of one `odd` slot, and one
// `orphan` may be in no slot.
spec fn Tree.is_sound_but(self, odd: Place?, orphan: NodeId?, orphan_height: Int) -> Bool {
  opaque

  @leaves.is_valid()
    and @branches.is_valid()
    and 2 <= @min_width <= max_min_width
    and (every id: NodeId {
      if @branches.is_in_use(id) {
        branch = @branches.at(id)
        @height(id) >= 1
          and branch.items.size == branch.slots()
          and branch.items.size > 0
          and if branch.next is some(next) { @height(next) == @height(id) }
      }
    })
    and (every id: NodeId {
      if @branches.is_in_use(id) {
        every index in 0..@branches.at(id).items.size {
          child = @branches.at(id).items[index]
          @has_node(child, @height(id) - 1)
            and not (child == orphan and @height(id) - 1 == orphan_height)
            and @above(child, @height(id) - 1) is some(above)
            and above.node == id
            and above.index == index
        }
      }
    })
    and (every id: NodeId {
      if @branches.is_in_use(id) {
        every index in 0..@branches.at(id).items.size {
          (odd is some(place) and place.node == id and place.index == index)
            or @ends_with(id, index, @branches.at(id).items[index])
        }
      }
    })
    and (every id: NodeId {
      if @leaves.is_in_use(id) { (id == orphan and orphan_height == 0) or @hangs(id, 0) }
    })
    and every id: NodeId {
      if @branches.is_in_use(id) {
        (id == orphan and orphan_height == @height(id)) or @hangs(id, @height(id))
      }
    }
}

// The slot stands for its child and also for `right`, as it does after a split or before a merge.
spec fn Tree.holds_two(self, place: Place, height: Int, right: NodeId) -> Bool {
  @is_sound_but(place, right, height - 1)
    and @has_branch_slot(place)
    and @height(place.node) == height
    and @has_node(right, height - 1)
    and @next_of(@child(place), height - 1) == right
    and @ends_with(place.node, place.index, right)
}

// All is sound, except that the slot above this node may not have its last key.
spec fn Tree.has_stale_key_above(self, id: NodeId, height: Int) -> Bool {
  opaque

  @has_node(id, height)
    and @next_of(id, height) is not none
    and @above(id, height) is some(above)
    and @is_sound_but(above, none, 0)
    and @has_branch_slot(above)
    and @next_of(id, height) == @child_after(above.node, above.index)
}

// Slots were just removed at this place. Its leaf may be narrow, and may now end before it.
spec fn Tree.has_gap_at(self, place: Place) -> Bool {
  @has_valid_row()
    and @has_fair_branches()
    and @has_fair_leaves_but(place.node)
    and @leaves.is_in_use(place.node)
    and @leaves.at(place.node).slots() <= 4 * @min_width
    and if @leaves.at(place.node).next is some(next)
        and place.index == @leaves.at(place.node).keys.size {
          @has_stale_key_above(place.node, 0)
            and @has_place(Place { node: next, index: 0 }, @rank(place))
        } else {
          @is_sound() and @has_slot(place)
        }
}

// Each follower that was on a slot, or at the gap, is on the slot with the same rank.
spec fn Tree.kept_followers<K: Copy + Owned, V: Owned, F: Followers>(
  self,
  followers: F,
  before: Tree<K, V>,
  followers_before: F,
  gap: Place,
) -> Bool {
  every id: F.Id {
    if followers_before.place_of(id) is some(was) {
      followers.place_of(id) is some(now)
        and if before.has_slot(was) or was == gap { @has_place(now, before.rank(was)) }
    } else {
      followers.place_of(id) is none
    }
  }
}

// The children from `start` up to `end` point at their slots, and nothing else has changed.
spec fn Tree.adopted(self, before: Tree<K, V>, start: Place, end: Int, height: Int) -> Bool {
  @kept_row(before)
    and identical(@heights, before.heights)
    and @branches.only_rehung(before.branches)
    and @branches.is_in_use(start.node)
    and (every index in 0..@branches.at(start.node).items.size {
      if start.index <= index < end {
        @is_adopted(@branches.at(start.node).items[index], start, end, height)
      }
    })
    and (every id: NodeId {
      @leaves.above(id) == before.leaves.above(id)
        or (height == 1 and @is_adopted(id, start, end, height))
    })
    and every id: NodeId {
      @branches.above(id) == before.branches.above(id)
        or (height > 1 and @is_adopted(id, start, end, height))
    }
}

inline spec fn Tree.is_adopted(self, id: NodeId, start: Place, end: Int, height: Int) -> Bool {
  @above(id, height - 1) is some(above)
    and above.node == start.node
    and start.index <= above.index < end
    and @has_branch_slot(above)
    and @child(above) == id
}

// The first child of a level's first branch is the first node of the level below.
proof fn Tree.first_child_starts_level(self, id: NodeId) {
  require @is_sound(), @branches.is_in_use(id), @branches.at(id).previous is none
  claim not @has_previous(@branches.at(id).items[0], @height(id) - 1)
}

// The widths.

inline spec fn Tree.is_narrow_leaf(self, id: NodeId) -> Bool {
  @leaves.is_in_use(id) and @leaves.at(id).slots() < @min_width and not @leaves.at(id).is_alone()
}

inline spec fn Tree.is_narrow_branch(self, id: NodeId) -> Bool {
  @branches.is_in_use(id)
    and @branches.at(id).slots() < @min_width
    and not @branches.at(id).is_alone()
}

pub spec fn Tree.has_fair_leaves_but(self, unfair: NodeId?) -> Bool {
  opaque

  every id: NodeId {
    if @leaves.is_in_use(id) and id != unfair {
      @leaves.at(id).slots() <= 4 * @min_width and not @is_narrow_leaf(id)
    }
  }
}

pub spec fn Tree.has_fair_branches(self) -> Bool {
  @has_no_wide_branch_but(none) and @has_no_narrow_branch_but(none)
}

// One split would mend the wide one.
spec fn Tree.has_no_wide_branch_but(self, wide: NodeId?) -> Bool {
  opaque

  every id: NodeId {
    if @branches.is_in_use(id) {
      @branches.at(id).slots() <= if id == wide { 8 * @min_width } else { 4 * @min_width }
    }
  }
}

spec fn Tree.has_no_narrow_branch_but(self, narrow: NodeId?) -> Bool {
  opaque

  every id: NodeId { id == narrow or not @is_narrow_branch(id) }
}

// No branch has gone, or become narrow.
spec fn Tree.kept_branches(self, before: Tree<K, V>) -> Bool {
  opaque

  every id: NodeId {
    (if before.branches.is_in_use(id) {
      @branches.is_in_use(id) and @height(id) == before.height(id)
    }) and if @is_narrow_branch(id) { before.is_narrow_branch(id) }
  }
}

spec fn Tree.kept_heights(self, before: Tree<K, V>) -> Bool {
  identical(@heights, before.heights)
    and identical(@branches.spare, before.branches.spare)
    and @branches.all.size == before.branches.all.size
}
