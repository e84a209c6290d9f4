// What a slot on any level stands for, in ranks. A search is proved right in these terms.

part of tree

// The rank of the first slot under a node.
spec fn Tree.low(self, id: NodeId, height: Int) -> Int {
  if height <= 0 { return @start(id) }
  @low(@child(Place { node: id, index: 0 }), height - 1)
}

// One more than the rank of the last slot under a node.
spec fn Tree.high(self, id: NodeId, height: Int) -> Int {
  if height <= 0 {
    return if @leaves.is_in_use(id) { @start(id) + @leaves.at(id).slots() } else { 0 }
  }

  if not @branches.is_in_use(id) { return 0 }
  @high(@branches.at(id).items.last() else first_leaf, height - 1)
}

// How many of the leaves' slots are under this slot or before it. As in `Nodes.settle`, the index
// may run on into other nodes, or off either end.
pub inline spec fn Tree.reach(self, id: NodeId, height: Int, index: Int) -> Int {
  if height <= 0 { @start(id) + index + 1 } else { @branch_reach(id, height, index) }
}

spec fn Tree.branch_reach(self, id: NodeId, height: Int, index: Int) -> Int {
  opaque

  spot = @branches.settle(id, index)
  if not @branches.is_in_use(spot.node) or spot.index < 0 { return 0 }
  if @branches.at(spot.node).items.get(spot.index) is some(child) {
    @high(child, height - 1)
  } else {
    @size + 1
  }
}

// The nodes of a level share out the row, and each has the key of its last entry.
proof fn Tree.node_covers(self, id: NodeId, height: Int) {
  require @is_valid(), height >= 0, @has_node(id, height)
  claim 0 <= @low(id, height) <= @size
  claim @has_previous(id, height) or @low(id, height) == 0
  claim if @next_of(id, height) is some(next) {
    @low(next, height) == @high(id, height)
      and 0 < @high(id, height) <= @size
      and identical(@last_key_of(id, height), some(@keys()[@high(id, height) - 1]))
  } else {
    @high(id, height) == @size + 1
  }

  decreases height

  if height > 0 {
    items = @branches.at(id).items
    @node_covers(items[0], height - 1)
    @node_covers(items[items.size - 1], height - 1)
    prove @ends_with(id, items.size - 1, items[items.size - 1])
    if @branches.at(id).previous is none { @first_child_starts_level(id) }
  }
}

// No node is empty, and each of its children is inside it.
proof fn Tree.node_is_not_empty(self, id: NodeId, height: Int) {
  require @is_valid(), height >= 0, @has_node(id, height)
  claim @low(id, height) < @high(id, height)
  decreases (height, 1, 0)

  if height > 0 {
    @children_ascend(id, height, @branches.at(id).items.size - 1)
  }
}

proof fn Tree.children_ascend(self, id: NodeId, height: Int, index: Int) {
  require @is_valid(), height > 0, @has_node(id, height), 0 <= index < @branches.at(id).items.size
  claim @low(id, height) < @high(@branches.at(id).items[index], height - 1)
  decreases (height, 0, index)

  @node_is_not_empty(@branches.at(id).items[index], height - 1)
  if index > 0 {
    @children_ascend(id, height, index - 1)
    @node_covers(@branches.at(id).items[index - 1], height - 1)
  }
}

// A branch's slot stands for just what its child does.
proof fn Tree.slot_covers(self, id: NodeId, height: Int, index: Int) {
  require @is_valid(), height > 0, @has_node(id, height), 0 <= index < @branches.at(id).items.size

  child = @branches.at(id).items[index]

  claim @reach(id, height, index - 1) == @low(child, height - 1)
  claim @reach(id, height, index) == @high(child, height - 1)

  prove @branches.can_walk_from(id)
  prove @branches.settle(id, index) == Spot { node: id, index }
  if index > 0 {
    @node_covers(@branches.at(id).items[index - 1], height - 1)
  } else {
    if @branches.at(id).previous is some(previous) {
      last = @branches.at(previous).items.size - 1
      @node_covers(@branches.at(previous).items[last], height - 1)
    } else {
      @node_covers(id, height)
    }
  }
}

// A node's slots together stand for what it does.
proof fn Tree.slots_cover(self, id: NodeId, height: Int) {
  require @is_valid(), height >= 0, @has_node(id, height)
  claim @reach(id, height, -1) == @low(id, height)
  claim @reach(id, height, @slots_of(id, height) - 1) == @high(id, height)

  if height > 0 { @slot_covers(id, height, 0) }
}

pub inline spec fn Tree.slots_of(self, id: NodeId, height: Int) -> Int {
  require @has_node(id, height)

  if height == 0 { @leaves.at(id).slots() } else { @branches.at(id).slots() }
}

// Going down from a slot to its child, or up again, loses nothing.
pub proof fn Tree.child_fills_slot(self, id: NodeId, height: Int, index: Int) {
  require @is_valid(), height > 0, @has_node(id, height), 0 <= index < @branches.at(id).slots()

  child = @branches.at(id).items[index]

  claim @has_node(child, height - 1)
  claim @reach(child, height - 1, -1) == @reach(id, height, index - 1)
  claim @reach(child, height - 1, @slots_of(child, height - 1) - 1) == @reach(id, height, index)

  @slot_covers(id, height, index)
  @slots_cover(child, height - 1)
}

pub proof fn Tree.slot_above_covers(self, id: NodeId, height: Int, index: Int, above: Place) {
  require @is_valid(), height >= 0, @has_node(id, height), @above(id, height) == above
  claim @has_node(above.node, height + 1) and 0 <= above.index < @slots_of(above.node, height + 1)
  claim if 0 <= index < @slots_of(id, height) {
    @reach(above.node, height + 1, above.index - 1) <= @reach(id, height, index - 1)
      and @reach(id, height, index) <= @reach(above.node, height + 1, above.index)
  }

  @child_fills_slot(above.node, height + 1, above.index)
  if 0 <= index < @slots_of(id, height) {
    @reach_ascends(id, height, -1, index - 1)
    @reach_ascends(id, height, index, @slots_of(id, height) - 1)
  }
}

// Steps along the leaves count ranks.
pub proof fn Tree.leaf_settles(self, id: NodeId, index: Int) {
  require @has_valid_row(), @leaves.is_in_use(id)

  spot = @leaves.settle(id, index)
  rank = @start(id) + index

  claim @leaves.is_in_use(spot.node) and @start(spot.node) + spot.index == rank
  claim (spot.index < 0) == (rank < 0), rank >= 0 or spot.node == first_leaf
  claim (spot.index < @leaves.at(spot.node).slots()) == (rank <= @size)
  claim identical(@leaves.at(spot.node).keys.get(spot.index), @keys().get(rank))
}

// A branch's key is that of the last entry under it.
pub proof fn Tree.branch_settles(self, id: NodeId, height: Int, index: Int) {
  require @is_valid(), height > 0, @has_node(id, height)

  spot = @branches.settle(id, index)
  reach = @reach(id, height, index)

  claim @has_node(spot.node, height)
  claim @reach(spot.node, height, spot.index) == reach
  claim @reach(spot.node, height, spot.index - 1) == @reach(id, height, index - 1)
  claim if @branches.at(spot.node).keys.get(spot.index) is some(key) {
    0 < reach <= @size and identical(key, @keys()[reach - 1])
  } else {
    reach == if spot.index < 0 { 0 } else { @size + 1 }
  }

  claim if spot.index >= @branches.at(spot.node).slots() {
    @reach(id, height, index - 1) == @size + 1
  }

  claim if spot.index < 0 { @reach(id, height, index - 1) == 0 }

  @branches.settles(id, index)
  @branch_keeps_height(id, index)
  @branches.settles_on(id, index, -1)
  items = @branches.at(spot.node).items
  if 0 <= spot.index < items.size { @node_covers(items[spot.index], height - 1) }

  if spot.index == items.size { @node_covers(items[items.size - 1], height - 1) }
}

proof fn Tree.branch_keeps_height(self, id: NodeId, index: Int) {
  require @is_sound(), @branches.is_in_use(id)
  claim @height(@branches.settle(id, index).node) == @height(id)
  decreases @branches.way_to_go(id, index)

  branch = @branches.at(id)
  if index < 0 and branch.previous is some(previous) {
    @branch_keeps_height(previous, index + @branches.at(previous).keys.size)
  }

  if index >= branch.keys.size and branch.next is some(next) {
    @branch_keeps_height(next, index - branch.keys.size)
  }
}

pub proof fn Tree.slot_is_not_empty(self, id: NodeId, height: Int, index: Int) {
  require @is_valid(), height >= 0, @has_node(id, height), 0 <= index < @slots_of(id, height)
  claim 0 <= @reach(id, height, index - 1) < @reach(id, height, index)

  if height > 0 {
    @slot_covers(id, height, index)
    @node_covers(@branches.at(id).items[index], height - 1)
    @node_is_not_empty(@branches.at(id).items[index], height - 1)
  }
}

// A later slot reaches at least as far.
pub proof fn Tree.reach_ascends(self, id: NodeId, height: Int, from: Int, to: Int) {
  require @is_valid(), height >= 0, @has_node(id, height), from <= to
  claim @reach(id, height, from) <= @reach(id, height, to)
  decreases to - from

  if height > 0 and from < to {
    @reach_ascends(id, height, from, to - 1)
    @branch_settles(id, height, to)
    spot = @branches.settle(id, to)
    if 0 <= spot.index < @branches.at(spot.node).items.size {
      @slot_covers(spot.node, height, spot.index)
      @node_is_not_empty(@branches.at(spot.node).items[spot.index], height - 1)
    }
  }
}

// The slot that an index stands for has the same reach, and is a real one unless it's off an end.
pub inline spec fn Tree.settles_well(self, id: NodeId, height: Int, index: Int) -> Bool {
  spot = if height == 0 { @leaves.settle(id, index) } else { @branches.settle(id, index) }
  @has_node(spot.node, height)
    and @reach(spot.node, height, spot.index) == @reach(id, height, index)
    and @reach(spot.node, height, spot.index - 1) == @reach(id, height, index - 1)
    and (spot.index >= 0 or @reach(id, height, index) <= 0)
    and (spot.index < @slots_of(spot.node, height) or @reach(id, height, index - 1) > @size)
    and (spot.index >= 0 or index < 0)
    and (spot.index < @slots_of(spot.node, height) or index >= @slots_of(id, height))
}

pub proof fn Tree.index_settles(self, id: NodeId, height: Int, index: Int) {
  require @is_valid(), height >= 0, @has_node(id, height)
  claim @settles_well(id, height, index)

  if height == 0 {
    @leaf_settles(id, index)
  } else {
    @branch_settles(id, height, index)
    @branches.settles(id, index)
  }
}

// The slot is the one with this rank, or is above it.
spec fn Tree.is_over(self, place: Place, height: Int, rank: Int) -> Bool {
  @has_node(place.node, height)
    and 0 <= place.index < @slots_of(place.node, height)
    and @reach(place.node, height, place.index - 1)
      <= rank
      < @reach(place.node, height, place.index)
}

proof fn Tree.climbs(self, place: Place, height: Int, rank: Int) {
  require @is_valid(), height >= 0, @is_over(place, height, rank)
  claim if @above(place.node, height) is some(above) {
    @is_over(above, height + 1, rank) and @child(above) == place.node
  }

  if @above(place.node, height) is some(above) {
    @slot_above_covers(place.node, height, place.index, above)
  }
}

// All that's under one of a node's slots comes before all that's under a later one.
proof fn Tree.slots_ascend(self, a: Place, b: Place, height: Int) {
  require @is_valid(), height >= 0, @has_node(a.node, height)
  claim if a.index < b.index {
    @reach(a.node, height, a.index) <= @reach(a.node, height, b.index - 1)
  }

  if a.index < b.index { @reach_ascends(a.node, height, a.index, b.index - 1) }
}
