// How many entries a slot stands for, at the width that the map uses. The limits on comparisons
// rest on this.

part of tree

// The fewest entries under a slot at this height, unless it's the last of its level.
pub spec fn least_span(height: Int) -> Int {
  claim result >= 1

  if height <= 0 { 1 } else { 32 * least_span(height - 1) }
}

proof fn Tree.node_is_large(self, id: NodeId, height: Int) {
  require @is_valid(),
    @min_width == 32,
    height >= 0,
    @has_node(id, height),
    @next_of(id, height) is not none
  claim @high(id, height) - @low(id, height) >= 32 * least_span(height)
  decreases (height, 1, 0)

  if height > 0 {
    @children_are_large(id, height, @branches.at(id).items.size - 1)
  }
}

proof fn Tree.children_are_large(self, id: NodeId, height: Int, index: Int) {
  require @is_valid(),
    @min_width == 32,
    height > 0,
    @has_node(id, height),
    @next_of(id, height) is not none
  require 0 <= index < @branches.at(id).items.size
  claim @high(@branches.at(id).items[index], height - 1) - @low(id, height)
    >= (index + 1) * least_span(height)
  decreases (height, 0, index)

  @node_is_large(@branches.at(id).items[index], height - 1)
  if index > 0 {
    @children_are_large(id, height, index - 1)
    @node_covers(@branches.at(id).items[index - 1], height - 1)
  }
}

// Going past some slots goes past that many spans.
pub proof fn Tree.slots_are_far(self, id: NodeId, height: Int, from: Int, count: Int) {
  require @is_valid(), @min_width == 32, height >= 0, @has_node(id, height), count >= 0
  require 0 < @reach(id, height, from), @reach(id, height, from + count) <= @size
  claim @reach(id, height, from + count) - @reach(id, height, from) >= count * least_span(height)
  decreases count

  if height > 0 and count > 0 {
    @reach_ascends(id, height, from + count - 1, from + count)
    @slots_are_far(id, height, from, count - 1)
    @branch_settles(id, height, from + count)
    spot = @branches.settle(id, from + count)
    child = @branches.at(spot.node).items[spot.index]
    @slot_covers(spot.node, height, spot.index)
    @node_covers(child, height - 1)
    @node_is_large(child, height - 1)
  }
}

pub inline spec fn Tree.is_root(self, id: NodeId, height: Int) -> Bool {
  @above(id, height) is none
}
