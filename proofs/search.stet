// The terms in which a search is proved right. None of this is compiled.

part of search

// The keys that are before the wanted one all come first. The limits hold for this width.
pub spec fn is_aimed<K: Copy + Owned, V: Owned>(tree: Tree<K, V>, wanted: any Wanted of K) -> Bool {
  tree.is_valid()
    and tree.min_width == 32
    and 0 <= wanted.rank() <= tree.size
    and every rank in 0..tree.size { wanted.is_past(tree.keys()[rank]) == (rank < wanted.rank()) }
}

// What `probe` returns.
spec fn passes<K: Copy + Owned, T: Owned>(
  nodes: Nodes<K, T>,
  id: NodeId,
  index: Int,
  wanted: any Wanted of K,
) -> Bool {
  spot = nodes.settle(id, index)
  if nodes.is_in_use(spot.node) and nodes.at(spot.node).keys.get(spot.index) is some(key) {
    wanted.is_past(key)
  } else {
    spot.index < 0
  }
}

// Among these slots, those that are before the wanted key come first, and the last isn't one.
spec fn can_bisect<K: Copy + Owned, T: Owned>(
  nodes: Nodes<K, T>,
  id: NodeId,
  from: Int,
  to: Int,
  wanted: any Wanted of K,
) -> Bool {
  nodes.can_walk_from(id)
    and from < to
    and not passes(nodes, id, to - 1, wanted)
    and is_divided(nodes, id, from, to, wanted)
}

spec fn is_divided<K: Copy + Owned, T: Owned>(
  nodes: Nodes<K, T>,
  id: NodeId,
  from: Int,
  to: Int,
  wanted: any Wanted of K,
) -> Bool {
  every j in from..to {
    every i in from..j {
      if passes(nodes, id, j, wanted) { passes(nodes, id, i, wanted) }
    }
  }
}

// The same as `passes`, on the level that has this height.
inline spec fn passes_at<K: Copy + Owned, V: Owned>(
  tree: Tree<K, V>,
  id: NodeId,
  height: Int,
  index: Int,
  wanted: any Wanted of K,
) -> Bool {
  if height == 0 {
    passes(tree.leaves, id, index, wanted)
  } else {
    passes(tree.branches, id, index, wanted)
  }
}

// A probe passes a slot if the answer comes after all that's under it.
proof fn probe_tells<K: Copy + Owned, V: Owned>(
  tree: Tree<K, V>,
  id: NodeId,
  height: Int,
  index: Int,
  wanted: any Wanted of K,
) {
  require is_aimed(tree, wanted), height >= 0, tree.has_node(id, height)
  claim passes_at(tree, id, height, index, wanted)
    == (tree.reach(id, height, index) <= wanted.rank())

  if height == 0 { tree.leaf_settles(id, index) } else { tree.branch_settles(id, height, index) }
}

proof fn probes_tell<K: Copy + Owned, V: Owned>(
  tree: Tree<K, V>,
  id: NodeId,
  height: Int,
  from: Int,
  to: Int,
  wanted: any Wanted of K,
) {
  require is_aimed(tree, wanted), height >= 0, tree.has_node(id, height)
  claim every index in from..to {
    passes_at(tree, id, height, index, wanted) == (tree.reach(id, height, index) <= wanted.rank())
  }

  claim if height == 0 {
    tree.leaves.can_walk_from(id) and is_divided(tree.leaves, id, from, to, wanted)
  } else {
    tree.branches.can_walk_from(id) and is_divided(tree.branches, id, from, to, wanted)
  }

  prove every j in from..to {
    every i in from..j {
      if passes_at(tree, id, height, j, wanted) { passes_at(tree, id, height, i, wanted) }
    }
  } by {
    probe_tells(tree, id, height, i, wanted)
    probe_tells(tree, id, height, j, wanted)
    tree.reach_ascends(id, height, i, j)
  }
}

// The answer is under this slot.
inline spec fn leads_to<K: Copy + Owned, V: Owned>(
  tree: Tree<K, V>,
  place: Place,
  height: Int,
  answer: Int,
) -> Bool {
  tree.has_node(place.node, height)
    and 0 <= place.index < tree.slots_of(place.node, height)
    and tree.reach(place.node, height, place.index - 1)
      <= answer
      < tree.reach(place.node, height, place.index)
}

// The answer is under this node.
inline spec fn holds_answer<K: Copy + Owned, V: Owned>(
  tree: Tree<K, V>,
  id: NodeId,
  height: Int,
  answer: Int,
) -> Bool {
  tree.has_node(id, height)
    and tree.reach(id, height, -1) <= answer < tree.reach(id, height, tree.slots_of(id, height) - 1)
}

// The scout is on a slot, and hasn't gone past the answer.
spec fn Scout.is_on_track<K: Copy + Owned, V: Owned>(self, tree: Tree<K, V>, answer: Int) -> Bool {
  @height >= 0
    and @stride >= stride_growth
    and tree.has_node(@place.node, @height)
    and 0 <= @place.index < tree.slots_of(@place.node, @height)
    and if @direction is :forward {
      tree.reach(@place.node, @height, @place.index - 1) <= answer
    } else {
      answer < tree.reach(@place.node, @height, @place.index)
    }
}

// The index of the slot that the next stride probes.
inline spec fn Scout.probed(self) -> Int {
  @place.index + if @direction is :forward { @stride - 1 } else { -@stride }
}

// What one stride along a level does: the scout goes on to `after`, or else it finds a slot.
spec fn Scout.strode_to<K: Copy + Owned, T: Owned>(
  self,
  after: Scout,
  found: Place?,
  nodes: Nodes<K, T>,
  wanted: any Wanted of K,
) -> Bool {
  is_forward = @direction is :forward
  first = if is_forward { @place.index } else { @place.index + 1 - @stride }
  (found is none) == (passes(nodes, @place.node, @probed(), wanted) == is_forward)
    and if found is some(slot) {
      after == self and any index in first..first + @stride {
        nodes.settle(@place.node, index).is_at(slot)
          and (index == first or passes(nodes, @place.node, index - 1, wanted))
          and not passes(nodes, @place.node, index, wanted)
      }
    } else {
      after.direction == @direction
        and after.height == @height
        and after.origin == @origin
        and after.stride == @stride * stride_growth
        and nodes.settle(@place.node, @probed() + Int(is_forward)).is_at(after.place)
    }
}

proof fn Scout.stride_ends_well<K: Copy + Owned, V: Owned>(
  self,
  after: Scout,
  found: Place?,
  tree: Tree<K, V>,
  wanted: any Wanted of K,
) {
  require is_aimed(tree, wanted), @is_on_track(tree, wanted.rank())
  require if @height == 0 {
    @strode_to(after, found, tree.leaves, wanted)
  } else {
    @strode_to(after, found, tree.branches, wanted)
  }

  claim if found is some(slot) {
    leads_to(tree, slot, @height, wanted.rank())
  } else {
    after.is_on_track(tree, wanted.rank())
  }

  from = @place.index - @stride
  to = @place.index + @stride
  probes_tell(tree, @place.node, @height, from, to, wanted)
  prove every index in from..=to { tree.settles_well(@place.node, @height, index) } by {
    tree.index_settles(@place.node, @height, index)
  }
}
