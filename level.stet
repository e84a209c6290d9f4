// The nodes of a tree, and the links along its levels. It can't compare keys, since its K isn't
// Ordered.
//
// Every level has the same form: a row of slots, cut into nodes that are linked both ways. A slot
// holds a key and an item, which is a value in a leaf and a child in a branch. The last slot of
// each level has no key, and stands for the end of the map.

pub type NodeId = distinct u32

// A slot on any level. Inserting or removing one changes the places of those after it in the node.
pub data Place { node: NodeId, index: Int }

// These fields come to 64 bytes, which is one line of the processor's cache.
pub data Node<K: Owned, T: Owned> {
  // One for each slot, except that the last node of a level has one fewer.
  keys: List<K> = [],
  // One for each slot, except that the last leaf has one fewer.
  items: List<T> = [],
  previous: NodeId? = none,
  next: NodeId? = none,
  parent: NodeId? = none,
  index_in_parent: u8 = 0,
}

// Returns how many slots the node has.
pub fn Node.width(self) -> Int { @keys.size + Int(@next is none) }

// Returns the slot that holds this node, or none for the root.
pub fn Node.place_above(self) -> Place? { Place { node: try @parent, index: @index_in_parent } }

pub fn Node.hang_from(edit self, place: Place) {
  @parent = place.node
  @index_in_parent = u8(place.index)
}

// Starts loading the keys into the processor's cache. Their size isn't known here. Asking for every
// third reaches all of a list of Texts, and costs little more for Ints than every eighth.
pub inline fn Node.prefetch_keys(self) {
  for index in 0..@keys.size by 3 { @keys.prefetch(index) }
}

// Only one item is wanted at a time, and they may be large, so this asks for fewer.
pub inline fn Node.prefetch_items(self) {
  for index in 0..@items.size by 8 { @items.prefetch(index) }
}

// A leaf's lists grow by this many slots at a time. Doubling would leave a third of them unused.
const growth_step = 4

// Makes room for one more slot. The last leaf is left to double, since appending soon fills it.
pub inline fn Node.make_room(edit self) {
  if @next is none { return }
  more = growth_step - @keys.size % growth_step
  @keys.reserve_exact(more)
  @items.reserve_exact(more)
}

// All the leaves of a tree, or all its branches.
pub type Nodes<K: Copy + Owned, T: Owned> {
  pub readonly all: List<Node<K, T>>,
  // Ids that were given up, to be used again.
  pub readonly spare: List<NodeId>,
}

pub fn Nodes.new(take all: List<Node<K, T>>) -> Nodes<K, T> { Nodes { all, spare: [] } }

pub fn Nodes.at(self, id: NodeId) -> edit Node<K, T> { @all[u32(id)] }

// Returns none for the last slot of a level.
pub inline fn Nodes.key_at(self, place: Place) -> read K? { @at(place.node).keys.get(place.index) }

// Returns the place that's `steps` slots along a level, either way. If that's beyond one of the
// level's ends, its index is out of range for the node at that end.
pub inline fn Nodes.step(self, start: Place, steps: Int) -> Place {
  claim if @can_walk_from(start.node) { @settle(start.node, start.index + steps).is_at(result) }

  index = start.index + steps
  if 0 <= index < @at(start.node).keys.size { return Place { ..start, index } }
  @cross(start, steps)
}

// The same, for a step that's likely to leave the node.
pub fn Nodes.cross(self, start: Place, steps: Int) -> Place {
  claim if @can_walk_from(start.node) { @settle(start.node, start.index + steps).is_at(result) }

  spec goal = @settle(start.node, start.index + steps)
  var id = start.node, index = start.index + steps
  while index < 0 and @at(id).previous is some(previous) {
    id = previous
    index += @at(id).keys.size
  }

  while index >= @at(id).keys.size and @at(id).next is some(next) {
    invariant if @can_walk_from(start.node) { @is_in_use(id) and @settle(id, index) == goal }
    invariant index >= 0 or @at(id).previous is none

    index -= @at(id).keys.size
    id = next
  }

  Place { node: id, index }
}

pub fn Nodes.add(edit self, take node: Node<K, T>) -> NodeId {
  id = @spare.pop() else { NodeId(u32(@all.size)) }
  if u32(id) < @all.size { @all[u32(id)] = node } else { @all.push(node) }
  id
}

pub fn Nodes.remove(edit self, id: NodeId) -> Node<K, T> {
  @spare.push(id)
  replace(edit @at(id), Node {})
}

// Moves the slots from `cut` on to a new neighbor, which has no parent yet.
internal fn Nodes.split(edit self, cut: Place) -> NodeId {
  spec was = (old self).at(cut.node)

  proved require @is_valid(), @is_in_use(cut.node)
  claim @is_valid()
  claim not (old self).is_in_use(result),
    @all.size == max(old @all.size, u32(result) + 1),
    u32(result) <= old @all.size
  claim every id: NodeId { @is_in_use(id) == ((old self).is_in_use(id) or id == result) }
  claim 0 <= cut.index <= min(was.keys.size, was.items.size)
  claim @at(cut.node).is_like(Node {
    ..was,
    keys: was.keys[..cut.index],
    items: was.items[..cut.index],
    next: result,
  })

  claim @at(result).is_like(Node {
    keys: was.keys[cut.index..],
    items: was.items[cut.index..],
    previous: cut.node,
    next: was.next,
  })

  claim @kept_others(old self, cut.node, result)

  edit left = @at(cut.node)
  right = Node { keys: left.keys.split_off(cut.index), items: left.items.split_off(cut.index) }
  left.keys.shrink_to_fit()
  left.items.shrink_to_fit()
  right_id = @add(right)
  @link(right_id, @at(cut.node).next)
  @link(cut.node, right_id)
  right_id
}

// Moves all the slots of a node to the one before it. Returns the place of the first that moved.
internal fn Nodes.join(edit self, left_id: NodeId, right_id: NodeId) -> Place {
  spec a = (old self).at(left_id)
  spec b = (old self).at(right_id)

  proved require @is_valid(),
    @is_in_use(left_id),
    @at(left_id).next == right_id,
    left_id != right_id
  claim @is_valid()
  claim @all.size == old @all.size
  claim every id: NodeId {
    @is_in_use(id) == ((old self).is_in_use(id) and id != right_id)
  }

  claim result.node == left_id and result.index == a.keys.size
  claim @at(left_id)
    .is_like(Node { ..a, keys: a.keys + b.keys, items: a.items + b.items, next: b.next })
  claim @kept_others(old self, left_id, right_id)

  right = @remove(right_id)
  @link(left_id, right.next)
  edit left = @at(left_id)
  seam = Place { node: left_id, index: left.keys.size }
  left.keys.reserve_exact(right.keys.size)
  left.items.reserve_exact(right.items.size)
  left.keys.append(take right.keys)
  left.items.append(take right.items)
  seam
}

fn Nodes.link(edit self, left: NodeId, right: NodeId?) {
  @at(left).next = right
  if right is some(id) { @at(id).previous = left }
}

// The claims are written in these terms, which are never compiled.

pub spec fn Nodes.is_in_use(self, id: NodeId) -> Bool { u32(id) < @all.size and not @spare.has(id) }

// Neighbors point at each other, and no id is spare twice.
pub spec fn Nodes.is_valid(self) -> Bool {
  (every id in @spare { u32(id) < @all.size })
    and (every j in 0..@spare.size {
      every i in 0..j { @spare[i] != @spare[j] }
    })
    and every id: NodeId {
      if @is_in_use(id) {
        (if @at(id).next is some(next) { @is_in_use(next) and @at(next).previous == id })
          and if @at(id).previous is some(previous) {
            @is_in_use(previous) and @at(previous).next == id
          }
      }
    }
}

// The nodes are the same, though they may come after different neighbors.
pub inline spec fn Node.is_like(self, other: Node<K, T>) -> Bool {
  identical(self, Node { ..other, previous: @previous })
    and (@previous is none) == (other.previous is none)
}

pub spec fn Nodes.kept_others(self, before: Nodes<K, T>, a: NodeId, b: NodeId) -> Bool {
  every id: NodeId {
    if before.is_in_use(id) and id != a and id != b {
      @is_in_use(id) and @at(id).is_like(before.at(id))
    }
  }
}

// Nothing has changed, except for the slots that the nodes hang from.
pub spec fn Nodes.only_rehung(self, before: Nodes<K, T>) -> Bool {
  identical(@spare, before.spare) and @all.size == before.all.size and every id: NodeId {
    if u32(id) < @all.size {
      was = before.at(id)
      now = @at(id)
      identical(now.keys, was.keys)
        and identical(now.items, was.items)
        and now.next == was.next
        and now.previous == was.previous
    }
  }
}

// These four have an answer for any id.

pub inline spec fn Nodes.above(self, id: NodeId) -> Place? {
  if u32(id) < @all.size and @at(id).parent is some(node) {
    Place { node, index: @at(id).index_in_parent }
  } else {
    none
  }
}

pub inline spec fn Nodes.next_of(self, id: NodeId) -> NodeId? {
  if u32(id) < @all.size { @at(id).next } else { none }
}

pub inline spec fn Nodes.has_previous(self, id: NodeId) -> Bool {
  u32(id) < @all.size and @at(id).previous is not none
}

pub inline spec fn Nodes.last_key_of(self, id: NodeId) -> K? {
  if @next_of(id) is not none { @at(id).keys.get(@at(id).keys.size - 1) } else { none }
}

pub spec fn Nodes.can_walk_from(self, start: NodeId) -> Bool {
  @is_valid() and @is_in_use(start) and every id: NodeId {
    if @is_in_use(id) { @at(id).slots() > 0 }
  }
}

// The width, for claims.
pub inline spec fn Node.slots(self) -> Int { @keys.size + Int(@next is none) }

pub inline spec fn Node.is_alone(self) -> Bool { @previous is none and @next is none }

// A place whose index can be any number.
pub spec data Spot { node: NodeId, index: Int }

pub inline spec fn Spot.is_at(self, place: Place) -> Bool {
  @node == place.node and @index == place.index
}

// Finds the slot that an index stands for, when it runs on into the nodes on either side.
pub spec fn Nodes.settle(self, id: NodeId, index: Int) -> Spot {
  decreases @way_to_go(id, index)

  if not @can_walk_from(id) { return Spot { node: id, index } }
  node = @at(id)
  if index < 0 and node.previous is some(previous) {
    @settle(previous, index + @at(previous).keys.size)
  } else if index >= node.keys.size and node.next is some(next) {
    @settle(next, index - node.keys.size)
  } else {
    Spot { node: id, index }
  }
}

// This shrinks with each node that `settle` passes.
pub inline spec fn Nodes.way_to_go(self, id: NodeId, index: Int) -> Int {
  if @is_in_use(id) and 0 <= index < @at(id).keys.size { 0 } else { max(index, -index) + 1 }
}

// An index only stays out of range at an end of its level.
pub proof fn Nodes.settles(self, id: NodeId, index: Int) {
  require @can_walk_from(id)

  spot = @settle(id, index)

  claim @is_in_use(spot.node)
  claim spot.index >= 0 or @at(spot.node).previous is none
  claim spot.index < @at(spot.node).keys.size or @at(spot.node).next is none
  claim spot.index >= 0 or index < 0
  claim spot.index < @at(spot.node).slots() or index >= @at(id).slots()

  decreases @way_to_go(id, index)

  node = @at(id)
  if index < 0 and node.previous is some(previous) {
    @settles(previous, index + @at(previous).keys.size)
  }

  if index >= node.keys.size and node.next is some(next) { @settles(next, index - node.keys.size) }
}

// Two walks in a row end where one walk of their sum does.
pub proof fn Nodes.settles_on(self, id: NodeId, index: Int, more: Int) {
  require @can_walk_from(id)
  claim @settle(@settle(id, index).node, @settle(id, index).index + more)
    == @settle(id, index + more)
  decreases @way_to_go(id, index)

  node = @at(id)
  if index < 0 and node.previous is some(previous) {
    @settles_on(previous, index + @at(previous).keys.size, more)
  }

  if index >= node.keys.size and node.next is some(next) {
    @settles_on(next, index - node.keys.size, more)
  }
}
