// A level-linked B+ tree. It keeps entries in the places where it's told to put them, and can't
// compare keys, since its K isn't Ordered.
//
// Every level has the same form: a row of slots, cut into nodes that are linked both ways. A leaf's
// slot holds an entry and its key. A branch's slot holds a node and a copy of that node's last key.
// The last slot of each level has no key, and stands for the end of the map. So an insertion, which
// always goes before some slot, never changes the key above it.

// An entry keeps its id for as long as it's in the tree, whichever leaf it moves to. That's how a
// finger survives splits and merges.
pub type EntryId = distinct u32

pub type NodeId = distinct u32

// The entry in the last slot of the leaves. It has no key or value.
pub const end = EntryId(0)

// A split or a merge keeps its left node, so the first leaf never changes.
const first_leaf = NodeId(0)

// A slot on any level. It's only good until the tree is next changed.
pub data Place { node: NodeId, index: Int }

type Node<K: Owned> {
  // One for each child, except that the last node of a level has one fewer.
  keys: List<K>,
  // EntryIds in a leaf, and NodeIds in a branch.
  children: List<u32>,
  is_leaf: Bool,
  parent: NodeId? = none,
  previous: NodeId? = none,
  next: NodeId? = none,
}

pub type Tree<K: Copy + Owned, V: Owned> {
  // The fewest slots that a node may have, unless it's the root.
  pub readonly min_width: Int,
  pub readonly size: Size = 0,
  nodes: List<Node<K>>,
  // These two are indexed by EntryId.
  leaves: List<NodeId>,
  values: List<V?>,
  // Ids that were given up, to be used again.
  spare_nodes: List<NodeId> = [],
  spare_entries: List<EntryId> = [],
}

pub fn Tree.new(min_width: Int) -> Tree<K, V> {
  require min_width >= 2

  Tree {
    min_width,
    nodes: [Node { keys: [], children: [u32(end)], is_leaf: true }],
    leaves: [first_leaf],
    values: [none],
  }
}

// The halves of a split are well above the minimum, so they aren't soon merged again.
fn Tree.max_width(self) -> Int { 4 * @min_width }

fn Tree.node(self, id: NodeId) -> edit Node<K> { @nodes[u32(id)] }

// Returns the place of the first entry, which is the end if the tree is empty.
pub fn Tree.first(self) -> Place { Place { node: first_leaf, index: 0 } }

// Returns the place of the end.
pub fn Tree.last(self) -> Place { @place_of(end) }

pub fn Tree.keys_in(self, id: NodeId) -> [K] { @node(id).keys }

// Returns the node in a branch's slot, or none for a leaf's slot.
pub fn Tree.node_below(self, place: Place) -> NodeId? {
  node = @node(place.node)
  if node.is_leaf { none } else { NodeId(node.children[place.index]) }
}

// Returns none for the last slot of a level.
pub fn Tree.key_at(self, place: Place) -> read K? { @node(place.node).keys.get(place.index) }

pub fn Tree.entry_at(self, place: Place) -> EntryId {
  require @node(place.node).is_leaf

  EntryId(@node(place.node).children[place.index])
}

// Returns none for the end.
pub fn Tree.value_of(self, entry: EntryId) -> edit V? { try @values[u32(entry)] }

pub fn Tree.place_of(self, entry: EntryId) -> Place { @place_in(@leaves[u32(entry)], u32(entry)) }

// Returns the slot that holds this node, or none for the root.
pub fn Tree.place_above(self, id: NodeId) -> Place? { @place_in(try @node(id).parent, u32(id)) }

fn Tree.place_in(self, node: NodeId, child: u32) -> Place {
  index = @node(node).children.find(child) else panic("a child is listed in its parent")
  Place { node, index }
}

// Goes `steps` slots along a level, stopping at its last. Also returns how many steps it took.
pub fn Tree.forward(self, start: Place, steps: Int) -> (Place, Int) {
  var id = start.node, index = start.index + steps
  loop {
    node = @node(id)
    last = node.children.size - 1
    if index <= last { return (Place { node: id, index }, steps) }
    id = node.next else return (Place { node: id, index: last }, steps - (index - last))
    index -= node.children.size
  }
}

// Goes `steps` slots back along a level, stopping at its first. Also returns how many it took.
pub fn Tree.backward(self, start: Place, steps: Int) -> (Place, Int) {
  var id = start.node, index = start.index - steps
  while index < 0 {
    id = @node(id).previous else return (Place { node: id, index: 0 }, steps + index)
    index += @node(id).children.size
  }

  (Place { node: id, index }, steps)
}

// Adds an entry just before the one at `place`. The caller sees to it that the key belongs there.
pub fn Tree.insert(edit self, place: Place, take key: K, take value: V) -> EntryId {
  require @node(place.node).is_leaf

  entry = @spare_entries.pop() else { @new_entry_id() }
  @values[u32(entry)] = value
  @leaves[u32(entry)] = place.node
  @size += 1
  @add_slot(place, key, u32(entry))
  entry
}

fn Tree.new_entry_id(edit self) -> EntryId {
  entry = EntryId(u32(@values.size))
  @values.push(none)
  @leaves.push(first_leaf)
  entry
}

fn Tree.add_slot(edit self, place: Place, take key: K, child: u32) {
  edit node = @node(place.node)
  node.keys.insert(place.index, key)
  node.children.insert(place.index, child)

  // allow(may-not-terminate): each call is one level nearer the root.
  @split_if_too_wide(place.node)
}

// Moves the second half of a node to a new neighbor.
fn Tree.split_if_too_wide(edit self, left_id: NodeId) {
  if @node(left_id).children.size <= @max_width() { return }
  above = @place_above(left_id) else { @add_root(left_id) }

  edit left = @node(left_id)
  half = left.children.size / 2
  last_key = copy left.keys[half - 1]
  right = Node {
    keys: left.keys.split_off(half),
    children: left.children.split_off(half),
    is_leaf: left.is_leaf,
    parent: above.node,
  }

  right_id = @add_node(right)
  @link(right_id, @node(left_id).next)
  @link(left_id, right_id)

  // The old slot's key is now the right half's last, so it's the left half that needs a new slot.
  @node(above.node).children[above.index] = u32(right_id)
  @add_slot(above, last_key, u32(left_id))
}

// Puts a new root above the old one, and returns its only slot.
fn Tree.add_root(edit self, old_root: NodeId) -> Place {
  Place { node: @add_node(Node { keys: [], children: [u32(old_root)], is_leaf: false }), index: 0 }
}

fn Tree.add_node(edit self, take node: Node<K>) -> NodeId {
  id = @spare_nodes.pop() else { NodeId(u32(@nodes.size)) }
  if u32(id) < @nodes.size { @nodes[u32(id)] = node } else { @nodes.push(node) }
  @adopt_children(id)
  id
}

// Removes the entry at `place`, and returns its value. Its id may be given to a later entry.
pub fn Tree.remove(edit self, place: Place) -> V {
  entry = @entry_at(place)
  value = @values[u32(entry)].take() else panic("the end is never removed")
  @spare_entries.push(entry)
  @size -= 1

  edit leaf = @node(place.node)
  leaf.keys.remove(place.index)
  leaf.children.remove(place.index)
  if place.index == leaf.children.size { @copy_last_key_up(place.node) }
  @merge_if_too_narrow(place.node)
  value
}

// Gives a node's new last key to each slot above it that had the old one.
fn Tree.copy_last_key_up(edit self, id: NodeId) {
  above = @place_above(id) else panic("only the last node of a level can be the root")
  last_key = copy @node(id).keys[@node(id).keys.size - 1]
  edit parent = @node(above.node)
  parent.keys[above.index] = last_key

  // allow(may-not-terminate): each call is one level nearer the root.
  if above.index == parent.children.size - 1 { @copy_last_key_up(above.node) }
}

// Joins a node to a sibling. If that makes one that's too wide, it's split evenly again.
fn Tree.merge_if_too_narrow(edit self, id: NodeId) {
  if @node(id).children.size >= @min_width { return }
  above = @place_above(id) else return @drop_root_if_needless(id)

  // The left node takes over the right one's key in the parent, since that's now its last.
  index = max(above.index - 1, 0)
  edit parent = @node(above.node)
  left_id = NodeId(parent.children[index])
  right_id = NodeId(parent.children.remove(index + 1))
  parent.keys.remove(index)

  right = @remove_node(right_id)
  @link(left_id, right.next)
  @node(left_id).keys.append(take right.keys)
  @node(left_id).children.append(take right.children)
  @adopt_children(left_id)

  @split_if_too_wide(left_id)

  // allow(may-not-terminate): each call is one level nearer the root.
  @merge_if_too_narrow(above.node)
}

fn Tree.drop_root_if_needless(edit self, root: NodeId) {
  if @node(root).is_leaf or @node(root).children.size > 1 { return }
  only_child = NodeId(@remove_node(root).children[0])
  @node(only_child).parent = none
}

fn Tree.remove_node(edit self, id: NodeId) -> Node<K> {
  @spare_nodes.push(id)
  replace(edit @node(id), Node { keys: [], children: [], is_leaf: true })
}

// Points each of a node's children back at it.
fn Tree.adopt_children(edit self, id: NodeId) {
  for index in 0..@node(id).children.size {
    child = @node(id).children[index]
    if @node(id).is_leaf { @leaves[child] = id } else { @nodes[child].parent = id }
  }
}

fn Tree.link(edit self, left: NodeId, right: NodeId?) {
  @node(left).next = right
  if right is some(id) { @node(id).previous = left }
}
