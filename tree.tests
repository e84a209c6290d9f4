import random

// Checks every link, key and width in the tree, a level at a time from the root. Returns the
// entries in order, with the end last.
pub fn checked_entries<V: Owned>(tree: Tree<Int, V>) -> List<EntryId> {
  var root = first_leaf
  while tree.node(root).parent is some(parent) { root = parent }
  expect tree.node(root).is_leaf or tree.node(root).children.size >= 2

  var level: List<NodeId> = [root], node_count = 0
  loop {
    node_count += level.size
    for at, id in level {
      node = tree.node(id)
      expect node.previous == level.get(at - 1) and node.next == level.get(at + 1)
      expect node.is_leaf == tree.node(level[0]).is_leaf
      expect node.keys.size == node.children.size - Int(node.next is none)
      expect node.children.size <= 4 * tree.min_width
      expect id == root or node.children.size >= tree.min_width
      for index, child in node.children {
        if node.is_leaf {
          expect tree.place_of(EntryId(child)) == Place { node: id, index }
        } else {
          below = tree.node(NodeId(child))
          expect tree.place_above(NodeId(child)) == Place { node: id, index }
          expect node.keys.get(index) == below.keys.get(below.children.size - 1)
        }
      }
    }

    children = level.flat_map(id => copy tree.node(id).children)
    if tree.node(level[0]).is_leaf {
      expect level[0] == first_leaf and children.last() == u32(end)
      expect children.size == tree.size + 1
      expect tree.values.count(value => value is not none) == tree.size
      expect tree.values.size == children.size + tree.spare_entries.size
      expect tree.nodes.size == node_count + tree.spare_nodes.size
      return children.map(child => EntryId(child))
    }

    level = children.map(child => NodeId(child))
  }
}

pub fn height<V: Owned>(tree: Tree<Int, V>) -> Int {
  var id = first_leaf, levels = 1
  while tree.node(id).parent is some(parent) {
    id = parent
    levels += 1
  }

  levels
}

// A tree with the narrowest nodes, beside a list of what it should hold. The tree never compares
// keys, so here they're just serial numbers.
type Pair {
  tree: Tree<Int, Text> = Tree.new(2),
  entries: List<EntryId> = [end],
  keys: List<Int> = [],
  serial: Int = 0,
}

fn Pair.insert(edit self, at: Int) {
  @serial += 1
  @entries.insert(at, @tree.insert(@tree.place_of(@entries[at]), @serial, "v{@serial}"))
  @keys.insert(at, @serial)
}

fn Pair.remove(edit self, at: Int) {
  expect @tree.remove(@tree.place_of(@entries.remove(at))) == "v{@keys.remove(at)}"
}

fn Pair.check(self) {
  expect checked_entries(@tree) == @entries
  for at, key in @keys {
    expect @tree.key_at(@tree.place_of(@entries[at])) == key
    expect @tree.value_of(@entries[at]) == "v{key}"
  }
}

test "an empty tree has only its end" {
  tree = Tree<Int, Text>.new(2)
  expect checked_entries(tree) == [end]
  expect tree.entry_at(tree.first()) == end
  expect tree.key_at(tree.first()) is none and tree.value_of(end) is none
}

type Side = front | middle | back

fn Side.pick(self, count: Int) -> Int {
  match self {
    :front => 0
    :middle => count / 2
    :back => count - 1
  }
}

test "entries keep their ids and their order through splits on every level" {
  side = each(Side.all)
  var pair = Pair {}
  for _ in 0..250 {
    pair.insert(side.pick(pair.entries.size))
    pair.check()
  }

  expect height(pair.tree) == 4
}

test "steps along a level cross its links and stop at its ends" {
  var pair = Pair {}
  for at in 0..30 { pair.insert(at) }
  places = pair.entries.map(entry => pair.tree.place_of(entry))
  for at, place in places {
    for steps in 0..35 {
      ahead = min(at + steps, 30)
      behind = max(at - steps, 0)
      expect pair.tree.forward(place, steps) == (places[ahead], ahead - at)
      expect pair.tree.backward(place, steps) == (places[behind], at - behind)
    }
  }
}

test "entries keep their ids and their order through merges, until the tree is empty" {
  grown_at = each(Side.all)
  cut_at = each(Side.all)
  var pair = Pair {}
  for _ in 0..250 { pair.insert(grown_at.pick(pair.entries.size)) }
  while not pair.keys.is_empty() {
    pair.remove(cut_at.pick(pair.keys.size))
    pair.check()
  }

  expect height(pair.tree) == 1
}

test "a merge with a full sibling is split again" {
  var pair = Pair {}
  for _ in 0..11 { pair.insert(pair.keys.size) }
  expect pair.tree.nodes.filter(node => node.is_leaf).map(node => node.children.size) == [4, 8]
  for _ in 0..3 { pair.remove(0) }
  pair.check()
  expect pair.tree.node(first_leaf).children.size == 4 and height(pair.tree) == 2
}

test "a tree stays sound as it grows and shrinks at random" {
  var rng = random.new(each(0..4)), pair = Pair {}
  for percent_inserts in [90, 50, 15, 80, 10] {
    for _ in 0..250 {
      if pair.keys.is_empty() or rng.below(100) < percent_inserts {
        pair.insert(rng.below(pair.entries.size))
      } else {
        pair.remove(rng.below(pair.keys.size))
      }

      pair.check()
    }
  }
}

test "a steady turnover of entries needs no more memory" {
  var pair = Pair {}
  for at in 0..50 { pair.insert(at) }
  for _ in 0..2000 {
    pair.remove(0)
    pair.insert(49)
  }

  pair.check()
  expect pair.tree.values.size == 51 and pair.tree.nodes.size <= 20
}
