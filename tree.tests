import random

// Checks the links and widths of one level, whose nodes are listed in order.
fn check_level<T: Owned>(nodes: Nodes<Int, T>, ids: [NodeId], min_width: Int) {
  for at, id in ids {
    node = nodes.at(id)
    expect node.previous == ids.get(at - 1) and node.next == ids.get(at + 1)
    expect node.width() <= 4 * min_width
    expect node.parent is none or node.width() >= min_width
  }
}

// Checks every link, key and width in the tree, a level at a time from the root. Returns the places
// of the entries in order, with the end last.
pub fn checked_places<V: Owned>(tree: Tree<Int, V>) -> List<Place> {
  var root = first_leaf
  for below in 0..height(tree) - 1 { root = tree.place_above(root, below)?.node else root }
  expect height(tree) == 1 or tree.branches.at(root).width() >= 2

  var ids: List<NodeId> = [root], branch_count = 0
  for below in reverse 0..height(tree) - 1 {
    branch_count += ids.size
    check_level(tree.branches, ids, tree.min_width)
    for id in ids {
      branch = tree.branches.at(id)
      expect branch.items.size == branch.width()
      for index, child in branch.items {
        expect tree.place_above(child, below) == Place { node: id, index }
        expect branch.keys.get(index)
          == if below == 0 {
            last_key(tree.leaves.at(child))
          } else {
            last_key(tree.branches.at(child))
          }
      }
    }

    ids = ids.flat_map(id => copy tree.branches.at(id).items)
  }

  check_level(tree.leaves, ids, tree.min_width)
  expect ids.all(id => tree.leaves.at(id).items.size == tree.leaves.at(id).keys.size)
  expect tree.branches.all.size == branch_count + tree.branches.spare.size
  expect tree.leaves.all.size == ids.size + tree.leaves.spare.size
  expect tree.leaves.all.sum(leaf => leaf.items.size) == tree.size

  places = ids.flat_map(node => {
    List.filled_by(tree.leaves.at(node).width(), index => Place { node, index })
  })

  expect places.size == tree.size + 1 and places[0] == first and places.last() == tree.last()
  places
}

fn last_key<T: Owned>(node: Node<Int, T>) -> Int? { node.keys.get(node.width() - 1) }

pub fn height<V: Owned>(tree: Tree<Int, V>) -> Int {
  var id = first_leaf, levels = 1
  while tree.place_above(id, levels - 1) is some(above) {
    id = above.node
    levels += 1
  }

  levels
}

// A tree with the narrowest nodes, beside a list of what it should hold. The tree never compares
// keys, so here they're just serial numbers. Each entry's place is kept up by the shifts alone.
type Pair {
  tree: Tree<Int, Text> = Tree.new(2),
  places: Places = Places { all: [first] },
  keys: List<Int> = [],
  serial: Int = 0,
}

// Places that follow the shifts by the plain rule.
pub data Places { all: List<Place> }

pub Places is Followers {
  Id = Int
  Rest = ()

  fn follow(edit self, shift: Shift) {
    for edit place in @all { place = shift.apply(place) }
  }

  spec fn place_of(self, id: Int) -> Place? { @all.get(id) }

  spec fn is_valid(self) -> Bool { true }

  spec fn rest(self) -> () { () }
}

fn Pair.insert(edit self, at: Int) {
  @serial += 1
  before = @places.all[at]
  place = @tree.insert(before, @serial, "v{@serial}", edit @places)
  @places.all.insert(at, place)
  @keys.insert(at, @serial)
}

fn Pair.remove(edit self, at: Int) {
  place = @places.all[at]
  Removed { key, value, next } = @tree.remove(place, edit @places)
  expect key == @keys.remove(at) and value == "v{key}" and next == @places.all[at]
  expect @places.all[at] == @places.all[at + 1]
  @places.all.remove(at)
}

fn Pair.check(self) {
  expect checked_places(@tree) == @places.all
  for at, key in @keys {
    expect @tree.key_at(@places.all[at]) == key
    expect @tree.value_at(@places.all[at]) == "v{key}"
  }
}

test "an empty tree has only its end" {
  tree = Tree<Int, Text>.new(2)
  expect checked_places(tree) == [first]
  expect tree.last() == first
  expect tree.key_at(first) is none and tree.value_at(first) is none
}

type Side = front | middle | back

fn Side.pick(self, count: Int) -> Int {
  match self {
    :front => 0
    :middle => count / 2
    :back => count - 1
  }
}

test "entries keep their order, and can be followed, through splits on every level" {
  side = each(Side.all)
  var pair = Pair {}
  for _ in 0..250 {
    pair.insert(side.pick(pair.places.all.size))
    pair.check()
  }

  expect height(pair.tree) == 4
}

test "steps along a level cross its links, and run off its ends" {
  var pair = Pair {}
  for at in 0..30 { pair.insert(at) }
  places = pair.places.all
  for at, place in places {
    for steps in 0..35 {
      ahead = min(at + steps, 30)
      behind = max(at - steps, 0)
      expect pair.tree.leaves.step(place, steps)
        == Place { ..places[ahead], index: places[ahead].index + at + steps - ahead }
      expect pair.tree.leaves.step(place, -steps)
        == Place { ..places[behind], index: places[behind].index + at - steps - behind }
    }
  }
}

test "any two places are told apart by their order, however far up they meet" {
  var pair = Pair {}
  for _ in 0..250 { pair.insert(pair.keys.size / 2) }
  expect height(pair.tree) == 4
  for i, a in pair.places.all {
    for j, b in pair.places.all { expect pair.tree.is_before(a, b) == (i < j) }
  }
}

test "entries keep their order, and can be followed, through merges, until the tree is empty" {
  grown_at = each(Side.all)
  cut_at = each(Side.all)
  var pair = Pair {}
  for _ in 0..250 { pair.insert(grown_at.pick(pair.places.all.size)) }
  while not pair.keys.is_empty() {
    pair.remove(cut_at.pick(pair.keys.size))
    pair.check()
  }

  expect height(pair.tree) == 1
}

test "a merge with a full sibling is split again" {
  var pair = Pair {}
  for _ in 0..11 { pair.insert(pair.keys.size) }
  expect pair.tree.leaves.all.map(leaf => leaf.width()) == [4, 8]
  for _ in 0..3 { pair.remove(0) }
  pair.check()
  expect pair.tree.leaves.at(first_leaf).width() == 4 and height(pair.tree) == 2
}

test "a tree stays sound as it grows and shrinks at random" {
  var rng = random.new(each(0..4)), pair = Pair {}
  for percent_inserts in [90, 50, 15, 80, 10] {
    for _ in 0..250 {
      if pair.keys.is_empty() or rng.below(100) < percent_inserts {
        pair.insert(rng.below(pair.places.all.size))
      } else {
        pair.remove(rng.below(pair.keys.size))
      }

      pair.check()
    }
  }
}

test "a steady turnover of entries needs no more memory" {
  var pair = Pair {}
  for at in 0..50 { pair.insert(at) }
  for _ in 0..2000 {
    pair.remove(0)
    pair.insert(49)
  }

  pair.check()
  expect pair.tree.size == 50 and pair.tree.leaves.all.size + pair.tree.branches.all.size <= 20
}

// Moves entries from one pair to another, and checks both.
fn Pair.move_entries(edit self, from: Int, count: Int, edit other: Pair, to: Int) {
  expect @tree.count_between(@places.all[from], @places.all[from + count]) == count
  (source, target) = @tree.move_entries(
    @places.all[from],
    count,
    edit @places,
    edit other.tree,
    other.places.all[to],
    edit other.places,
  )

  expect @places.all[from..=from + count].all(place => place == source)
  expect other.places.all[to] == target
  other.keys.replace_range(to, to, copy @keys[from..from + count])
  other.places.all.replace_range(to, to, copy checked_places(other.tree)[to..to + count])
  @keys.remove_range(from, from + count)
  @places.all.remove_range(from, from + count)
  @check()
  other.check()
}

test "runs of any length move between two trees, and every place follows" {
  min_width = each(2, 8)
  var rng = random.new(each(0..4))
  var a = Pair { tree: Tree.new(min_width) }, b = Pair { tree: Tree.new(min_width) }
  for _ in 0..300 { a.insert(rng.below(a.places.all.size)) }
  for _ in 0..100 {
    if rng.below(2) == 0 { swap(edit a, edit b) }
    count = min(rng.below(2 << rng.below(9)), a.keys.size)
    a.move_entries(rng.below(a.keys.size - count + 1), count, edit b, rng.below(b.keys.size + 1))
  }
}
