// Finger search. The answer to a search is the first entry whose key isn't before the wanted one,
// or else the end.
//
// A search gallops along a level in growing strides, and climbs once they outgrow a node. When it
// has overshot, it bisects the last stride and comes straight down. The level links mean that it
// never has to climb just to get around a boundary between subtrees.
//
// Keys aren't Ordered here either. The caller's `is_before` makes every comparison, and can count
// them.

import ./level { Node, Nodes, Place }
import ./tree { Tree }

// Each stride is this many times the last. It takes fewer comparisons than doubling at nearly every
// distance, since the probes that it saves on the way out outnumber those that it adds to
// bisecting.
const stride_growth = 4

// Returns how many of `count` sorted items are before the wanted key.
pub fn bisect(count: Size, is_before: fn(Int) -> Bool) -> Size {
  var low: Size = 0, high = count
  while low < high {
    middle = (low + high) / 2
    if is_before(middle) { low = middle + 1 } else { high = middle }
  }

  low
}

// On one level, the answer is at or under `first`, or one of the `unknown` slots that follow it.
type Span { first: Place, unknown: Size }

pub type Direction = forward | backward

// A gallop in progress. Going forward, the answer isn't before `place`, and going backward it isn't
// after it. Both stay true of the slot above, so climbing costs no comparison.
type Scout { direction: Direction, place: Place, height: Int = 0, stride: Int = 1 }

// Makes at most one stride. Returns the answer, once that's been passed.
fn Scout.step<K: Copy + Owned, V: Owned>(
  edit self,
  tree: Tree<K, V>,
  is_before: fn(K) -> Bool,
) -> Place? {
  if @stride > tree.min_width and tree.place_above(@place.node, @height) is some(above) {
    @place = above
    @height += 1
    @stride = 1
  }

  if @height == 0 {
    return narrow(tree.leaves, try @probe(tree.leaves, is_before), is_before)
  }

  place = narrow(tree.branches, try @probe(tree.branches, is_before), is_before)
  descend(tree, place, @height, is_before)
}

// Makes at most one comparison.
fn Scout.probe<K: Copy + Owned, T: Owned>(
  edit self,
  nodes: Nodes<K, T>,
  is_before: fn(K) -> Bool,
) -> Span? {
  match @direction {
    :forward => {
      (probe, steps) = nodes.forward(@place, @stride - 1)
      if not is_slot_before(nodes, probe, is_before) {
        return Span { first: @place, unknown: steps }
      }

      @place = nodes.forward(probe, 1).0
    }
    :backward => {
      (probe, steps) = nodes.backward(@place, @stride)
      if steps == 0 { return Span { first: @place, unknown: 0 } }
      if is_slot_before(nodes, probe, is_before) {
        return Span { first: nodes.forward(probe, 1).0, unknown: steps - 1 }
      }

      @place = probe
    }
  }

  @stride *= stride_growth
  none
}

fn is_slot_before<K: Copy + Owned, T: Owned>(
  nodes: Nodes<K, T>,
  place: Place,
  is_before: fn(K) -> Bool,
) -> Bool {
  nodes.key_at(place) is some(key) and is_before(key)
}

// Narrows a span to one slot.
fn narrow<K: Copy + Owned, T: Owned>(
  nodes: Nodes<K, T>,
  span: Span,
  is_before: fn(K) -> Bool,
) -> Place {
  steps =
    bisect(span.unknown, n => is_slot_before(nodes, nodes.forward(span.first, n).0, is_before))
  nodes.forward(span.first, steps).0
}

// Follows a branch's slot down to a leaf.
fn descend<K: Copy + Owned, V: Owned>(
  tree: Tree<K, V>,
  start: Place,
  height: Int,
  is_before: fn(K) -> Bool,
) -> Place {
  var child = tree.branches.at(start.node).items[start.index]
  for _ in 1..height {
    branch = tree.branches.at(child)
    child = branch.items[index_in(branch, is_before)]
  }

  Place { node: child, index: index_in(tree.leaves.at(child), is_before) }
}

// A node's last slot has the same key as the slot above, so it's known not to be before.
fn index_in<K: Owned, T: Owned>(node: Node<K, T>, is_before: fn(K) -> Bool) -> Size {
  bisect(node.width() - 1, index => is_before(node.keys[index]))
}

// Searches from any place in a leaf.
pub fn from_place<K: Copy + Owned, V: Owned>(
  tree: Tree<K, V>,
  start: Place,
  is_before: fn(K) -> Bool,
) -> Place {
  var scout = if is_slot_before(tree.leaves, start, is_before) {
    Scout { direction: :forward, place: tree.leaves.forward(start, 1).0 }
  } else {
    Scout { direction: :backward, place: start }
  }

  loop {
    if scout.step(tree, is_before) is some(answer) { return answer }
  }
}

// Searches from both sides at once, so that the cost depends on the nearer. The answer has to be in
// the leaves from `low` to `high`. If it was found without climbing, this also says which way the
// gallop that found it was going.
pub fn between<K: Copy + Owned, V: Owned>(
  tree: Tree<K, V>,
  low: Place,
  high: Place,
  is_before: fn(K) -> Bool,
) -> (Place, Direction?) {
  var scouts = [
    Scout { direction: :forward, place: low },
    Scout { direction: :backward, place: high },
  ]
  loop {
    for edit scout in scouts {
      answer = scout.step(tree, is_before) else continue
      return (answer, if scout.height > 0 { none } else { scout.direction })
    }
  }
}
