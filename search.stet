// Finger search. The answer to a search is the first entry whose key isn't before the wanted one,
// or else the end.
//
// A search gallops along a level in growing strides, and climbs once they outgrow a node. When it
// has overshot, it bisects the last stride and comes straight down. The level links mean that it
// never has to climb just to get around a boundary between subtrees.
//
// Keys aren't Ordered here either. The `Wanted` key makes every comparison, and counts
// them. A processor can't guess how one will turn out, so where it can be, the result is used as a
// number and not to choose a branch.

part proofs/pace, proofs/search

import ./level { NodeId, Nodes, Place }
import ./tree { Tree, least_span }
import ./wanted { Wanted }

// Each stride is this many times the last. It takes fewer comparisons than doubling at nearly every
// distance, since the probes that it saves on the way out outnumber those that it adds to
// bisecting.
const stride_growth = 4

// Finds the first slot that isn't before the wanted key, among `count` that begin `first` steps
// from `start`, given that the last one isn't. Returns how many steps it is from `start`.
inline fn bisect<K: Copy + Owned, T: Owned>(
  nodes: Nodes<K, T>,
  start: Place,
  first: Int,
  count: Int,
  edit wanted: any Wanted of K,
) -> Int {
  proved require can_bisect(
    nodes,
    start.node,
    start.index + first,
    start.index + first + count,
    wanted,
  )
  claim wanted.is_like(old wanted)
  claim first <= result < first + count
  claim result == first or passes(nodes, start.node, start.index + result - 1, old wanted)
  claim not passes(nodes, start.node, start.index + result, old wanted)
  claim wanted.cost() - (old wanted).cost() <= halvings(count)

  var low = first, left = count
  while left > 1 {
    invariant wanted.is_like(old wanted), first <= low < low + left <= first + count

    // The answer is among the slots that are left.
    invariant low == first or passes(nodes, start.node, start.index + low - 1, old wanted)
    invariant not passes(nodes, start.node, start.index + low + left - 1, old wanted)
    invariant wanted.cost() - (old wanted).cost() <= halvings(count) - halvings(left)

    half = left >> 1
    low += half * Int(probe(nodes, start, low + half - 1, edit wanted))
    left -= half
  }

  low
}

// The same for four items, with no loop.
inline fn bisect_four(is_before: fn(Int) -> Bool) -> Int {
  low = 2 * Int(is_before(1))
  low + Int(is_before(low))
}

// Says whether the slot that's `steps` from `start` is before the wanted key. A level is taken to
// go on for ever both ways, with keys so low or high that they needn't be compared.
inline fn probe<K: Copy + Owned, T: Owned>(
  nodes: Nodes<K, T>,
  start: Place,
  steps: Int,
  edit wanted: any Wanted of K,
) -> Bool {
  proved require nodes.can_walk_from(start.node)
  claim wanted.is_like(old wanted)
  claim result == passes(nodes, start.node, start.index + steps, old wanted)
  claim wanted.cost() - (old wanted).cost() <= 1

  proof nodes.settles(start.node, start.index + steps)
  if nodes.at(start.node).keys.get(start.index + steps) is some(key) { return wanted.is_after(key) }
  place = nodes.cross(start, steps)
  if nodes.key_at(place) is some(key) { wanted.is_after(key) } else { place.index < 0 }
}

type Direction = forward | backward

// A gallop in progress. Going forward, the answer isn't before `place`, and going backward it isn't
// after it. Both stay true of the slot above, so climbing costs no comparison.
type Scout {
  direction: Direction,
  place: Place,
  stride: Int,
  height: Int = 0,
  origin: ProofOnly<Int>,
}

// Makes one stride. Returns the answer, if that's been passed.
inline fn Scout.step<K: Copy + Owned, V: Owned>(
  edit self,
  tree: Tree<K, V>,
  edit wanted: any Wanted of K,
) -> Place? {
  spec answer = (old wanted).rank()
  spec level = (old self).level()

  proved require is_aimed(tree, wanted), @is_on_track(tree, answer), @is_on_pace(tree, answer)
  claim wanted.is_like(old wanted), @direction == old @direction, @origin == old @origin
  claim if result is none { @is_on_pace(tree, answer) and @level() == level + 2 }
  claim wanted.cost() - (old wanted).cost()
    <= if result is none { 1 } else { 2 * level - 2 - Int(level < 6) }
  claim if result is some(place) {
    tree.has_place(place, answer)
  } else {
    @is_on_track(tree, answer)
  }

  @climb_if_outgrown(tree)
  spec from = self
  proof probes_tell(
    tree,
    @place.node,
    @height,
    @place.index - @stride,
    @place.index + @stride,
    wanted,
  )
  if @height == 0 {
    found = @stride_along(tree.leaves, edit wanted)
    proof from.stride_ends_well(self, found, tree, old wanted)
    proof if found is none { from.stride_keeps_pace(self, tree, old wanted) }
    return found
  }

  slot = @stride_along(tree.branches, edit wanted)
  proof from.stride_ends_well(self, slot, tree, old wanted)

  // As on the leaves, a stride that hasn't passed the answer shows how far away it is.
  proof if slot is none { from.stride_keeps_pace(self, tree, old wanted) }
  descend(tree, try slot, @height, edit wanted)
}

inline fn Scout.climb_if_outgrown<K: Copy + Owned, V: Owned>(edit self, tree: Tree<K, V>) {
  proved require tree.is_valid(),
    tree.min_width == 32,
    @height >= 0,
    tree.has_node(@place.node, @height)
  claim @direction == old @direction, @origin == old @origin
  claim every answer: Int {
    if (old self).is_on_track(tree, answer) and (old self).is_on_pace(tree, answer) {
      @is_on_track(tree, answer)
        and @is_on_pace(tree, answer)
        and @level() == (old self).level()
        and (@stride <= 16 or tree.is_root(@place.node, @height))
    }
  }

  if @stride > tree.min_width and tree.place_above(@place.node, @height) is some(above) {
    proof tree.slot_above_covers(@place.node, @height, @place.index, above)
    @place = above
    @height += 1
    @stride = stride_growth
  }
}

// Returns the slot that the answer is at or under, if that's been passed.
inline fn Scout.stride_along<K: Copy + Owned, T: Owned>(
  edit self,
  nodes: Nodes<K, T>,
  edit wanted: any Wanted of K,
) -> Place? {
  proved require nodes.can_walk_from(@place.node), @stride > 0
  proved require is_divided(
    nodes,
    @place.node,
    @place.index - @stride,
    @place.index + @stride,
    wanted,
  )
  proved require @direction is :forward or not passes(nodes, @place.node, @place.index, wanted)
  claim wanted.is_like(old wanted)
  claim (old self).strode_to(self, result, nodes, old wanted)
  claim wanted.cost() - (old wanted).cost()
    <= 1 + if result is none { 0 } else { halvings(@stride) }

  is_forward = @direction is :forward
  if probe(nodes, @place, if is_forward { @stride - 1 } else { -@stride }, edit wanted)
      == is_forward {
    @place = nodes.step(@place, if is_forward { @stride } else { -@stride })
    @stride *= stride_growth
    return none
  }

  low = if is_forward { 0 } else { 1 - @stride }
  nodes.step(@place, bisect(nodes, @place, low, @stride, edit wanted))
}

// Follows a branch's slot down to a leaf.
inline fn descend<K: Copy + Owned, V: Owned>(
  tree: Tree<K, V>,
  start: Place,
  height: Int,
  edit wanted: any Wanted of K,
) -> Place {
  spec answer = (old wanted).rank()

  proved require is_aimed(tree, wanted), height > 0, leads_to(tree, start, height, answer)
  claim wanted.is_like(old wanted)
  claim tree.has_place(result, answer)
  claim wanted.cost() - (old wanted).cost() <= 7 * height

  proof tree.child_fills_slot(start.node, height, start.index)
  var child = tree.branches.at(start.node).items[start.index]
  for _depth in 1..height {
    invariant wanted.is_like(old wanted), holds_answer(tree, child, height - _depth, answer)
    invariant wanted.cost() - (old wanted).cost() <= 7 * (_depth - 1)

    proof probes_tell(tree, child, height - _depth, -1, tree.branches.at(child).slots(), wanted)
    proof node_takes_seven(tree.branches.at(child).slots())
    index = index_in(tree.branches, child, edit wanted)
    proof tree.child_fills_slot(child, height - _depth, index)
    child = tree.branches.at(child).items[index]
  }

  proof probes_tell(tree, child, 0, -1, tree.leaves.at(child).slots(), wanted)
  proof node_takes_seven(tree.leaves.at(child).slots())
  Place { node: child, index: index_in(tree.leaves, child, edit wanted) }
}

// A node's last slot has the same key as the slot above, so it's known not to be before.
inline fn index_in<K: Copy + Owned, T: Owned>(
  nodes: Nodes<K, T>,
  id: NodeId,
  edit wanted: any Wanted of K,
) -> Int {
  // Otherwise each step of bisecting could wait for memory in turn.
  node = nodes.at(id)
  node.prefetch_keys()
  node.prefetch_items()
  bisect(nodes, Place { node: id, index: 0 }, 0, node.width(), edit wanted)
}

// Searches from any place in a leaf. Most searches end within the first two strides, so those are
// written out, with one path for both directions.
internal inline fn from_place<K: Copy + Owned, V: Owned>(
  tree: Tree<K, V>,
  start: Place,
  edit wanted: any Wanted of K,
) -> Place {
  proved require is_aimed(tree, wanted), tree.has_slot(start)
  claim wanted.is_like(old wanted)
  claim tree.has_place(result, wanted.rank())
  claim wanted.cost() - (old wanted).cost()
    <= 2 + 3 * log2(distance(wanted.rank(), tree.rank(start)) + 1)

  leaves = tree.leaves

  proof probes_tell(tree, start.node, 0, start.index - 5, start.index + 6, wanted)

  // Going forward, the strides land 1 and then 5 slots on, and leave the answer among 2 to 5. Going
  // backward, they land on -1 and -5, and leave it among -4 to -1.
  ahead = Int(probe(leaves, start, 0, edit wanted))
  sign = 2 * ahead - 1
  var steps = ahead
  if Int(probe(leaves, start, sign, edit wanted)) == ahead {
    if Int(probe(leaves, start, 5 * sign, edit wanted)) == ahead {
      return gallop_from(tree, start, if ahead == 1 { :forward } else { :backward }, edit wanted)
    }

    low = 6 * ahead - 4
    steps = low + bisect_four(n => probe(leaves, start, low + n, edit wanted))
  }

  arrive(tree, start, steps)
}

// Returns the place that's a few steps from a finger.
inline fn arrive<K: Copy + Owned, V: Owned>(tree: Tree<K, V>, start: Place, steps: Int) -> Place {
  proved require tree.has_valid_row(),
    tree.leaves.is_in_use(start.node),
    0 <= tree.rank(start) + steps <= tree.size
  claim tree.has_place(result, tree.rank(start) + steps)

  proof tree.leaf_settles(start.node, start.index + steps)
  index = start.index + steps
  if 0 <= index < tree.leaves.at(start.node).keys.size { return Place { ..start, index } }
  answer = tree.leaves.cross(start, steps)
  if answer.node != start.node { tree.prefetch_beyond(start.node, answer.node) }
  answer
}

// A jump that had to climb twice says little about where the finger will go next.
inline fn Scout.finish<K: Copy + Owned, V: Owned>(
  self,
  tree: Tree<K, V>,
  start: Place,
  answer: Place,
) -> Place {
  if answer.node != start.node and @height < 2 { tree.prefetch_beyond(start.node, answer.node) }
  answer
}

// Makes a scout that has taken its first two strides from a finger.
inline fn scout_from<K: Copy + Owned, V: Owned>(
  tree: Tree<K, V>,
  finger: Place,
  direction: Direction,
) -> Scout {
  spec rank = tree.rank(finger) + if direction is :forward { 6 } else { -5 }

  proved require tree.has_valid_row(), tree.leaves.is_in_use(finger.node), 0 <= rank <= tree.size
  claim tree.has_place(result.place, rank)
  claim result.direction == direction, result.stride == 16, result.height == 0
  claim result.origin == tree.rank(finger)

  place = tree.step(finger, if direction is :forward { 6 } else { -5 })
  Scout {
    direction,
    place,
    stride: stride_growth * stride_growth,
    origin: proof_only(tree.rank(finger)),
  }
}

fn gallop_from<K: Copy + Owned, V: Owned>(
  tree: Tree<K, V>,
  start: Place,
  direction: Direction,
  edit wanted: any Wanted of K,
) -> Place {
  proved require is_aimed(tree, wanted), tree.has_slot(start)
  proved require if direction is :forward {
    tree.rank(start) + 5 < wanted.rank()
  } else {
    wanted.rank() <= tree.rank(start) - 5
  }

  claim wanted.is_like(old wanted)
  claim tree.has_place(result, wanted.rank())
  claim wanted.cost() - (old wanted).cost()
    <= 3 * log2(distance(wanted.rank(), tree.rank(start)) + 1) - 1

  var scout = scout_from(tree, start, direction)
  loop {
    // The scout hasn't passed the answer, and each of its strides has cost one comparison.
    invariant scout.is_on_track(tree, wanted.rank()), scout.is_on_pace(tree, wanted.rank())
    invariant 2 * (wanted.cost() - (old wanted).cost()) <= scout.level() - 4

    if scout.step(tree, edit wanted) is some(answer) { return scout.finish(tree, start, answer) }
  }
}

// Searches from both sides at once, so that the cost depends on the nearer. The answer has to be
// after `low`, which may be just before the first entry, and not after `high`.
internal inline fn between<K: Copy + Owned, V: Owned>(
  tree: Tree<K, V>,
  low: Place,
  high: Place,
  edit wanted: any Wanted of K,
) -> Place {
  spec nearer = min((old wanted).rank() - tree.rank(low), tree.rank(high) - (old wanted).rank())

  proved require is_aimed(tree, wanted), tree.leaves.is_in_use(low.node), tree.has_slot(high)
  proved require -1 <= tree.rank(low) < wanted.rank() <= tree.rank(high)
  claim wanted.is_like(old wanted)
  claim tree.has_place(result, wanted.rank())
  claim wanted.cost() - (old wanted).cost() <= 5 + 3 * log2(nearer + 1)

  leaves = tree.leaves
  proof probes_tell(tree, low.node, 0, low.index, low.index + 6, wanted)
  proof probes_tell(tree, high.node, 0, high.index - 5, high.index, wanted)
  if not probe(leaves, low, 1, edit wanted) { return arrive(tree, low, 1) }
  if probe(leaves, high, -1, edit wanted) { return high }
  if not probe(leaves, low, 5, edit wanted) {
    return arrive(tree, low, 2 + bisect_four(n => probe(leaves, low, 2 + n, edit wanted)))
  }

  if probe(leaves, high, -5, edit wanted) {
    steps = bisect_four(n => probe(leaves, high, n - 4, edit wanted)) - 4
    return arrive(tree, high, steps)
  }

  gallop_between(tree, low, high, edit wanted)
}

fn gallop_between<K: Copy + Owned, V: Owned>(
  tree: Tree<K, V>,
  low: Place,
  high: Place,
  edit wanted: any Wanted of K,
) -> Place {
  spec nearer = min((old wanted).rank() - tree.rank(low), tree.rank(high) - (old wanted).rank())

  proved require is_aimed(tree, wanted), tree.leaves.is_in_use(low.node), tree.has_slot(high)
  proved require 4 <= tree.rank(low) + 5 < wanted.rank() <= tree.rank(high) - 5
  claim wanted.is_like(old wanted)
  claim tree.has_place(result, wanted.rank())
  claim wanted.cost() - (old wanted).cost() <= 1 + 3 * log2(nearer + 1)

  var rising = scout_from(tree, low, :forward), falling = scout_from(tree, high, :backward)
  loop {
    // Neither has passed the answer, and they've made as many strides as each other.
    invariant rising.is_on_track(tree, wanted.rank()), falling.is_on_track(tree, wanted.rank())
    invariant rising.is_on_pace(tree, wanted.rank()), falling.is_on_pace(tree, wanted.rank())
    invariant rising.level() == falling.level(),
      wanted.cost() - (old wanted).cost() <= rising.level() - 4

    if rising.step(tree, edit wanted) is some(answer) { return rising.finish(tree, low, answer) }
    if falling.step(tree, edit wanted) is some(answer) { return falling.finish(tree, high, answer) }
  }
}

// The limits are written in these terms, which are never compiled.

// It's rounded down, so a limit in these terms is no looser than with the real logarithm.
pub spec fn log2(n: Int) -> Int {
  claim result >= 0

  if n <= 1 { 0 } else { 1 + log2(n / 2) }
}

pub inline spec fn distance(a: Int, b: Int) -> Int { max(a - b, b - a) }
