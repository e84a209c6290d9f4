// Why a search's cost is logarithmic. Each stride costs one comparison and shows that the answer is
// four times as far, and coming down again costs less than those strides have earned.

part of search

// The comparisons that bisecting takes.
spec fn halvings(count: Int) -> Int {
  claim result >= 0

  if count <= 1 { 0 } else { 1 + halvings(count - count / 2) }
}

pub proof fn log2_ascends(a: Int, b: Int) {
  require a <= b
  claim log2(a) <= log2(b)

  if a > 1 { log2_ascends(a / 2, b / 2) }
}

proof fn node_takes_seven(width: Int) {
  require width <= 128
  claim halvings(width) <= 7
}

// Each level adds five bits to a distance.
proof fn log2_of_spans(count: Int, height: Int) {
  require count >= 1, height >= 0
  claim log2(count * least_span(height)) == log2(count) + 5 * height

  if height > 0 { log2_of_spans(count, height - 1) }
}

// This starts at 4, grows by 2 with each stride, and isn't changed by climbing.
inline spec fn Scout.level(self) -> Int { log2(@stride) + 4 * @height }

inline spec fn Scout.distance(self, answer: Int) -> Int {
  if @direction is :forward { answer - @origin } else { @origin - answer }
}

// The strides so far show that the answer is far from the origin, and the next leads away from it.
spec fn Scout.is_on_pace<K: Copy + Owned, V: Owned>(self, tree: Tree<K, V>, answer: Int) -> Bool {
  @level() >= 4
    and log2(@distance(answer) + 1) >= @level() - 2
    and halvings(@stride) == log2(@stride)
    and (@stride == 4
      or @stride == 16
      or @stride == 64
      or (@stride > 64 and tree.is_root(@place.node, @height)))
    and if @direction is :forward {
      @origin < tree.reach(@place.node, @height, @place.index)
    } else {
      tree.reach(@place.node, @height, @place.index - 1) <= @origin <= tree.size
    }
}

proof fn Scout.stride_keeps_pace<K: Copy + Owned, V: Owned>(
  self,
  after: Scout,
  tree: Tree<K, V>,
  wanted: any Wanted of K,
) {
  answer = wanted.rank()

  require is_aimed(tree, wanted), @is_on_track(tree, answer), @is_on_pace(tree, answer)
  require @stride <= 16 or tree.is_root(@place.node, @height)
  require if @height == 0 {
    @strode_to(after, none, tree.leaves, wanted)
  } else {
    @strode_to(after, none, tree.branches, wanted)
  }

  claim after.is_on_pace(tree, answer), after.level() == @level() + 2

  id = @place.node
  index = @place.index
  landing = @probed() + Int(@direction is :forward)
  probe_tells(tree, id, @height, @probed(), wanted)
  tree.index_settles(id, @height, landing)
  if @direction is :forward {
    tree.slot_is_not_empty(id, @height, index)
    tree.slots_are_far(id, @height, index, @stride - 1)
  } else {
    tree.slots_are_far(id, @height, landing, @stride - 1)
    tree.reach_ascends(id, @height, landing - 1, index - 1)
  }

  // All but one of the slots that it passed are wholly between the origin and the answer.
  prove @distance(answer) > (@stride - 1) * least_span(@height)
  stride_earns(@stride, @height, @distance(answer))
}

proof fn stride_earns(stride: Int, height: Int, distance: Int) {
  require stride >= 4, height >= 0, distance > (stride - 1) * least_span(height)
  claim log2(distance + 1) >= log2(stride) + 4 * height

  if height == 0 {
    log2_ascends(stride, distance + 1)
  } else {
    log2_ascends((stride - 1) * least_span(height), distance + 1)
    log2_of_spans(stride - 1, height)
    log2_ascends(stride / 2, stride - 1)
  }
}
