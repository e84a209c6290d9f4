import random

// Stands for a key, and keeps its own count.
pub data Goal { key: Int, comparisons: Int = 0 }

pub Goal is Wanted {
  Key = Int

  fn is_after(edit self, other: Int) -> Bool {
    @comparisons += 1
    other < @key
  }

  spec fn is_past(self, other: Int) -> Bool { other < @key }

  spec fn rank(self) -> Int { @key }

  spec fn cost(self) -> Int { @comparisons }
}

test "bisect finds every boundary, in as many comparisons as the count has bits" {
  Sample { tree, places } = sample(2, 80, :ascending)
  for count in 0..70 {
    for boundary in 0..=count {
      var goal = Goal { key: boundary }
      found = bisect(tree.leaves, places[0], 0, count + 1, edit goal)
      expect found == boundary and goal.comparisons <= u64(count).bit_width()
    }
  }
}

// How full a tree's nodes are depends on its history. `thinned` leaves many at their narrowest, and
// `packed` at their widest.
type History = ascending | descending | shuffled | thinned | packed

// A tree whose keys are 0 up to its size, so that a key is also its entry's rank.
type Sample { tree: Tree<Int, Int>, places: List<Place> }

fn sample(min_width: Int, size: Size, history: History) -> Sample {
  var keys = List.filled_by(size, n => n), rng = random.new(size)
  match history {
    :ascending => {}
    :descending => keys.reverse()
    :shuffled => rng.shuffle(edit keys)
    :thinned => keys = List.filled_by(2 * size, n => n / 2)
    :packed => keys.sort_by(key => key % 2)
  }

  var built = Tree<Int, Int>.new(min_width), start = tree.first, followers = tree.Places { all: [] }
  for key in keys {
    var goal = Goal { key }
    start = built.insert(from_place(built, start, edit goal), key, key, edit followers)
  }

  if history is :thinned {
    // Each key is there twice.
    followers.all.push(tree.first)
    for _ in 0..size {
      second = built.leaves.step(followers.all[0], 1)
      followers.all[0] = second
      _ = built.remove(second, edit followers)
    }
  }

  places = tree.checked_places(built)
  expect places.size == size + 1
  for rank in 0..size { expect built.key_at(places[rank]) == rank }
  Sample { tree: built, places }
}

test "every start finds every answer" {
  Sample { tree, places } = sample(each(2, 4), each(0, 1, 2, 8, 9, 17, 200), each(History.all))
  for start in places {
    for wanted, answer in places {
      var goal = Goal { key: wanted }
      expect from_place(tree, start, edit goal) == answer
    }
  }
}

// With the width that the map uses. The map adds one comparison, to see if the key is there.
test "passing d entries takes at most 2 + 3 log2(d + 1) comparisons" {
  set_time_limit(120s)
  Sample { tree, places } = sample(32, 40_000, each(History.all))
  for start in [0, 1, 31, 32, 63, 64, 1023, 1024, 4095, 4096, 16_383, 16_384, 39_999, 40_000] {
    for wanted, answer in places {
      distance = (wanted - start).abs()
      if distance > 2000 and wanted % 37 != 0 { continue }
      var goal = Goal { key: wanted }
      found = from_place(tree, places[start], edit goal)
      expect found == answer and F64(goal.comparisons) <= 2.0 + 3.0 * F64(distance + 1).log2()
    }
  }
}

// A tree without level links would have to climb to its root at some of these.
test "a step to the next entry takes at most two comparisons, across every boundary" {
  Sample { tree, places } = sample(2, 3000, each(History.all))
  for start in 0..3000 {
    var goal = Goal { key: start + 1 }
    _ = from_place(tree, places[start], edit goal)
    expect goal.comparisons <= 2
  }
}

test "every pair of starts finds every answer between them" {
  Sample { tree, places } = sample(each(2, 4), each(0, 1, 9, 60), each(History.all))
  for low in 0..places.size {
    for high in low..places.size {
      for wanted in low..=high {
        var goal = Goal { key: wanted }
        found = between(tree, tree.leaves.step(places[low], -1), places[high], edit goal)
        expect found == places[wanted]
      }
    }
  }
}

// The map adds three comparisons to pick the starts, and one to see if the key is there. `low` is
// the entry after a finger, so it's one closer than the finger is.
test "from two sides, it takes at most 5 + 3 log2(d + 1) comparisons, where d is to the nearer" {
  set_time_limit(120s)
  Sample { tree, places } = sample(32, 40_000, each(History.all))
  for (low, high) in [(0, 40_000), (31, 16_384), (256, 39_999), (1023, 1100)] {
    for wanted in low..=high {
      distance = min(wanted - low + 1, high - wanted)
      if distance > 2000 and wanted % 37 != 0 { continue }
      var goal = Goal { key: wanted }
      found = between(tree, tree.leaves.step(places[low], -1), places[high], edit goal)
      expect found == places[wanted]
        and F64(goal.comparisons) <= 5.0 + 3.0 * F64(distance + 1).log2()
    }
  }
}
