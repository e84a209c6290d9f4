import fingermap { FingerMap }
import random

// The most that a search cost, from each of 3,000 starts in the middle of a map.
fn worst_cost(map: FingerMap<Int, Int>, distance: Int) -> Int {
  var trial = copy map, worst = 0
  finger = trial.add_finger("probe")
  for start in map.size() / 2..map.size() / 2 + 3000 {
    _ = trial.seek(start, finger)
    for key in [start - distance, start + distance] {
      found = trial.peek(key, finger)
      expect found.value == -key
      worst = max(worst, found.comparisons)
    }
  }

  worst
}

test "a move costs the same among a million entries as among ten thousand" {
  set_time_limit(120s)
  var small = FingerMap<Int, Int>.new(), large = FingerMap<Int, Int>.new()
  for key in 0..10_000 { small.put(key, -key) }
  for key in 0..1_000_000 { large.put(key, -key) }
  for distance in [0, 1, 10, 100, 1000] {
    expect worst_cost(large, distance) == worst_cost(small, distance)
  }
}

// The limits are proved, but only for calls that return. This has every search return, in a tree of
// four levels whose nodes have all sorts of widths.
test "a move of any length among a million entries finds its key, within the limit" {
  set_time_limit(120s)
  size = 1_000_000
  var map = FingerMap<Int, Int>.new(), rng = random.new(1)
  for key in 0..size { map.put(2 * key, key) }

  // One stretch is thinned and then filled again, and another is packed and then thinned again.
  for rank in size / 4..size / 2 {
    if rank % 8 != 0 { map.remove(2 * rank) }
  }

  for rank in size / 4..size / 2 { map.put(2 * rank, rank) }
  for rank in size / 2..3 * size / 4 { map.put(2 * rank + 1, 0) }
  for rank in size / 2..3 * size / 4 { map.remove(2 * rank + 1) }

  finger = map.add_finger("probe")
  for _ in 0..50_000 {
    start = rng.below(size)
    reach = 1 << rng.below(21)
    goal = (start + rng.below(2 * reach + 1) - reach).clamp(0, size - 1)
    bits = Int(u64((goal - start).abs() + 1).bit_width()) - 1
    _ = map.seek(2 * start, finger)
    _ = map.seek(2 * start)
    named = map.get(2 * goal, finger)
    picked = map.get(2 * goal)
    expect named.value == goal and named.comparisons <= 3 + 3 * bits
    expect picked.value == goal and picked.comparisons <= 9 + 3 * bits
  }
}
