import fingermap { FingerMap }

// The most that a search cost, from each of 3,000 starts in the middle of a map.
fn worst_cost(map: FingerMap<Int, Int>, distance: Int) -> Int {
  var trial = copy map, worst = 0
  finger = trial.add_finger("probe")
  for start in map.size() / 2..map.size() / 2 + 3000 {
    _ = trial.seek(start, finger)
    for key in [start - distance, start + distance] {
      found = trial.peek(key, finger)
      expect found.value == -key
      worst = max(worst, found.comparisons)
    }
  }

  worst
}

test "a move costs the same among a million entries as among ten thousand" {
  set_time_limit(120s)
  var small = FingerMap<Int, Int>.new(), large = FingerMap<Int, Int>.new()
  for key in 0..10_000 { small.put(key, -key) }
  for key in 0..1_000_000 { large.put(key, -key) }
  for distance in [0, 1, 10, 100, 1000] {
    expect worst_cost(large, distance) == worst_cost(small, distance)
  }
}
