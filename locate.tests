// The count that a call reports is all the comparisons that it made. Each call's `tested claim`
// says so, and a search for one key is also counted a second time here.

// Has the even keys below twice its size. It goes around `put`, so that the claims on the calls
// that follow are checked every time, where a test's later calls are only sampled.
fn evens(size: Size) -> FingerMap<Int, Int> {
  var map = FingerMap<Int, Int>.new()
  for n in 0..size {
    _ = map.tree.insert(map.tree.last(), 2 * n, n, edit map.fingers)
  }

  map
}

// Runs the same search with a key that keeps its own count, and adds the one that asks if it's
// there.
fn recount(map: FingerMap<Int, Int>, key: Int, finger: Finger?) -> Int {
  var goal = search.Goal { key }
  place = if finger is none {
    map.fingers.automatic.search(map.tree, edit goal).0
  } else {
    search.from_place(map.tree, map.place_of(finger), edit goal)
  }

  goal.comparisons + Int(map.tree.key_at(place) is not none)
}

type Call = seek | get | peek | put | remove

test "the count of a long search is all the comparisons that it made" {
  set_time_limit(120s)
  call = each(Call.all)
  var map = evens(20_000), longest = 0
  finger: Finger? = if each(true, false) { map.add_finger("a") } else { none }
  expect tree.height(map.tree) == 3
  for distance in [0, 3, 11, 50, 301, 1000, 3001, 9000, 19_001, 30_000] {
    for key in [20_000 + distance, 20_000 - distance] {
      _ = map.seek(20_000, finger)
      expected = recount(map, key, finger)
      longest = max(longest, expected)
      expect expected == match call {
        :seek => map.seek(key, finger).comparisons
        :get => map.get(key, finger).comparisons
        :peek => map.peek(key, finger).comparisons
        :put => map.put(key, 0, finger).comparisons
        :remove => map.remove(key, finger).comparisons
      }
    }
  }

  // Only a search that climbs to the root makes this many.
  expect longest > 20
}

type StretchCall = read | cut | merge

// Each case is a run of its own, so that the claim which counts the comparisons is checked on it.
test "the count of a long read, cut or merge is all the comparisons that it made" {
  set_time_limit(120s)
  call = each(StretchCall.all)
  length = each(1, 2, 7, 300, 5000)
  var map = evens(6000)
  finger: Finger? = if each(true, false) { map.add_finger("a") } else { none }
  (low, high) = (1000, 1000 + 2 * length)
  comparisons = match call {
    :read => map.entries_between(low, high, finger: finger).comparisons
    :cut => map.cut(low, high, finger).comparisons
    :merge => {
      // Its first key is in both maps, and so is its last, after a run from each.
      var other = map.cut(low, high).map
      for key in [low - 2, 11_998] { _ = other.put(key, 0) }
      map.merge(edit other, :incoming, finger).comparisons
    }
  }

  expect comparisons > 3
}

test "the count for a new key is all the comparisons that were made" {
  set_time_limit(120s)
  key = 12_000 + each(1, -1) * each(0, 1, 2, 11, 301, 3000, 11_001, 30_000)
  var map = evens(12_000)
  finger = map.add_finger("a")
  _ = map.seek(12_000, finger)
  _ = map.seek(12_000)
  expected = recount(map, key, finger)
  expect map.rekey(finger, key).comparisons == expected
}
