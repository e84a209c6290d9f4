import fingermap { FingerMap }

// Has the keys from 0 up to `size`. They're put by name, so the automatic fingers are at the end.
fn counting(size: Size) -> FingerMap<Int, Int> {
  var map = FingerMap<Int, Int>.new()
  loader = map.add_finger("loader")
  for key in 0..size { map.put(key, -key, loader) }
  map
}

test "the map works with no named finger" {
  var map = FingerMap<Text, Int>.new()
  expect map.key_at() is none
  for at, word in ["pear", "apple", "fig"] { map.put(word, at) }
  expect map.get("apple").value == 1 and map.get("plum").value is none
  expect not map.seek("banana").is_found and map.key_at() == "fig" and map.value_at() == 2
  expect map.remove("fig").value == 2 and map.key_at() == "pear"
}

test "a named finger can start where an automatic search ended" {
  var map = counting(100)
  finger = map.add_finger("a")
  _ = map.seek(40)
  map.move_to(finger)
  _ = map.seek(70)
  expect map.key_at(finger) == 40 and map.key_at() == 70
}

test "the comparisons that pick a finger are counted" {
  var map = counting(1000)
  for n in 1..=7 { _ = map.seek(100 * n) }

  // 400, 200 and 300 pick the finger on 300. Then come 301 < 301 and 301 == 301.
  expect map.get(301).comparisons == 5
}

test "up to seven interleaved sweeps each keep a finger, whichever way they go" {
  sweeps = each(1..=7)
  step = each(1, -1)
  var map = counting(8000)
  for round in 0..400 {
    for sweep in 0..sweeps {
      key = 500 + 1000 * sweep + step * round
      found = map.get(key)
      expect found.value == -key
      expect round == 0 or found.comparisons <= if step == 1 { 5 } else { 10 }
    }
  }
}

test "a busy sweep doesn't take the fingers of six slow ones, whichever way it goes" {
  (start, step) = each((0, 1), (1000, -1))
  var map = counting(8000)
  for round in 0..10 {
    for slow in 2..8 {
      expect map.get(1000 * slow + round).comparisons <= 5 or round == 0
    }

    for busy in 0..100 { _ = map.get(start + step * (100 * round + busy)) }
  }
}

type Chore = expire | prepend | poll_first | append_with_late

fn Chore.do(self, edit map: FingerMap<Int, Int>, turn: Int) {
  match self {
    :expire => map.remove(turn)
    :prepend => map.put(-1 - turn, 0)
    :poll_first => _ = map.get(0)
    :append_with_late => map.put(8000 + 2 * turn - if turn % 10 == 9 { 7 } else { 0 }, 0)
  }
}

test "busy work at either end of the map doesn't take the fingers of six slow sweeps" {
  chore = each(Chore.all)
  var map = counting(8000)
  for round in 0..10 {
    for slow in 2..8 {
      expect map.get(1000 * slow + round).comparisons <= 5 or round == 0
    }

    for busy in 0..100 { chore.do(edit map, 100 * round + busy) }
  }
}

// Leaves that were filled in order have 64 entries, so some of these moves cross into another.
test "a move of up to 20 entries takes its finger along, and a longer one takes the oldest" {
  var parked = counting(8000)
  for n in 1..=6 { _ = parked.seek(1000 * n) }
  for start in 7000..7064 {
    for step in [-21, -20, 20, 21] {
      var map = copy parked
      _ = map.seek(start)
      _ = map.seek(start + step)
      expect (map.peek(1001).comparisons <= 5) == (step.abs() == 20)
    }
  }
}

test "an eighth place takes the finger that has waited longest" {
  var map = counting(10_000)
  for n in [3, 1, 4, 7, 5, 2, 6, 3, 8] { _ = map.seek(1000 * n) }
  for n in 2..=8 { expect map.peek(1000 * n).comparisons <= 6 }
  expect map.peek(1000).comparisons > 20
}
