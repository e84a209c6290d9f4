import fingermap { FingerMap }
import ./helpers { Ints, counting, is_cheap, load }

test "the map works with no named finger" {
  var map = FingerMap<Text, Int>.new()
  expect map.key_at() is none
  for at, word in ["pear", "apple", "fig"] { map.put(word, at) }
  expect map.get("apple").value == 1 and map.get("plum").value is none
  expect not map.seek("banana").is_found and map.key_at() == "fig" and map.value_at() == 2
  expect map.remove("fig").value == 2 and map.key_at() == "pear"
}

test "a named finger can start where an automatic search ended" {
  var map = counting(100)
  finger = map.add_finger("a")
  _ = map.seek(40)
  map.move_to(finger)
  _ = map.seek(70)
  expect map.key_at(finger) == 40 and map.key_at() == 70
}

test "the comparisons that pick a finger are counted" {
  var map = counting(1000)
  for n in 1..=7 { _ = map.seek(100 * n) }

  // 400, 200 and 300 pick the finger on 300. Then come 301 < 301 and 301 == 301.
  expect map.get(301).comparisons == 5
}

test "up to seven interleaved sweeps each keep a finger, whichever way they go" {
  sweeps = each(1..=7)
  step = each(1, -1)
  var map = counting(8000)
  for round in 0..400 {
    for sweep in 0..sweeps {
      key = 500 + 1000 * sweep + step * round
      found = map.get(key)
      expect found.value == key
      expect round == 0 or found.comparisons <= if step == 1 { 5 } else { 10 }
    }
  }
}

test "a busy sweep doesn't take the fingers of six slow ones, whichever way it goes" {
  (start, step) = each((0, 1), (1000, -1))
  var map = counting(8000)
  for round in 0..10 {
    for slow in 2..8 {
      expect map.get(1000 * slow + round).comparisons <= 5 or round == 0
    }

    for busy in 0..100 { _ = map.get(start + step * (100 * round + busy)) }
  }
}

type Chore = expire | prepend | poll_first | append_with_late

fn Chore.do(self, edit map: Ints, turn: Int) {
  match self {
    :expire => map.remove(turn)
    :prepend => map.put(-1 - turn, 0)
    :poll_first => _ = map.get(0)
    :append_with_late => map.put(8000 + 2 * turn - if turn % 10 == 9 { 7 } else { 0 }, 0)
  }
}

test "busy work at either end of the map doesn't take the fingers of six slow sweeps" {
  chore = each(Chore.all)
  var map = counting(8000)
  for round in 0..10 {
    for slow in 2..8 {
      expect map.get(1000 * slow + round).comparisons <= 5 or round == 0
    }

    for busy in 0..100 { chore.do(edit map, 100 * round + busy) }
  }
}

// Leaves that were filled in order have 64 entries, so some of these moves cross into another.
test "a move of up to 20 entries takes its finger along, and a longer one takes the oldest" {
  var parked = counting(8000)
  for n in 1..=6 { _ = parked.seek(1000 * n) }
  for start in 7000..7064 {
    for step in [-21, -20, 20, 21] {
      var map = copy parked
      _ = map.seek(start)
      _ = map.seek(start + step)
      expect is_cheap(map, 1001) == (step.abs() == 20)
    }
  }
}

test "an eighth place takes the finger that has waited longest" {
  var map = counting(10_000)
  for n in [3, 1, 4, 7, 5, 2, 6, 3, 8] { _ = map.seek(1000 * n) }
  for n in 2..=8 { expect map.peek(1000 * n).comparisons <= 6 }
  expect map.peek(1000).comparisons > 20
}

// Has the keys 0 to 99,999, and an automatic finger that was just left on 50,000.
fn left_in_the_middle() -> Ints {
  var map = counting(100_000)
  _ = map.seek(50_000)
  map
}

test "a sweep that reads each key's neighbors leaves a resting finger, whichever way it goes" {
  (start, count, step) = each((49_000, 41_000, 1), (50_999, 41_000, -1))
  var map = left_in_the_middle()
  for n in 0..count {
    for offset in [-1, 0, 1] { _ = map.get(start + step * (n + offset)) }
  }

  expect is_cheap(map, 50_001)
}

test "scrubbing back and forth over a resting finger leaves it" {
  var map = left_in_the_middle()
  for _ in 0..100 {
    for key in 49_000..51_000 { _ = map.get(key) }
    for key in reverse 49_001..=51_000 { _ = map.get(key) }
  }

  expect is_cheap(map, 50_001)
}

test "a finger rests after 100 calls that took others, and then stays even if it's the nearest" {
  calls = each(99, 100)
  var map = left_in_the_middle()
  for _ in 1..calls { _ = map.get(49_970) }
  _ = map.get(49_985)
  _ = map.get(49_994)
  expect is_cheap(map, 50_001) == (calls == 100)
}

test "a sweep that closes in on another keeps its own finger" {
  var map = left_in_the_middle()
  for n in 0..20_000 {
    for key in [1000 + n, max(1200, 1010 + n)] { expect map.get(key).comparisons <= 5 or n == 0 }
  }

  expect is_cheap(map, 50_001)
}

test "nearly ascending puts leave a resting finger" {
  var map = load(List.filled_by(100_000, n => 10 * n), key => key / 10)
  _ = map.seek(500_000)
  for n in 24_500..45_000 {
    for key in [20 * n + 15, 20 * n + 5] { map.put(key, n) }
  }

  expect is_cheap(map, 500_005)
}

test "a short move takes a resting finger if no other is near" {
  var map = left_in_the_middle()
  for n in [1, 2, 3, 4, 6, 7] { _ = map.seek(10_000 * n) }
  for _ in 0..200 { _ = map.get(70_000) }
  _ = map.get(30_010)
  expect is_cheap(map, 30_011) and is_cheap(map, 50_001)
}

test "of two fingers that are equally near, the earlier one is taken" {
  var map = counting(1000)
  for key in [500, 530, 515] { _ = map.seek(key) }
  expect is_cheap(map, 516) and is_cheap(map, 531) and not is_cheap(map, 501)
}

test "a finger that's up to 5 entries before the key is taken ahead of a nearer one after it" {
  (goal, cheap, dear) = each((505, 508, 501), (506, 501, 508))
  var map = counting(1000)

  // This leaves fingers on 500 and 507.
  for key in [500, 530, 520, 512, 507] { _ = map.seek(key) }
  _ = map.seek(goal)
  expect is_cheap(map, cheap) and not is_cheap(map, dear)
}

test "peeks, reads and calls through a named finger don't bring an automatic one to rest" {
  gets = each(98, 99)
  var map = counting(1000)
  reader = map.add_finger("reader")
  _ = map.seek(500)
  for _ in 0..gets { _ = map.get(470) }
  for _ in 0..200 {
    expect map.peek(470).value == 470 and map.entries_between(470, 480).count() == 10
    expect map.get(470, reader).value == 470
  }

  for key in [485, 494] { _ = map.get(key) }
  expect is_cheap(map, 501) == (gets == 99)
}

test "a copy of a map has its own automatic fingers, and its own values under them" {
  var map = counting(1000)
  _ = map.seek(500)
  var other = copy map
  _ = other.seek(510)
  if edit other.value_at() is some(value) { value = -1 }
  expect map.key_at() == 500 and other.key_at() == 510
  expect map.peek(510).value == 510 and other.peek(510).value == -1
}
