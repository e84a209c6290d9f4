// Times the map beside std's SortedMap, which starts every search at its root.

import fingermap { Finger, FingerMap }
import random
import sorted { SortedMap }

type Action = put | get | remove

// The keys from 0 up to `size`, in some order.
type Order = ascending | descending | four_sweeps | shuffled

fn Order.keys(self, size: Size) -> List<Int> {
  var keys = List.filled_by(size, n => {
    if self is :four_sweeps { n % 4 * (size / 4) + n / 4 } else { n }
  })

  var rng = random.new(1)
  if self is :descending { keys.reverse() }
  if self is :shuffled { rng.shuffle(edit keys) }
  keys
}

// Each call does one action with every key. A named finger is used by every fourth key if there are
// four sweeps.
fn time_fingers(keys: [Int], names: [Str]) -> List<Text> {
  var map = FingerMap<Int, Int>.new()
  var fingers: [Finger?; 4] = [none; 4]
  for at, name in names {
    fingers[at] = map.finger_named(name) else { map.add_finger(name) }
  }

  Action.all.map(action => {
    var comparisons = 0, total = 0
    start = Clock.monotonic()
    for at, key in keys {
      outcome = match action {
        :put => map.put(key, key, fingers[at % 4])
        :get => map.get(key, fingers[at % 4])
        :remove => map.remove(key, fingers[at % 4])
      }

      comparisons += outcome.comparisons
      total += outcome.value else 0
    }

    time = time_per_key(Clock.monotonic() - start, keys, action, total)
    "{time} {(F64(comparisons) / F64(keys.size)).to_fixed(1).pad_start(5)} cmp"
  })
}

fn time_sorted_map(keys: [Int]) -> List<Text> {
  var map = SortedMap<Int, Int>.new()
  Action.all.map(action => {
    var total = 0
    start = Clock.monotonic()
    for key in keys {
      total += match action {
        :put => map.put(key, key) else 0
        :get => map.get(key) else 0
        :remove => map.remove(key) else 0
      }
    }

    time_per_key(Clock.monotonic() - start, keys, action, total)
  })
}

// Checking the total also keeps the compiler from dropping the work.
fn time_per_key(elapsed: Duration, keys: [Int], action: Action, total: Int) -> Text {
  if total != if action is :put { 0 } else { keys.sum() } { panic("a value was wrong") }
  "{(elapsed.float_seconds() * 1e9 / F64(keys.size)).to_fixed(0).pad_start(5)} ns"
}

fn main() {
  for size in [10_000, 1_000_000] {
    Console.print(
      "{size.with_commas().pad_end(22)}{"named".pad_end(22)}{"automatic".pad_end(19)}SortedMap"
    )
    for order in Order.all {
      keys = order.keys(size)
      named =
        time_fingers(keys, if order is :four_sweeps { ["a", "b", "c", "d"] } else { ["a"; 4] })
      automatic = time_fingers(keys, [])
      plain = time_sorted_map(keys)
      for at, action in Action.all {
        label = "{action.name} {order.name}".pad_end(19)
        Console.print("{label}{named[at]}    {automatic[at]}   {plain[at]}")
      }
    }
  }
}
