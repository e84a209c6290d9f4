// Each value's cleanup runs once, when it's finally dropped. test/cleanups.sh has the examples.

import fingermap { FingerMap, Winner }
import random

shared port Seats = Hall { release, take_released }

type Hall { released: List<Int> = [] }

fn Hall.release(edit self, seat: Int) { @released.push(seat) }

fn Hall.take_released(edit self) -> List<Int> { replace(edit @released, []).sorted() }

unique type Hold { seat: Int } cleanup Seats.release(seat)

// A map, beside the seat that each of its keys should have.
type Office { holds: FingerMap<Int, Hold> = FingerMap.new(), seats: Map<Int, Int> = Map() }

// These calls drop whatever the map gives back, and return the seats that this should release.

fn Office.put(edit self, key: Int, seat: Int) -> List<Int> {
  replaced = @forget(key)
  @seats[key] = seat
  _ = @holds.put(key, Hold { seat })
  replaced
}

fn Office.remove(edit self, key: Int) -> List<Int> {
  _ = @holds.remove(key)
  @forget(key)
}

fn Office.remove_next(edit self, key: Int) -> List<Int> {
  finger = @holds.finger_named("editor") else { @holds.add_finger("editor") }
  _ = @holds.seek(key, finger)
  next = copy @holds.key_at(finger) else return []
  _ = @holds.remove_at(finger)
  @forget(next)
}

fn Office.rekey(edit self, from: Int, to: Int) -> List<Int> {
  finger = @holds.finger_named("editor") else { @holds.add_finger("editor") }
  if @holds.seek(from, finger).is_found and @holds.rekey(finger, to).has_key {
    for seat in @forget(from) { @seats[to] = seat }
  }

  []
}

// Cuts a stretch, puts a few new holds where it was, and merges it back.
fn Office.trade(edit self, low: Int, high: Int, winner: Winner, seat: Int) -> List<Int> {
  var piece = @holds.cut(low, high).map, losers = List<Int>()
  for key in low..min(high, low + 5) {
    _ = @holds.put(key, Hold { seat: seat + key - low })
    if @seats.has(key) and winner is :incoming {
      losers.push(seat + key - low)
    } else {
      losers.extend(@forget(key))
      @seats[key] = seat + key - low
    }
  }

  @holds.merge(edit piece, winner)
  expect Seats.take_released().is_empty()
  losers
}

fn Office.discard(edit self, low: Int, high: Int) -> List<Int> {
  _ = @holds.cut(low, high)
  var seats = List<Int>()
  for key in low..high { seats.extend(@forget(key)) }
  seats
}

fn Office.forget(edit self, key: Int) -> List<Int> {
  if @seats.swap_remove(key) is some(seat) { [seat] } else { [] }
}

// The map grows and shrinks twice, so leaves are split, merged and used again.
test "every call releases just the holds that it gives up, and the rest go with the map" {
  set_time_limit(120s)
  var rng = random.new(each(1, 2, 3))
  with Seats = Hall {} {
    var office = Office {}, seat = 0
    for percent_puts in [98, 10, 98, 60] {
      for _ in 0..3000 {
        (key, reach) = (rng.below(5000), rng.below(2 << rng.below(9)))
        seat += 5
        expected = if rng.below(100) < percent_puts {
          office.put(key, seat)
        } else {
          match rng.below(9) {
            0 | 1 => office.remove(key)
            2 | 3 => office.remove_next(key)
            4 | 5 => office.rekey(key, rng.below(5000))
            6 | 7 => office.trade(key, key + reach, Winner.all[rng.below(2)], seat)
            else => office.discard(key, key + reach)
          }
        }

        expect Seats.take_released() == expected.sorted()
      }
    }

    left = office.seats.values().sorted()
    _ = take office
    expect left.size > 128 and Seats.take_released() == left
  }
}
