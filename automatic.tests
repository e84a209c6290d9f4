import ./tree { Places }

// For tests of the whole map, which check that these stay in key order.
pub fn places_in_row(fingers: Fingers) -> List<Place> { copy fingers.row[1..=finger_count] }

// How many calls have taken another finger since each was taken, or none if it never has been.
pub fn waits_in_row(fingers: Fingers) -> List<Int?> {
  fingers.last_used[1..=finger_count].map(time => if time == 0 {
    none
  } else {
    fingers.clock - time
  })
}

fn slot(index: Int) -> Place { Place { ..first, index } }

test "a finger can move from any part of the row to any other" {
  oldest = each(1..=finger_count)
  gap = each(0..=finger_count)
  near: Seat? = each(none, some(1), some(4), some(7))
  var fingers = Fingers.new()
  for turn in 0..finger_count {
    seat = (oldest - 1 + turn) % finger_count + 1
    fingers.move(Choice { gap: seat, near: seat }, slot(seat))
  }

  var expected = places_in_row(fingers)
  expected.insert(gap, slot(99))
  expected.retain(place => place != slot(near else oldest))
  fingers.move(Choice { gap, near }, slot(99))
  expect places_in_row(fingers) == expected and fingers.latest_place() == slot(99)
}

test "fingers that are carried past others are sorted again, and keep the time of their last use" {
  var tree = Tree<Int, Int>.new(2), nobody = Places { all: [] }
  for n in 0..20 { _ = tree.insert(tree.last(), n, n, edit nobody) }
  ranks = [2, 5, 5, 9, 14, 14, 19]
  (from, to) = (each(2, 5, 7, 14, 19), each(0, 6, 9, 16, 20))
  latest = each(1..=finger_count)

  var fingers = Fingers.new()
  for turn in 0..finger_count {
    seat = (latest + turn) % finger_count + 1
    fingers.move(Choice { gap: seat, near: seat }, tree.step(first, ranks[seat - 1]))
  }

  carried = ranks.map(rank => if rank == from { to } else { rank })
  expected = List
    .filled_by(finger_count, at => (carried[at], fingers.last_used[at + 1]))
    .sorted_by(pair => pair.0)
  expect fingers.carry(tree.step(first, from), tree.step(first, to)) == ranks.has(from)
  fingers.sort(tree)
  expect places_in_row(fingers) == expected.map(pair => tree.step(first, pair.0))
  expect fingers.last_used[1..=finger_count] == expected.map(pair => pair.1)
  expect fingers.latest_place() == tree.step(first, carried[latest - 1])
}
