// For tests of the whole map, which check that these stay in key order.
pub fn places_in_row(fingers: Fingers) -> List<Place> { copy fingers.row[1..=finger_count] }

fn slot(index: Int) -> Place { Place { ..first, index } }

test "a finger can move from any part of the row to any other" {
  oldest = each(1..=finger_count)
  gap = each(0..=finger_count)
  var fingers = Fingers.new()
  for turn in 0..finger_count {
    seat = (oldest - 1 + turn) % finger_count + 1
    fingers.move(Choice { gap: seat, near: seat }, slot(seat))
  }

  var expected = places_in_row(fingers)
  expected.insert(gap, slot(99))
  expected.retain(place => place != slot(oldest))
  fingers.move(Choice { gap, near: none }, slot(99))
  expect places_in_row(fingers) == expected and fingers.latest_place() == slot(99)
}
