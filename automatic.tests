// For tests of the whole map, which check that these stay in key order.
pub fn places_in_row(fingers: Fingers) -> List<Place> { fingers.row.map(finger => finger.place) }

fn slot(index: Int) -> Place { Place { ..first, index } }

test "a finger can move from any part of the row to any other" {
  from = each(0..finger_count)
  to = each(0..finger_count)
  var fingers = Fingers.new()
  for index in 0..finger_count { fingers.move(Choice { from: index, to: index }, slot(index)) }

  var expected = places_in_row(fingers)
  expected.remove(from)
  expected.insert(to, slot(99))
  fingers.move(Choice { from, to }, slot(99))
  expect places_in_row(fingers) == expected and fingers.latest_place() == slot(99)
}
