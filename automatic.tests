// For tests of the whole map, which check that these stay in key order.
pub fn entries_in_row(fingers: Fingers) -> List<EntryId> { fingers.row.map(finger => finger.entry) }

test "a finger can move from any part of the row to any other" {
  from = each(0..finger_count)
  to = each(0..finger_count)
  var fingers = Fingers.new()
  for index in 0..finger_count {
    fingers.move(Choice { from: index, to: index }, EntryId(u32(index)))
  }

  var expected = entries_in_row(fingers)
  expected.remove(from)
  expected.insert(to, EntryId(99))
  fingers.move(Choice { from, to }, EntryId(99))
  expect entries_in_row(fingers) == expected and fingers.latest_entry() == EntryId(99)
}
