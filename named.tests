import random

test "a name has one finger at a time, and a removed finger never comes back" {
  var fingers = Fingers.new()
  first = try fingers.add("audio", EntryId(1))
  expect fingers.add("audio", EntryId(2)) is none
  expect fingers.find("audio") == first and fingers.entry_of(first) == EntryId(1)

  fingers.remove(first)
  expect fingers.find("audio") is none
  second = try fingers.add("audio", EntryId(2))
  expect fingers.has(second) and not fingers.has(first)
}

test "fingers agree with a plain map from name to entry" {
  var rng = random.new(each(0..8)), fingers = Fingers.new(), model = Map<Text, EntryId>()
  for _ in 0..2000 {
    name = "finger {rng.below(8)}"
    entry = EntryId(u32(rng.below(6)))
    other = EntryId(u32(rng.below(6)))
    match (fingers.find(name), rng.below(6)) {
      (none, _) => {
        expect not model.has(name) and fingers.add(name, entry) is not none
        model[name] = entry
      }
      (some(finger), 0) => {
        fingers.remove(finger)
        _ = model.swap_remove(name)
      }
      (some(finger), 1..=3) => {
        fingers.move(finger, entry)
        model[name] = entry
      }
      else => if entry != other {
        fingers.move_all(entry, other)
        for _, edit on in model {
          if on == entry { on = other }
        }
      }
    }

    for held, on in model { expect fingers.entry_of(try fingers.find(held)) == on }
    expect fingers.groups.size <= 6
  }
}

// If each move touched every finger that had been gathered, this would take five billion steps.
test "gathering 100,000 fingers an entry at a time is quick" {
  var fingers = Fingers.new()
  all = List.filled_by(100_000, n => fingers.add("{n}", EntryId(u32(n))) else panic("a new name"))
  for n in 0..100_000 { fingers.move_all(EntryId(u32(n)), EntryId(u32(n + 1))) }
  expect all.all(finger => fingers.entry_of(finger) == EntryId(100_000))
}
