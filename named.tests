import random
import ./tree { siding }

fn slot(leaf: Int, index: Int) -> Place { Place { node: NodeId(u32(leaf)), index } }

fn Fingers.chain_length(self, leaf: NodeId) -> Int {
  var rest = @chain_of(leaf), length = 0
  while rest is some(id) {
    rest = @mark(id).next
    length += 1
  }

  length
}

// The proofs leave out the counts, which only steer `unite`, and whether a mark is ever wasted.
fn Fingers.check_bookkeeping(self) {
  expect @by_name.size == @marks.count(mark => mark.serial > 0)
  for at, mark in @marks {
    id = MarkId(u32(at))
    spares = @spare_marks.count(spare => spare == id)
    expect spares + Int(mark.serial > 0) + Int(mark.member_count > 0) == 1
    expect mark.member_count == @marks.count(other => other.crowd == id)
  }
}

test "a name has one finger at a time, and a removed finger never comes back" {
  var fingers = Fingers.new()
  first = try fingers.add("audio", slot(0, 1))
  expect fingers.add("audio", slot(0, 2)) is none
  expect fingers.find("audio") == first and fingers.place_of(first) == slot(0, 1)

  fingers.remove(first)
  expect fingers.find("audio") is none
  second = try fingers.add("audio", slot(0, 2))
  expect fingers.has(second) and not fingers.has(first)
}

// With many names, crowds form, meet and break up.
test "fingers agree with a plain map from name to place" {
  set_time_limit(120s)
  name_count = each(8, 60)
  var rng = random.new(each(0..8)), fingers = Fingers.new(), model = Map<Text, Place>()
  for _ in 0..2000 {
    name = "finger {rng.below(name_count)}"
    place = slot(rng.below(2), rng.below(3))
    match (fingers.find(name), rng.below(6)) {
      (none, _) => {
        expect not model.has(name) and fingers.add(name, place) is not none
        model[name] = place
      }
      (some(finger), 0) => {
        fingers.remove(finger)
        _ = model.swap_remove(name)
      }
      (some(finger), 1..=3) => {
        fingers.move(finger, place)
        model[name] = place
      }
      else => {
        to = slot(rng.below(2), rng.below(place.index + 1))
        fingers.follow(Shift { from: place, to })
        for _, edit on in model {
          if on.node == place.node and on.index >= place.index {
            on = Place { node: to.node, index: on.index - place.index + to.index }
          }
        }

        expect to.node != place.node or fingers.chain_length(to.node) <= 8
      }
    }

    for held, on in model { expect fingers.place_of(try fingers.find(held)) == on }
    expect fingers.marks.size <= name_count + 12
    fingers.check_bookkeeping()
  }
}

// If each shift touched every finger that had been gathered, this would take five billion steps.
test "gathering 100,000 fingers an entry at a time is quick" {
  set_time_limit(120s)
  var fingers = Fingers.new()
  all = List.filled_by(100_000, n => {
    fingers.add("{n}", slot(n / 10, n % 10)) else panic("a new name")
  })

  for leaf in 0..10_000 {
    for _ in 0..10 {
      fingers.follow(Shift { from: slot(leaf, 1), to: slot(leaf, 0) })
    }

    fingers.follow(Shift { from: slot(leaf, 0), to: slot(leaf + 1, 0) })
  }

  expect all.all(finger => fingers.place_of(finger) == slot(10_000, 0))
}

test "the fingers on an entry wait out a shift in the siding, and are carried on as one crowd" {
  count = each(1, 3, 50)
  to = each(slot(0, 0), slot(1, 7))
  var fingers = Fingers.new()
  all = List.filled_by(3 * count, n => {
    fingers.add("{n}", slot(0, n % 3)) else panic("a new name")
  })

  fingers.carry(slot(0, 1), siding(NodeId(0)))
  fingers.follow(Shift { from: slot(0, 2), to: slot(0, 1) })
  fingers.follow(Shift { from: slot(0, 0), to: slot(2, 5) })
  fingers.carry(siding(NodeId(0)), to)
  for n, finger in all {
    expect fingers.place_of(finger) == [slot(2, 5), to, slot(2, 6)][n % 3]
  }

  expect fingers.chain_length(to.node) == 1
  fingers.check_bookkeeping()
}
