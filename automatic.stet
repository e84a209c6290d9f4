// The automatic fingers. They're kept in key order, so that the two around a key can be found by
// bisecting. Keeping that order takes no comparisons, since a search ends between those two.

import hint
import ./level { Place }
import ./search
import ./tree { Shift, Tree, first }

// Three comparisons place a key among seven fingers.
const finger_count = 7

// The fingers are in seats 1 to 7. Seats 0 and 8 hold the map's two ends, so that every key has a
// seat on each side of it.
const seat_count = finger_count + 2

type Seat = Int where 1 <= it <= finger_count

pub type Fingers {
  row: [Place; seat_count],
  last_used: [Int; seat_count],
  clock: Int,
  latest: Seat,
}

// A search ended just after the seat `gap`. If it was a short move, it came from the seat `near`.
pub type Choice { gap: Int, near: Int? }

// They start at the end of an empty tree.
pub fn Fingers.new() -> Fingers {
  var row = [first; seat_count]
  row[0].index = -1
  Fingers { row, last_used: [0; seat_count], clock: 0, latest: 1 }
}

// Returns the place of the finger that was used last.
pub fn Fingers.latest_place(self) -> Place { @row[@latest] }

// Searches from the seats on either side of the key.
pub inline fn Fingers.search<K: Copy + Owned, V: Owned>(
  self,
  tree: Tree<K, V>,
  is_before: fn(K) -> Bool,
) -> (Place, Choice) {
  var gap = 4 * @count_if_before(4, tree, is_before)
  gap += 2 * @count_if_before(gap + 2, tree, is_before)
  gap += @count_if_before(gap + 1, tree, is_before)
  (place, direction) = search.between(tree, @row[gap], @row[gap + 1], is_before)
  (place, Choice { gap, near: direction.map(way => gap + Int(way is :backward)) })
}

inline fn Fingers.count_if_before<K: Copy + Owned, V: Owned>(
  self,
  seat: Int,
  tree: Tree<K, V>,
  is_before: fn(K) -> Bool,
) -> Int {
  if tree.key_at(@row[seat]) is some(key) { Int(is_before(key)) } else { 0 }
}

// Puts a finger on the entry where a search ended, or one that was just inserted there.
//
// A short move is taken as the same sweep going on, so a busy sweep keeps to one finger and doesn't
// crowd out a slow one. A long jump may be the start of another, so it leaves both neighbors where
// they are.
pub inline fn Fingers.move(edit self, choice: Choice, place: Place) {
  seat = Seat.of(choice.near else 0) else { @free_seat_in(choice.gap) }
  @clock += 1
  @row[seat] = place
  @last_used[seat] = @clock
  @latest = seat
}

// Drops the finger that has waited longest, and slides the others along to leave a seat in the gap.
fn Fingers.free_seat_in(edit self, gap: Int) -> Seat {
  hint.no_inline()
  oldest =
    1 + (@last_used[1..=finger_count].find_min_by(time => time) else panic("there are seven"))
  seat = if oldest <= gap { gap } else { gap + 1 }
  for at in oldest..seat { @reseat(at + 1, at) }
  for at in reverse seat..oldest { @reseat(at, at + 1) }
  seat
}

fn Fingers.reseat(edit self, from: Int, to: Int) {
  @row[to] = @row[from]
  @last_used[to] = @last_used[from]
}

// Keeps each finger on its slot. A shift never changes the order of slots.
pub fn Fingers.follow(edit self, shift: Shift) {
  tested claim every index, was in old @row { @row[index] == shift.apply(was) }

  for edit place in @row { place = shift.apply(place) }
}

// For claims, so it's never compiled.
pub spec fn Fingers.places(self) -> List<Place> { copy @row[1..] }
