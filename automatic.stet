// The automatic fingers. They're kept in key order, so that the two around a key can be found by
// bisecting. Keeping that order takes no comparisons, since a search ends between those two.

import ./level { Place }
import ./search
import ./tree { Shift, Tree, first }

// Three comparisons place a key among seven fingers.
const finger_count = 7

type Index = Int where 0 <= it < finger_count

type Finger { place: Place, last_used: Int }

pub type Fingers { row: [Finger; finger_count], latest: Index }

// Which finger follows a search, and where that puts it in the row.
pub type Choice { from: Index, to: Index }

// They start at the end of an empty tree.
pub fn Fingers.new() -> Fingers {
  Fingers { row: [Finger { place: first, last_used: 0 }; finger_count], latest: 0 }
}

// Returns the place of the finger that was used last.
pub fn Fingers.latest_place(self) -> Place { @row[@latest].place }

// Searches from the fingers on either side of the key, or from the map's ends where there are none.
pub fn Fingers.search<K: Copy + Owned, V: Owned>(
  self,
  tree: Tree<K, V>,
  is_before: fn(K) -> Bool,
) -> (Place, Choice) {
  gap = search.bisect(finger_count, index => {
    tree.key_at(@row[index].place) is some(key) and is_before(key)
  })

  low = if gap > 0 { tree.leaves.forward(@row[gap - 1].place, 1).0 } else { first }
  high = if gap < finger_count { @row[gap].place } else { tree.last() }
  (place, near) = search.between(tree, low, high, is_before)

  // A short move is taken as the same sweep going on, so a busy sweep keeps to one finger and
  // doesn't crowd out a slow one. A long jump may be the start of another, so it leaves both
  // neighbors where they are.
  from = match near {
    some(:forward) if gap > 0 => gap - 1
    some(:backward) if gap < finger_count => gap
    else => @least_recent()
  }

  (place, Choice { from, to: if from < gap { gap - 1 } else { gap } })
}

fn Fingers.least_recent(self) -> Index {
  @row.find_min_by(finger => finger.last_used) else panic("the row isn't empty")
}

// Puts the chosen finger on the entry where its search ended, or one that was just inserted there.
pub fn Fingers.move(edit self, choice: Choice, place: Place) {
  now = @row[@latest].last_used + 1
  for index in choice.from..choice.to { @row[index] = @row[index + 1] }
  for index in reverse choice.to..choice.from { @row[index + 1] = @row[index] }
  @row[choice.to] = Finger { place, last_used: now }
  @latest = choice.to
}

// Keeps each finger on its slot. A shift never changes the order of slots.
pub fn Fingers.follow(edit self, shift: Shift) {
  tested claim every index, was in old @row { @row[index].place == shift.apply(was.place) }

  for edit finger in @row { finger.place = shift.apply(finger.place) }
}

// For claims, so it's never compiled.
pub spec fn Fingers.places(self) -> List<Place> { @row.map(finger => finger.place) }
