// The automatic fingers. They're kept in key order, so that the two around a key can be found by
// bisecting. Keeping that order takes no comparisons, since a search ends between those two.

import ./search
import ./tree { EntryId, Place, Tree }

// Three comparisons place a key among seven fingers.
const finger_count = 7

type Index = Int where 0 <= it < finger_count

type Finger { entry: EntryId, last_used: Int }

pub type Fingers { row: [Finger; finger_count], latest: Index }

// Which finger follows a search, and where that puts it in the row.
pub type Choice { from: Index, to: Index }

pub fn Fingers.new() -> Fingers {
  Fingers { row: [Finger { entry: tree.end, last_used: 0 }; finger_count], latest: 0 }
}

// Returns the entry of the finger that was used last.
pub fn Fingers.latest_entry(self) -> EntryId { @row[@latest].entry }

// Searches from the fingers on either side of the key, or from the map's ends where there are none.
pub fn Fingers.search<K: Copy + Owned, V: Owned>(
  self,
  tree: Tree<K, V>,
  is_before: fn(K) -> Bool,
) -> (Place, Choice) {
  gap = search.bisect(finger_count, index => {
    tree.key_at(tree.place_of(@row[index].entry)) is some(key) and is_before(key)
  })

  low = if gap > 0 { tree.forward(tree.place_of(@row[gap - 1].entry), 1).0 } else { tree.first() }
  high = if gap < finger_count { tree.place_of(@row[gap].entry) } else { tree.last() }
  (place, near) = search.between(tree, low, high, is_before)

  // A short move is taken as the same sweep going on, so a busy sweep keeps to one finger and
  // doesn't crowd out a slow one. A long jump may be the start of another, so it leaves both
  // neighbors where they are.
  from = match near {
    some(:forward) if gap > 0 => gap - 1
    some(:backward) if gap < finger_count => gap
    else => @least_recent()
  }

  (place, Choice { from, to: if from < gap { gap - 1 } else { gap } })
}

fn Fingers.least_recent(self) -> Index {
  @row.find_min_by(finger => finger.last_used) else panic("the row isn't empty")
}

// Puts the chosen finger on the entry where its search ended, or one that was just inserted there.
pub fn Fingers.move(edit self, choice: Choice, entry: EntryId) {
  now = @row[@latest].last_used + 1
  for index in choice.from..choice.to { @row[index] = @row[index + 1] }
  for index in reverse choice.to..choice.from { @row[index + 1] = @row[index] }
  @row[choice.to] = Finger { entry, last_used: now }
  @latest = choice.to
}

// Moves every finger that's on one entry to another, which has to be the next, to keep the order.
pub fn Fingers.move_all(edit self, from: EntryId, to: EntryId) {
  claim every index, was in old @row {
    @row[index].entry == if was.entry == from { to } else { was.entry }
  }

  for edit finger in @row {
    if finger.entry == from { finger.entry = to }
  }
}
