// The automatic fingers. They're kept in key order, so that the two around a key can be found by
// bisecting. Keeping that order takes no comparisons, since a search ends between those two.

import ./level { Place }
import ./search { distance, log2 }
import ./tree { Shift, Tree, first, siding }
import ./wanted { Wanted }

// Three comparisons place a key among seven fingers.
pub const finger_count = 7

// The fingers are in seats 1 to 7. Seats 0 and 8 hold the map's two ends, so that every key has a
// seat on each side of it.
const seat_count = finger_count + 2

// A search that ends within this many entries of any fingers takes one of those along.
const short_move = 20

// A short move takes a finger that's up to this many entries before the key, even if one that's on
// or after the key is nearer. Changing it changes which finger is taken, and so the counts that
// follow.
const forward_reach = 5

// A finger is resting once this many calls in a row have taken others. Until then it's awake.
const calls_to_rest = 100

// Seat 0 stays in the first leaf's siding, which is always one step before the first entry. Fingers
// may wait there too while `rekey` moves their entry, but seat 0 is never taken for one of them:
// `carry` leaves it out, and no search can start until they're all back on slots.
const before_first = siding(first.node)

type Seat = Int where 1 <= it <= finger_count

pub type Fingers {
  row: [Place; seat_count],
  last_used: [Int; seat_count],
  clock: Int,
  latest: Seat,
}

// A search ended just after the seat `gap`. If it was a short move, it takes the seat `near` along.
pub type Choice { gap: Int, pub readonly near: Seat? }

// They start at the end of an empty tree, and the clock starts late enough for them to be resting.
pub fn Fingers.new() -> Fingers {
  claim result.row[0] == before_first, every seat in 1..seat_count { result.row[seat] == first }

  var row = [first; seat_count]
  row[0] = before_first
  Fingers { row, last_used: [0; seat_count], clock: calls_to_rest, latest: 1 }
}

// Returns the place of the finger that was used last.
pub fn Fingers.latest_place(self) -> Place { @row[@latest] }

// Searches from the seats on either side of the key.
internal inline fn Fingers.search<K: Copy + Owned, V: Owned>(
  self,
  tree: Tree<K, V>,
  edit wanted: any Wanted of K,
) -> (Place, Choice) {
  proved require search.is_aimed(tree, wanted), @is_valid(tree)
  claim wanted.is_like(old wanted)
  claim tree.has_place(result.0, wanted.rank())
  claim @has_room_for(result.1, tree, wanted.rank()), @prefers_near(result.1, tree, wanted.rank())
  claim every seat in 1..=finger_count {
    wanted.cost() - (old wanted).cost()
      <= 8 + 3 * log2(distance(wanted.rank(), tree.rank(@row[seat])) + 1)
  }

  prove every seat in 1..seat_count {
    identical(tree.key_in(@row[seat]), tree.keys().get(tree.rank(@row[seat])))
  }

  gap = gap_among_seven(seat => tree.key_at(@row[seat]) is some(key) and wanted.is_after(key))
  spec nearer = min(wanted.rank() - tree.rank(@row[gap]), tree.rank(@row[gap + 1]) - wanted.rank())
  prove every seat in 1..=finger_count {
    log2(nearer + 1) <= log2(distance(wanted.rank(), tree.rank(@row[seat])) + 1)
  } by {
    search.log2_ascends(nearer + 1, distance(wanted.rank(), tree.rank(@row[seat])) + 1)
  }

  place = search.between(tree, @row[gap], @row[gap + 1], edit wanted)
  (place, @short_move_choice(tree, gap, place))
}

// Decides which finger a short move to `place` takes, if any is that near. The two beside the gap
// are the nearest, so it's one of those, unless that one is resting and an awake one is near too.
inline fn Fingers.short_move_choice<K: Copy + Owned, V: Owned>(
  self,
  tree: Tree<K, V>,
  gap: Int,
  place: Place,
) -> Choice {
  proved require tree.is_valid(), tree.min_width == 32, @is_valid(tree), tree.has_slot(place)
  proved require @has_room_for(Choice { gap, near: none }, tree, tree.rank(place))
  claim result.is_valid(), result.gap == gap, @prefers_near(result, tree, tree.rank(place))

  near = @pick_of_two(tree, gap, gap + 1, place) else return Choice { gap, near: none }
  if not @is_resting(near) { return Choice { gap, near } }
  Choice { gap, near: @pick_among_awake(tree, gap, place) else near }
}

// Picks as if the resting fingers weren't there, so of the nearest awake one on each side.
fn Fingers.pick_among_awake<K: Copy + Owned, V: Owned>(
  self,
  tree: Tree<K, V>,
  gap: Int,
  place: Place,
) -> Seat? {
  spec rank = tree.rank(place)

  proved require tree.is_valid(), tree.min_width == 32, @is_valid(tree), tree.has_slot(place)
  proved require @has_room_for(Choice { gap, near: none }, tree, rank)
  claim if result is some(seat) {
    @is_awake_and_near(seat, tree, rank)
  } else {
    every seat in 1..=finger_count { not @is_awake_and_near(seat, tree, rank) }
  }

  var low = gap, high = gap + 1
  while low > 0 and @is_resting(low) { low -= 1 }
  while high <= finger_count and @is_resting(high) { high += 1 }
  @pick_of_two(tree, low, high, place)
}

// Picks between a seat that's before `place` and one that isn't, if either is a short move from it.
// The earlier one wins if it's within `forward_reach`, or is no further than the other. The outer
// seats don't count, since they can't be taken along.
inline fn Fingers.pick_of_two<K: Copy + Owned, V: Owned>(
  self,
  tree: Tree<K, V>,
  low: Int,
  high: Int,
  place: Place,
) -> Seat? {
  too_far = short_move + 1
  behind = if low > 0 { tree.steps_between(@row[low], place, too_far) } else { too_far }

  // Most sweeps end here. Measuring the other way before this slowed them by a tenth.
  if behind <= forward_reach { return low }
  ahead = if high <= finger_count {
    tree.steps_between(place, @row[high], too_far)
  } else {
    too_far
  }

  if min(behind, ahead) == too_far { return none }
  if behind <= ahead { low } else { high }
}

inline fn Fingers.is_resting(self, seat: Seat) -> Bool {
  @clock - @last_used[seat] >= calls_to_rest
}

// Bisects by branching, since sweeps tend to take turns in a pattern that the processor can learn.
// It then starts on the search while these comparisons are still being made.
inline fn gap_among_seven(is_before: fn(Seat) -> Bool) -> Int {
  if is_before(4) {
    if is_before(6) { gap_beside(7, is_before) } else { gap_beside(5, is_before) }
  } else {
    if is_before(2) { gap_beside(3, is_before) } else { gap_beside(1, is_before) }
  }
}

// This was faster than adding the comparison to `seat - 1`.
inline fn gap_beside(seat: Seat, is_before: fn(Seat) -> Bool) -> Int {
  if not is_before(seat) { return seat - 1 }
  seat
}

// Puts a finger on the entry where a search ended, or one that was just inserted there.
//
// A short move is taken as the same sweep going on, so a busy sweep keeps to one finger and doesn't
// crowd out a slow one. A long jump may be the start of another, so it leaves both neighbors where
// they are.
internal inline fn Fingers.move(edit self, choice: Choice, place: Place) {
  proved require choice.is_valid()
  claim @latest_place() == place,
    @row[0] == (old @row)[0],
    @row[seat_count - 1] == (old @row)[seat_count - 1]
  claim any moved in 1..=finger_count {
    @latest == choice.gap + Int(moved > choice.gap)
      and @kept_all_but(old self, moved)
      and @took(old self, moved)
      and if choice.near is some(near) { moved == near }
  }

  claim every seat in 1..=finger_count {
    if choice.leaves_alone(seat) { @row[seat] == (old @row)[seat] }
  }

  // Most moves pass no other finger, and looking for some to slide slowed a plain sweep by a sixth.
  seat = if choice.near is some(near) and choice.gap <= near <= choice.gap + 1 {
    near
  } else {
    @free_seat_in(choice.gap, choice.near else { @oldest() })
  }

  @clock += 1
  @row[seat] = place
  @last_used[seat] = @clock
  @latest = seat
}

fn Fingers.oldest(self) -> Seat {
  1 + (@last_used[1..=finger_count].find_min_by(time => time) else panic("there are seven"))
}

// Drops a finger, and slides the others along to leave a seat in the gap.
fn Fingers.free_seat_in(edit self, gap: Int, taken: Seat) -> Seat {
  seat = if taken <= gap { gap } else { gap + 1 }
  for at in taken..seat { @reseat(at + 1, at) }
  for at in reverse seat..taken { @reseat(at, at + 1) }
  seat
}

fn Fingers.reseat(edit self, from: Int, to: Int) {
  @row[to] = @row[from]
  @last_used[to] = @last_used[from]
}

// Keeps each finger on its slot. A shift never changes the order of slots.
pub inline fn Fingers.follow(edit self, shift: Shift) {
  claim every seat in 1..seat_count { shift.sends((old @row)[seat], @row[seat]) }
  claim @row[0] == (old @row)[0], @history() == (old self).history()

  distance = shift.to.index - shift.from.index
  for seat in 1..seat_count {
    Place { node, index } = @row[seat]
    if node == shift.from.node and index >= shift.from.index {
      @row[seat] = Place { node: shift.to.node, index: index + distance }
    }
  }
}

// Moves all the fingers that are at one place to another, and says whether there were any. That may
// leave them out of order, until they're sorted.
pub fn Fingers.carry(edit self, from: Place, to: Place) -> ignorable Bool {
  claim result == any seat in 1..=finger_count { (old @row)[seat] == from }
  claim every seat in 0..seat_count {
    was = (old @row)[seat]
    @row[seat] == if 1 <= seat <= finger_count and was == from { to } else { was }
  }

  claim @history() == (old self).history()

  var has_moved = false
  for seat in 1..=finger_count {
    if @row[seat] == from {
      @row[seat] = to
      has_moved = true
    }
  }

  has_moved
}

// Puts the fingers back in key order. It goes by their places, so it makes no comparisons.
internal inline fn Fingers.sort<K: Copy + Owned, V: Owned>(edit self, tree: Tree<K, V>) {
  proved require tree.is_valid(), @is_on_slots(tree)
  claim @is_valid(tree), @is_shuffle_of(old self, tree)

  var seat = 1
  while seat < finger_count {
    invariant 1 <= seat <= finger_count, @is_on_slots(tree), @is_shuffle_of(old self, tree)
    invariant every at in 1..seat { tree.rank(@row[at]) <= tree.rank(@row[at + 1]) }

    if tree.is_before(@row[seat + 1], @row[seat]) {
      spec before = self
      @swap_with_next(seat)
      prove @is_shuffle_of(before, tree) by { cases seat }
      seat = max(seat - 1, 1)
    } else {
      seat += 1
    }
  }
}

fn Fingers.swap_with_next(edit self, seat: Seat) {
  claim every at in 0..seat_count {
    @row[at] == (old @row)[if at == seat { seat + 1 } else if at == seat + 1 { seat } else { at }]
  }

  claim @latest_place() == (old self).latest_place()

  @row.swap(seat, seat + 1)
  @last_used.swap(seat, seat + 1)
  if @latest == seat { @latest = seat + 1 } else if @latest == seat + 1 { @latest = seat }
}

// The claims are written in these terms, which are never compiled.

// The fingers are on slots, in key order, and the outer seats are at the two ends.
pub spec fn Fingers.is_valid<K: Copy + Owned, V: Owned>(self, tree: Tree<K, V>) -> Bool {
  @row[0] == before_first
    and tree.rank(@row[seat_count - 1]) == tree.size
    and every seat in 1..seat_count {
      tree.has_slot(@row[seat]) and tree.rank(@row[seat - 1]) <= tree.rank(@row[seat])
    }
}

// The same, in any order.
pub spec fn Fingers.is_on_slots<K: Copy + Owned, V: Owned>(self, tree: Tree<K, V>) -> Bool {
  @row[0] == before_first
    and tree.rank(@row[seat_count - 1]) == tree.size
    and every seat in 1..seat_count { tree.has_slot(@row[seat]) }
}

// How many of the seven have this many entries before them.
pub spec fn Fingers.count_at<K: Copy + Owned, V: Owned>(self, tree: Tree<K, V>, rank: Int) -> Int {
  Int(tree.rank(@row[1]) == rank)
    + Int(tree.rank(@row[2]) == rank)
    + Int(tree.rank(@row[3]) == rank)
    + Int(tree.rank(@row[4]) == rank)
    + Int(tree.rank(@row[5]) == rank)
    + Int(tree.rank(@row[6]) == rank)
    + Int(tree.rank(@row[7]) == rank)
}

// The fingers may have changed seats, but each is where it was.
pub spec fn Fingers.is_shuffle_of<K: Copy + Owned, V: Owned>(
  self,
  before: Fingers,
  tree: Tree<K, V>,
) -> Bool {
  @row[@latest] == before.row[before.latest]
    and every rank: Int { @count_at(tree, rank) == before.count_at(tree, rank) }
}

pub inline spec fn Fingers.place_in(self, seat: Int) -> Place { @row.get(seat) else first }

pub inline spec fn Fingers.latest_seat(self) -> Int { @latest }

// How many calls have taken another finger since the one in this seat was taken.
pub inline spec fn Fingers.wait_in(self, seat: Int) -> Int {
  @clock - (@last_used.get(seat) else 0)
}

// All that says which fingers have been taken, and when.
pub inline spec fn Fingers.history(self) -> History { (@latest, @clock, @last_used) }

pub type History = (Int, Int, [Int; seat_count])

// The finger that was in the seat `moved` is the latest, and the others have waited one more call.
pub spec fn Fingers.took(self, before: Fingers, moved: Int) -> Bool {
  @wait_in(@latest) == 0 and every seat in 1..=finger_count {
    seat == moved or @wait_in(@seat_after(seat, moved)) == before.wait_in(seat) + 1
  }
}

spec fn Choice.is_valid(self) -> Bool { 0 <= @gap <= finger_count }

// A finger that's moved to this rank, as the choice says, will be in order.
pub spec fn Fingers.has_room_for<K: Copy + Owned, V: Owned>(
  self,
  choice: Choice,
  tree: Tree<K, V>,
  rank: Int,
) -> Bool {
  choice.is_valid() and tree.rank(@row[choice.gap]) < rank <= tree.rank(@row[choice.gap + 1])
}

inline spec fn Fingers.is_awake_and_near<K: Copy + Owned, V: Owned>(
  self,
  seat: Int,
  tree: Tree<K, V>,
  rank: Int,
) -> Bool {
  distance(rank, tree.rank(@place_in(seat))) <= short_move and @wait_in(seat) < calls_to_rest
}

// The choice is of a finger that's a short move from this rank, unless there's none. It's an awake
// one if it can be.
pub spec fn Fingers.prefers_near<K: Copy + Owned, V: Owned>(
  self,
  choice: Choice,
  tree: Tree<K, V>,
  rank: Int,
) -> Bool {
  if choice.near is some(near) {
    return distance(rank, tree.rank(@row[near])) <= short_move and every seat in 1..=finger_count {
      if @is_awake_and_near(seat, tree, rank) { @is_awake_and_near(near, tree, rank) }
    }
  }

  every seat in 1..=finger_count { distance(rank, tree.rank(@row[seat])) > short_move }
}

// A short move slides the fingers that it passes to other seats, and a long jump may slide any.
pub inline spec fn Choice.leaves_alone(self, seat: Int) -> Bool {
  @near is some(near) and not (min(near, @gap + 1) <= seat <= max(near, @gap))
}

// The seat that a finger slides to when the one in the seat `moved` becomes the latest.
pub inline spec fn Fingers.seat_after(self, seat: Int, moved: Int) -> Int {
  closed_up = seat - Int(seat > moved)
  closed_up + Int(closed_up >= @latest)
}

spec fn Fingers.kept_all_but(self, before: Fingers, moved: Int) -> Bool {
  every seat in 1..=finger_count {
    seat == moved or @place_in(@seat_after(seat, moved)) == before.row[seat]
  }
}
