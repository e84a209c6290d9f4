// The named fingers, and the place of each.
//
// A finger has a mark, which holds its place. The marks in a leaf are chained together, so a change
// to the leaf only has to visit those. When many are on the same entry, they're gathered into a
// crowd, which has one mark for them all. A chain then stays about as short as its leaf is wide,
// however many fingers there are.

import ./level { NodeId, Place }
import ./tree { Shift }

type MarkId = distinct u32

// A mark may be used again, but a serial number never is.
pub type FingerId { mark: MarkId, serial: Size } where serial > 0

FingerId is Equal

type Mark {
  // It means nothing while the mark is in a crowd.
  place: Place,
  // This is 0 unless the mark is a finger's.
  serial: Size = 0,
  crowd: MarkId? = none,
  // Its neighbors among its crowd's members, or else in its leaf's chain.
  previous: MarkId? = none,
  next: MarkId? = none,
  // Only a crowd's own mark has members.
  first_member: MarkId? = none,
  member_count: u32 = 0,
}

pub type Fingers {
  marks: List<Mark> = [],
  spare_marks: List<MarkId> = [],
  // The first mark of each leaf's chain. It's indexed by NodeId, and only as long as it needs to
  // be.
  chains: List<MarkId?> = [],
  // Indexed by MarkId.
  names: List<Text> = [],
  by_name: Map<Text, FingerId> = Map(),
  last_serial: Size = 0,
}

pub fn Fingers.new() -> Fingers {
  claim result.is_valid()

  Fingers {}
}

pub fn Fingers.has(self, finger: FingerId) -> Bool {
  @marks.get(u32(finger.mark)) is some(mark) and mark.serial == finger.serial
}

pub fn Fingers.find(self, name: Str) -> FingerId? { @by_name.get(name) }

pub inline fn Fingers.place_of(self, finger: FingerId) -> Place {
  require @has(finger)
  claim @position(finger) == result

  mark = @mark(finger.mark)
  if mark.crowd is some(crowd) { @mark(crowd).place } else { mark.place }
}

// Returns none if the name is taken.
pub fn Fingers.add(edit self, name: Str, place: Place) -> FingerId? {
  tested claim if (old self).is_valid() { @is_valid() }
  claim (result is none) == ((old self).find(name) is not none)
  claim if result is some(added) { @find(name) == added and @position(added) == place }
  claim if (old self).is_valid() and result is some(added) { (old self).position(added) is none }

  tested claim if (old self).is_valid() { @kept_others(old self, none) }

  if @by_name.has(name) { return none }
  @last_serial += 1
  finger = FingerId { mark: @add_mark(Mark { place, serial: @last_serial }), serial: @last_serial }
  @names[u32(finger.mark)] = name
  @by_name[name] = finger
  finger
}

pub fn Fingers.remove(edit self, finger: FingerId) {
  require @has(finger)
  tested claim if (old self).is_valid() { @is_valid() }
  claim @position(finger) is none
  tested claim if (old self).is_valid() { @kept_others(old self, finger) }

  _ = @by_name.swap_remove(replace(edit @names[u32(finger.mark)], ""))
  @leave(finger.mark)
  @mark(finger.mark).serial = 0
  @spare_marks.push(finger.mark)
}

pub inline fn Fingers.move(edit self, finger: FingerId, to: Place) {
  require @has(finger)
  tested claim if (old self).is_valid() { @is_valid() }
  claim @position(finger) == to
  tested claim if (old self).is_valid() { @kept_others(old self, finger) }

  edit mark = @mark(finger.mark)
  if mark.crowd is none and mark.place.node == to.node {
    mark.place.index = to.index
  } else {
    @move_mark(finger.mark, to)
  }
}

// Keeps each finger on its slot.
pub inline fn Fingers.follow(edit self, shift: Shift) {
  tested claim if (old self).is_valid() { @is_valid() }
  tested claim if (old self).is_valid() {
    every finger in (old self).all() {
      @position(finger) == shift.apply((old self).place_of(finger))
    }
  }

  if shift.to.node != shift.from.node { return @follow_to_other_leaf(shift) }
  distance = shift.to.index - shift.from.index
  var rest = @chain_of(shift.from.node), count = 0, indexes: u64 = 0
  while rest is some(id) {
    edit mark = @mark(id)
    rest = mark.next
    mark.place.index += distance * Int(mark.place.index >= shift.from.index)
    count += 1
    indexes |= u64(1) << (mark.place.index & 63)
  }

  // Only two of a leaf's indexes can share a bit, so this many marks can't all be apart. A few are
  // let be, or a finger that sweeps up others would join and leave them at every step.
  if count > 4 and count > 2 * indexes.count_ones() + 2 { @gather(shift.from.node) }
}

fn Fingers.follow_to_other_leaf(edit self, shift: Shift) {
  var rest = @chain_of(shift.from.node)
  while rest is some(id) {
    Mark { place, next, .. } = @mark(id)
    rest = next
    if place.index >= shift.from.index { @move_mark(id, shift.apply(place)) }
  }
}

fn Fingers.mark(self, id: MarkId) -> edit Mark { @marks[u32(id)] }

fn Fingers.chain_of(self, leaf: NodeId) -> MarkId? { try @chains.get(u32(leaf)) }

// Leaves at most one mark on each entry of a leaf.
fn Fingers.gather(edit self, leaf: NodeId) {
  var rest = @chain_of(leaf), by_index = List<MarkId?>()
  while rest is some(id) {
    rest = @mark(id).next
    index = @mark(id).place.index
    by_index.grow_to(index + 1, none)
    by_index[index] = if by_index[index] is some(other) { @unite(id, other) } else { id }
  }
}

// Makes one crowd of two marks on the same entry. It only touches the fingers of the smaller.
fn Fingers.unite(edit self, a: MarkId, b: MarkId) -> MarkId {
  (small, large) = if @mark(a).member_count < @mark(b).member_count { (a, b) } else { (b, a) }
  var crowd = large
  if @mark(large).member_count == 0 {
    crowd = @add_mark(Mark { place: @mark(large).place })
    @enlist(large, crowd)
  }

  if @mark(small).member_count == 0 { @enlist(small, crowd) }
  while @mark(small).first_member is some(member) { @enlist(member, crowd) }
  crowd
}

fn Fingers.enlist(edit self, id: MarkId, crowd: MarkId) {
  @leave(id)
  @mark(id).crowd = crowd
  @mark(crowd).member_count += 1
  @link(id)
}

fn Fingers.add_mark(edit self, mark: Mark) -> MarkId {
  id = @spare_marks.pop() else { MarkId(u32(@marks.size)) }
  if u32(id) < @marks.size { @marks[u32(id)] = mark } else { @marks.push(mark) }
  @names.grow_to(@marks.size, "")
  @join(id, mark.place)
  id
}

fn Fingers.move_mark(edit self, id: MarkId, to: Place) {
  @leave(id)
  @join(id, to)
}

// Puts a mark in a leaf's chain.
fn Fingers.join(edit self, id: MarkId, place: Place) {
  @chains.grow_to(Int(u32(place.node)) + 1, none)
  @mark(id).place = place
  @link(id)
}

// Takes a mark out of its leaf's chain or its crowd. A crowd ends when its last member leaves.
fn Fingers.leave(edit self, id: MarkId) {
  @unlink(id)
  crowd = @mark(id).crowd.take() else return
  @mark(crowd).member_count -= 1
  if @mark(crowd).member_count > 0 { return }
  @unlink(crowd)
  @spare_marks.push(crowd)
}

// Sets the start of the list that a mark belongs in, and returns the old one.
fn Fingers.replace_head(edit self, id: MarkId, head: MarkId?) -> MarkId? {
  Mark { place, crowd, .. } = @mark(id)
  if crowd is some(own) { return replace(edit @mark(own).first_member, head) }
  replace(edit @chains[u32(place.node)], head)
}

fn Fingers.link(edit self, id: MarkId) {
  next = @replace_head(id, id)
  @mark(id).previous = none
  @mark(id).next = next
  if next is some(other) { @mark(other).previous = id }
}

fn Fingers.unlink(edit self, id: MarkId) {
  Mark { previous, next, .. } = @mark(id)
  if previous is some(other) { @mark(other).next = next } else { _ = @replace_head(id, next) }
  if next is some(other) { @mark(other).previous = previous }
}

// The claims are written in these terms, which are never compiled.

pub spec fn Fingers.all(self) -> List<FingerId> { @by_name.values() }

// The place of a finger, or none if there's no such finger.
pub spec fn Fingers.position(self, finger: FingerId) -> Place? {
  mark = try @marks.get(u32(finger.mark))
  if mark.serial == finger.serial {
    @marks.get(u32(mark.crowd else finger.mark))?.place
  } else {
    none
  }
}

// Every finger but the one that was used is where it was before.
spec fn Fingers.kept_others(self, before: Fingers, used: FingerId?) -> Bool {
  every finger in before.all() {
    finger == used or @position(finger) == before.position(finger)
  }
}

// Each mark is a finger's, a crowd's or spare, and only one of those. Names and fingers point at
// each other, and so do the neighbors in a list.
pub spec fn Fingers.is_valid(self) -> Bool {
  @names.size == @marks.size
    and @marks.size <= 1 << 32
    and @by_name.size == @marks.count(mark => mark.serial > 0)
    and (every id in @spare_marks { u32(id) < @marks.size })
    and (every leaf, head in @chains {
      if head is some(id) { @starts_list(id, none) and u32(@mark(id).place.node) == leaf }
    })
    and every at, mark in @marks {
      id = MarkId(u32(at))
      spares = @spare_marks.count(spare => spare == id)
      spares + Int(mark.serial > 0) + Int(mark.member_count > 0) == 1
        and mark.serial <= @last_serial
        and mark.member_count == @marks.count(other => other.crowd == id)
        and (if mark.first_member is some(first) { @starts_list(first, id) })
        and (if mark.serial > 0 {
          @find(@names[at]) == FingerId { mark: id, serial: mark.serial }
        })
        and (if mark.crowd is not none { mark.serial > 0 })
        and if spares == 0 { @is_linked(id) }
    }
}

spec fn Fingers.is_in_use(self, id: MarkId) -> Bool {
  u32(id) < @marks.size and not @spare_marks.has(id)
}

spec fn Fingers.starts_list(self, id: MarkId, crowd: MarkId?) -> Bool {
  @is_in_use(id) and @mark(id).previous is none and @mark(id).crowd == crowd
}

spec fn Fingers.is_linked(self, id: MarkId) -> Bool {
  Mark { place, crowd, previous, next, .. } = @mark(id)
  head = if crowd is some(own) { @marks.get(u32(own))?.first_member } else { @chain_of(place.node) }
  (if crowd is some(own) { @is_in_use(own) })
    and (if previous is some(other) {
      @is_in_use(other) and @mark(other).next == id
    } else {
      head == id
    })
    and if next is some(other) {
      other != id
        and @is_in_use(other)
        and @mark(other).previous == id
        and @mark(other).crowd == crowd
        and (crowd is not none or @mark(other).place.node == place.node)
    }
}
