// The named fingers, and the place of each.
//
// A finger has a mark, which holds its place. The marks in a leaf are chained together, so a change
// to the leaf only has to visit those. When many are on the same entry, they're gathered into a
// crowd, which has one mark for them all. A chain then stays about as short as its leaf is wide,
// however many fingers there are.

part proofs/named

import sha256
import ./level { NodeId, Place }
import ./tree { Shift, siding_index }

type MarkId = distinct u32

// It stands in for a name, so that an id is a plain value that's quick to check.
pub type Fingerprint = [u8; 16]

// A mark may be used again, but a serial number never is. Other maps and copies give out the same
// marks and serial numbers, so it takes the name's fingerprint to tell their fingers from these.
pub type FingerId { mark: MarkId, serial: Size, fingerprint: Fingerprint } where serial > 0

FingerId is Equal

type Mark {
  // It means nothing while the mark is in a crowd.
  place: Place,
  // This is 0 unless the mark is a finger's.
  serial: Size = 0,
  fingerprint: Fingerprint = [0; 16],
  crowd: MarkId? = none,
  // Its neighbors among its crowd's members, or else in its leaf's chain.
  previous: MarkId? = none,
  next: MarkId? = none,
  // Only a crowd's own mark has members.
  first_member: MarkId? = none,
  member_count: u32 = 0,
  stamp: ProofOnly<Stamp> = proof_only(Stamp { value: 0 }),
}

pub type Fingers {
  marks: List<Mark> = [],
  spare_marks: List<MarkId> = [],
  // The first mark of each leaf's chain. It's indexed by NodeId, and only as long as it needs to
  // be.
  chains: List<MarkId?> = [],
  // Indexed by MarkId.
  names: List<Text> = [],
  by_name: Map<Text, FingerId> = Map(),
  last_serial: Size = 0,
}

pub fn Fingers.new() -> Fingers {
  claim result.is_valid()

  Fingers {}
}

pub fn Fingers.has(self, finger: FingerId) -> Bool {
  @marks.get(u32(finger.mark)) is some(mark)
    and mark.serial == finger.serial
    and mark.fingerprint == finger.fingerprint
}

pub fn Fingers.find(self, name: Str) -> FingerId? { @by_name.get(name) }

pub inline fn Fingers.place_of(self, finger: FingerId) -> Place {
  require @has(finger)
  claim @position(finger) == result

  mark = @mark(finger.mark)
  if mark.crowd is some(crowd) { @mark(crowd).place } else { mark.place }
}

// Returns none if the name is taken.
internal fn Fingers.add(edit self, name: Str, place: Place) -> FingerId? {
  proved require @is_valid()
  claim @is_valid()
  claim (result is none) == ((old self).find(name) is not none)
  claim if result is some(added) { @find(name) == added and @position(added) == place }
  claim if result is some(added) { (old self).position(added) is none and added.fits(name) }
  claim @kept_others(old self, result)

  if @by_name.has(name) { return none }
  @last_serial += 1
  id = @add_mark(place, @last_serial)
  finger = FingerId { mark: id, serial: @last_serial, fingerprint: fingerprint_of(name) }
  @mark(id).fingerprint = finger.fingerprint
  @names[u32(id)] = name
  @by_name[name] = finger
  finger
}

internal fn Fingers.remove(edit self, finger: FingerId) {
  require @has(finger)
  proved require @is_valid()
  claim @is_valid()
  claim @position(finger) is none
  claim @kept_others(old self, finger)

  @leave(finger.mark)
  _ = @by_name.swap_remove(replace(edit @names[u32(finger.mark)], ""))
  @mark(finger.mark).serial = 0
  @spare_marks.push(finger.mark)
}

internal inline fn Fingers.move(edit self, finger: FingerId, to: Place) {
  require @has(finger)
  proved require @is_valid()
  claim @is_valid()
  claim @position(finger) == to
  claim @kept_others(old self, finger)

  edit mark = @mark(finger.mark)
  if mark.crowd is none and mark.place.node == to.node {
    mark.place.index = to.index
  } else {
    @move_mark(finger.mark, to)
  }
}

// Moves all the fingers that are at one place to another. A crowd goes as one mark.
internal fn Fingers.carry(edit self, from: Place, to: Place) {
  proved require @is_valid()
  claim @is_valid()
  claim every finger: FingerId {
    was = (old self).position(finger)
    @position(finger) == if was == from { some(to) } else { was }
  }

  var rest = @chain_of(from.node)
  while rest is some(id) {
    invariant @is_valid(), @marks.size == old @marks.size, @is_rest_of_chain(rest, from.node)
    invariant every other: MarkId {
      if @has_mark(other) {
        was = (old self).mark(other)
        now = @mark(other)
        now.serial == was.serial
          and now.fingerprint == was.fingerprint
          and now.crowd == was.crowd
          and if (old self).is_passed(other, rest, from.node) and was.place == from {
            now.place == to
          } else {
            now.place == was.place and now.stamp.value == was.stamp.value
          }
      }
    }

    invariant every other: MarkId {
      if @is_chained(other, from.node) {
        (old self).is_chained(other, from.node) and @stamp(other) == (old self).stamp(other)
      }
    }

    Mark { place, next, .. } = @mark(id)
    rest = next
    if place != from { continue }
    if to.node == from.node { @mark(id).place.index = to.index } else { @move_mark(id, to) }
  }
}

// Keeps each finger on its slot.
internal inline fn Fingers.follow(edit self, shift: Shift) {
  proved require @is_valid()
  claim @is_valid()
  claim @followed(old self, shift)

  if shift.to.node != shift.from.node { return @follow_to_other_leaf(shift) }
  distance = shift.to.index - shift.from.index
  var rest = @chain_of(shift.from.node), count = 0, indexes: u64 = 0
  while rest is some(id) {
    invariant (old self).is_rest_of_chain(rest, shift.from.node)
    invariant every other: MarkId {
      if @has_mark(other) {
        was = (old self).mark(other)
        now = @mark(other)
        identical(now, Mark { ..was, place: Place { ..was.place, index: now.place.index } })
          and if (old self).is_passed(other, rest, shift.from.node) {
            shift.sends(was.place, now.place)
          } else {
            now.place == was.place
          }
      }
    }

    edit mark = @mark(id)
    rest = mark.next
    mark.place.index += distance * Int(mark.place.index >= shift.from.index)
    count += 1
    indexes |= u64(1) << (mark.place.index & 63)
  }

  prove @followed(old self, shift)

  // Only two of a leaf's indexes can share a bit, so this many marks can't all be apart. A few are
  // let be, or a finger that sweeps up others would join and leave them at every step.
  if count > 4 and count > 2 * indexes.count_ones() + 2 { @gather(shift.from.node) }
}

fn Fingers.follow_to_other_leaf(edit self, shift: Shift) {
  proved require @is_valid(), shift.to.node != shift.from.node
  claim @is_valid()
  claim @followed(old self, shift)

  var rest = @chain_of(shift.from.node)
  while rest is some(id) {
    invariant @is_valid(), @marks.size == old @marks.size
    invariant @is_rest_of_chain(rest, shift.from.node)
    invariant every other: MarkId {
      if @has_mark(other) {
        was = (old self).mark(other)
        now = @mark(other)
        now.serial == was.serial
          and now.fingerprint == was.fingerprint
          and now.crowd == was.crowd
          and if (old self).is_passed(other, rest, shift.from.node) {
            shift.sends(was.place, now.place)
          } else {
            now.place == was.place and now.stamp.value == was.stamp.value
          }
      }
    }

    invariant every other: MarkId {
      if @is_chained(other, shift.from.node) {
        (old self).is_chained(other, shift.from.node) and @stamp(other) == (old self).stamp(other)
      }
    }

    Mark { place, next, .. } = @mark(id)
    rest = next
    if place.index >= shift.from.index { @move_mark(id, shift.apply(place)) }
  }
}

// Half of the name's SHA-256. With a shorter or weaker hash, names could be picked to collide.
pub fn fingerprint_of(name: Str) -> Fingerprint {
  digest = sha256.sha256(name)
  var fingerprint: Fingerprint = [0; 16]
  for at in 0..fingerprint.size { fingerprint[at] = digest[at] }
  fingerprint
}

fn Fingers.mark(self, id: MarkId) -> edit Mark { @marks[u32(id)] }

fn Fingers.chain_of(self, leaf: NodeId) -> MarkId? { try @chains.get(u32(leaf)) }

// Leaves at most one mark on each entry of a leaf, and one in its siding.
fn Fingers.gather(edit self, leaf: NodeId) {
  proved require @is_valid()
  claim @is_valid()
  claim @kept_others(old self, none)

  // A place's offset counts from the siding, so that the siding has a position in the list too.
  var rest = @chain_of(leaf), by_offset = List<MarkId?>()
  while rest is some(id) {
    invariant @is_valid(), @kept_others(old self, none), @is_rest_of_chain(rest, leaf)
    invariant every at in 0..by_offset.size {
      if by_offset[at] is some(kept) {
        @is_passed(kept, rest, leaf) and @mark(kept).place.index - siding_index == at
      }
    }

    rest = @mark(id).next
    offset = @mark(id).place.index - siding_index
    by_offset.grow_to(offset + 1, none)
    by_offset[offset] = if by_offset[offset] is some(other) { @unite(id, other) } else { id }
  }
}

// Makes one crowd of two marks on the same entry. It only touches the fingers of the smaller.
fn Fingers.unite(edit self, a: MarkId, b: MarkId) -> MarkId {
  spec place = (old self).mark(a).place

  proved require @is_valid(), a != b, @is_listed(a), @is_listed(b)
  proved require @mark(a).crowd is none, @mark(b).crowd is none, @mark(a).place == @mark(b).place
  claim @is_valid()
  claim @kept_others(old self, none)
  claim @is_chained(result, place.node) and @mark(result).place == place
  claim @stamp(result) >= min((old self).stamp(a), (old self).stamp(b))
  claim @kept_chain(old self, place.node, a, b)

  (small, large) = if @mark(a).member_count < @mark(b).member_count { (a, b) } else { (b, a) }
  var crowd = large
  if @mark(large).serial > 0 {
    crowd = @add_mark(@mark(large).place, 0)
    prove @is_valid()
    prove @kept_others(old self, none)
    @enlist(large, crowd)
  }

  prove @kept_chain(old self, place.node, large, large)
  if @mark(small).serial > 0 { @enlist(small, crowd) }
  while @mark(small).first_member is some(member) {
    invariant @is_valid(), @kept_others(old self, none), @kept_chain(old self, place.node, a, b)
    invariant @is_chained(crowd, place.node), @mark(crowd).place == place, @mark(crowd).serial == 0

    @enlist(member, crowd)
  }

  crowd
}

fn Fingers.enlist(edit self, id: MarkId, crowd: MarkId) {
  proved require @is_valid(), @has_mark(id), @mark(id).serial > 0, @mark(id).crowd != crowd
  proved require @is_listed(crowd),
    @mark(crowd).serial == 0,
    @place_of_mark(id) == @mark(crowd).place
  claim @is_valid()
  claim @kept_others(old self, none)
  claim @kept_marks(old self, id), @mark(id).place == (old self).mark(id).place
  claim @kept_stamps(old self, id, (old self).mark(id).crowd)

  @leave(id)
  @mark(id).crowd = crowd
  @mark(crowd).member_count += 1
  prove @lists_are_sound()
  @link(id)
}

fn Fingers.add_mark(edit self, place: Place, serial: Size) -> MarkId {
  proved require @is_sound()
  claim @is_sound()
  claim @is_chained(result, place.node),
    @mark(result).place == place,
    @mark(result).serial == serial
  claim if (old self).has_mark(result) { (old @spare_marks).has(result) }
  claim @marks.size == max(old @marks.size, u32(result) + 1), u32(result) <= old @marks.size
  claim every other: MarkId {
    if (old self).has_mark(other) and other != result {
      @mark(other).is_like((old self).mark(other)) and @stamp(other) == (old self).stamp(other)
    }
  }

  claim every other: MarkId {
    if (old self).is_chained(other, place.node) { @stamp(other) < @stamp(result) }
  }

  claim identical(@by_name, old @by_name), @last_serial == old @last_serial
  claim every at in 0..old @names.size { at < @names.size and @names[at] == (old @names)[at] }

  id = @spare_marks.pop() else { MarkId(u32(@marks.size)) }
  mark = Mark { place, serial }
  if u32(id) < @marks.size { @marks[u32(id)] = mark } else { @marks.push(mark) }
  @names.grow_to(@marks.size, "")
  @join(id, place)
  id
}

fn Fingers.move_mark(edit self, id: MarkId, to: Place) {
  proved require @is_valid(), @is_listed(id)
  claim @is_valid()
  claim @kept_marks(old self, id), @kept_stamps(old self, id, (old self).mark(id).crowd)
  claim @is_chained(id, to.node), @mark(id).place == to

  @leave(id)
  @join(id, to)
}

// Puts a mark in a leaf's chain.
fn Fingers.join(edit self, id: MarkId, place: Place) {
  proved require @is_sound(), @is_loose(id)
  claim @is_sound()
  claim @kept_marks(old self, id), @kept_stamps(old self, id, none)
  claim @is_chained(id, place.node), @mark(id).place == place
  claim every other: MarkId {
    if (old self).is_chained(other, place.node) { @stamp(other) < @stamp(id) }
  }

  @chains.grow_to(Int(u32(place.node)) + 1, none)
  @mark(id).place = place
  @link(id)
}

// Takes a mark out of its leaf's chain or its crowd. A crowd ends when its last member leaves.
fn Fingers.leave(edit self, id: MarkId) {
  proved require @is_valid(), @is_listed(id)
  claim @is_sound()
  claim @kept_marks(old self, id), @kept_stamps(old self, id, (old self).mark(id).crowd)
  claim @is_loose(id), @mark(id).place == (old self).mark(id).place
  claim every other: MarkId {
    if @has_mark(other) and @mark(other).crowd is some(own) { own == id or @is_listed(own) }
  }

  @unlink(id)
  crowd = @mark(id).crowd.take() else return
  @mark(crowd).member_count -= 1
  prove @lists_are_sound()
  if @mark(crowd).first_member is not none { return }

  @unlink(crowd)
  @spare_marks.push(crowd)
}

// Sets the start of the list that a mark belongs in, and returns the old one.
fn Fingers.replace_head(edit self, id: MarkId, head: MarkId?) -> MarkId? {
  Mark { place, crowd, .. } = @mark(id)
  if crowd is some(own) { return replace(edit @mark(own).first_member, head) }
  replace(edit @chains[u32(place.node)], head)
}

fn Fingers.link(edit self, id: MarkId) {
  proved require @lists_are_sound(), @has_mark(id), not @is_listed(id)
  claim @lists_are_sound()
  claim @only_relinked(old self, id), @is_listed(id)
  claim every other: MarkId {
    if (old self).is_listed(other) and @mark(other).shares_list(@mark(id)) {
      @stamp(other) < @stamp(id)
    }
  }

  next = @replace_head(id, id)
  @mark(id).stamp = proof_only(Stamp { value: (old self).stamp_or_0(next) + 1 })
  @mark(id).previous = none
  @mark(id).next = next
  if next is some(other) { @mark(other).previous = id }
}

fn Fingers.unlink(edit self, id: MarkId) {
  proved require @lists_are_sound(), @is_listed(id)
  claim @lists_are_sound()
  claim @only_relinked(old self, id), not @is_listed(id)

  Mark { previous, next, .. } = @mark(id)
  @mark(id).stamp = proof_only(Stamp { value: 0 })
  if previous is some(other) { @mark(other).next = next } else { _ = @replace_head(id, next) }
  if next is some(other) { @mark(other).previous = previous }
}

// The claims are written in these terms, which are never compiled.

// The place of a finger, or none if there's no such finger.
pub spec fn Fingers.position(self, finger: FingerId) -> Place? {
  opaque

  mark = try @marks.get(u32(finger.mark))
  if mark.serial == finger.serial and mark.fingerprint == finger.fingerprint {
    @marks.get(u32(mark.crowd else finger.mark))?.place
  } else {
    none
  }
}

// Every finger but the one that was used is where it was before, and no other has come or gone.
pub spec fn Fingers.kept_others(self, before: Fingers, used: FingerId?) -> Bool {
  every finger: FingerId {
    finger == used or @position(finger) == before.position(finger)
  }
}

// The fingers are the same ones, and each is where the shift sent it.
pub spec fn Fingers.followed(self, before: Fingers, shift: Shift) -> Bool {
  every finger: FingerId {
    if before.position(finger) is some(was) {
      @position(finger) is some(now) and shift.sends(was, now)
    } else {
      @position(finger) is none
    }
  }
}

// The id is that of a finger with this name, or with one that has the same fingerprint.
pub spec fn FingerId.fits(self, name: Str) -> Bool { @fingerprint == fingerprint_of(name) }

// Each finger can be reached from its leaf, and names and fingers point at each other.
pub spec fn Fingers.is_valid(self) -> Bool {
  opaque

  @is_sound()
    and (every id: MarkId {
      if @has_mark(id) and @mark(id).serial > 0 {
        @is_listed(id)
          and (if @mark(id).crowd is some(crowd) { @is_listed(crowd) })
          and @mark(id).serial <= @last_serial
          and @by_name.get(@names[u32(id)]) is some(finger)
          and finger.mark == id
      }
    })
    and every name, finger in @by_name {
      @has_mark(finger.mark)
        and @mark(finger.mark).serial == finger.serial
        and @mark(finger.mark).fingerprint == finger.fingerprint
        and @names[u32(finger.mark)] == name
        and finger.fits(name)
    }
}
