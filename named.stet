// The named fingers, and the entry that each is on.
//
// Fingers on the same entry form a group, so that a removal can move them all at once. It only has
// to touch single fingers when two groups meet, and then it touches those of the smaller one.

import idmap { Id, NamedIdMap }
import ./tree { EntryId }

pub type FingerId = Id<Membership>

type Membership { group: u32 }

// A group with no members is spare, and its entry means nothing.
type Group { entry: EntryId, members: Set<FingerId> }

pub type Fingers {
  memberships: NamedIdMap<Text, Membership> = NamedIdMap.new(),
  groups: List<Group> = [],
  spare_groups: List<u32> = [],
  // Indexed by EntryId, and only as long as it has needed to be.
  groups_by_entry: List<u32?> = [],
}

pub fn Fingers.new() -> Fingers {
  claim result.is_valid()

  Fingers {}
}

pub fn Fingers.has(self, finger: FingerId) -> Bool { @memberships.has(finger) }

pub fn Fingers.find(self, name: Str) -> FingerId? { @memberships.find(name) }

pub fn Fingers.entry_of(self, finger: FingerId) -> EntryId {
  require @has(finger)
  claim @position(finger) == result

  @groups[@memberships.at(finger).group].entry
}

// Returns none if the name is taken.
pub fn Fingers.add(edit self, name: Str, entry: EntryId) -> FingerId? {
  proved require @is_valid()
  claim @is_valid()
  claim (result is none) == ((old self).find(name) is not none)
  claim if result is some(added) { @find(name) == added and @position(added) == entry }
  claim if result is some(added) { (old self).position(added) is none }
  claim every other: FingerId {
    other == result or @position(other) == (old self).position(other)
  }

  finger = try @memberships.add(name, Membership { group: 0 })
  @join(finger, entry)
  finger
}

pub fn Fingers.remove(edit self, finger: FingerId) {
  require @has(finger)
  proved require @is_valid()
  claim @is_valid()
  claim @position(finger) is none
  claim every other: FingerId {
    other == finger or @position(other) == (old self).position(other)
  }

  @leave(finger)
  _ = @memberships.remove(finger)
}

pub fn Fingers.move(edit self, finger: FingerId, to: EntryId) {
  require @has(finger)
  proved require @is_valid()
  claim @is_valid()
  claim @position(finger) == to
  claim every other: FingerId {
    other == finger or @position(other) == (old self).position(other)
  }

  group = @memberships.at(finger).group
  if @groups[group].members.size == 1 and @group_on(to) is none {
    @move_group(group, to)
  } else if @groups[group].entry != to {
    @leave(finger)
    @join(finger, to)
  }
}

// Moves every finger that's on one entry to another.
pub fn Fingers.move_all(edit self, from: EntryId, to: EntryId) {
  require from != to
  proved require @is_valid()
  claim @is_valid()
  claim every finger: FingerId {
    @position(finger)
      == if (old self).position(finger) == from { some(to) } else { (old self).position(finger) }
  }

  moving = @group_on(from) else return
  waiting = @group_on(to) else return @move_group(moving, to)
  if @groups[moving].members.size <= @groups[waiting].members.size {
    @dissolve(moving, into: waiting)
  } else {
    @dissolve(waiting, into: moving)
    @move_group(moving, to)
  }
}

fn Fingers.group_on(self, entry: EntryId) -> u32? { try @groups_by_entry.get(u32(entry)) }

fn Fingers.set_group_on(edit self, entry: EntryId, group: u32?) {
  @groups_by_entry.grow_to(Int(u32(entry)) + 1, none)
  @groups_by_entry[u32(entry)] = group
}

fn Fingers.move_group(edit self, group: u32, to: EntryId) {
  @set_group_on(@groups[group].entry, none)
  @set_group_on(to, group)
  @groups[group].entry = to
}

fn Fingers.join(edit self, finger: FingerId, entry: EntryId) {
  group = @group_on(entry) else { @add_group(entry) }
  @groups[group].members.add(finger)
  @memberships.at(finger).group = group
}

fn Fingers.leave(edit self, finger: FingerId) {
  group = @memberships.at(finger).group
  _ = @groups[group].members.swap_remove(finger)
  if @groups[group].members.is_empty() { @retire(group) }
}

fn Fingers.dissolve(edit self, group: u32, into: u32) {
  proved require @is_valid() and group != into and @is_in_use(group) and @is_in_use(into)
  claim @is_valid() and @is_in_use(into) and @groups[into].entry == (old @groups)[into].entry
  claim @group_on((old @groups)[group].entry) is none
  claim every finger: FingerId {
    @group_of(finger)
      == if (old self).group_of(finger) == group { some(into) } else { (old self).group_of(finger) }
  }

  claim @groups.size == old @groups.size
  claim every other in 0..@groups.size { @groups[other].entry == (old @groups)[other].entry }

  members = replace(edit @groups[group].members, Set())
  for finger in members {
    invariant @groups.size == old @groups.size
    invariant every other in 0..@groups.size { @groups[other].entry == (old @groups)[other].entry }
    invariant every other in 0..@groups.size {
      other == into
        or other == group
        or identical(@groups[other].members, (old @groups)[other].members)
    }

    invariant @groups[group].members.is_empty() and not @groups[into].members.is_empty()
    invariant every other: FingerId {
      @groups[into].members.has(other)
        == ((old @groups)[into].members.has(other) or (members.has(other) and not _rest.has(other)))
    }

    invariant every other: FingerId {
      @group_of(other)
        == if members.has(other) and not _rest.has(other) {
          some(into)
        } else {
          (old self).group_of(other)
        }
    }

    @groups[into].members.add(finger)
    @memberships.at(finger).group = into
  }

  @retire(group)
}

fn Fingers.add_group(edit self, entry: EntryId) -> u32 {
  group = @spare_groups.pop() else { u32(@groups.size) }
  if group == @groups.size { @groups.push(Group { entry, members: Set() }) }
  @groups[group].entry = entry
  @set_group_on(entry, group)
  group
}

fn Fingers.retire(edit self, group: u32) {
  @set_group_on(@groups[group].entry, none)
  @spare_groups.push(group)
}

// The claims are written in these terms, which are never compiled.

// The entry that a finger is on, or none if there's no such finger.
pub spec fn Fingers.position(self, finger: FingerId) -> EntryId? {
  group = try @group_of(finger)
  @groups.get(group)?.entry
}

spec fn Fingers.group_of(self, finger: FingerId) -> u32? { @memberships.get(finger)?.group }

spec fn Fingers.is_in_use(self, group: Int) -> Bool {
  0 <= group < @groups.size and not @groups[group].members.is_empty()
}

// Fingers and groups point at each other, and so do entries and the groups that are in use. The
// spare list has no group that's in use, and none twice.
pub spec fn Fingers.is_valid(self) -> Bool {
  (every finger: FingerId {
    if @group_of(finger) is some(group) {
      group < @groups.size and @groups[group].members.has(finger)
    }
  })
    and (every group in 0..@groups.size {
      every finger: FingerId {
        if @groups[group].members.has(finger) { @group_of(finger) is some(own) and own == group }
      }
    })
    and (every group in 0..@groups.size {
      if @is_in_use(group) {
        @group_on(@groups[group].entry) is some(found) and found == group
      }
    })
    and (every entry in 0..@groups_by_entry.size {
      if @groups_by_entry[entry] is some(group) {
        @is_in_use(group) and u32(@groups[group].entry) == entry
      }
    })
    and (every group in @spare_groups { group < @groups.size and not @is_in_use(group) })
    and every j in 0..@spare_groups.size {
      every i in 0..j { @spare_groups[i] != @spare_groups[j] }
    }
}
