// The named fingers, and the entry that each is on.
//
// Fingers on the same entry form a group, so that a removal can move them all at once. It only has
// to touch single fingers when two groups meet, and then it touches those of the smaller one.

import idmap { Id, NamedIdMap }
import ./tree { EntryId }

pub type FingerId = Id<Membership>

type Membership { group: u32 }

// A group with no members is spare, and its entry means nothing.
type Group { entry: EntryId, members: Set<FingerId> }

pub type Fingers {
  memberships: NamedIdMap<Text, Membership> = NamedIdMap.new(),
  groups: List<Group> = [],
  spare_groups: List<u32> = [],
  // Indexed by EntryId, and only as long as it has needed to be.
  groups_by_entry: List<u32?> = [],
}

pub fn Fingers.new() -> Fingers { Fingers {} }

pub fn Fingers.has(self, finger: FingerId) -> Bool { @memberships.has(finger) }

pub fn Fingers.find(self, name: Str) -> FingerId? { @memberships.find(name) }

pub fn Fingers.entry_of(self, finger: FingerId) -> EntryId {
  require @has(finger)

  @groups[@memberships.at(finger).group].entry
}

// Returns none if the name is taken.
pub fn Fingers.add(edit self, name: Str, entry: EntryId) -> FingerId? {
  finger = try @memberships.add(name, Membership { group: 0 })
  @join(finger, entry)
  finger
}

pub fn Fingers.remove(edit self, finger: FingerId) {
  require @has(finger)

  @leave(finger)
  _ = @memberships.remove(finger)
}

pub fn Fingers.move(edit self, finger: FingerId, to: EntryId) {
  require @has(finger)

  group = @memberships.at(finger).group
  if @groups[group].members.size == 1 and @group_on(to) is none {
    @move_group(group, to)
  } else if @groups[group].entry != to {
    @leave(finger)
    @join(finger, to)
  }
}

// Moves every finger that's on one entry to another.
pub fn Fingers.move_all(edit self, from: EntryId, to: EntryId) {
  require from != to

  moving = @group_on(from) else return
  waiting = @group_on(to) else return @move_group(moving, to)
  if @groups[moving].members.size <= @groups[waiting].members.size {
    @dissolve(moving, into: waiting)
  } else {
    @dissolve(waiting, into: moving)
    @move_group(moving, to)
  }
}

fn Fingers.group_on(self, entry: EntryId) -> u32? { try @groups_by_entry.get(u32(entry)) }

fn Fingers.set_group_on(edit self, entry: EntryId, group: u32?) {
  @groups_by_entry.grow_to(Int(u32(entry)) + 1, none)
  @groups_by_entry[u32(entry)] = group
}

fn Fingers.move_group(edit self, group: u32, to: EntryId) {
  @set_group_on(@groups[group].entry, none)
  @set_group_on(to, group)
  @groups[group].entry = to
}

fn Fingers.join(edit self, finger: FingerId, entry: EntryId) {
  group = @group_on(entry) else { @add_group(entry) }
  @groups[group].members.add(finger)
  @memberships.at(finger).group = group
}

fn Fingers.leave(edit self, finger: FingerId) {
  group = @memberships.at(finger).group
  _ = @groups[group].members.swap_remove(finger)
  if @groups[group].members.is_empty() { @retire(group) }
}

fn Fingers.dissolve(edit self, group: u32, into: u32) {
  members = replace(edit @groups[group].members, Set())
  for finger in members {
    @groups[into].members.add(finger)
    @memberships.at(finger).group = into
  }

  @retire(group)
}

fn Fingers.add_group(edit self, entry: EntryId) -> u32 {
  group = @spare_groups.pop() else { u32(@groups.size) }
  if group == @groups.size { @groups.push(Group { entry, members: Set() }) }
  @groups[group].entry = entry
  @set_group_on(entry, group)
  group
}

fn Fingers.retire(edit self, group: u32) {
  @set_group_on(@groups[group].entry, none)
  @spare_groups.push(group)
}
