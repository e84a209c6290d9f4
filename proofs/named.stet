// The terms in which the table's lists are proved right. None of this is compiled.

part of named

// Stamps fall along a list, which shows that a walk from its head visits each mark once. A mark
// that's in no list has 0.
spec data Stamp { value: Int }

inline spec fn Fingers.has_mark(self, id: MarkId) -> Bool { u32(id) < @marks.size }

inline spec fn Fingers.stamp(self, id: MarkId) -> Int {
  if @has_mark(id) { @mark(id).stamp.value } else { 0 }
}

inline spec fn Fingers.stamp_or_0(self, id: MarkId?) -> Int {
  if id is some(known) { @stamp(known) } else { 0 }
}

inline spec fn Fingers.is_listed(self, id: MarkId) -> Bool {
  @has_mark(id) and @mark(id).stamp.value > 0
}

inline spec fn Fingers.is_chained(self, id: MarkId, leaf: NodeId) -> Bool {
  @is_listed(id) and @mark(id).crowd is none and @mark(id).place.node == leaf
}

// The mark is on its way from one list to another.
spec fn Fingers.is_loose(self, id: MarkId) -> Bool {
  @has_mark(id) and not @is_listed(id) and @mark(id).crowd is none and not @spare_marks.has(id)
}

inline spec fn Fingers.is_rest_of_chain(self, rest: MarkId?, leaf: NodeId) -> Bool {
  if rest is some(id) { @is_chained(id, leaf) }
}

// A walk along the leaf's chain has visited this mark, if `rest` is the next that it will.
inline spec fn Fingers.is_passed(self, id: MarkId, rest: MarkId?, leaf: NodeId) -> Bool {
  @is_chained(id, leaf) and @stamp(id) > @stamp_or_0(rest)
}

spec fn Fingers.place_of_mark(self, id: MarkId) -> Place? {
  mark = try @marks.get(u32(id))
  @marks.get(u32(mark.crowd else id))?.place
}

inline spec fn Mark.shares_list(self, other: Mark) -> Bool {
  @crowd == other.crowd and (@crowd is not none or @place.node == other.place.node)
}

inline spec fn Mark.is_like(self, other: Mark) -> Bool {
  @place == other.place
    and @serial == other.serial
    and @fingerprint == other.fingerprint
    and @crowd == other.crowd
}

// Neighbors point at each other, and a list skips none of the marks that belong in it.
spec fn Fingers.lists_are_sound(self) -> Bool {
  (every id: MarkId {
    if @is_listed(id) {
      mark = @mark(id)
      (if mark.crowd is some(crowd) {
        @has_mark(crowd)
          and @mark(crowd).first_member is some(head)
          and @stamp(head) >= @stamp(id)
          and (mark.previous is not none or head == id)
      } else {
        u32(mark.place.node) < @chains.size
          and @chains[u32(mark.place.node)] is some(head)
          and @stamp(head) >= @stamp(id)
          and (mark.previous is not none or head == id)
      })
        and (if mark.previous is some(previous) {
          @is_listed(previous) and @mark(previous).next == id
        })
        and if mark.next is some(next) {
          @is_listed(next)
            and @mark(next).previous == id
            and @mark(next).shares_list(mark)
            and @stamp(next) < @stamp(id)
        }
    }
  })
    and (every a: MarkId {
      every b: MarkId {
        if a != b
            and @is_listed(a)
            and @is_listed(b)
            and @mark(a).shares_list(@mark(b))
            and @stamp(b) <= @stamp(a) {
          @mark(a).next is some(next) and @stamp(b) <= @stamp(next)
        }
      }
    })
    and (every leaf in 0..@chains.size {
      if @chains[leaf] is some(head) {
        @is_listed(head)
          and @mark(head).previous is none
          and @mark(head).crowd is none
          and u32(@mark(head).place.node) == leaf
      }
    })
    and every id: MarkId {
      if @has_mark(id) and @mark(id).first_member is some(head) {
        @is_listed(head) and @mark(head).previous is none and @mark(head).crowd == id
      }
    }
}

// What holds even while a mark is loose. Only fingers join crowds, and nothing uses a spare mark.
spec fn Fingers.is_sound(self) -> Bool {
  @lists_are_sound()
    and @names.size == @marks.size
    and (every id: MarkId {
      if @has_mark(id) and @mark(id).crowd is some(crowd) {
        @is_listed(id) and @mark(id).serial > 0 and @has_mark(crowd) and @mark(crowd).serial == 0
      }
    })
    and (every id in @spare_marks {
      @has_mark(id)
        and not @is_listed(id)
        and @mark(id).serial == 0
        and @mark(id).first_member is none
    })
    and every j in 0..@spare_marks.size {
      every i in 0..j { @spare_marks[i] != @spare_marks[j] }
    }
}

// Only the links have changed, and whether `id` is in its list.
spec fn Fingers.only_relinked(self, before: Fingers, id: MarkId) -> Bool {
  identical(self, Fingers { ..before, marks: @marks, chains: @chains })
    and @marks.size == before.marks.size
    and every other: MarkId {
      if @has_mark(other) {
        @mark(other).is_like(before.mark(other))
          and (other == id or @stamp(other) == before.stamp(other))
          and (before.marks.get(u32(id))?.crowd == other
            or @mark(other).first_member == before.mark(other).first_member)
      }
    }
}

// The names and fingers are the same, and no mark but `id` has a new place or crowd.
spec fn Fingers.kept_marks(self, before: Fingers, id: MarkId) -> Bool {
  identical(@by_name, before.by_name)
    and identical(@names, before.names)
    and @last_serial == before.last_serial
    and @marks.size == before.marks.size
    and every other: MarkId {
      if @has_mark(other) {
        @mark(other).serial == before.mark(other).serial
          and @mark(other).fingerprint == before.mark(other).fingerprint
          and (other == id or @mark(other).is_like(before.mark(other)))
      }
    }
}

// No mark has left or joined a list, except for `id` and the crowd that it was in.
spec fn Fingers.kept_stamps(self, before: Fingers, id: MarkId, crowd: MarkId?) -> Bool {
  every other: MarkId {
    other == id or other == crowd or @stamp(other) == before.stamp(other)
  }
}

// The marks that were in the leaf's chain are as they were, except for these two.
spec fn Fingers.kept_chain(self, before: Fingers, leaf: NodeId, a: MarkId, b: MarkId) -> Bool {
  every id: MarkId {
    if before.is_chained(id, leaf) and id != a and id != b {
      @has_mark(id) and @mark(id).is_like(before.mark(id)) and @stamp(id) == before.stamp(id)
    }
  }
}
