// Every call that takes a finger panics on one that the map doesn't have.

import fingermap { Finger }
import sim
import tasks
import ./helpers { Ints, TwoMaps }

type Call =
  | seek
  | get
  | peek
  | put
  | remove
  | remove_at
  | rekey
  | key_at
  | value_at
  | advance
  | retreat
  | move_to_first
  | move_to_end
  | move_to_it
  | move_it_to
  | entries_from
  | drop_finger
  | read
  | read_with_no_keys
  | cut
  | cut_with_no_keys
  | merge
  | merge_empty

// Gives a finger to a copy of `b`, and returns true if that panics. The last few calls include some
// that have nothing to search for, and so no use for the finger.
fn TwoMaps.b_refuses(self, call: Call, finger: Finger) -> Bool {
  tasks.isolated(() => {
    var a = copy @a, b = copy @b, empty = Ints.new()
    match call {
      :seek => _ = b.seek(4, finger)
      :get => _ = b.get(4, finger)
      :peek => _ = b.peek(4, finger)
      :put => _ = b.put(3, 30, finger)
      :remove => _ = b.remove(4, finger)
      :remove_at => _ = b.remove_at(finger)
      :rekey => _ = b.rekey(finger, 3)
      :key_at => _ = b.key_at(finger)
      :value_at => _ = b.value_at(finger)
      :advance => _ = b.advance(finger)
      :retreat => _ = b.retreat(finger)
      :move_to_first => b.move_to_first(finger)
      :move_to_end => b.move_to_end(finger)
      :move_to_it => b.move_to(@right, finger)
      :move_it_to => b.move_to(finger, @right)
      :entries_from => _ = b.entries_from(finger)
      :drop_finger => b.drop_finger(finger)
      :read => _ = b.entries_between(4, 4, finger: finger)
      :read_with_no_keys => _ = b.entries_between(finger: finger)
      :cut => _ = b.cut(4, 4, finger)
      :cut_with_no_keys => _ = b.cut(finger: finger)
      :merge => _ = b.merge(edit a, :incoming, finger)
      :merge_empty => _ = b.merge(edit empty, :incoming, finger)
    }

    false
  }) catch _ {
    true
  }
}

test "every call panics on the other map's finger" {
  sim.allow_panics(1)
  maps = TwoMaps()
  call = each(Call.all)
  expect not maps.b_refuses(call, maps.right)
  expect maps.b_refuses(call, maps.left)
}

test "every call panics on a dropped finger, even if another has taken its name" {
  sim.allow_panics(1)
  var maps = TwoMaps()
  call = each(Call.all)
  audio = maps.b.add_finger("audio")
  expect not maps.b_refuses(call, audio)
  maps.b.drop_finger(audio)
  if each(false, true) { _ = maps.b.add_finger("audio") }
  expect maps.b_refuses(call, audio)
}
