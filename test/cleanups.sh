#!/bin/sh
# A program can keep values in the map whose cleanup calls one of its own ports. This has to be a
# real program, since the compiler checks a `main` for missing providers more strictly than a test.
set -e
package=$PWD
app=$(mktemp -d)
trap 'rm -rf "$app"' EXIT
cd "$app"
stet new . tool empty
stet add "$package" scope/fingermap
cat > src/main.stet <<'END'
import scope/fingermap { FingerMap }

shared port Seats = Hall { release, released }

type Hall { count: Int = 0 }

fn Hall.release(edit self) { @count += 1 }

fn Hall.released(self) -> Int { @count }

unique type Hold { seat: Int } cleanup Seats.release()

fn keep_one() {
  var holds = FingerMap<Int, Hold>.new()
  _ = holds.put(30, Hold { seat: 1 })
  Console.print("is empty: {holds.is_empty()}, released: {Seats.released()}")
}

fn keep_many() {
  var holds = FingerMap<Int, Hold>.new()
  for seat in 0..10_000 { _ = holds.put(10 * seat, Hold { seat }) }
  Console.print("loaded: {Seats.released()}")

  _ = holds.put(30, Hold { seat: 10_000 })
  _ = holds.remove(40)
  Console.print("replaced and removed: {Seats.released()}")

  editor = holds.add_finger("editor")
  _ = holds.seek(50, editor)
  has_key = holds.rekey(editor, 99_995).has_key
  var piece = holds.cut(10_000, 20_000).map
  holds.merge(edit piece, :incoming)
  Console.print("moved: {Seats.released()}, has key: {has_key}, size: {holds.size()}")
}

// The compiler only looks at the calls that a program makes, so this makes them all.
fn make_every_call() {
  var holds = FingerMap<Text, Hold>.new()
  for seat, key in ["a", "b", "c", "d", "e"] { _ = holds.put(key, Hold { seat }) }
  finger = holds.add_finger("finger")
  holds.move_to_end(finger)
  holds.retreat(finger)
  holds.move_to(finger)
  holds.move_to_first(finger)
  holds.advance(finger)
  _ = holds.rekey(finger, "f")
  Console.print("{holds.key_at(finger) else "-"} {holds.peek("f").value?.seat else -1}")
  listed = holds.entries().count() + holds.entries_from().count() + holds.entries_between().count()
  Console.print("listed: {listed}, released: {Seats.released()}")

  if edit holds.value_at(finger) is some(hold) { hold = Hold { seat: 5 } }
  _ = holds.remove_at(finger)
  _ = holds.cut("c", "e")
  holds.drop_finger(holds.finger_named("finger") else panic("it was made above"))
  Console.print("has finger: {holds.has_finger(finger)}, released: {Seats.released()}")
}

fn main() {
  with Seats = Hall {} {
    keep_one()
    Console.print("gone: {Seats.released()}")
  }

  with Seats = Hall {} {
    keep_many()
    Console.print("gone: {Seats.released()}")
  }

  with Seats = Hall {} {
    make_every_call()
    Console.print("gone: {Seats.released()}")
  }
}
END

# A call that's added to the map has to be added above. Only `get` copies a value.
for call in $(sed -n 's/^pub.* fn FingerMap\.\([a-z_]*\).*/\1/p' "$package"/*.stet); do
  [ "$call" = get ] || grep -q "\.$call(" src/main.stet || { echo "$call is never called"; exit 1; }
done

stet prove
stet run src/main.stet > printed
diff - printed <<END
is empty: false, released: 0
gone: 1
loaded: 0
replaced and removed: 2
moved: 2, has key: true, size: 9999
gone: 10001
f 1
listed: 12, released: 0
has finger: false, released: 4
gone: 6
END
