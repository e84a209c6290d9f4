#!/bin/sh
# A program can keep values in the map whose cleanup calls one of its own ports. This has to be a
# real program, since the compiler checks a `main` for missing providers more strictly than a test.
set -e
package=$PWD
app=$(mktemp -d)
trap 'rm -rf "$app"' EXIT
cd "$app"
stet new . tool empty
stet add "$package" scope/fingermap
cat > src/main.stet <<'END'
import scope/fingermap { FingerMap }

shared port Seats = Hall { release, released }

type Hall { count: Int = 0 }

fn Hall.release(edit self) { @count += 1 }

fn Hall.released(self) -> Int { @count }

unique type Hold { seat: Int } cleanup Seats.release()

fn keep_one() {
  var holds = FingerMap<Int, Hold>.new()
  _ = holds.put(30, Hold { seat: 1 })
  Console.print("is empty: {holds.is_empty()}, released: {Seats.released()}")
}

fn keep_many() {
  var holds = FingerMap<Int, Hold>.new()
  for seat in 0..10_000 { _ = holds.put(10 * seat, Hold { seat }) }
  Console.print("loaded: {Seats.released()}")

  _ = holds.put(30, Hold { seat: 10_000 })
  _ = holds.remove(40)
  Console.print("replaced and removed: {Seats.released()}")

  editor = holds.add_finger("editor")
  _ = holds.seek(50, editor)
  has_key = holds.rekey(editor, 99_995).has_key
  var piece = holds.cut(10_000, 20_000).map
  holds.merge(edit piece, :incoming)
  Console.print("moved: {Seats.released()}, has key: {has_key}, size: {holds.size()}")
}

fn main() {
  with Seats = Hall {} {
    keep_one()
    Console.print("gone: {Seats.released()}")
  }

  with Seats = Hall {} {
    keep_many()
    Console.print("gone: {Seats.released()}")
  }
}
END
stet run src/main.stet > printed
diff - printed <<END
is empty: false, released: 0
gone: 1
loaded: 0
replaced and removed: 2
moved: 2, has key: true, size: 9999
gone: 10001
END
