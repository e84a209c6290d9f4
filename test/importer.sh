#!/bin/sh
# A program with its own types of key and value can import the map, and pass `stet prove`. It would
# have to prove the map all over again if a function with a `proved require` were `pub`.
set -e
package=$PWD
app=$(mktemp -d)
trap 'rm -rf "$app"' EXIT
cd "$app"
stet new . tool empty
stet add "$package" scope/fingermap
cat > src/main.stet <<'END'
import scope/fingermap { FingerMap }

fn main() {
  var map = FingerMap<(Text, Int), List<F64>>.new()
  reader = map.add_finger("reader")
  for n in 0..1000 { map.put(("{n.zero_pad(3)}", n), [1.0]) }
  _ = map.seek(("005", 5), reader)
  map.remove(("005", 5))
  var piece = map.cut(("100", 0), ("200", 0)).map
  listed = piece.entries_between(low: ("150", 0), order: :descending).count()
  added = map.merge(edit piece, :incoming).new_keys
  Console.print("{map.size()} {map.key_at(reader)?.1 else -1} {listed} {added}")
  has_key = map.rekey(reader, ("500", 7)).has_key
  Console.print("{has_key} {map.key_at(reader)?.1 else -1}")
}
END
stet prove
test "$(stet run src/main.stet)" = "999 6 50 100
true 7"
