// Hundreds of named fingers follow the tree at once, beside a plain list of where each should be.

import random

// Removals sweep these into crowds, which then go through splits and merges.
test "hundreds of bookmarks are always on the keys that a plain list gives" {
  set_time_limit(120s)
  var map = empty_map(each(2, min_node_width)), rng = random.new(each(1, 2))
  bookmarks = List.filled_by(200, n => map.add_finger("bookmark {n}"))
  var keys = List<Int>(), marked: List<Int?> = List.filled(200, none)
  for percent_puts in [90, 10, 90, 0] {
    for _ in 0..800 {
      is_put = rng.below(100) < percent_puts
      key = if is_put or keys.is_empty() { rng.below(5000) } else { keys[rng.below(keys.size)] }
      at = keys.partition_point(other => other < key)
      if is_put {
        map.put(key, 0)
        if keys.get(at) != key { keys.insert(at, key) }
      } else if map.remove(key).value is not none {
        keys.remove(at)
        for edit on in marked {
          if on == key { on = keys.get(at) }
        }
      }

      if rng.below(4) == 0 {
        moved = rng.below(200)
        map.move_to(bookmarks[moved])
        marked[moved] = keys.get(at)
      }

      for n, bookmark in bookmarks { expect map.key_at(bookmark) == marked[n] }
    }
  }
}

test "crowds of bookmarks keep their own entries, however those are moved among each other" {
  set_time_limit(120s)
  (min_width, size) = each((2, 30), (min_node_width, 150))
  var map = empty_map(min_width), rng = random.new(each(1, 2))
  for n in 0..size { map.put(n, n) }
  bookmarks = List.filled_by(600, n => map.add_finger("bookmark {n}"))

  // Each value is its entry's number, and `keys` has the key for each number.
  var keys = List.filled_by(size, n => n), marked = List.filled(600, 0)
  for _ in 0..1000 {
    (moved, number) = (rng.below(600), rng.below(size))
    _ = map.seek(keys[number], bookmarks[moved])
    marked[moved] = number

    (used, key) = (rng.below(600), rng.below(4 * size))
    if not keys.has(key) { keys[marked[used]] = key }
    expect map.rekey(bookmarks[used], key).has_key == (keys[marked[used]] == key)
    for n, bookmark in bookmarks {
      expect map.value_at(bookmark) == marked[n] and map.key_at(bookmark) == keys[marked[n]]
    }
  }
}
