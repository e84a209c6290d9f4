// Giving an entry a new key, as a user sees it. fingermap.tests compares it with a model.

import fingermap { FingerMap, Rekeyed }
import ./helpers { Cues, Take, finger_on, is_cheap, map_of, pairs_of }

fn fresh_cues() -> Cues { Cues(editor: 30, playhead: 40, mark: 20) }

fn Cues.is_unchanged(self) -> Bool {
  pairs_of(@map) == pairs_of(fresh_cues().map) and @finger_keys() == [30, 40, 20, 0]
}

test "an entry is nudged, and keeps its value and its finger" {
  var cues = fresh_cues()
  rekeyed = cues.map.rekey(cues.editor, 33)
  expect rekeyed.has_key and rekeyed.comparisons <= 6
  expect pairs_of(cues.map) == [(10, 100), (20, 200), (33, 300), (40, 400), (50, 500), (60, 600)]
  expect cues.finger_keys() == [33, 40, 20, 0] and cues.map.get(30).value is none
}

test "an entry passes others, whose fingers stay" {
  var cues = fresh_cues()
  rekeyed = cues.map.rekey(cues.editor, 55)
  expect rekeyed.has_key and rekeyed.comparisons <= 9
  expect pairs_of(cues.map) == [(10, 100), (20, 200), (40, 400), (50, 500), (55, 300), (60, 600)]
  expect cues.finger_keys() == [55, 40, 20, 0]
  expect cues.map.advance(cues.editor) and cues.map.key_at(cues.editor) == 60
}

test "an entry becomes the first, and then the last" {
  var cues = fresh_cues()
  expect cues.map.rekey(cues.editor, 5).has_key
  expect pairs_of(cues.map).first() == (5, 300) and cues.map.size() == 6
  expect cues.map.rekey(cues.editor, 70).has_key
  expect pairs_of(cues.map).last() == (70, 300) and cues.map.size() == 6
  expect cues.finger_keys() == [70, 40, 20, 0]
}

test "an entry's own key changes nothing" {
  var cues = fresh_cues()

  // 30 < 30, 20 < 30 and 30 == 30.
  expect cues.map.rekey(cues.editor, 30) == Rekeyed { has_key: true, comparisons: 3 }
  expect cues.is_unchanged()
}

test "another entry's key is refused, and nothing changes" {
  var cues = fresh_cues()
  key = each(10, 20, 40, 50, 60)
  comparisons = cues.map.peek(key, cues.editor).comparisons
  expect cues.map.rekey(cues.editor, key) == Rekeyed { has_key: false, comparisons }
  expect cues.is_unchanged()
}

test "a finger at the end has no entry to give a key to" {
  var cues = fresh_cues()
  expect cues.map.rekey(cues.tail, each(35, 60, 99)) == Rekeyed { has_key: false, comparisons: 0 }
  expect cues.is_unchanged()
}

test "every finger on the entry goes with it, named or automatic" {
  var cues = fresh_cues()
  key = each(5, 25, 33, 55, 70)
  cues.map.move_to(cues.mark, cues.editor)
  _ = cues.map.seek(30)
  expect cues.map.rekey(cues.editor, key).has_key
  expect cues.finger_keys() == [key, 40, key, 0]
  expect cues.map.key_at() == key and cues.map.value_at() == 300
}

test "an automatic finger on the first entry goes with it, and searches still reach the front" {
  var cues = fresh_cues()
  for finger in [some(cues.editor), none] { _ = cues.map.seek(10, finger) }
  key = each(5, 15, 70)
  expect cues.map.rekey(cues.editor, key).has_key and cues.map.key_at() == key
  expect not cues.map.seek(0).is_found and cues.map.key_at() == min(key, 20)
}

test "an automatic finger that passes the others with its entry leaves every sweep its own" {
  var map = map_of(List.filled_by(8000, n => 2 * n))
  for n in [3, 1, 4, 7, 5, 2, 6] { _ = map.seek(2000 * n) }
  editor = finger_on(edit map, "editor", 6000)
  key = each(1001, 15_001)
  expect map.rekey(editor, key).has_key and map.key_at() == 12_000
  others = [2002, 4002, 8002, 10_002, 12_002, 14_002]
  expect is_cheap(map, key + 1) and others.all(it => is_cheap(map, it))

  // It's still the one that has gone unused longest, so a long jump takes it.
  _ = map.seek(5000)
  expect not is_cheap(map, key + 1) and others.all(it => is_cheap(map, it))
}

test "a map's only entry takes any key" {
  var map = map_of([1])
  editor = map.add_finger("editor")
  for key in [Int.max_value(), Int.min_value(), 0] {
    expect map.rekey(editor, key).has_key
    expect map.size() == 1 and map.key_at(editor) == key and map.peek(key).value == 10
  }
}

test "a Text key is changed, and a value that can't be copied goes with it" {
  var map = FingerMap<Text, Take>.new()
  for number, word in ["apple", "fig", "pear"] { _ = map.put(word, Take { number }) }
  editor = map.add_finger("editor")
  expect map.rekey(editor, "grape").has_key and not map.rekey(editor, "pear").has_key
  expect map.entries().map(((key, value)) => "{key} {value.number}")
    == ["fig 1", "grape 0", "pear 2"]
}

test "a nudge among a million entries takes at most 12 comparisons" {
  set_time_limit(120s)
  var map = map_of(List.filled_by(1_000_000, n => 10 * n))
  editor = finger_on(edit map, "editor", 5_000_000)
  rekeyed = map.rekey(editor, 5_000_075)
  expect rekeyed.has_key and rekeyed.comparisons <= 12
  expect map.entries_between(4_999_990, 5_000_020).map(((key, _)) => copy key)
    == [4_999_990, 5_000_010]
  expect map.entries_between(5_000_070, 5_000_090).map(((key, _)) => copy key)
    == [5_000_070, 5_000_075, 5_000_080]
}

// If a call took time for each entry that it passed, or each finger, this would run out of time.
test "an entry with a crowd of fingers is nudged, and sent across a large map, quickly" {
  set_time_limit(120s)
  var map = map_of(List.filled_by(1_000_000, n => 10 * n))
  crowd = List.filled_by(100_000, n => finger_on(edit map, "{n}", 500))
  _ = map.seek(500)
  for n, finger in crowd {
    for key in [10 * n + 1, 10 * n + 2, 9_999_995 - 10 * n] {
      expect map.rekey(finger, key).has_key
    }
  }

  expect crowd.all(finger => map.key_at(finger) == 9_000_005) and map.key_at() == 9_000_005
  expect map.value_at() == 5000 and map.size() == 1_000_000
}
