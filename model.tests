// What the map should do, worked out on a sorted list that's searched from its start. It shares no
// code with the map, and has its own numbers, so that one slip can't change both.

pub type Hand = first | second | third

pub data Model {
  keys: List<Int> = [],
  values: List<Int> = [],
  // How many entries are before each hand's finger.
  named: [Int; 3] = [0; 3],
  // The same for the seven automatic fingers, which keep their positions in this list.
  automatic: List<Int> = List.filled(7, 0),
  // Which of those was taken, by each call that took one.
  taken: List<Int> = [],
}

// With no hand, it's the automatic finger that was taken last. Until one is, they're all at the
// end.
pub fn Model.rank_on(self, hand: Hand?) -> Int {
  if hand is some(held) { @named[Int(held)] } else { @automatic[@taken.last() else 0] }
}

pub fn Model.key_on(self, hand: Hand?) -> Int? { @keys.get(@rank_on(hand)) }

pub fn Model.value_on(self, hand: Hand?) -> Int? { @values.get(@rank_on(hand)) }

pub fn Model.move(edit self, hand: Hand, rank: Int) { @named[Int(hand)] = rank }

pub fn Model.take_automatic(edit self, finger: Int, rank: Int) {
  @automatic[finger] = rank
  @taken.push(finger)
}

pub fn Model.rank_of(self, key: Int) -> Int {
  @keys.find_where(other => other >= key) else @keys.size
}

pub fn Model.value_of(self, key: Int) -> Int? { @values[try @keys.find(key)] }

pub fn Model.entries(self) -> List<(Int, Int)> {
  List.filled_by(@keys.size, rank => (@keys[rank], @values[rank]))
}

pub fn is_between(key: Int, low: Int?, high: Int?) -> Bool {
  (low else key) <= key and (high is none or key < (high else key))
}

pub fn Model.put(edit self, key: Int, value: Int) {
  at = @rank_of(key)
  if @keys.has(key) {
    @values[at] = value
    return
  }

  @keys.insert(at, key)
  @values.insert(at, value)
  for edit rank in @named { rank += Int(rank >= at) }
  for edit rank in @automatic { rank += Int(rank >= at) }
}

pub fn Model.remove(edit self, key: Int) {
  at = @keys.find(key) else return
  @keys.remove(at)
  @values.remove(at)
  for edit rank in @named { rank -= Int(rank > at) }
  for edit rank in @automatic { rank -= Int(rank > at) }
}

// The entry keeps its value, and each finger keeps its entry.
pub fn Model.rekey(edit self, from: Int, to: Int) {
  renamed = @keys.map(key => if key == from { to } else { key })
  entries = List.filled_by(renamed.size, at => (renamed[at], @values[at])).sorted()
  @keys = entries.map(entry => entry.0)
  @values = entries.map(entry => entry.1)
  for edit rank in @named { rank = rank_among(@keys, renamed.get(rank)) }
  for edit rank in @automatic { rank = rank_among(@keys, renamed.get(rank)) }
}

// Takes on other entries. Each finger goes to its own key, or else the next, or else the end.
pub fn Model.become(edit self, entries: [(Int, Int)]) {
  was = replace(edit @keys, entries.map(entry => entry.0))
  @values = entries.map(entry => entry.1)
  for edit rank in @named { rank = rank_among(@keys, was.get(rank)) }
  for edit rank in @automatic { rank = rank_among(@keys, was.get(rank)) }
}

fn rank_among(keys: [Int], key: Int?) -> Int {
  if key is some(known) { keys.count(other => other < known) } else { keys.size }
}

fn Model.is_resting(self, finger: Int) -> Bool { not @taken.last_items(100).has(finger) }

// The automatic fingers that a search for the key may take.
pub fn Model.choices(self, key: Int) -> List<Int> {
  (all, goal) = (List.filled_by(7, finger => finger), @rank_of(key))
  near = all.filter(finger => (@automatic[finger] - goal).abs() <= 20)
  in_use = near.filter(finger => not @is_resting(finger))
  if not in_use.is_empty() { return in_use }
  if not near.is_empty() { return near }
  turns = all.map(finger => @taken.find_last_where(it => it == finger) else -1)
  all.filter(finger => turns[finger] == turns.min())
}

// Each automatic finger's rank, and how many calls have taken another since one took it.
pub fn Model.ranks_and_waits(self) -> List<(Int, Int?)> {
  List.filled_by(7, finger => {
    wait = @taken.find_last_where(it => it == finger).map(turn => @taken.size - 1 - turn)
    (@automatic[finger], wait)
  })
}
