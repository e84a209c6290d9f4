// Compares the map with the sorted list in model.tests, step by step. tests/ has the examples.

import random
import ./model { Hand, Model, is_between }

const hands_or_none: [Hand?; 4] = [none, some(Hand.first), some(Hand.second), some(Hand.third)]

// A step with no hand uses the automatic fingers.
type Step =
  | get(Int, Hand?)
  | peek(Int, Hand?)
  | put(Int, Hand?)
  | remove(Int, Hand?)
  | remove_at(Hand)
  | rekey(Hand, Int)
  | advance(Hand)
  | retreat(Hand)
  | move_to_first(Hand)
  | move_to_end(Hand)
  | move_to(Hand, Hand?)
  | make_again(Hand)
  | read(Int?, Int?, Order, Hand?)
  | cut(Int?, Int?, Hand?)
  | merge(List<Int>, Winner, Hand?)

// Narrow nodes make a deep tree out of a few entries.
fn empty_map(min_width: Int) -> FingerMap<Int, Int> {
  FingerMap<Int, Int> { ..FingerMap<Int, Int>.new(), tree: Tree.new(min_width) }
}

type Trial { map: FingerMap<Int, Int>, fingers: List<Finger>, model: Model, serial: Int = 0 }

fn Trial.new(min_width: Int) -> Trial {
  var map = empty_map(min_width)
  fingers = Hand.all.map(hand => map.add_finger(hand.name))
  Trial { map, fingers, model: Model {} }
}

fn Trial.finger(self, hand: Hand?) -> Finger? { @fingers[Int(try hand)] }

// Loads an empty map, which leaves the first hand's finger on the last entry.
fn Trial.fill(edit self, keys: [Int]) {
  var ascending = keys.sorted()
  ascending.dedup()
  for at, key in ascending { @map.put(key, @serial + at + 1, @finger(:first)) }
  @model.become(List.filled_by(ascending.size, at => (ascending[at], @serial + at + 1)))
  @model.move(:first, max(ascending.size - 1, 0))
  @serial += ascending.size
}

fn Trial.take_step(edit self, step: Step) {
  match step {
    :get(key, hand) => @get(key, hand)
    :peek(key, hand) => @peek(key, hand)
    :put(key, hand) => @put(key, hand)
    :remove(key, hand) => @remove(key, hand)
    :remove_at(hand) => @remove_at(hand)
    :rekey(hand, key) => @rekey(hand, key)
    :advance(hand) => @advance(hand)
    :retreat(hand) => @retreat(hand)
    :move_to_first(hand) => @move_to_first(hand)
    :move_to_end(hand) => @move_to_end(hand)
    :move_to(hand, other) => @move_to(hand, other)
    :make_again(hand) => @make_again(hand)
    :read(low, high, order, hand) => @read(low, high, order, hand)
    :cut(low, high, hand) => @cut(low, high, hand)
    :merge(keys, winner, hand) => @merge(keys, winner, hand)
  }

  @check_fingers()
}

// Each of these makes a call, checks what it returns, and then does the same to the model.

fn Trial.get(edit self, key: Int, hand: Hand?) {
  choices = @choices(key, hand)
  @check_outcome(@map.get(key, @finger(hand)), key, hand)
  @land(hand, choices, @model.rank_of(key))
}

fn Trial.peek(self, key: Int, hand: Hand?) {
  found = @map.peek(key, @finger(hand))
  @check_outcome(Outcome { value: found.value, comparisons: found.comparisons }, key, hand)
}

fn Trial.put(edit self, key: Int, hand: Hand?) {
  choices = @choices(key, hand)
  @serial += 1
  @check_outcome(@map.put(key, @serial, @finger(hand)), key, hand)
  @model.put(key, @serial)
  @land(hand, choices, @model.rank_of(key))
}

fn Trial.remove(edit self, key: Int, hand: Hand?) {
  choices = @choices(key, hand)
  @check_outcome(@map.remove(key, @finger(hand)), key, hand)
  @model.remove(key)
  @land(hand, choices, @model.rank_of(key))
}

fn Trial.remove_at(edit self, hand: Hand) {
  expect @map.remove_at(@fingers[Int(hand)]).value == @model.value_on(hand)
  if @model.key_on(hand) is some(key) { @model.remove(key) }
}

fn Trial.rekey(edit self, hand: Hand, key: Int) {
  Rekeyed { has_key, comparisons } = @map.rekey(@fingers[Int(hand)], key)
  if @model.key_on(hand) is some(own) {
    @check_cost(comparisons, key, hand, 0)
    expect has_key == (own == key or not @model.keys.has(key))
    if has_key { @model.rekey(own, key) }
  } else {
    expect not has_key and comparisons == 0
  }
}

fn Trial.advance(edit self, hand: Hand) {
  can_move = @model.rank_on(hand) < @model.keys.size
  expect @map.advance(@fingers[Int(hand)]) == can_move
  @model.move(hand, @model.rank_on(hand) + Int(can_move))
}

fn Trial.retreat(edit self, hand: Hand) {
  can_move = @model.rank_on(hand) > 0
  expect @map.retreat(@fingers[Int(hand)]) == can_move
  @model.move(hand, @model.rank_on(hand) - Int(can_move))
}

fn Trial.move_to_first(edit self, hand: Hand) {
  @map.move_to_first(@fingers[Int(hand)])
  @model.move(hand, 0)
}

fn Trial.move_to_end(edit self, hand: Hand) {
  @map.move_to_end(@fingers[Int(hand)])
  @model.move(hand, @model.keys.size)
}

fn Trial.move_to(edit self, hand: Hand, other: Hand?) {
  @map.move_to(@fingers[Int(hand)], @finger(other))
  @model.move(hand, @model.rank_on(other))
}

fn Trial.make_again(edit self, hand: Hand) {
  @map.drop_finger(@fingers[Int(hand)])
  @fingers[Int(hand)] = @map.add_finger(hand.name)
  @model.move(hand, 0)
}

fn Trial.read(self, low: Int?, high: Int?, order: Order, hand: Hand?) {
  stretch = @map.entries_between(low, high, order, @finger(hand))
  @check_stretch_cost(stretch.comparisons, low, high, hand)
  expected = @model.entries().filter(((key, _)) => is_between(key, low, high))
  expect stretch.map(((key, value)) => (copy key, copy value))
    == if order is :ascending { expected } else { expected.reversed() }
}

fn Trial.cut(edit self, low: Int?, high: Int?, hand: Hand?) {
  choices = if (low else high) is some(key) { @choices(key, hand) } else { List<Int>() }
  Cut { map, comparisons } = @map.cut(low, high, @finger(hand))
  @check_stretch_cost(comparisons, low, high, hand)

  var piece = Trial { map, fingers: [], model: Model {} }
  piece.model.become(@model.entries().filter(((key, _)) => is_between(key, low, high)))
  piece.check_everything()
  piece.check_automatic()
  expect not @fingers.any(finger => piece.map.has_finger(finger))

  @model.become(@model.entries().filter(((key, _)) => not is_between(key, low, high)))
  @land(hand, choices, if low is some(key) { @model.rank_of(key) } else { 0 })
}

fn Trial.merge(edit self, keys: [Int], winner: Winner, hand: Hand?) {
  // The other map's fingers are spread over its entries.
  var other = Trial { ..Trial(@map.tree.min_width), serial: -1_000_000 }
  other.fill(keys)
  for at, held in hands_or_none {
    other.take_step(:get(keys.get(keys.size * at / 4) else 0, held))
  }

  merged = @map.merge(edit other.map, winner, @finger(hand))
  lowest = other.model.keys.first() else {
    expect merged == Merged { new_keys: 0, comparisons: 0 }
    return
  }

  choices = @choices(lowest, hand)
  @check_cost(merged.comparisons, lowest, hand, limit_by_runs(@model.keys, other.model.keys))

  // The sort is stable, so a key's winner comes first.
  (own, incoming) = (@model.entries(), other.model.entries())
  all = (if winner is :existing { own + incoming } else { incoming + own }).sorted_by(it => it.0)
  var winners = List<(Int, Int)>(), losers = List<(Int, Int)>()
  for entry in all {
    if winners.last()?.0 == entry.0 { losers.push(entry) } else { winners.push(entry) }
  }

  expect merged.new_keys == winners.size - own.size
  @model.become(winners)
  @land(hand, choices, @model.rank_of(lowest))
  other.model.become(losers)
  other.check_fingers()
  other.check_everything()
}

// What a merge may spend on its runs, from the lowest incoming key to the highest.
fn limit_by_runs(own: [Int], incoming: [Int]) -> Int {
  (in_own, in_incoming) = (Set.of(own), Set.of(incoming))
  var keys = (own + incoming).sorted(), limit = 0
  keys.dedup()
  keys.retain(key => incoming[0] <= key <= incoming[incoming.size - 1])
  for run in keys.chunks_by(key => (in_own.has(key), in_incoming.has(key))) {
    is_shared = in_own.has(run[0]) and in_incoming.has(run[0])
    limit += if is_shared { run.size * comparison_limit(1) } else { comparison_limit(run.size) }
  }

  limit
}

// The automatic fingers that a search for the key may take, before the model has taken the step.
fn Trial.choices(self, key: Int, hand: Hand?) -> List<Int> {
  if hand is not none { return [] }

  // The map measures a short move across two leaves at most, which takes nodes of the real width.
  if @map.tree.min_width == min_node_width { @model.choices(key) } else { [0, 1, 2, 3, 4, 5, 6] }
}

// Puts the model's finger where a call should have left it. That's the hand's, or else whichever of
// the choices the map took. If there were any, it has to have taken one.
fn Trial.land(edit self, hand: Hand?, choices: [Int], rank: Int) {
  if hand is some(held) { return @model.move(held, rank) }
  if choices.is_empty() { return }
  (before, actual) = (@model.ranks_and_waits(), in_order(@ranks_and_waits()))
  fitting = choices.filter(finger => {
    var after = before.map(((own, wait)) => (own, wait.map(calls => calls + 1)))
    after[finger] = (rank, 0)
    in_order(after) == actual
  })

  expect not fitting.is_empty()
  @model.take_automatic(fitting[0], rank)
}

fn Trial.check_fingers(self) {
  expect @map.size() == @model.keys.size
  for hand in hands_or_none {
    expect @map.key_at(@finger(hand)) == @model.key_on(hand)
    expect @map.value_at(@finger(hand)) == @model.value_on(hand)
  }

  @check_automatic()
}

// The seven are in key order, are where the model's are, and have waited as long.
fn Trial.check_automatic(self) {
  expect @automatic_ranks().is_sorted()
  expect in_order(@ranks_and_waits()) == in_order(@model.ranks_and_waits())
}

// What the model's method of this name says, read from the map.
fn Trial.ranks_and_waits(self) -> List<(Int, Int?)> {
  (ranks, waits) = (@automatic_ranks(), automatic.waits_in_row(@map.fingers.automatic))
  List.filled_by(7, at => (ranks[at], waits[at]))
}

fn in_order(fingers: [(Int, Int?)]) -> List<(Int, Int?)> {
  fingers.sorted_by(((rank, wait)) => (rank, wait else -1))
}

// The model hasn't taken the step yet.
fn Trial.check_outcome(self, outcome: Outcome<Int>, key: Int, hand: Hand?) {
  expect outcome.value == @model.value_of(key)
  @check_cost(outcome.comparisons, key, hand, 0)
}

// The count is at most a search for the key, and `more`.
fn Trial.check_cost(self, comparisons: Int, key: Int, hand: Hand?, more: Int) {
  // The limits are only promised for nodes of the real width. Half of that is near enough to meet
  // them, but among the narrowest a search climbs many more levels, and doesn't have to.
  if @map.tree.min_width < 16 { return }
  goal = @model.rank_of(key)
  starts: List<Int> = if hand is none { copy @model.automatic } else { [@model.rank_on(hand)] }
  for start in starts {
    expect comparisons
      <= comparison_limit((goal - start).abs()) + more + if hand is none { 6 } else { 0 }
  }
}

fn Trial.check_stretch_cost(self, comparisons: Int, low: Int?, high: Int?, hand: Hand?) {
  size = @model.keys.count(key => is_between(key, low, high))
  match (low, high) {
    (some(key), some(_)) => @check_cost(comparisons, key, hand, comparison_limit(size))
    (some(key), none) | (none, some(key)) => @check_cost(comparisons, key, hand, 0)
    (none, none) => expect comparisons == 0
  }
}

fn comparison_limit(distance: Int) -> Int {
  (3.0 + 3.0 * F64(distance + 1).log2()).to_int() else panic("it's finite")
}

fn Trial.automatic_ranks(self) -> List<Int> {
  automatic.places_in_row(@map.fingers.automatic).map(place => {
    key = @map.tree.key_at(place) else return @model.keys.size
    @model.keys.partition_point(other => other < key)
  })
}

fn Trial.check_everything(self) {
  _ = tree.checked_places(@map.tree)
  var rank = 0
  for (key, value) in @map.entries() {
    expect key == @model.keys[rank] and value == @model.values[rank]
    rank += 1
  }

  expect rank == @model.keys.size
}

test "any steps give what the model does" (steps: List<Step>, size: u8, is_narrow: Bool) {
  var trial = Trial(if is_narrow { 2 } else { min_node_width })
  for n in 0..Int(size) { trial.take_step(:put(2 * n - 20, :third)) }
  for step in steps {
    trial.take_step(step)
    trial.check_everything()
  }
}

// Most keys are near a finger, at a distance of any scale.
fn Trial.random_step(self, edit rng: random.Rng, percent_puts: Int) -> Step {
  hand = Hand.all[rng.below(3)]
  either: Hand? = if rng.below(2) == 0 { hand } else { none }
  reach = 1 << rng.below(15)
  key = (@model.key_on(Hand.all.get(rng.below(4))) else 0) + rng.below(2 * reach + 1) - reach
  if rng.below(100) < percent_puts { return :put(key, either) }
  match rng.below(16) {
    0 => :get(key, either)
    1 => :peek(key, either)
    2 => :advance(hand)
    3 => :retreat(hand)
    4 => :move_to(hand, if rng.below(2) == 0 { Hand.all[rng.below(3)] } else { none })
    5 => [Step.move_to_first(hand), :move_to_end(hand), :make_again(hand)][rng.below(3)]
    6..=8 => :remove_at(hand)
    9 => :remove(key, either)
    else => :remove(@model.keys.get(@model.rank_of(key)) else key, either)
  }
}

test "long runs that fill and empty the map give what the model does" {
  set_time_limit(120s)
  (min_width, peak, height) = each((2, 400, 3), (16, 4000, 3), (min_node_width, 4000, 2))
  var trial = Trial(min_width), rng = random.new(each(1, 2)), steps = 0
  for (goal, percent_puts) in [(peak, 80), (20, 10), (200, 50), (0, 0)] {
    while trial.map.size() != goal {
      trial.take_step(trial.random_step(edit rng, percent_puts))
      steps += 1
      if steps % 200 == 0 { trial.check_everything() }
    }

    trial.check_everything()
    if goal == peak { expect tree.height(trial.map.tree) >= height }
  }
}

// Its ends are inside the map or just beyond it. It's of any scale, and is sometimes back to front.
fn Trial.random_stretch(self, edit rng: random.Rng) -> (Int?, Int?) {
  low = rng.below((@model.keys.last() else 0).abs() + 20) - 10
  high = low + rng.below(2 << rng.below(14)) * if rng.below(10) == 0 { -1 } else { 1 }
  (if rng.below(12) == 0 { none } else { low }, if rng.below(12) == 0 { none } else { high })
}

test "stretches of any length give what the model does" {
  set_time_limit(120s)
  (min_width, size) = each((2, 500), (min_node_width, 6000))
  var trial = Trial(min_width), rng = random.new(each(1, 2))
  for n in 0..size { trial.take_step(:put(3 * n, :third)) }
  for _ in 0..150 {
    hand = hands_or_none[rng.below(4)]
    (low, high) = trial.random_stretch(edit rng)
    trial.take_step(:read(low, high, Order.all[rng.below(2)], hand))
    for _ in 0..3 {
      trial.take_step(:get(rng.below(3 * size), hands_or_none[rng.below(4)]))
    }

    var shortened = copy trial
    shortened.take_step(:cut(low, high, hand))
    shortened.check_everything()
  }
}

// Runs of any scale are dealt to one map, to the other, or to both.
test "merges of any shape give what the model does" {
  set_time_limit(120s)
  (min_width, size) = each((2, 600), (min_node_width, 6000))
  scales = each(1, 3, 6, 9, 12)
  var rng = random.new(scales)
  for hand in hands_or_none {
    var own = List<Int>(), incoming = List<Int>(), next = 0
    while next < size {
      (owner, length) = (rng.below(5), 1 + rng.below(1 << rng.below(scales)))
      for key in next..min(next + length, size) {
        if owner <= 2 { own.push(key) }
        if owner >= 2 { incoming.push(key) }
      }

      next += length
    }

    var trial = Trial(min_width)
    trial.fill(own)
    for _ in 0..12 {
      trial.take_step(:get(rng.below(size), hands_or_none[rng.below(4)]))
    }

    trial.take_step(:merge(incoming, Winner.all[rng.below(2)], hand))
    trial.check_everything()
  }
}

// The entries drift one way, so leaves merge behind them and split ahead.
test "entries that are given keys at any distance give what the model does" {
  set_time_limit(120s)
  (min_width, size) = each((2, 200), (min_node_width, 500))
  drift = each(-1, 1)
  var trial = Trial(min_width), rng = random.new(min_width + drift)
  trial.fill(List.filled_by(size, n => 4 * n))
  for step in 0..4 * size {
    from = trial.model.keys[rng.below(size)]
    for _ in 0..rng.below(4) { trial.take_step(:get(from, hands_or_none[rng.below(4)])) }

    // Some automatic fingers share the entry by being swept onto it.
    if rng.below(8) == 0 {
      trial.take_step(:get(from - 1, none))
      trial.take_step(:remove(from, :second))
      trial.take_step(:put(from, :second))
      trial.take_step(:advance(:second))
      trial.take_step(:move_to(:first, :second))
    } else {
      trial.take_step(:get(from, :first))
    }

    reach = 1 << rng.below(14)
    trial.take_step(:rekey(:first, from + drift * (rng.below(reach) - reach / 8)))
    if step % 20 == 0 { trial.check_everything() }
  }

  trial.check_everything()
}

// One or two sweeps wander through a small map, so they keep meeting the fingers that they left.
test "sweeps among resting fingers give what the model does, in every call that takes one" {
  set_time_limit(120s)
  (sweeps, stride) = (each(1, 2), each(3, 40))
  var trial = Trial(min_node_width), rng = random.new(sweeps + stride)
  trial.fill(List.filled_by(200, n => 2 * n))
  var keys = [100, 300]
  for turn in 0..4000 {
    edit key = keys[turn % sweeps]
    key = if rng.below(80) == 0 { rng.below(400) } else { key + rng.below(2 * stride + 1) - stride }
    key = key.floor_mod(400)
    trial.take_step(match rng.below(12) {
      0..=2 => :put(key, none)
      3 => :remove(key, none)
      4 => :cut(key, key + rng.below(6), none)
      5 => :merge([key, key + 1, key + 7], :incoming, none)
      6 => :get(key + rng.below(81) - 40, :first)
      7 => :rekey(:first, key)
      else => :get(key, none)
    })
  }
}

test "two sweeps that are ten entries apart keep their own fingers as they pass a resting one" {
  step = each(1, -1, 3, -3)
  var trial = Trial(min_node_width)
  trial.fill(List.filled_by(1000, n => n))
  (trailing, leading) = (500 - 100 * step, 500 - 100 * step + 10 * step.sign())
  for key in [500, trailing] { trial.take_step(:get(key, none)) }
  for beyond in reverse 0..20 { trial.take_step(:get(leading + beyond * step.sign(), none)) }
  for moved in 1..150 {
    keys = [trailing + moved * step, leading + moved * step]
    for key in keys { trial.take_step(:get(key, none)) }
    expect trial.automatic_ranks()[..3] == [keys[0], keys[1], 500].sorted()
  }
}

test "an automatic search is within its limit for the nearest of the seven fingers" {
  var trial = Trial(min_node_width), rng = random.new(3)
  for key in 0..3000 { trial.take_step(:put(key, :first)) }
  for _ in 0..40 {
    trial.take_step(:get(rng.below(3000), none))
    ranks = trial.automatic_ranks()
    for key in 0..=3000 {
      distance = try ranks.map(rank => (rank - key).abs()).min()
      expect trial.map.peek(key).comparisons <= comparison_limit(distance) + 6
    }
  }
}

// The load that bench/timeline.stet times, in small. With no hands, the map picks its own fingers.
test "a timeline that's loaded, played, merged into and swept gives what the model does" {
  set_time_limit(120s)
  hands: [Hand?; 3] = each([some(Hand.first), some(Hand.second), some(Hand.third)], [none; 3])
  size = 2000
  var trial = Trial(min_node_width), rng = random.new(4)
  arrivals = List.filled_by(size, rank => {
    (rank + if rng.below(10) == 0 { 1 + rng.below(100) } else { 0 }, 8 * rank)
  })

  for (_, key) in arrivals.sorted() { trial.take_step(:put(key, hands[0])) }
  trial.check_everything()

  var ranks = [0, size / 2, size - 1]
  for at in 0..3000 {
    step = if rng.below(20) == 0 { rng.below(201) } else { rng.below(4) }
    ranks[at % 3] = (ranks[at % 3] + if at % 3 == 2 { -step } else { step }).floor_mod(size)
    trial.take_step(:get(8 * ranks[at % 3] + Int(rng.below(3) == 0), hands[at % 3]))
  }

  ranks = [0; 3]
  for at in 0..size / 2 {
    ranks[at % 3] += 1 + rng.below(11)
    trial.take_step(:put(8 * ranks[at % 3] + 1 + at % 3, hands[at % 3]))
  }

  trial.check_everything()
  for at, key in copy trial.model.keys {
    if at % 3 == 2 { trial.take_step(:remove(key, hands[0])) }
  }

  trial.check_everything()
  for _ in 0..size / 2 { trial.take_step(:remove(trial.model.keys[0], hands[0])) }
  trial.check_everything()
}

test "a cut or a merge takes the automatic finger that its first search would" {
  var trial = Trial(min_node_width)
  trial.fill(List.filled_by(1000, n => 2 * n))
  for key in [600, 200, 1400, 1000, 400, 1200, 800] { trial.take_step(:get(key, none)) }

  // Some of these are near a finger, and the others take the one that has gone unused longest.
  key = each(0, 210, 500, 990, 1700)
  var searched = copy trial
  searched.take_step(:get(key, none))
  (step, then) = each(
    (Step.cut(key, key + 300, none), Step.cut(key, key + 300, :first)),
    (:cut(none, key, none), :cut(none, key, :first)),
    (:merge([key, 1901], :incoming, none), :merge([key, 1901], :incoming, :first)),
  )

  trial.take_step(step)
  searched.take_step(then)
  expect in_order(trial.model.ranks_and_waits()) == in_order(searched.model.ranks_and_waits())
}
