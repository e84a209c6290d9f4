// Plays back a long recording's cues with two playheads, and prints what each lookup costs.

import fingermap { Finger, FingerMap }

// The keys are times in milliseconds.
type Cues = FingerMap<Int, Text>

// There's a cue every 40 ms.
fn record(count: Size) -> Cues {
  var cues = Cues.new()
  recorder = cues.add_finger("recorder")
  for n in 0..count { cues.put(40 * n, "cue {n}", recorder) }
  cues.drop_finger(recorder)
  cues
}

// Moves a playhead to the first cue at or after a time.
fn play(edit cues: Cues, playhead: Finger, time: Int) -> Text {
  search = cues.seek(time, playhead)
  "{cues.value_at(playhead) else "the end"}, in {search.comparisons.with_noun("comparison", "comparisons")}"
}

fn main() {
  var cues = record(1_000_000)
  screen = cues.add_finger("screen")
  preview = cues.add_finger("preview")

  Console.print("Among {cues.size().with_commas()} cues, the cost depends on the distance:")
  var time = 0
  for distance in [1, 10, 100, 10_000, 900_000, 1] {
    time += 40 * distance
    Console.print("{distance.with_commas().pad_start(9)} ahead: {play(edit cues, screen, time)}")
  }

  Console.print("\nEach playhead keeps its own place:")
  for frame in 1..=2 {
    Console.print("  preview: {play(edit cues, preview, 40 * frame)}")
    Console.print("  screen:  {play(edit cues, screen, time + 40 * frame)}")
  }

  cut = cues.remove(80)
  Console.print("\nAn editor cuts {cut.value else "nothing"}, from under the preview.")
  Console.print("  preview: {cues.value_at(preview) else "the end"}")

  Console.print("\nWith no playhead, the map follows three places at once by itself:")
  for frame in 0..3 {
    costs = [250_000, 500_000, 750_000].map(n => cues.get(40 * (n + frame)).comparisons)
    Console.print("  frame {frame}: {costs} comparisons")
  }
}
