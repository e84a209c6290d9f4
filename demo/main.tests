test "a playhead stops on the next cue, or at the end" {
  var cues = record(3)
  playhead = cues.add_finger("screen")
  expect play(edit cues, playhead, 30) == "cue 1, in 3 comparisons"
  expect play(edit cues, playhead, 81) == "the end, in 2 comparisons"
}
