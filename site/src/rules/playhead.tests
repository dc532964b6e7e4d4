// Plays for as long as the condition holds, and returns how many real seconds that took.
fn play_while(edit playhead: Playhead, frame: F64, holds: fn(Second) -> Bool) -> F64 {
  var elapsed = 0.0
  while holds(playhead.second()) {
    playhead.advance(frame)
    elapsed += frame
  }

  elapsed
}

test "at any frame rate, each half of the day takes 141 seconds, and noon takes nine" {
  frame = each(1.0 / 144.0, 1.0 / 60.0, 0.25)
  var playhead = Playhead(0)

  // That's 19,200 seconds at full pace, and 2,400 at half of it on average.
  expect play_while(edit playhead, frame, second => second < hours.noon).is_near(141.0, 2.0)
  expect play_while(edit playhead, frame, second => second == hours.noon).is_near(9.0, 0.3)
  expect play_while(edit playhead, frame, second => second < hours.dusk).is_near(141.0, 2.0)
  playhead.advance(1_000.0)
  expect playhead.time == dusk
}
