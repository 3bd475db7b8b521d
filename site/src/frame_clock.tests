test "a frame plays the time since the one before, but never more than two steps" {
  var clock = FrameClock(1000.0)
  expect clock.tick(1020.0) == 0.02
  expect clock.tick(60_000.0) == 2.0 * step_seconds
  expect clock.tick(60_010.0) == 0.01
}

test "the birds are counted in the first frame, and then five times a second" {
  var clock = FrameClock(0.0), counted_at = List<Int>()
  for now in 50..=700 by 50 {
    _ = clock.tick(F64(now))
    if clock.take_turn_to_count() { counted_at.push(now) }
  }

  expect counted_at == [50, 250, 450, 650]
}
