const over_reeds = Bird { number: 0, quirk: 0.5, at: vec2(4, -10), velocity: vec2(12, 0) }

fn intent_at(dusk: F32, one: Bird, going_down: u32) -> Intent {
  next_intent(one, Company { going_down }, Wheel { time: 0, dusk })
}

test "a tired bird won't go first, but follows a neighbor down" {
  expect intent_at(0.62, over_reeds, 0) == :wheeling
  expect intent_at(0.62, over_reeds, 1) == :descending
}

test "a bold bird or an exhausted one goes first" {
  expect intent_at(0.62, Bird { ..over_reeds, quirk: 0.999 }, 0) == :descending
  expect intent_at(1, Bird { ..over_reeds, at: vec2(70, -70) }, 0) == :descending
}

test "a fresh bird or a wary one stays up, whatever its neighbors do" {
  expect intent_at(0.05, over_reeds, 7) == :wheeling
  expect intent_at(1, Bird { ..over_reeds, wary_seconds: 1 }, 7) == :wheeling
}

fn calm_after_rolls(count: Int) -> Bird {
  var one = over_reeds
  for _ in 0..count { one.feel_roll() }
  Bird { ..one, wary_seconds: 0 }
}

test "a bird that has rolled a lot goes down sooner, but never early in the evening" {
  expect intent_at(0.72, calm_after_rolls(0), 0) == :wheeling
  expect intent_at(0.72, calm_after_rolls(200), 0) == :descending
  expect intent_at(0.5, calm_after_rolls(5000), 0) == :wheeling
}
