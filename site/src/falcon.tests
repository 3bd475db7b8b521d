import ./world { step_seconds }

test "the falcon flies to wherever it's sent, and circles there" (x: i8, y: i8) {
  goal = vec2(F32(x), F32(y))
  var hunter = Falcon(Vec2.zero())
  for tick in 0..600 {
    hunter.step(Aim { at: goal, is_diving: false }, step_seconds)
    expect tick < 450 or (hunter.at - goal).length() < 13
  }
}

test "one press makes a whole dive, and then the falcon slows again" {
  var hunter = Falcon(Vec2.zero()), speeds = List<F32>()
  for tick in 0..90 {
    hunter.step(Aim { at: vec2(200, 0), is_diving: tick == 0 }, step_seconds)
    speeds.push(hunter.velocity().length())
  }

  expect speeds[30] > 30 and speeds[89] < 17 and not hunter.is_diving()
}

test "birds part to either side of the falcon's path" {
  threat = Falcon(Vec2.zero()).threat()
  expect threat.escape_from(vec2(2, 1)).y > 10 and threat.escape_from(vec2(2, -1)).y < -10
  expect threat.escape_from(vec2(2, 20)).length() == 0
}
