test "a bird turns with the birds that it watches, and ignores the rest" {
  one = Bird { number: 0, quirk: 0.5, at: vec2(0, -40), velocity: vec2(12, 0) }
  birds = [one, Bird { ..one, velocity: vec2(12, -7) }, Bird { ..one, velocity: vec2(12, 7) }]
  even = Crowd { density: 1, slope: Vec2.zero() }
  [level, climbing, sinking] = [u32(0), 1, 2].map(watched => {
    one.flocking(one.watch([watched; 7], birds, 0.2), even, even, Wheel { time: 0 }).y
  }) else panic("there are three")

  expect climbing < level - 20 and sinking > level + 20
}
