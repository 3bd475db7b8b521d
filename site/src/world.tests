fn World.run(edit self, seconds: F64, aim: Aim? = none) {
  for _ in 0..(seconds / step_seconds).round().to_int_clamped(0, 99_999) { @step(aim) }
}

test "the flock wheels about above the marsh, and stays in sight" {
  set_time_limit(3m)
  var evening = World(1000), middles = List<F32>()
  for _ in 0..10 {
    evening.run(2.0)
    birds = evening.starlings.birds.items()
    expect birds.count(one => -80 < one.at.x < 80 and -75 < one.at.y < 0) > 950
    middles.push(birds.sum(one => one.at.x) / 1000)
  }

  expect middles.any(x => x > 15) and middles.any(x => x < -15)
}
