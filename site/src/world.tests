import ./bird { Bird }

fn World.run(edit self, seconds: F64, aim: Aim? = none) {
  for _ in 0..(seconds / step_seconds).round().to_int_clamped(0, 99_999) { @step(aim) }
}

test "the flock wheels about above the marsh, and stays in sight" {
  set_time_limit(3m)
  var evening = World(1000), middles = List<F32>()
  for _ in 0..10 {
    evening.run(2.0)
    birds = evening.starlings.birds.items()
    expect birds.count(one => -80 < one.at.x < 80 and -75 < one.at.y < 0) > 950
    middles.push(birds.sum(one => one.at.x) / 1000)
  }

  expect middles.any(x => x > 15) and middles.any(x => x < -15)
}

fn World.rolling(self) -> List<Bird> {
  @starlings.birds.items().filter(one => @starlings.bank_of(one.number, 0) > 0)
}

test "a falcon that only cruises through the flock makes nobody roll" {
  set_time_limit(3m)
  var evening = World(1000), has_met = false
  for _ in 0..120 {
    evening.step(Aim { at: vec2(0, -40), is_diving: false })
    if evening.starlings.birds.items().any(one => (one.at - evening.hunter.at).length() < 4) {
      has_met = true
    }

    expect evening.rolling().is_empty()
  }

  expect has_met
}

test "a dive's warning starts beside the falcon, and then outruns it" {
  set_time_limit(5m)
  var evening = World(each(2000, flock.full_size))
  evening.hunter = Falcon(vec2(-56, -40))
  dive = Aim { at: vec2(70, -45), is_diving: true }
  while evening.rolling().is_empty() { evening.step(dive) }
  start = evening.hunter.at
  expect evening.rolling().all(one => (one.at - start).length() < 14)

  evening.run(0.5, aim: dive)
  expect 10 < (evening.hunter.at - start).length() < 16
  expect evening.rolling().count(one => (one.at - evening.hunter.at).length() > 20) > 20
}
