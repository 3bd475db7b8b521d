import ./bird { Bird }
import ./test_helpers/plain_log { PlainLog }
import ./test_helpers/windows { Screen, phone, usual_screens }

fn World.run(edit self, seconds: F64, aim: Aim? = none) {
  for _ in 0..(seconds / step_seconds).round().to_int_clamped(0, 99_999) { @step(aim) }
}

test "the flock wheels about above the marsh, and stays in sight" {
  set_time_limit(3m)
  var evening = World(1000), middles = List<F32>()
  for _ in 0..10 {
    evening.run(2.0)
    birds = evening.starlings.birds.items()
    expect birds.count(one => -80 < one.at.x < 80 and -75 < one.at.y < 0) > 950
    middles.push(birds.sum(one => one.at.x) / 1000)
  }

  expect middles.any(x => x > 15) and middles.any(x => x < -15)
}

fn World.rolling(self) -> List<Bird> {
  @starlings.birds.items().filter(one => @starlings.bank_of(one.number, 0) > 0)
}

test "a falcon that only cruises through the flock makes nobody roll" {
  set_time_limit(3m)
  var evening = World(1000), has_met = false
  for _ in 0..120 {
    evening.step(Aim { at: vec2(0, -40), is_diving: false })
    if evening.starlings.birds.items().any(one => (one.at - evening.hunter.at).length() < 4) {
      has_met = true
    }

    expect evening.rolling().is_empty()
  }

  expect has_met
}

test "birds see a dive in the step when it begins" {
  var evening = World(1000)
  evening.hunter = Falcon(evening.starlings.birds.items()[0].at)
  evening.step(Aim { at: vec2(70, -45), is_diving: true })
  expect evening.starlings.warnings.rolls.items()[0].age == 0
}

test "a dive's warning starts beside the falcon, and then outruns it" {
  set_time_limit(5m)
  var evening = World(each(2000, flock.full_size))
  evening.hunter = Falcon(vec2(-56, -40))
  dive = Aim { at: vec2(70, -45), is_diving: true }
  while evening.rolling().is_empty() { evening.step(dive) }
  start = evening.hunter.at
  expect evening.rolling().all(one => (one.at - start).length() < 14)

  evening.run(0.5, aim: dive)
  expect 10 < (evening.hunter.at - start).length() < 16
  expect evening.rolling().count(one => (one.at - evening.hunter.at).length() > 20) > 20
}

fn World.roosting_count(self) -> Int {
  @starlings.roosting.perches.items().count(perch => perch is not none)
}

// Goes by the birds that are drawn, to check that the flock does as the roost says.
fn World.expect_birds_on_their_reeds(self) {
  var loads = List.filled(reeds.count, 0)
  for number, one in @starlings.birds.items() {
    perch = @starlings.roosting.perches.items()[number]
    expect (one.intent is :roosting) == (perch is not none)
    if perch is some(place) {
      loads[place / 16] += 1
      expect loads[place / 16] <= 16 and (one.at - @stems.items()[place / 16].root).length() < 9
    }
  }
}

test "left alone, the flock feints, holds off until sunset, and then all lands in a rush" {
  set_time_limit(5m)
  var evening = World(1500), roosting = List<Int>(), has_feinted = false
  for second in 0..150 {
    evening.run(1.0)
    evening.expect_birds_on_their_reeds()
    roosting.push(evening.roosting_count())
    going_down = evening.starlings.birds.items().count(one => one.intent is :descending)
    if second < 95 and going_down > 30 { has_feinted = true }
  }

  expect has_feinted and roosting[95] == 0 and roosting[149] == 1500
  expect roosting.count(count => 150 < count < 1350) < 25
}

fn World.birds_outside(self, screen: Screen) -> Int {
  @starlings.birds.items().count(one => not screen.shows(one.at))
}

test "on a phone, nearly all of the flock is in the picture until the last bird is down" {
  set_time_limit(5m)
  var evening = World(1500)
  while evening.roosting_count() < 1500 {
    expect evening.dusk < 1
    evening.run(1.0)
    expect evening.birds_outside(phone) <= 75
  }
}

test "on a phone, nearly all of a later evening's flock is in the picture too" {
  set_time_limit(3m)
  var evening = World(1500, time: 487.0)
  for _ in 0..12 {
    evening.run(1.0)
    expect evening.birds_outside(phone) <= 75
  }
}

// The route and its gusts repeat every 628 seconds. These flights overlap, and cover all of that.
test "wherever on its route an evening begins, no more than 5% of the flock leaves the picture" {
  set_time_limit(5m)
  var evening = World(1000, time: opening_seconds + 10.0 * F64(each(0..63)))
  for _ in 0..75 {
    for screen in usual_screens { expect evening.birds_outside(screen) <= 50 }
    evening.run(0.2)
  }
}

test "each bird comes to rest on the very place that the roost has for it" {
  set_time_limit(3m)
  var evening = World(1000, dusk: 0.78)
  evening.run(15.0)
  standing = reeds.bed()
  for number, one in evening.starlings.birds.items() {
    expect evening.starlings.roosting.perches.items()[number] is some(place)
      and (one.at - standing[place / 16].perch(place, F32(evening.time))).length() < 0.1
  }
}

test "a dive puts tired birds off landing" {
  set_time_limit(3m)
  var calm = World(1500, dusk: 0.66), harried = World(1500, dusk: 0.66)
  calm.run(8.0)
  harried.run(8.0, aim: Aim { at: vec2(0, -32), is_diving: true })
  expect harried.roosting_count() < calm.roosting_count() / 3
}

test "the falcon flushes birds from the reeds, and they settle again" {
  set_time_limit(3m)
  var evening = World(1500, dusk: 0.78)
  evening.run(12.0)
  expect evening.roosting_count() == 1500

  evening.hunter = Falcon(vec2(-25, 14))
  evening.run(1.5, aim: Aim { at: vec2(70, 14), is_diving: true })
  expect evening.roosting_count() < 1000
  evening.expect_birds_on_their_reeds()

  evening.run(20.0)
  expect evening.roosting_count() == 1500
}

test "however hard the falcon hunts, it leaves at nightfall, and every bird lands before the end" {
  set_time_limit(3m)
  var evening = World(1500, dusk: 0.95)
  expect not evening.is_over(0)
  evening.run(34.0, aim: Aim { at: vec2(4, 5), is_diving: true })
  expect evening.is_over(0) and not evening.is_over(1)
  expect evening.hunter.at.x > 200 and evening.roosting_count() == 1500

  next = evening.next_evening(1500)
  expect next.dusk == 0 and next.roosting_count() == 0 and next.starlings.birds.size == 1500
}

test "the flock parts around a diving falcon" {
  set_time_limit(3m)
  var evening = World(5000)
  evening.hunter = Falcon(vec2(-32, -48))
  evening.run(1.0, aim: Aim { at: vec2(70, -48), is_diving: true })
  distances = evening.starlings.birds.items().map(one => (one.at - evening.hunter.at).length())
  expect distances.count(it => it < 2) < 4 and distances.count(it => it < 8) > 200
}

test "each evening takes up the time where the last left it, until that has grown large" {
  expect World(1000, time: 500.0).next_evening(1000).time == 500.0
  expect World(1000, time: 3100.0).next_evening(1000).time == opening_seconds
}

test "left alone, the falcon's first dive is reported within two seconds, and isn't mine" {
  set_time_limit(3m)
  var evening = World(2000)
  evening.run(4.5)
  expect evening.hunter.is_diving() and evening.take_reports().is_empty()

  evening.run(2.0)
  [first] = evening.take_reports() else panic("there has been one dive")
  figures = first.figures.get()
  expect first.number == 1 and not first.is_mine
  expect 340 < figures.saw_it < 400 and figures.warned == 2000 - figures.saw_it
  expect figures.unmoved == 0 and 40 < figures.longest_chain < 60 and figures.put_up == 0
  expect first.unaware.get() == figures.warned
}

test "the falcon's own dive becomes mine if I press during it, but not if I only steer" {
  set_time_limit(3m)
  var evening = World(1000)
  is_diving = each(true, false)
  evening.run(4.0)
  evening.step(Aim { at: vec2(0, -40), is_diving })
  evening.run(3.0, aim: Aim { at: vec2(0, -40), is_diving: false })
  expect evening.take_reports().map(it => (it.number, it.is_mine)) == [(1, is_diving)]
}

test "a held dive puts up most of a roost, and those that sit tight are unmoved" {
  set_time_limit(3m)
  var evening = World(1500, dusk: 0.7), have_flown = Set<Int>()
  evening.run(15.0)
  expect evening.roosting_count() == 1500

  for tick in 0..240 {
    evening.step(Aim { at: vec2(0, 18), is_diving: tick < 150 })
    for bird, perch in evening.starlings.roosting.perches.items() {
      if perch is none and evening.hunter.is_diving() { _ = have_flown.add(bird) }
    }
  }

  [only] = evening.take_reports() else panic("there has been one dive")
  figures = only.figures.get()
  expect only.is_mine and 1000 < figures.put_up < 1500 and figures.put_up == have_flown.size
  expect figures.saw_it + figures.warned + figures.unmoved == 1500
  expect figures.unmoved >= 1500 - have_flown.size
}

// Presses that are 38 steps apart make dives that follow one another as closely as any can.
test "a hunt's dives are reported as a plain log would report them, and change nothing" {
  set_time_limit(5m)
  var evening = World(1300, dusk: each(F32(0), 0.78)), plain = PlainLog(1300, 2)
  var starlings = copy evening.starlings, hunter = copy evening.hunter
  for tick in 0..400 {
    aim = Aim {
      at: vec2(4, if evening.dusk < 0.5 { -40 } else { 5 }),
      is_diving: tick < 310 and tick % 38 == 0,
    }

    evening.step(aim)

    // This falcon and this flock have no log.
    hunter.step(aim, step_seconds)
    wheel = Wheel { time: F32(evening.time), dusk: evening.dusk }
    starlings.step(wheel, hunter.threat(), evening.stems, step_seconds)
    expect hunter == evening.hunter and starlings.birds.items() == evening.starlings.birds.items()

    plain.step(
      hunter.is_diving(),
      aim.is_diving,
      starlings.nearest.items(),
      starlings.sightings.items(),
      starlings.roosting.perches.items(),
    )
  }

  reports = evening.take_reports()
  expect reports.size == 9 and reports.count(it => it.figures.get().warned > 20) >= 3
  plain.expect_reports(reports)
}
