import shading { vec2 }
import ./alarm { Roll }
import ./test_helpers/windows { usual_screens }
import ./world { step_seconds }

// These are for a Scene's flock, which is just large enough for a step to have several instants.
const instants_in_step = 2
const rest = 20
const full_strength = 80

const start_time: F32 = 46
const far_falcon = Threat { at: vec2(300, -250), heading: vec2(1, 0), tuck: 0, is_diving: false }

// A small flock, whose falcon a test can put anywhere.
type Scene { flock: Flock, wheel: Wheel, stems: gpu.Buffer<Reed> }

fn Scene.new(dusk: F32) -> Scene {
  wheel = Wheel { time: start_time, dusk }
  Scene { flock: Flock(1300, wheel), wheel, stems: gpu.Buffer.of(reeds.bed()) }
}

fn Scene.step(edit self, threat: Threat) {
  @wheel.time += step_seconds
  @flock.step(@wheel, threat, @stems, step_seconds)
}

// Takes a step, checks it against the rules, and returns how many birds began a roll.
fn Scene.checked_step(edit self, threat: Threat) -> Int {
  birds = @flock.birds.items().map(one => one)
  var rolls = @flock.warnings.rolls.items().map(roll => roll)
  @step(threat)

  // Birds look about before they move, and it's the roost that says which of them are in the air.
  perches = @flock.roosting.perches.items()
  places = birds.map(one => if perches[one.number] is none { some(one.at) } else { none })
  for number, nearest in @flock.nearest.items() { expect_nearest(nearest, number, places) }

  sightings = places.map(place => {
    place is some(at) and threat.is_diving and (at - threat.at).length() < 7
  })

  for _ in 0..instants_in_step {
    rolls = plain_instant(rolls, @flock.nearest.items(), sightings)
  }

  for number, one in @flock.birds.items() {
    expect @flock.warnings.rolls.items()[number] == rolls[number]
    expect (one.intent is :roosting) == (perches[number] is not none)
    if perches[number] is not none { expect @flock.bank_of(number, 0) == 0 }
    if rolls[number].age < instants_in_step {
      expect one.exertion > birds[number].exertion
      expect one.wary_seconds > 1 and one.intent is :wheeling
    } else {
      expect one.exertion == birds[number].exertion
    }
  }

  rolls.count(roll => roll.age < instants_in_step)
}

// A flying bird watches seven others that are flying, and no other is nearer than one of those.
fn expect_nearest(nearest: Nearest, number: Int, places: [Vec2?]) {
  at = places[number] else {
    expect nearest.all(other => other >= places.size)
    return
  }

  var reach: F32 = 0
  for other in nearest {
    expect other != number and nearest.count(it => it == other) == 1 and places[other] is not none
    if places[other] is some(there) { reach = max(reach, (there - at).length()) }
  }

  for other, place in places {
    if place is some(there) and (there - at).length() < reach - 0.001 {
      expect other == number or nearest.has(u32(other))
    }
  }
}

// Each bird's roll one instant later, worked out without the Alarm.
fn plain_instant(rolls: [Roll], watched: [Nearest], sightings: [Bool]) -> List<Roll> {
  List.filled_by(rolls.size, number => {
    own = rolls[number]
    if own.age < rest { return Roll { ..own, age: own.age + 1 } }

    copies = watched[number]
      .filter(other => other < rolls.size and rolls[other].age == 0)
      .map(other => rolls[other].strength - 1)
    strength: u32 = if sightings[number] { full_strength } else { copies.max() else 0 }
    if strength > 0 { Roll { age: 0, strength } } else { own }
  })
}

// A falcon that's diving from left to right.
fn diving_at(x: F32, y: F32) -> Threat {
  Threat { at: vec2(x, y), heading: vec2(1, 0), tuck: 1, is_diving: true }
}

test "birds copy only the neighbors that they have now, and each roll tires them" {
  set_time_limit(3m)
  var scene = Scene(0), rolls = 0
  for tick in 0..60 { rolls += scene.checked_step(diving_at(F32(tick) - 50, -42)) }
  expect rolls > 2000
}

test "a sitting bird doesn't roll, watch or get watched, however close the dive" {
  set_time_limit(3m)
  var scene = Scene(0.78), rolls = 0, sat_tight = 0
  while scene.flock.roosting.count_roosting().get() < 400 {
    expect scene.wheel.time < start_time + 30
    scene.step(far_falcon)
  }

  for tick in 0..40 {
    threat = diving_at(F32(tick) - 15, 4)
    rolls += scene.checked_step(threat)
    sat_tight += scene.flock.birds.items().count(one => {
      one.intent is :roosting and (one.at - threat.at).length() < 6.5
    })
  }

  expect rolls > 500 and sat_tight > 20
}

// It's proved that there are enough places, and this shows that the birds can get to them. To be
// quick, it leaves out neighbors and warnings.
test "a full flock finds places in the reeds, and all of them are in the picture" {
  set_time_limit(10m)
  var wheel = Wheel { time: start_time, dusk: 1 }
  var flock = Flock(full_size, wheel)
  (stems, around) = (gpu.Buffer.of(reeds.bed()), Crowding(places_of(flock.birds), coarse_cells))
  while flock.roosting.count_flying().get() > 0 {
    expect wheel.time < start_time + 30
    wheel.time += step_seconds
    flock.take_places(far_falcon)
    flock.sit_or_leave(far_falcon, stems, wheel.time, step_seconds)
    flock.fly(around, wheel, far_falcon, step_seconds)
  }

  expect flock.birds.items().count(one => one.intent is :roosting) == 100_000

  for _ in 0..30 {
    flock.sit_or_leave(far_falcon, stems, wheel.time, step_seconds)
  }

  for screen in usual_screens {
    expect flock.birds.items().count(one => not screen.shows(one.at)) == 0
  }

  // The edge is ragged: each side thins out over many strips, and stops short of the bed's end.
  var loads = List.filled(140, 0)
  for one in flock.birds.items() { loads[(one.at.x + 70).to_int_clamped(0, 139)] += 1 }
  expect loads[0] == 0 and loads[139] == 0 and loads[70] > 1000
  for side in [loads[..70], loads[70..]] { expect side.count(load => 50 < load < 900) >= 8 }
}
