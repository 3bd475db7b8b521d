import gpu
import shading { Camera2d, Vec2, vec2 }
import ./alarm { Alarm, Attention }
import ./camera
import ./dive { Figures }
import ./dive_log { Pending }
import ./falcon { Aim }
import ./flock { Flock }
import ./neighbors { Nearest }
import ./reeds
import ./world { World }

// A window's size in pixels.
pub data Screen { width: u16, height: u16 } where width > 0 and height > 0

pub fn Screen.view(self) -> Camera2d { camera.wide_view(F32(@width) / F32(@height)) }

// Where a place in the world is drawn, in pixels from the top left corner.
pub fn Screen.pixel_of(self, at: Vec2) -> Vec2 {
  view = @view()
  (at - view.top_left) / view.size * vec2(F32(@width), F32(@height))
}

pub fn Screen.shows(self, at: Vec2) -> Bool {
  pixel = @pixel_of(at)
  0 <= pixel.x <= F32(@width) and 0 <= pixel.y <= F32(@height)
}

pub const phone = Screen { width: 390, height: 780 }

pub const usual_screens = [
  phone,
  Screen { width: 600, height: 600 },
  Screen { width: 960, height: 600 },
  Screen { width: 1440, height: 480 },
]

// The reeds only sway sideways, so a place is at the same height at any time.
fn perches() -> List<Vec2> {
  reeds.bed().flat_map(reed => List.filled_by(16, place => reed.perch(u32(place), 0)))
}

pub fn highest_perch() -> Vec2 {
  perches().min_by(at => at.y) else panic("the bed has places")
}

pub fn lowest_perch() -> Vec2 {
  perches().max_by(at => at.y) else panic("the bed has places")
}

// A thousand birds that a dive has caught as they land, so that some are doing each thing.
pub fn busy_flock() -> Flock {
  var evening = World(1000, dusk: 0.78)
  for tick in 0..120 {
    evening.step(if tick < 60 { none } else { Aim { at: vec2(4, -8), is_diving: true } })
  }

  evening.starlings
}

// In a flock of that size a step has one instant, and a roll shows for the five after its first.
pub fn is_mid_roll(starlings: Flock, number: Int) -> Bool {
  1 <= starlings.warnings.rolls.items()[number].age <= 5
}

// Birds in a row, each of which watches the one before it unless either is sitting. A test says
// which of them see the falcon. As in a flock, a bird rests for ten steps.
pub data Row {
  instants: u32,
  warnings: Alarm,
  sightings: gpu.Buffer<Bool>,
  perches: gpu.Buffer<u32?>,
}

pub fn Row.new(size: Size, instants: u32 = 1) -> Row {
  flying: u32? = none
  Row {
    instants,
    warnings: Alarm(size, instants * 10),
    sightings: gpu.Buffer.filled(size, false),
    perches: gpu.Buffer.filled(size, flying),
  }
}

pub fn Row.sit(edit self, bird: Int) {
  @perches.edit_items((edit all) => { all[bird] = u32(bird) })
}

pub fn Row.leave(edit self, bird: Int) {
  @perches.edit_items((edit all) => { all[bird] = none })
}

pub fn Row.watched(self) -> List<Nearest> {
  List.filled_by(@perches.size, bird => {
    var watched = neighbors.alone
    if bird > 0 and @is_flying(bird) and @is_flying(bird - 1) { watched[0] = u32(bird - 1) }
    watched
  })
}

fn Row.is_flying(self, bird: Int) -> Bool { @perches.items()[bird] is none }

pub fn Row.step(edit self, seen_by: [Int]) {
  @sightings =
    gpu.Buffer.of(List.filled_by(@perches.size, bird => { @is_flying(bird) and seen_by.has(bird) }))
  watched = @watched()
  attention = List.filled_by(watched.size, bird => {
    Attention { neighbors: watched[bird], sees_falcon: @sightings.items()[bird] }
  })

  @warnings.advance_by(@instants, gpu.Buffer.of(attention))
}

// A roll that carries its dive's number with it, and how many times it has been passed on.
data PlainRoll { began_at: Int, dive: Int, chain: Int }

data PlainDive {
  is_mine: Bool = false,
  saw_it: Set<Int> = Set(),
  rolled: Set<Int> = Set(),
  put_up: Set<Int> = Set(),
  longest_chain: Int = 0,
}

// A slow model of an evening's dives. It works out every roll for itself, and never closes a dive.
pub type PlainLog {
  instants: Int,
  now: Int = 0,
  was_diving: Bool = false,
  were_sitting: List<Bool>,
  rolls: List<PlainRoll>,
  dives: List<PlainDive> = [],
}

pub fn PlainLog.new(size: Size, instants: Int) -> PlainLog {
  PlainLog {
    instants,
    were_sitting: List.filled(size, false),
    rolls: List.filled(size, PlainRoll { began_at: -1000, dive: 0, chain: 0 }),
  }
}

pub fn PlainLog.step(
  edit self,
  is_diving: Bool,
  is_pressed: Bool,
  watched: [Nearest],
  sightings: [Bool],
  perches: [u32?],
) {
  if is_diving and not @was_diving { @dives.push(PlainDive {}) }
  if is_diving {
    edit current = @dives[@dives.size - 1]
    if is_pressed { current.is_mine = true }
    for bird, perch in perches {
      if sightings[bird] { _ = current.saw_it.add(bird) }
      if @were_sitting[bird] and perch is none { _ = current.put_up.add(bird) }
    }
  }

  (@was_diving, @were_sitting) = (is_diving, perches.map(perch => perch is not none))
  for _ in 0..@instants {
    @now += 1
    @rolls = List.filled_by(@rolls.size, bird => @next_roll(bird, watched[bird], sightings[bird]))
    for bird, roll in @rolls {
      if roll.began_at < @now { continue }
      edit owner = @dives[roll.dive - 1]
      _ = owner.rolled.add(bird)
      owner.longest_chain = max(owner.longest_chain, roll.chain)
    }
  }
}

// A bird copies the freshest warning, which is the one that has been passed on least.
fn PlainLog.next_roll(self, bird: Int, watched: Nearest, sees_falcon: Bool) -> PlainRoll {
  own = @rolls[bird]
  if @now - own.began_at <= @instants * 10 { return own }
  if sees_falcon {
    return PlainRoll { began_at: @now, dive: @dives.size, chain: 0 }
  }

  copied = watched
      .filter(other => other < @rolls.size)
      .map(other => @rolls[other])
      .filter(roll => roll.began_at == @now - 1 and roll.chain + 1 < @instants * 40)
      .min_by(roll => roll.chain)
    else return own
  PlainRoll { began_at: @now, dive: copied.dive, chain: copied.chain + 1 }
}

pub fn PlainLog.expect_reports(self, reports: [Pending]) {
  expect reports.size == @dives.size
  birds = List.filled_by(@rolls.size, bird => bird)
  for k, plain in @dives {
    expect (reports[k].number, reports[k].is_mine) == (k + 1, plain.is_mine)
    expect reports[k].figures.get() == Figures {
      saw_it: u32(plain.saw_it.size),
      warned: u32(birds.count(bird => plain.rolled.has(bird) and not plain.saw_it.has(bird))),
      unmoved: u32(birds.count(bird => not plain.rolled.has(bird) and not plain.saw_it.has(bird))),
      longest_chain: u32(plain.longest_chain),
      put_up: u32(plain.put_up.size),
    }

    expect reports[k].unaware.get()
      == birds.count(bird => not @dives[..k + 1].any(earlier => earlier.saw_it.has(bird)))
  }
}
