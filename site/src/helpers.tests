import gpu
import shading { Camera2d, Vec2, vec2 }
import ./alarm { Alarm, Attention }
import ./camera
import ./falcon { Aim }
import ./flock { Flock }
import ./neighbors
import ./reeds
import ./world { World }

// A window's size in pixels.
pub data Screen { width: u16, height: u16 } where width > 0 and height > 0

pub fn Screen.view(self) -> Camera2d { camera.wide_view(F32(@width) / F32(@height)) }

// Where a place in the world is drawn, in pixels from the top left corner.
pub fn Screen.pixel_of(self, at: Vec2) -> Vec2 {
  view = @view()
  (at - view.top_left) / view.size * vec2(F32(@width), F32(@height))
}

pub fn Screen.shows(self, at: Vec2) -> Bool {
  pixel = @pixel_of(at)
  0 <= pixel.x <= F32(@width) and 0 <= pixel.y <= F32(@height)
}

pub const phone = Screen { width: 390, height: 780 }

pub const usual_screens = [
  phone,
  Screen { width: 600, height: 600 },
  Screen { width: 960, height: 600 },
  Screen { width: 1440, height: 480 },
]

// The reeds only sway sideways, so a place is at the same height at any time.
fn perches() -> List<Vec2> {
  reeds.bed().flat_map(reed => List.filled_by(16, place => reed.perch(u32(place), 0)))
}

pub fn highest_perch() -> Vec2 {
  perches().min_by(at => at.y) else panic("the bed has places")
}

pub fn lowest_perch() -> Vec2 {
  perches().max_by(at => at.y) else panic("the bed has places")
}

// A thousand birds that a dive has caught as they land, so that some are doing each thing.
pub fn busy_flock() -> Flock {
  var evening = World(1000, dusk: 0.78)
  for tick in 0..120 {
    evening.step(if tick < 60 { none } else { Aim { at: vec2(4, -8), is_diving: true } })
  }

  evening.starlings
}

// In a flock of that size a step has one instant, and a roll shows for the five after its first.
pub fn is_mid_roll(starlings: Flock, number: Int) -> Bool {
  1 <= starlings.warnings.rolls.items()[number].age <= 5
}

// Birds in a row, each of which watches the one before it unless either is sitting. A test says
// which of them see the falcon. As in a flock, a bird rests for ten steps.
pub data Row {
  instants: u32,
  warnings: Alarm,
  sightings: gpu.Buffer<Bool>,
  perches: gpu.Buffer<u32?>,
}

pub fn Row.new(size: Size, instants: u32 = 1) -> Row {
  flying: u32? = none
  Row {
    instants,
    warnings: Alarm(size, instants * 10),
    sightings: gpu.Buffer.filled(size, false),
    perches: gpu.Buffer.filled(size, flying),
  }
}

pub fn Row.sit(edit self, bird: Int) { @perches.edit_items((edit all) => { all[bird] = u32(bird) }) }

pub fn Row.leave(edit self, bird: Int) { @perches.edit_items((edit all) => { all[bird] = none }) }

pub fn Row.step(edit self, seen_by: [Int]) {
  is_flying = @perches.items().map(perch => perch is none)
  @sightings = gpu.Buffer.of(List.filled_by(is_flying.size, bird => {
    is_flying[bird] and seen_by.has(bird)
  }))
  attention = List.filled_by(is_flying.size, bird => {
    var watched = neighbors.alone
    if bird > 0 and is_flying[bird] and is_flying[bird - 1] { watched[0] = u32(bird - 1) }
    Attention { neighbors: watched, sees_falcon: @sightings.items()[bird] }
  })

  @warnings.advance_by(@instants, gpu.Buffer.of(attention))
}
