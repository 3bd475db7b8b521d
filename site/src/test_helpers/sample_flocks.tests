// Birds for tests to start from.
import gpu
import shading { vec2 }
import ../alarm { Alarm, Attention }
import ../falcon { Aim }
import ../flock { Flock }
import ../neighbors { Nearest }
import ../world { World }

// A thousand birds that a dive has caught as they land, so that some are doing each thing.
pub fn busy_flock() -> Flock {
  var evening = World(1000, dusk: 0.78)
  for tick in 0..120 {
    evening.step(if tick < 60 { none } else { Aim { at: vec2(4, -8), is_diving: true } })
  }

  evening.starlings
}

// In a flock of that size a step has one instant, and a roll shows for the five after its first.
pub fn is_mid_roll(starlings: Flock, number: Int) -> Bool {
  1 <= starlings.warnings.rolls.items()[number].age <= 5
}

// Birds in a row, each of which watches the one before it unless either is sitting. A test says
// which of them see the falcon. As in a flock, a bird rests for ten steps.
pub data Row {
  instants: u32,
  warnings: Alarm,
  sightings: gpu.Buffer<Bool>,
  perches: gpu.Buffer<u32?>,
}

pub fn Row.new(size: Size, instants: u32 = 1) -> Row {
  flying: u32? = none
  Row {
    instants,
    warnings: Alarm(size, instants * 10),
    sightings: gpu.Buffer.filled(size, false),
    perches: gpu.Buffer.filled(size, flying),
  }
}

pub fn Row.sit(edit self, bird: Int) {
  @perches.edit_items((edit all) => { all[bird] = u32(bird) })
}

pub fn Row.leave(edit self, bird: Int) {
  @perches.edit_items((edit all) => { all[bird] = none })
}

pub fn Row.watched(self) -> List<Nearest> {
  List.filled_by(@perches.size, bird => {
    var watched = neighbors.alone
    if bird > 0 and @is_flying(bird) and @is_flying(bird - 1) { watched[0] = u32(bird - 1) }
    watched
  })
}

fn Row.is_flying(self, bird: Int) -> Bool { @perches.items()[bird] is none }

pub fn Row.step(edit self, seen_by: [Int]) {
  @sightings =
    gpu.Buffer.of(List.filled_by(@perches.size, bird => { @is_flying(bird) and seen_by.has(bird) }))
  watched = @watched()
  attention = List.filled_by(watched.size, bird => {
    Attention { neighbors: watched[bird], sees_falcon: @sightings.items()[bird] }
  })

  @warnings.advance_by(@instants, gpu.Buffer.of(attention))
}
