// All the starlings, which live on the GPU.
import gpu
import ./airspace { Cells }
import ./bird { Bird }
import ./crowding { Crowding }
import ./falcon { Threat }
import ./neighbors
import ./wheeling { Wheel }

pub const full_size = 100_000
pub type BirdCount = u32 where 1000 <= it <= full_size

const fine_cells = Cells { rows: 96 }
const coarse_cells = Cells { rows: 32 }

pub type Flock { pub readonly birds: gpu.Buffer<Bird> }

pub fn Flock.new(count: BirdCount, wheel: Wheel) -> Flock {
  Flock { birds: gpu.Buffer.filled_by(count, number => Bird(u32.wrap(number), wheel)) }
}

pub fn Flock.step(edit self, wheel: Wheel, threat: Threat, seconds: F32) {
  places = gpu.Buffer.filled_by(@birds.size, number => some(@birds.items()[number].at))
  nearest = neighbors.find(places)
  (nearby, around) = (Crowding(places, fine_cells), Crowding(places, coarse_cells))
  @birds = gpu.Buffer.filled_by(@birds.size, number => {
    var one = @birds.items()[number]
    company = one.watch(nearest.items()[number], @birds.items())
    flocking = one.flocking(company, nearby.at(one.at), around.at(one.at), wheel)
    one.fly(flocking + threat.escape_from(one.at), seconds)
    one
  })
}

// How many times farther apart the birds are than in a flock of full size.
pub fn Flock.sparseness(self) -> F32 { (full_size / F32(max(@birds.size, 1))).sqrt() }
