// All the starlings, which live on the GPU.
import gpu
import shading { saturate, smoothstep }
import ./airspace { Cells }
import ./alarm { Alarm, Attention }
import ./bird { Bird }
import ./crowding { Crowding }
import ./falcon { Threat }
import ./neighbors { Nearest }
import ./wheeling { Wheel }

pub const full_size = 100_000
pub type BirdCount = u32 where 1000 <= it <= full_size

const personal_space: F32 = 0.3
const fine_cells = Cells { rows: 96 }
const coarse_cells = Cells { rows: 32 }

// At this pace a warning crosses the flock about twice as fast as the falcon can dive.
const most_instants_per_step: F32 = 9
const steps_between_rolls = 10

pub type Flock {
  pub readonly birds: gpu.Buffer<Bird>,
  pub readonly warnings: Alarm,
  // How many times farther apart the birds are than in a flock of full size.
  pub readonly sparseness: F32,
}

pub fn Flock.new(count: BirdCount, wheel: Wheel) -> Flock {
  // In a sparser flock each copy of a roll goes farther, so fewer are made in a step.
  sparseness = (full_size / F32(count)).sqrt()
  instants_per_step = (most_instants_per_step / sparseness).ceil().to_int_clamped(1, 100)
  Flock {
    birds: gpu.Buffer.filled_by(count, number => Bird(u32.wrap(number), wheel)),
    warnings: Alarm(count, u32(instants_per_step * steps_between_rolls)),
    sparseness,
  }
}

pub fn Flock.step(edit self, wheel: Wheel, threat: Threat, seconds: F32) {
  places = gpu.Buffer.filled_by(@birds.size, number => some(@birds.items()[number].at))
  nearest = neighbors.find(places)
  @pass_warnings(nearest, threat)

  (nearby, around) = (Crowding(places, fine_cells), Crowding(places, coarse_cells))
  @birds = gpu.Buffer.filled_by(@birds.size, number => {
    var one = @birds.items()[number]
    company = one.watch(nearest.items()[number], @birds.items(), personal_space * @sparseness)
    flocking = one.flocking(company, nearby.at(one.at), around.at(one.at), wheel)
    one.fly(flocking + threat.escape_from(one.at), seconds)
    one
  })
}

fn Flock.pass_warnings(edit self, nearest: gpu.Buffer<Nearest>, threat: Threat) {
  attention = gpu.Buffer.filled_by(@birds.size, number => Attention {
    neighbors: nearest.items()[number],
    sees_falcon: threat.is_seen_diving_from(@birds.items()[number].at),
  })

  for _ in 0..@warnings.rest / steps_between_rolls { @warnings.advance(attention) }
}

// How far a bird was rolled over, from 0 to 1, at this share of a step before the latest one.
pub fn Flock.bank_of(self, number: Size, steps_ago: F32) -> F32 {
  roll = @warnings.rolls.items()[number]
  steps = F32(roll.age) / F32(@warnings.rest) * steps_between_rolls - steps_ago
  vigor = saturate(F32(roll.strength) / F32(@warnings.rest) / 1.5)
  smoothstep(0, 1.2, steps) * smoothstep(5.5, 1.5, steps) * vigor
}
