// One evening over the marsh.
import gpu
import shading { vec2 }
import ./falcon { Aim, Falcon }
import ./flock { BirdCount, Flock }
import ./wheeling { Wheel }
import ./reeds { Reed }
import ./sky { Sky }

pub const step_seconds = 1.0 / 30.0
const evening_seconds = 180.0

// The evening opens this far into the flock's route, where it makes one broad cloud.
const opening_seconds = 46.0

// `dusk` runs from 0 when the evening begins to 1 at nightfall.
pub type World {
  pub readonly time: F64 = opening_seconds,
  pub readonly dusk: F32 = 0,
  pub readonly stems: gpu.Buffer<Reed>,
  pub readonly starlings: Flock,
  pub readonly hunter: Falcon = Falcon(vec2(-42, -64)),
}

pub fn World.new(bird_count: BirdCount, dusk: F32 = 0) -> World {
  World {
    dusk,
    stems: gpu.Buffer.of(reeds.bed() + reeds.foreground()),
    starlings: Flock(bird_count, Wheel { time: opening_seconds }),
  }
}

pub fn World.sky(self) -> Sky { Sky(F32(@time), @dusk) }

// With no `aim`, the falcon hunts by itself.
pub fn World.step(edit self, aim: Aim?) {
  @time += step_seconds
  @dusk = min(@dusk + F32(step_seconds / evening_seconds), 1)
  wheel = Wheel { time: F32(@time), dusk: @dusk }
  @hunter.step(
    (aim else falcon.instinct(F32(@time - opening_seconds), @dusk, wheel.center())).over_marsh(),
    step_seconds,
  )
  @starlings.step(wheel, @hunter.threat(), @stems, step_seconds)
}
