// One evening over the marsh.
import gpu
import shading { vec2 }
import ./dive_log { DiveLog, Pending }
import ./falcon { Aim, Falcon }
import ./flock { BirdCount, Flock }
import ./wheeling { Wheel }
import ./reeds { Reed }

pub const step_seconds = 1.0 / 30.0
const evening_seconds = 180.0

const night_seconds = 10.0

// By now a flock that was left alone has landed, so with nobody hunting it the light goes quickly.
const bedtime: F32 = 0.76

// A hurried sun slows down here, a little before an undisturbed flock lands.
pub const sunset: F32 = 0.55

// The evening opens this far into the flock's route, where it makes one broad cloud.
const opening_seconds = 46.0

// `bird_count` is the number of birds that the evening began with. `dusk` runs from 0 when it
// begins to 1 at nightfall.
pub type World {
  pub readonly bird_count: BirdCount,
  pub readonly time: F64,
  pub readonly dusk: F32 = 0,
  pub readonly stems: gpu.Buffer<Reed>,
  pub readonly starlings: Flock,
  pub readonly hunter: Falcon = Falcon(vec2(-42, -64)),
  dives: DiveLog,
  seconds_of_night: F64 = 0.0,
}

pub spec fn World.has_sound_log(self) -> Bool { @dives.agrees_with(@starlings.warnings) }

// No bird has been lost since the evening began, and every report that's due makes sense.
pub spec fn World.is_sound(self) -> Bool {
  @starlings.accounts_for(@bird_count) and @has_sound_log()
}

pub fn World.new(bird_count: BirdCount, dusk: F32 = 0, time: F64 = opening_seconds) -> World {
  claim result.bird_count == bird_count and result.is_sound()

  World {
    bird_count,
    time,
    dusk,
    stems: gpu.Buffer.of(reeds.bed() + reeds.scenery()),
    starlings: Flock(bird_count, Wheel { time: F32(time) }),
    dives: DiveLog(bird_count),
  }
}

// The next evening takes up the flock's route where this one left it, so that no two are alike. The
// time wraps before it grows too large for a shader.
pub fn World.next_evening(self, bird_count: BirdCount) -> World {
  claim result.bird_count == bird_count and result.is_sound()

  World(bird_count, time: if @time < 3000.0 { @time } else { opening_seconds })
}

// An evening isn't over while any bird is still flying.
pub fn World.is_over(self, flying: Int) -> Bool {
  flying == 0 and @seconds_of_night > night_seconds
}

// With no `aim`, the falcon hunts by itself.
pub fn World.step(edit self, aim: Aim?, is_hurried: Bool = false) {
  claim @bird_count == old @bird_count
  claim @starlings.accounts_for(old @starlings.birds.size)
  claim if old @has_sound_log() { @has_sound_log() }

  @pass_time(is_hurried, aim is none)
  wheel = Wheel { time: F32(@time), dusk: @dusk }
  chosen = aim else falcon.instinct(F32(@time - opening_seconds), @dusk < sunset, wheel.center())
  @hunter.step(if @dusk < 1 { chosen } else { falcon.homeward }, step_seconds)
  @dives.follow_falcon(@hunter.is_diving(), aim?.is_diving else false, @starlings.roosting.perches)
  @starlings.step(wheel, @hunter.threat(), @stems, step_seconds)
  @dives.watch(
    @starlings.warnings,
    @starlings.instants_per_step(),
    @starlings.sightings,
    @starlings.roosting.perches,
  )
}

// The reports that have fallen due since the last call, oldest first.
pub fn World.take_reports(edit self) -> List<Pending> { @dives.take_pending() }

fn World.pass_time(edit self, is_hurried: Bool, is_left_alone: Bool) {
  pace = if is_hurried and @dusk < sunset {
    24.0
  } else if is_left_alone and @dusk > bedtime {
    3.0
  } else {
    1.0
  }

  @time += step_seconds
  @dusk = min(@dusk + F32(pace * step_seconds / evening_seconds), 1)
  if @dusk == 1 { @seconds_of_night += step_seconds }
}
