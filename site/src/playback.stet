// Plays one evening after another in the viewer's time, with a fade between them.
import shading { Camera2d }
import ./controls { Controls }
import ./dive_log { Pending }
import ./schedule { Schedule }
import ./world { World, step_seconds }

const fade_seconds = 0.8
const slow_pace = 0.2

// `light` goes from 1 to 0 as the picture fades out. `unspent` is time that's too short for a step.
pub type Playback { pub readonly evening: World, pub readonly light: F64 = 1.0, unspent: F64 = 0.0 }

pub fn Playback.new(take evening: World) -> Playback { Playback { evening } }

// The evening that begins when the page gets a GPU.
pub fn Playback.on_new_gpu(edit schedule: Schedule, opening_dusk: F32) -> Playback {
  claim result.evening.bird_count == schedule.bird_count and result.evening.is_sound()
  claim identical(result.evening.dusk, if old schedule.is_fading_out() { 0 } else { opening_dusk })
  claim schedule.bird_count == old schedule.bird_count

  // No second evening is left to follow this one, and no skip serves two.
  claim not schedule.is_fading_out()
  claim schedule.is_hurried() == (old schedule.is_hurried() or old schedule.hurries_next())

  evening = World(schedule.bird_count, dusk: schedule.dusk_on_new_gpu(opening_dusk))
  schedule.begin_evening()
  Playback(evening)
}

// Frames fall between steps, so they show the world this many seconds before its latest one.
pub fn Playback.lag(self) -> F32 { F32(step_seconds - @unspent) }

pub fn Playback.take_reports(edit self) -> List<Pending> { @evening.take_reports() }

// Ends a night that's over, fades the picture, and begins the next evening once it's dark. Returns
// true if it has begun one.
pub fn Playback.change_evenings(
  edit self,
  seconds: F64,
  edit schedule: Schedule,
  flying: Int,
) -> Bool {
  proved require @evening.starlings.roosting.is_in_agreement()
  claim @evening.bird_count == if result { schedule.bird_count } else { old @evening.bird_count }
  claim if result { @evening.starlings.accounts_for(schedule.bird_count) }
  claim if not result {
    @evening.starlings.accounts_for(old @evening.starlings.birds.size)
  }

  claim schedule.bird_count == old schedule.bird_count
  claim if old @evening.has_sound_log() { @evening.has_sound_log() }

  // A skip reaches the next evening only if this one was already fading out.
  claim if schedule.hurries_next() or (result and schedule.is_hurried()) {
    old schedule.hurries_next()
  }

  if @evening.is_over(flying) { schedule.end_night() }
  @fade(seconds, schedule.is_fading_out())
  if not schedule.is_fading_out() or @light != 0.0 { return false }

  @evening = @evening.next_evening(schedule.bird_count)
  schedule.begin_evening()
  true
}

fn Playback.fade(edit self, seconds: F64, is_fading_out: Bool) {
  change = if is_fading_out { -seconds } else { seconds }
  @light = (@light + change / fade_seconds).clamp(0.0, 1.0)
}

pub fn Playback.advance(
  edit self,
  seconds: F64,
  schedule: Schedule,
  is_slow: Bool,
  edit input: Controls,
  view: Camera2d,
) {
  proved require @evening.starlings.roosting.is_in_agreement()
  claim @evening.bird_count == old @evening.bird_count
  claim @evening.starlings.accounts_for(old @evening.starlings.birds.size)
  claim if old @evening.has_sound_log() { @evening.has_sound_log() }

  @unspent += if is_slow { seconds * slow_pace } else { seconds }
  while @unspent >= step_seconds {
    aim = input.next_aim(view, @evening.hunter, step_seconds)
    @evening.step(aim, is_hurried: schedule.is_hurried())
    @unspent -= step_seconds
  }
}
