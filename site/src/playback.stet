// Plays one evening after another in the viewer's time, with a fade between them.
import shading { Camera2d }
import ./controls { Controls }
import ./dive_log { Pending }
import ./flock { BirdCount }
import ./world { World, step_seconds }

const fade_seconds = 0.8
const slow_pace = 0.2

// What the viewer has chosen with the buttons. While an evening is fading out, a skip is for the
// one that follows, and so is `bird_count`.
pub data Choices {
  bird_count: BirdCount,
  has_binoculars: Bool = true,
  is_slow: Bool,
  skips_to_sunset: Bool = false,
  is_fading_out: Bool = false,
}

// This cancels any skip that was asked for before it.
pub fn Choices.ask_for_new_evening(edit self) { (@is_fading_out, @skips_to_sunset) = (true, false) }

// Another size is just like asking for a new evening, and the same size changes nothing.
pub fn Choices.choose_size(edit self, bird_count: BirdCount) {
  claim self
    == if bird_count == old @bird_count {
      old self
    } else {
      Choices { ..old self, bird_count, is_fading_out: true, skips_to_sunset: false }
    }

  if bird_count == @bird_count { return }
  @bird_count = bird_count
  @ask_for_new_evening()
}

// `light` goes from 1 to 0 as the picture fades out. `unspent` is time that's too short for a step.
pub type Playback { pub readonly evening: World, pub readonly light: F64 = 1.0, unspent: F64 = 0.0 }

pub fn Playback.new(take evening: World) -> Playback { Playback { evening } }

// The evening that begins when the page gets a GPU. If a new one was on its way, this is that one.
// Otherwise it begins at `opening_dusk`, and after a loss any skip was for the evening that's gone.
pub fn Playback.on_new_gpu(
  edit choices: Choices,
  opening_dusk: F32,
  is_after_loss: Bool,
) -> Playback {
  claim result.evening.bird_count == choices.bird_count and result.evening.is_sound()
  claim identical(result.evening.dusk, if old choices.is_fading_out { 0 } else { opening_dusk })
  claim choices.bird_count == old choices.bird_count

  // No second evening is left to follow this one, and no skip serves two.
  claim not choices.is_fading_out
  claim choices.skips_to_sunset
    == (old choices.skips_to_sunset and (old choices.is_fading_out or not is_after_loss))

  was_fading_out = replace(edit choices.is_fading_out, false)
  if is_after_loss and not was_fading_out { choices.skips_to_sunset = false }
  Playback(World(choices.bird_count, dusk: if was_fading_out { 0 } else { opening_dusk }))
}

// Frames fall between steps, so they show the world this many seconds before its latest one.
pub fn Playback.lag(self) -> F32 { F32(step_seconds - @unspent) }

pub fn Playback.take_reports(edit self) -> List<Pending> { @evening.take_reports() }

// Returns true if a new evening has begun.
pub fn Playback.fade(edit self, seconds: F64, edit choices: Choices, flying: Int) -> Bool {
  proved require @evening.starlings.roosting.is_in_agreement()
  claim @evening.bird_count == if result { choices.bird_count } else { old @evening.bird_count }
  claim if result { @evening.starlings.accounts_for(choices.bird_count) }
  claim if not result {
    @evening.starlings.accounts_for(old @evening.starlings.birds.size)
  }

  claim choices.bird_count == old choices.bird_count
  claim if old @evening.has_sound_log() { @evening.has_sound_log() }

  // A skip reaches the next evening only if this one was already fading out.
  claim if choices.skips_to_sunset and (result or choices.is_fading_out) {
    old choices.skips_to_sunset and old choices.is_fading_out
  }

  if @evening.is_over(flying) and not choices.is_fading_out { choices.ask_for_new_evening() }
  change = if choices.is_fading_out { -seconds } else { seconds }
  @light = (@light + change / fade_seconds).clamp(0.0, 1.0)
  if not choices.is_fading_out or @light != 0.0 { return false }

  @evening = @evening.next_evening(choices.bird_count)
  choices.is_fading_out = false
  true
}

pub fn Playback.advance(
  edit self,
  seconds: F64,
  choices: Choices,
  edit input: Controls,
  view: Camera2d,
) {
  proved require @evening.starlings.roosting.is_in_agreement()
  claim @evening.bird_count == old @evening.bird_count
  claim @evening.starlings.accounts_for(old @evening.starlings.birds.size)
  claim if old @evening.has_sound_log() { @evening.has_sound_log() }

  @evening.set_hurried(choices.skips_to_sunset and not choices.is_fading_out)
  @unspent += if choices.is_slow { seconds * slow_pace } else { seconds }
  while @unspent >= step_seconds {
    aim = input.next_aim(view, @evening.hunter, step_seconds)
    @evening.step(aim)
    @unspent -= step_seconds
  }
}
