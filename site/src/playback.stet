// Plays one evening after another in the viewer's time, with a fade between them.
import shading { Camera2d }
import ./controls { Controls }
import ./world { World, step_seconds }

const fade_seconds = 0.8
const slow_pace = 0.2

// What the viewer has chosen with the buttons.
pub data Choices {
  has_binoculars: Bool = true,
  is_slow: Bool,
  skips_to_sunset: Bool = false,
  wants_new_evening: Bool = false,
}

pub fn Choices.ask_for_new_evening(edit self) { @wants_new_evening = true }

// `light` goes from 1 to 0 as the picture fades out. `unspent` is time that's too short for a step.
pub type Playback { pub readonly evening: World, pub readonly light: F64 = 1.0, unspent: F64 = 0.0 }

pub fn Playback.new(take evening: World) -> Playback { Playback { evening } }

// Frames fall between steps, so they show the world this many seconds before its latest one.
pub fn Playback.lag(self) -> F32 { F32(step_seconds - @unspent) }

pub fn Playback.fade(edit self, seconds: F64, edit choices: Choices, flying: Int) {
  proved require @evening.starlings.roosting.is_in_agreement()
  claim @evening.starlings.accounts_for(old @evening.starlings.birds.size)

  is_ending = choices.wants_new_evening or @evening.is_over(flying)
  @light = (@light + (if is_ending { -seconds } else { seconds }) / fade_seconds).clamp(0.0, 1.0)
  if is_ending and @light == 0.0 {
    @evening = @evening.next_evening()
    (choices.skips_to_sunset, choices.wants_new_evening) = (false, false)
  }
}

pub fn Playback.advance(
  edit self,
  seconds: F64,
  choices: Choices,
  edit input: Controls,
  view: Camera2d,
) {
  proved require @evening.starlings.roosting.is_in_agreement()
  claim @evening.starlings.accounts_for(old @evening.starlings.birds.size)

  if choices.skips_to_sunset { @evening.hurry() }
  @unspent += if choices.is_slow { seconds * slow_pace } else { seconds }
  while @unspent >= step_seconds {
    aim = input.next_aim(view, @evening.hunter, step_seconds)
    @evening.step(aim)
    @unspent -= step_seconds
  }
}
