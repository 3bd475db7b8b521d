import shading { vec2 }
import ./camera
import ./flock { BirdCount }
import ./test_helpers/windows { phone }

// Plays frames of a twentieth of a second, while the page's count of flying birds stays the same.
fn Playback.play(edit self, seconds: Int, edit schedule: Schedule, flying: Int) {
  var input = Controls()
  for _ in 0..seconds * 20 {
    _ = @change_evenings(0.05, edit schedule, flying)
    @advance(0.05, schedule, false, edit input, camera.wide_view(1.6))
  }
}

test "the night waits for the last bird, and then another evening begins" {
  set_time_limit(3m)
  var playback = Playback(World(1000, dusk: 1)), schedule = Schedule(1000)
  playback.play(12, edit schedule, flying: 1)
  expect playback.light == 1.0 and playback.evening.dusk == 1

  playback.play(2, edit schedule, flying: 0)
  expect playback.light == 1.0 and playback.evening.dusk < 0.01
}

test "the sun is only hurried as far as sunset, and not in the next evening" {
  set_time_limit(3m)
  var playback = Playback(World(1000, dusk: 0.5))
  var schedule = Schedule(1000)
  schedule.skip_to_sunset(true)
  playback.play(1, edit schedule, flying: 1000)
  expect 0.55 < playback.evening.dusk < 0.56

  schedule.ask_for_new_evening()
  playback.play(2, edit schedule, flying: 1000)
  expect playback.light == 1.0 and playback.evening.dusk < 0.01
}

test "a skip before the page has found its first GPU hurries the opening evening" {
  var schedule = Schedule(1000)
  schedule.skip_to_sunset(true)
  var playback = Playback.on_new_gpu(edit schedule, 0.5)
  playback.play(1, edit schedule, flying: 1000)
  expect playback.evening.dusk > 0.55
}

// A night lasts for 301 steps.
fn two_steps_from_its_end() -> World {
  var night = World(1000, dusk: 1)
  for _ in 0..299 { night.step(none) }
  night
}

type Start = sun_up | after_sunset | end_of_night

fn Start.playback(self) -> Playback {
  match self {
    :sun_up => Playback(World(1000))
    :after_sunset => Playback(World(1000, dusk: 0.6))
    :end_of_night => Playback(two_steps_from_its_end())
  }
}

type Event = skip | new_evening | choose(is_larger: Bool) | frame | lose_gpu

// Which evenings the viewer expects to be hurried.
data Hopes { is_fading: Bool = false, hurries_this: Bool = false, hurries_next: Bool = false }

// A frame here has a third of a fade in it, and one step of the world, which shows the sun's pace.
// A GPU that's lost stays away until the next `frame`, which only brings it back.
test "in any order of asking, evenings have the size chosen last, and are hurried just if asked" (
  start: Start,
  events: List<Event>,
) {
  set_time_limit(10m)
  var playback = start.playback(), schedule = Schedule(1000), input = Controls()
  var hopes = Hopes {}, chosen: BirdCount = 1000, in_sky = 1000
  var is_night = start is :end_of_night, is_gpu_away = false
  for event in events + List.filled(7, Event.frame) {
    match event {
      :skip => {
        schedule.skip_to_sunset(playback.evening.dusk < world.sunset)
        if hopes.is_fading { hopes.hurries_next = true } else { hopes.hurries_this = true }
      }
      :new_evening => {
        schedule.ask_for_new_evening()
        hopes = Hopes { is_fading: true }
      }
      :choose(is_larger) => {
        size: BirdCount = if is_larger { 1100 } else { 1000 }
        expect schedule.choose_size(size) == (size != chosen)
        if size != chosen { hopes = Hopes { is_fading: true } }
        chosen = size
      }
      :lose_gpu => {
        schedule.lose_gpu()
        is_gpu_away = true
      }
      :frame if is_gpu_away => {
        playback = Playback.on_new_gpu(edit schedule, 0.25)
        expect playback.evening.dusk == if hopes.is_fading { 0 } else { 0.25 }
        (hopes, in_sky) = (Hopes { hurries_this: hopes.hurries_next }, chosen)
        (is_night, is_gpu_away) = (false, false)
      }
      :frame => {
        light = playback.light
        has_begun = playback.change_evenings(0.3, edit schedule, 0)
        expect has_begun == (playback.light == 0.0)
        if playback.light < light {
          expect hopes.is_fading or is_night  // Only the end of a night fades unasked.
          hopes.is_fading = true
        }

        if playback.light == 0.0 { hopes = Hopes { hurries_this: hopes.hurries_next } }
        if has_begun { (in_sky, is_night) = (chosen, false) }
        expect playback.evening.starlings.birds.size == in_sky

        dusk = playback.evening.dusk
        playback.advance(step_seconds, schedule, false, edit input, camera.wide_view(1.6))
        expect (playback.evening.dusk - dusk > 0.002) == (hopes.hurries_this and dusk < 0.55)
      }
    }
  }

  expect in_sky == chosen
}

fn Playback.fly(edit self, steps: Int, edit input: Controls, view: Camera2d) {
  for _ in 0..steps {
    @advance(step_seconds, Schedule(1000), false, edit input, view)
  }
}

test "in a square window, the left arrow doesn't fly the falcon out of the picture" {
  set_time_limit(3m)
  var playback = Playback(World(1000)), input = Controls()
  input.key_down("ArrowLeft")
  playback.fly(150, edit input, camera.wide_view(1))
  expect -80 < playback.evening.hunter.at.x < -58  // The picture ends at -74.
}

test "in a wide window, the falcon follows the pointer to the end of the reeds" {
  set_time_limit(3m)
  var playback = Playback(World(1000)), input = Controls()
  input.point(vec2(0.06, 0.9))
  playback.fly(300, edit input, camera.wide_view(2.4))
  expect (playback.evening.hunter.at - vec2(-118.3, 20.8)).length() < 13
}

test "on a phone, a dive at the leftmost or the lowest roosting bird puts up the birds there" {
  set_time_limit(3m)
  var playback = Playback(World(1500, dusk: 0.7)), input = Controls()
  playback.fly(450, edit input, phone.view())
  sitting = playback.evening.starlings.birds.items().filter(one => one.intent is :roosting)
  expect sitting.size == 1500

  outward = each(vec2(-1, 0), vec2(0, 1))
  target = sitting.max_by(one => one.at.dot(outward)) else panic("they've all landed")
  input.point(phone.pixel_of(target.at) / vec2(390, 780))
  input.press(:pointer(1))
  while playback.evening.starlings.birds.items()[target.number].intent is :roosting {
    expect playback.evening.dusk < 0.85
    playback.fly(1, edit input, phone.view())
  }

  playback.fly(12, edit input, phone.view())
  expect (playback.evening.hunter.at - target.at).length() < 6
}
