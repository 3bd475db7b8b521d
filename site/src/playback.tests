import shading { vec2 }
import ./camera

// Plays frames of a twentieth of a second, while the page's count of flying birds stays the same.
fn Playback.play(edit self, seconds: Int, edit choices: Choices, flying: Int) {
  var input = Controls()
  for _ in 0..seconds * 20 {
    @fade(0.05, edit choices, flying)
    @advance(0.05, choices, edit input, camera.wide_view(1.6))
  }
}

test "the night waits for the last bird, and then another evening begins" {
  set_time_limit(3m)
  var show = Playback(World(1000, dusk: 1)), choices = Choices { is_slow: false }
  show.play(12, edit choices, flying: 1)
  expect show.light == 1.0 and show.evening.dusk == 1

  show.play(2, edit choices, flying: 0)
  expect show.light == 1.0 and show.evening.dusk < 0.01
}

test "the sun is only hurried as far as sunset, and not in the next evening" {
  set_time_limit(3m)
  var show = Playback(World(1000, dusk: 0.5))
  var choices = Choices { is_slow: false, skips_to_sunset: true }
  show.play(1, edit choices, flying: 1000)
  expect 0.55 < show.evening.dusk < 0.56

  choices.wants_new_evening = true
  show.play(2, edit choices, flying: 1000)
  expect show.light == 1.0 and show.evening.dusk < 0.01
}

fn Playback.fly(edit self, steps: Int, edit input: Controls, view: Camera2d) {
  for _ in 0..steps {
    @advance(step_seconds, Choices { is_slow: false }, edit input, view)
  }
}

test "in a square window, the left arrow doesn't fly the falcon out of the picture" {
  set_time_limit(3m)
  var show = Playback(World(1000)), input = Controls()
  input.key_down("ArrowLeft")
  show.fly(150, edit input, camera.wide_view(1))
  expect -66 < show.evening.hunter.at.x < -44  // The picture ends at -60.
}

test "in a wide window, the falcon follows the pointer to the end of the reeds" {
  set_time_limit(3m)
  var show = Playback(World(1000)), input = Controls()
  input.point(vec2(0.06, 0.9))
  show.fly(300, edit input, camera.wide_view(2.4))
  expect (show.evening.hunter.at - vec2(-105.6, 15)).length() < 13
}
