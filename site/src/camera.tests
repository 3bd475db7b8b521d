import ./test_helpers/windows { Screen }
import ./reeds

// The reeds sway, so their places depend on the time.
test "every place where a bird can roost is in the picture, in any window" (
  screen: Screen,
  time: u16,
) {
  set_time_limit(3m)
  for reed in reeds.bed() {
    for place in 0..u32(16) { expect screen.shows(reed.perch(place, F32(time) / 20)) }
  }
}

test "the scene is never stretched, or much smaller than 120 by 100 units would be" (
  screen: Screen,
) {
  fitted = min(F32(screen.width) / 120, F32(screen.height) / 100)
  shown = screen.view().size
  (across, down) = (F32(screen.width) / shown.x, F32(screen.height) / shown.y)
  expect across >= fitted * 0.8 and (down / across - 1).abs() < 0.001
}
