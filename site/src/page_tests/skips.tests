// Skip to sunset, and the new evenings that a skip may or may not reach.
import test_tabs
import ../test_helpers/pixels { brightness, is_sun_up }
import ../test_helpers/tabs { for_pixels, open_marsh, play_for, turns_out_hurried }

with test_tabs

test "the sun can be hurried down, and a new evening brings it back" {
  set_time_limit(15m)
  tab = open_marsh("/?birds=1000", for_pixels)
  tab.click("Skip to sunset")
  play_for(tab, 5s)
  expect brightness(tab, -42.0, -13.0) < 200 and tab.is_disabled("Skip to sunset")

  tab.press("n")
  play_for(tab, 2s)
  expect brightness(tab, -42.0, -13.0) > 235 and tab.is_enabled("Skip to sunset")
}

test "a skip just after N hurries the new evening" {
  set_time_limit(15m)
  tab = open_marsh("/?birds=1000&dusk=0.6", for_pixels)
  tab.press("n")
  play_for(tab, 300ms)
  tab.press("t")
  expect turns_out_hurried(tab, begins_in: 500ms) and not is_sun_up(tab)
}

test "the button skips to sunset during a fade, and hurries only the next evening" {
  set_time_limit(15m)
  tab = open_marsh("/?birds=1000&dusk=0.6", for_pixels)
  expect tab.is_disabled("Skip to sunset")
  tab.click("New evening")
  play_for(tab, 300ms)
  expect tab.is_enabled("Skip to sunset")
  tab.click("Skip to sunset")
  expect turns_out_hurried(tab, begins_in: 500ms) and not is_sun_up(tab)

  // The button stays enabled as one evening gives way to the next.
  tab.press("n")
  always(() => tab.is_enabled("Skip to sunset"), () => play_for(tab, 1200ms))
  expect not turns_out_hurried(tab) and is_sun_up(tab)
}

test "a second N cancels a skip in the same fade" {
  set_time_limit(15m)
  tab = open_marsh("/?birds=1000", for_pixels)
  for key in ["n", "t", "n"] {
    tab.press(key)
    play_for(tab, 200ms)
  }

  // The sun is back at full strength by now only if there was just one fade.
  play_for(tab, 1100ms)
  expect is_sun_up(tab)
  expect not turns_out_hurried(tab) and is_sun_up(tab)
}

// The night ends ten seconds in.
test "a skip hurries the next evening if the night is fading out, but not before" {
  set_time_limit(30m)
  tab = open_marsh("/?birds=1000&dusk=1", for_pixels)
  is_fading = each(true, false)
  play_for(tab, if is_fading { 10300ms } else { 8s })
  expect (brightness(tab, 50.3, -55.0) < 170) == is_fading  // This is the moon.
  expect tab.is_enabled("Skip to sunset") == is_fading

  tab.press("t")
  if not is_fading { play_for(tab, 2300ms) }
  expect turns_out_hurried(tab, begins_in: 450ms) == is_fading and is_sun_up(tab) != is_fading
}
