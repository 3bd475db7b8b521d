// What the picture shows.
import test_tabs { BrowserTab, TestColor, css }
import ../test_helpers/pixels { brightness, color_at, point_at, strip }
import ../test_helpers/tabs { Setup, for_pixels, open_marsh, play_for }
import ../test_helpers/windows { phone }
import ../test_helpers/words { counts_shown, night_story, opening_story }

with test_tabs

// The flock is grainy, so this averages over a few pixels.
fn shade(tab: BrowserTab, x: F64, y: F64) -> Int { strip(tab, x - 1.0, y, 8).sum() / 8 }

// The average brightness of a wider area.
fn patch(tab: BrowserTab, x: F64, y: F64) -> Int {
  List.filled_by(24, k => brightness(tab, x + F64(k % 8) - 3.5, y + F64(k / 8) - 1.0)).sum() / 24
}

// The darkest that the middle of the flock gets while the falcon is still over 20 units away.
fn darkest_ahead_of_falcon(is_diving: Bool) -> Int {
  tab = open_marsh("/?birds=30000", for_pixels)
  point_at(tab, 0.0, -44.0)
  if is_diving { tab.pointer_down() }
  play_for(tab, 300ms)

  var darkest = 255
  for _ in 0..6 {
    play_for(tab, 80ms)
    darkest = min(darkest, shade(tab, 0.0, -44.0))
  }

  expect (counts_shown(tab)[2] > 1000) == is_diving
  tab.close()
  darkest
}

// The colors around a circle in the binoculars' close-up.
fn colors_in_close_up(tab: BrowserTab, radius: F64) -> List<TestColor> {
  List.filled_by(42, k => {
    angle = F64(k) * 0.15
    color_at(tab, 60.68 + angle.cos() * radius, 12.68 + angle.sin() * radius)
  })
}

test "the sun hangs in an evening sky, over a far shore and water that mirrors it" {
  set_time_limit(15m)
  tab = open_marsh("/?birds=4000", for_pixels)
  (high, low) = (color_at(tab, 70.0, -70.0), color_at(tab, -70.0, -7.0))
  expect high.b > high.r + 30 and low.r > low.b + 60
  expect brightness(tab, -42.0, -13.0) > 235
  expect brightness(tab, -42.0, 3.6) > brightness(tab, -10.0, 3.6) + 30
  expect brightness(tab, 47.0, -4.0) < brightness(tab, 54.0, -7.0) - 60
}

test "a bed of sunlit reeds stands in front of the water" {
  set_time_limit(15m)
  tab = open_marsh("/?birds=4000", for_pixels)
  (water, bed) = (strip(tab, 0.0, 3.0, 20), strip(tab, 0.0, 17.0, 20))
  expect water.all(level => level > 140)
  expect bed.any(level => level < 85) and bed.any(level => 100 < level < 140)
}

test "on a phone, sunlit reeds stand below the roost, all the way down" {
  set_time_limit(15m)
  tab = open_marsh("/?birds=1000", Setup { ..for_pixels, screen: phone })
  for y in [700.0, 735.0, 770.0] {
    row = List.filled_by(40, k => tab.color_at(css("canvas"), 220.0 + F64(k) * 2.0, y))
    expect row.count(color => color.r > color.b + 25) > 5 and row.count(color => color.r < 60) > 5
  }
}

test "a cloud of starlings darkens the middle of the sky" {
  set_time_limit(15m)
  tab = open_marsh("/", for_pixels)
  expect tab.texts(css(".captions dt")).map(label => label.lower_ascii())
    == ["flying", "roosting", "in a roll"]
  expect tab.texts(css(".captions dd")) == ["100,000", "0", "0"]
  expect tab.is_visible(opening_story)
  expect 60 < shade(tab, 5.0, -42.0) < 160
  expect shade(tab, 5.0, -8.0) > 170 and shade(tab, 50.0, -42.0) > 170
}

test "a dive sends a dark ripple ahead of the falcon" {
  set_time_limit(1h)
  expect darkest_ahead_of_falcon(true) < darkest_ahead_of_falcon(false) - 30
}

test "after sunset the birds pour down a funnel, and darken the reeds" {
  set_time_limit(1h)
  tab = open_marsh("/?birds=4000&dusk=0.78", for_pixels)
  (bare_reeds, open_water) = (patch(tab, 4.0, 12.0), patch(tab, 4.0, 4.0))

  play_for(tab, 3s)
  expect patch(tab, 4.0, 4.0) < open_water - 15

  for _ in 0..4 {
    play_for(tab, 2s)
    expect counts_shown(tab) is [flying, roosting, 0] and roosting > 0 and flying + roosting == 4000
  }

  expect counts_shown(tab) == [0, 4000, 0] and tab.is_visible("Every bird has found a reed.")
  expect patch(tab, 4.0, 12.0) < bare_reeds * 2 / 3 < patch(tab, -40.0, 14.0)
}

test "at night, mist lies over the reeds, and then a new evening begins by itself" {
  set_time_limit(15m)
  tab = open_marsh("/?birds=1000&dusk=1", for_pixels)
  expect [-60.0, -40.0, -20.0, 0.0, 20.0].any(x => patch(tab, x, 14.0) > patch(tab, x, 23.5) + 25)
  expect tab.is_visible(night_story)

  play_for(tab, 14s)
  expect brightness(tab, -42.0, -13.0) > 235 and counts_shown(tab)[0] == 1000
}

test "the binoculars show a green bird, with pale threads to its dark neighbors" {
  set_time_limit(15m)
  tab = open_marsh("/?birds=4000", for_pixels)
  expect colors_in_close_up(tab, 0.2).any(color => color.g > color.r + 50)
  expect 0 < colors_in_close_up(tab, 2.0).count(color => color.g > 220 and color.b > 200) < 20
  expect [3.0, 4.0, 5.0, 6.0].any(
    radius => colors_in_close_up(tab, radius).any(color => color.r + color.g < 90)
  )

  // A ring marks the same bird in the flock.
  expect strip(tab, 9.5, -29.0, 20).any(level => level > 215)

  tab.click("Binoculars")
  play_for(tab, 50ms)
  expect colors_in_close_up(tab, 0.2).all(color => color.g < color.r)
  expect strip(tab, 9.5, -29.0, 20).all(level => level < 215)
}
