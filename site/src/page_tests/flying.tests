// Flying the falcon, with the pointer and with the keys.
import test_tabs { BrowserTab, css, wait }
import ../test_helpers/pixels { brightness, color_at, point_at }
import ../test_helpers/tabs { click_here, for_pixels, for_words, open_marsh, play_for }
import ../test_helpers/words { counts_shown, invitation, report_title }
import ../toolbar { Tool }

with test_tabs

// Presses and lets go at a point of the toolbar, whether or not there's a button that works there.
fn click_toolbar_at(tab: BrowserTab, x: F64) {
  tab.point_at(css(".toolbar"), x, 18.0)
  click_here(tab)
}

fn left_edge_of(tab: BrowserTab, label: Str) -> F64 {
  tab.bounding_box(label).x - tab.bounding_box(css(".toolbar")).x
}

test "the falcon flies toward the pointer, and dives when it's pressed" {
  set_time_limit(15m)
  tab = open_marsh("/?birds=4000", for_pixels)
  expect brightness(tab, -41.5, -64.0) < 50

  expect tab.is_visible(invitation)

  // It starts out level, and covers 16 units in a second.
  point_at(tab, 75.0, -64.0)
  play_for(tab, 500ms)
  expect brightness(tab, -33.5, -64.0) < 50 and brightness(tab, -41.5, -64.0) > 130

  expect not tab.is_visible(invitation)

  tab.pointer_down()
  play_for(tab, 500ms)
  expect color_at(tab, -24.0, -64.0).r > color_at(tab, -24.0, -66.0).r + 10  // This is its streak.
  expect brightness(tab, -20.5, -64.0) < 50 and brightness(tab, -25.5, -64.0) > 130
}

test "twelve seconds after the pointer stops, the invitation is back and the falcon hunts again" {
  set_time_limit(15m)
  tab = open_marsh("/?birds=1000", for_words)
  tab.point_at(css("canvas"), 0.0, 0.0)
  wait(11500ms)
  expect not tab.is_visible(invitation)
  wait(1500ms)
  expect tab.is_visible(invitation)
  wait(7s)
  expect report_title(tab) == "Dive 1 the falcon’s own"
}

test "the arrow keys and Space dive the falcon into the flock, even after a click on a button" {
  set_time_limit(15m)
  tab = open_marsh("/?birds=1000", for_pixels)
  tab.click("Binoculars")
  tab.key_down("down")
  tab.key_down("space")
  play_for(tab, 1s)
  expect counts_shown(tab)[2] > 100
    and tab.is_visible("The flock is on edge, and a wary bird won’t land.")
}

test "the keys still fly the falcon after a click on a button that's disabled" {
  set_time_limit(15m)
  tab = open_marsh("/?birds=1000&dusk=0.56", for_pixels)
  expect tab.is_disabled("Skip to sunset")
  click_toolbar_at(tab, left_edge_of(tab, "Skip to sunset") + 10.0)
  tab.key_down("down")
  tab.key_down("space")
  play_for(tab, 1s)
  expect counts_shown(tab)[2] > 100
}

// The invitation goes away once the viewer has the falcon.
test "the arrows fly the falcon wherever the focus is, and Space presses a button that has it" {
  set_time_limit(30m)
  tab = open_marsh("/?birds=1000", for_pixels)
  tab.set_gpu_drawing(false)
  tabs_past_sky = each(0..=Tool.all.size)
  if tabs_past_sky == 0 { click_toolbar_at(tab, 2.0) }
  for _ in 0..tabs_past_sky { tab.press("tab") }
  expect not tab.is_focused(css("canvas"))

  if tabs_past_sky > 0 {
    expect tab.is_focused(Tool.all[tabs_past_sky - 1].label)
    tab.press("space")
    wait(250ms)
    expect tab.attribute("Binoculars", "aria-pressed") == "{tabs_past_sky != 1}"
  }

  expect tab.is_visible(invitation)
  tab.key_down("left")
  wait(250ms)
  expect not tab.is_visible(invitation)
}

test "a key that's held as the viewer leaves the tab is let go" {
  set_time_limit(15m)
  tab = open_marsh("/?birds=1000", for_pixels)
  tab.key_down("space")
  play_for(tab, 100ms)
  expect not tab.is_visible(invitation)

  tab.hide()
  tab.show()
  play_for(tab, 100ms)
  expect tab.is_visible(invitation)
}

test "a dive that's held with the pointer goes on after a tap on Space" {
  set_time_limit(15m)
  tab = open_marsh("/?birds=1000", for_pixels)
  point_at(tab, 0.0, -44.0)
  tab.pointer_down()
  tab.press("space")
  play_for(tab, 3500ms)
  expect counts_shown(tab)[2] > 100

  tab.pointer_up()
  play_for(tab, 3500ms)
  expect counts_shown(tab)[2] == 0
}
