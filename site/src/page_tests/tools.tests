// Slow motion, and what the toolbar's buttons have in common.
import test_tabs { BrowserTab, css, wait }
import ../test_helpers/pixels { brightness }
import ../test_helpers/tabs {
  for_pixels, for_words, lose_gpu_until_it_returns, open_marsh, play_for,
}
import ../test_helpers/words { are_notes_open, counts_shown, report_title }
import ../toolbar { Tool }

with test_tabs

fn expect_slow_with_notes_and_no_binoculars(tab: BrowserTab) {
  expect tab.attribute("Slow motion", "aria-pressed") == "true"
  expect tab.attribute("Binoculars", "aria-pressed") == "false" and are_notes_open(tab)
}

test "slow motion gives the falcon a fifth of its speed" {
  set_time_limit(15m)
  tab = open_marsh("/?birds=1000", for_pixels)
  tab.click("Slow motion")
  expect tab.attribute("Slow motion", "aria-pressed") == "true"

  play_for(tab, 2500ms)
  expect brightness(tab, -33.5, -64.0) < 50
}

test "slow motion slows a dive and its report, but not a fade" {
  set_time_limit(15m)
  tab = open_marsh("/?birds=1000", for_words)
  tab.press("s")
  tab.click(css("canvas"))
  wait(12s)
  expect report_title(tab) == ""
  wait(1500ms)
  expect report_title(tab).starts_with("Dive 1 yours")

  tab.press("1")
  wait(1s)
  expect counts_shown(tab)[0] == 2000
}

test "slow motion, the binoculars and the notes stay as I set them, whatever begins an evening" {
  set_time_limit(15m)
  tab = open_marsh("/?birds=1000", for_words)
  for key in ["s", "b", "f"] { tab.press(key) }
  expect_slow_with_notes_and_no_binoculars(tab)

  tab.click("New evening")
  wait(2s)
  expect_slow_with_notes_and_no_binoculars(tab)

  tab.press("1")
  wait(2s)
  expect counts_shown(tab)[0] == 2000
  expect_slow_with_notes_and_no_binoculars(tab)

  lose_gpu_until_it_returns(tab)
  expect_slow_with_notes_and_no_binoculars(tab)
}

test "a shortcut that's held down acts once" {
  set_time_limit(1h)
  tab = open_marsh("/?birds=1000", for_pixels)
  for tool in reverse Tool.all {
    tab.key_down(tool.key)
    play_for(tab, 1700ms)  // A new evening has faded in by then.
    (pressed, sky) = (tab.count(css("[aria-pressed=true]")), brightness(tab, 78.0, -73.0))

    tab.key_repeat(tool.key)
    play_for(tab, 300ms)
    expect tab.count(css("[aria-pressed=true]")) == pressed
    expect brightness(tab, 78.0, -73.0) > sky - 15
    tab.key_up(tool.key)
  }

  expect tab.attribute("Slow motion", "aria-pressed") == "true"
  expect tab.attribute("Binoculars", "aria-pressed") == "false"
}
