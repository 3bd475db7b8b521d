// Choosing the size of the flock, by its keys and from its list.
import test_tabs { BrowserTab, becomes_true, role, wait }
import ../test_helpers/pixels { brightness, is_sun_up }
import ../test_helpers/tabs {
  click_here, dive_into_flock, for_pixels, for_words, open_marsh, play_for,
}
import ../test_helpers/words {
  aim, announced, are_notes_open, counts_shown, figures_shown, invitation, is_list_open,
  report_title, sizes, summary,
}

with test_tabs

// Opens the list to look, and closes it again.
fn marked_sizes(tab: BrowserTab) -> List<Text> {
  tab.click("Flock size")
  marked = sizes.filter(size => tab.is_checked(size)).map(size => "{size}")
  tab.press("escape")
  marked
}

test "the keys 1 to 4 each bring on an evening with their own size of flock" {
  set_time_limit(30m)
  tab = open_marsh("/?birds=1000", for_words)
  tab.set_frame_rate(15)
  for (key, birds) in [("2", 10_000), ("1", 2000), ("3", 30_000), ("4", 100_000)] {
    tab.press(key)
    expect tab.address() == "/?birds={birds}"
    expect becomes_true(1s, () => counts_shown(tab) == [birds, 0, 0])
  }
}

test "the key of the size that's chosen doesn't fade the picture, or take the report away" {
  set_time_limit(15m)
  tab = open_marsh("/?birds=2000", for_words)
  play_for(tab, 6600ms)
  sky = brightness(tab, 78.0, -73.0)
  tab.press("1")
  for _ in 0..3 {
    play_for(tab, 400ms)
    expect brightness(tab, 78.0, -73.0) > sky - 15
      and report_title(tab) == "Dive 1 the falcon’s own"
  }
}

test "a choice goes into the address with no step for Back, and its evening starts with the sun up" {
  set_time_limit(15m)
  tab = open_marsh("/?birds=1500&dusk=0.3#reeds", for_pixels)
  tab.visit("/?birds=1500&dusk=0.3#sky")
  expect not is_sun_up(tab)

  tab.press("1")
  expect tab.address() == "/?birds=2000&dusk=0.3#sky"
  play_for(tab, 3s)
  expect is_sun_up(tab) and counts_shown(tab)[..2] == [2000, 0]

  tab.back()
  expect tab.address().ends_with("#reeds")
}

test "the aim, Best yet and the notes' best go by the size of the flock in the sky" {
  set_time_limit(30m)
  tab = open_marsh("/?birds=2000", for_words)
  tab.press("f")
  dive_into_flock(tab)
  wait(3200ms)
  best = "{figures_shown(tab)[1].with_commas()} warned, dive 1"
  expect report_title(tab) == "Dive 1 yours Best yet"

  tab.press("2")
  wait(400ms)
  expect summary(tab)[1] == "{best} with 2,000 birds" and not tab.is_visible(aim)
  wait(600ms)
  expect summary(tab)[1] == "None yet with 10,000 birds" and tab.is_visible(aim)

  tab.press("1")
  wait(1s)
  expect summary(tab)[1] == "{best} of an earlier evening with 2,000 birds"
  expect not tab.is_visible(aim)
}

test "a dive that's still open when the size changes is dropped, and is no size's best" {
  set_time_limit(15m)
  tab = open_marsh("/?birds=1000", for_words)
  dive_into_flock(tab)
  tab.press("1")
  always(() => report_title(tab) == "" and tab.is_visible(aim), () => wait(3500ms))
  expect counts_shown(tab)[..2] == [2000, 0]
}

test "a size from the list brings on a new evening with no dive of mine, and outlasts a reload" {
  set_time_limit(15m)
  tab = open_marsh("/?birds=10000", for_words)
  expect marked_sizes(tab) == ["10,000 birds"]

  tab.click("Flock size")
  expect is_list_open(tab) and tab.count(role(:menuitemradio)) == 4
  tab.click("2,000 birds")
  expect not is_list_open(tab) and tab.address() == "/?birds=2000"
  expect marked_sizes(tab) == ["2,000 birds"]
  always(() => announced(tab) == "" and tab.is_visible(invitation), () => wait(3s))
  expect counts_shown(tab)[..2] == [2000, 0]

  tab.reload()
  tab.set_gpu_drawing(false)
  expect counts_shown(tab) == [2000, 0, 0] and marked_sizes(tab) == ["2,000 birds"]
}

test "no size is marked for a flock of 1,500, and a size's key works in the open list" {
  set_time_limit(15m)
  tab = open_marsh("/?birds=1500", for_words)
  expect marked_sizes(tab).is_empty()

  // The second time, it only closes the list.
  for has_new_evening in [true, false] {
    tab.click("Flock size")
    tab.press("1")
    expect not is_list_open(tab) and tab.address() == "/?birds=2000"
    expect marked_sizes(tab) == ["2,000 birds"]
    tab.press("t")
    wait(if has_new_evening { 6s } else { 1s })
    expect tab.is_disabled("Skip to sunset") and counts_shown(tab)[..2].sum() == 2000
  }
}

// The invitation would go at a dive, or at an arrow that reached the falcon.
test "the list works by keyboard alone without a dive, and Space dives after the pointer chooses" {
  set_time_limit(15m)
  tab = open_marsh("/?birds=1000", for_words)
  for _ in 0..6 { tab.press("tab") }
  for key in ["enter", "space"] {
    expect tab.is_focused("Flock size")
    tab.press(key)
    expect is_list_open(tab)
    tab.press("escape")
    expect not is_list_open(tab) and tab.address() == "/?birds=1000"
  }

  for key in ["space", "down", "space"] { tab.press(key) }
  expect not is_list_open(tab) and tab.address() == "/?birds=10000"
  wait(200ms)
  expect tab.is_visible(invitation) and tab.is_focused("Flock size")

  tab.press("enter")
  tab.click("2,000 birds")
  wait(1s)
  expect tab.is_visible(invitation) and counts_shown(tab) == [2000, 0, 0]
  tab.press("space")
  wait(3s)
  expect report_title(tab).starts_with("Dive 1 yours")
}

test "the open list keeps the tools' keys to itself, and one Escape closes it and the notes" {
  set_time_limit(15m)
  tab = open_marsh("/?birds=1000", for_words)
  tab.click(role(:button, "Field notes"))
  tab.click("Flock size")
  for key in ["b", "s", "t", "f"] { tab.press(key) }
  wait(7s)
  tab.press("n")
  wait(1500ms)
  expect is_list_open(tab) and are_notes_open(tab)
  expect tab.attribute("Binoculars", "aria-pressed") == "true"
  expect tab.attribute("Slow motion", "aria-pressed") == "false"
  expect tab.is_enabled("Skip to sunset") and report_title(tab) == "Dive 1 the falcon’s own"

  tab.press("escape")
  expect not is_list_open(tab) and not are_notes_open(tab)
}

test "a double click on a size, a held Space on one, or a press outside the list doesn't dive" {
  set_time_limit(15m)
  tab = open_marsh("/?birds=2000", for_words)
  tab.click("Flock size")
  tab.press("down")
  tab.key_down("space")
  tab.key_repeat("space")
  tab.key_up("space")
  expect not is_list_open(tab)

  tab.click("Flock size")
  click_here(tab)
  expect not is_list_open(tab)
  wait(200ms)
  expect tab.is_visible(invitation)

  // The pointer is left over the sky, where the falcon follows it. A later press there does dive.
  tab.click("Flock size")
  tab.double_click("2,000 birds")
  wait(3s)
  expect announced(tab) == ""
  click_here(tab)
  wait(3s)
  expect announced(tab).starts_with("Your dive")
}
