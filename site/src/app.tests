import test_tabs { BrowserTab, TestColor, becomes_true, css, open_tab, role, wait }
import ./test_helpers/boxes { are_apart }
import ./test_helpers/pixels { brightness, color_at, is_sun_up, point_at, strip }
import ./test_helpers/tabs {
  Setup, click_here, dive_into_flock, for_pixels, for_words, lose_gpu_until_it_returns, open_marsh,
  play_for,
}
import ./test_helpers/windows { phone }
import ./test_helpers/words {
  aim, announced, are_notes_open, counts_shown, figures_shown, invitation, is_list_open,
  night_story, opening_story, report_title, sizes, story, summary,
}

with test_tabs

// The flock is grainy, so this averages over a few pixels.
fn shade(tab: BrowserTab, x: F64, y: F64) -> Int { strip(tab, x - 1.0, y, 8).sum() / 8 }

// The average brightness of a wider area.
fn patch(tab: BrowserTab, x: F64, y: F64) -> Int {
  List.filled_by(24, k => brightness(tab, x + F64(k % 8) - 3.5, y + F64(k / 8) - 1.0)).sum() / 24
}

test "a browser with no GPU is told what it needs" {
  expect open_tab("/").is_visible("This page needs a browser that has WebGPU.")
}

test "the sun hangs in an evening sky, over a far shore and water that mirrors it" {
  set_time_limit(15m)
  tab = open_marsh("/?birds=4000", for_pixels)
  (high, low) = (color_at(tab, 70.0, -70.0), color_at(tab, -70.0, -7.0))
  expect high.b > high.r + 30 and low.r > low.b + 60
  expect brightness(tab, -42.0, -13.0) > 235
  expect brightness(tab, -42.0, 3.6) > brightness(tab, -10.0, 3.6) + 30
  expect brightness(tab, 47.0, -4.0) < brightness(tab, 54.0, -7.0) - 60
}

test "a bed of sunlit reeds stands in front of the water" {
  set_time_limit(15m)
  tab = open_marsh("/?birds=4000", for_pixels)
  (water, bed) = (strip(tab, 0.0, 3.0, 20), strip(tab, 0.0, 17.0, 20))
  expect water.all(level => level > 140)
  expect bed.any(level => level < 85) and bed.any(level => 100 < level < 140)
}

test "a cloud of starlings darkens the middle of the sky" {
  set_time_limit(15m)
  tab = open_marsh("/", for_pixels)
  expect tab.texts(css(".captions dt")).map(label => label.lower_ascii())
    == ["flying", "roosting", "in a roll"]
  expect tab.texts(css(".captions dd")) == ["100,000", "0", "0"]
  expect tab.is_visible(opening_story)
  expect 60 < shade(tab, 5.0, -42.0) < 160
  expect shade(tab, 5.0, -8.0) > 170 and shade(tab, 50.0, -42.0) > 170
}

test "the falcon flies toward the pointer, and dives when it's pressed" {
  set_time_limit(15m)
  tab = open_marsh("/?birds=4000", for_pixels)
  expect brightness(tab, -41.5, -64.0) < 50

  expect tab.is_visible(invitation)

  // It starts out level, and covers 16 units in a second.
  point_at(tab, 75.0, -64.0)
  play_for(tab, 500ms)
  expect brightness(tab, -33.5, -64.0) < 50 and brightness(tab, -41.5, -64.0) > 130

  expect not tab.is_visible(invitation)

  tab.pointer_down()
  play_for(tab, 500ms)
  expect color_at(tab, -24.0, -64.0).r > color_at(tab, -24.0, -66.0).r + 10  // This is its streak.
  expect brightness(tab, -20.5, -64.0) < 50 and brightness(tab, -25.5, -64.0) > 130
}

// The darkest that the middle of the flock gets while the falcon is still over 20 units away.
fn darkest_ahead_of_falcon(is_diving: Bool) -> Int {
  tab = open_marsh("/?birds=30000", for_pixels)
  point_at(tab, 0.0, -44.0)
  if is_diving { tab.pointer_down() }
  play_for(tab, 300ms)

  var darkest = 255
  for _ in 0..6 {
    play_for(tab, 80ms)
    darkest = min(darkest, shade(tab, 0.0, -44.0))
  }

  expect (counts_shown(tab)[2] > 1000) == is_diving
  tab.close()
  darkest
}

test "a dive sends a dark ripple ahead of the falcon" {
  set_time_limit(1h)
  expect darkest_ahead_of_falcon(true) < darkest_ahead_of_falcon(false) - 30
}

test "after sunset the birds pour down a funnel, and darken the reeds" {
  set_time_limit(1h)
  tab = open_marsh("/?birds=4000&dusk=0.78", for_pixels)
  (bare_reeds, open_water) = (patch(tab, 4.0, 12.0), patch(tab, 4.0, 4.0))

  play_for(tab, 3s)
  expect patch(tab, 4.0, 4.0) < open_water - 15

  for _ in 0..4 {
    play_for(tab, 2s)
    expect counts_shown(tab) is [flying, roosting, 0] and roosting > 0 and flying + roosting == 4000
  }

  expect counts_shown(tab) == [0, 4000, 0] and tab.is_visible("Every bird has found a reed.")
  expect patch(tab, 4.0, 12.0) < bare_reeds * 2 / 3 < patch(tab, -40.0, 14.0)
}

test "slow motion gives the falcon a fifth of its speed" {
  set_time_limit(15m)
  tab = open_marsh("/?birds=1000", for_pixels)
  tab.click("Slow motion")
  expect tab.attribute("Slow motion", "aria-pressed") == "true"

  play_for(tab, 2500ms)
  expect brightness(tab, -33.5, -64.0) < 50
}

// The colors around a circle in the binoculars' close-up.
fn colors_in_close_up(tab: BrowserTab, radius: F64) -> List<TestColor> {
  List.filled_by(42, k => {
    angle = F64(k) * 0.15
    color_at(tab, 60.68 + angle.cos() * radius, 12.68 + angle.sin() * radius)
  })
}

test "the binoculars show a green bird, with pale threads to its dark neighbors" {
  set_time_limit(15m)
  tab = open_marsh("/?birds=4000", for_pixels)
  expect colors_in_close_up(tab, 0.2).any(color => color.g > color.r + 50)
  expect 0 < colors_in_close_up(tab, 2.0).count(color => color.g > 220 and color.b > 200) < 20
  expect [3.0, 4.0, 5.0, 6.0].any(
    radius => colors_in_close_up(tab, radius).any(color => color.r + color.g < 90)
  )

  // A ring marks the same bird in the flock.
  expect strip(tab, 9.5, -29.0, 20).any(level => level > 215)

  tab.click("Binoculars")
  play_for(tab, 50ms)
  expect colors_in_close_up(tab, 0.2).all(color => color.g < color.r)
  expect strip(tab, 9.5, -29.0, 20).all(level => level < 215)
}

test "at night, mist lies over the reeds, and then a new evening begins by itself" {
  set_time_limit(15m)
  tab = open_marsh("/?birds=1000&dusk=1", for_pixels)
  expect [-60.0, -40.0, -20.0, 0.0, 20.0].any(x => patch(tab, x, 14.0) > patch(tab, x, 23.5) + 25)
  expect tab.is_visible(night_story)

  play_for(tab, 14s)
  expect brightness(tab, -42.0, -13.0) > 235 and counts_shown(tab)[0] == 1000
}

test "on a phone, sunlit reeds stand below the roost, all the way down" {
  set_time_limit(15m)
  tab = open_marsh("/?birds=1000", Setup { ..for_pixels, screen: phone })
  for y in [700.0, 735.0, 770.0] {
    row = List.filled_by(40, k => tab.color_at(css("canvas"), 220.0 + F64(k) * 2.0, y))
    expect row.count(color => color.r > color.b + 25) > 5 and row.count(color => color.r < 60) > 5
  }
}

test "the arrow keys and Space dive the falcon into the flock, even after a click on a button" {
  set_time_limit(15m)
  tab = open_marsh("/?birds=1000", for_pixels)
  tab.click("Binoculars")
  tab.key_down("down")
  tab.key_down("space")
  play_for(tab, 1s)
  expect counts_shown(tab)[2] > 100
    and tab.is_visible("The flock is on edge, and a wary bird won’t land.")
}

// Presses and lets go at a point of the toolbar, whether or not there's a button that works there.
fn click_toolbar_at(tab: BrowserTab, x: F64) {
  tab.point_at(css(".toolbar"), x, 18.0)
  click_here(tab)
}

fn left_edge_of(tab: BrowserTab, label: Str) -> F64 {
  tab.bounding_box(label).x - tab.bounding_box(css(".toolbar")).x
}

test "the keys still fly the falcon after a click on a button that's disabled" {
  set_time_limit(15m)
  tab = open_marsh("/?birds=1000&dusk=0.56", for_pixels)
  expect tab.is_disabled("Skip to sunset")
  click_toolbar_at(tab, left_edge_of(tab, "Skip to sunset") + 10.0)
  tab.key_down("down")
  tab.key_down("space")
  play_for(tab, 1s)
  expect counts_shown(tab)[2] > 100
}

// The invitation goes away once the viewer has the falcon.
test "the arrows fly the falcon wherever the focus is, and Space presses a button that has it" {
  set_time_limit(30m)
  tab = open_marsh("/?birds=1000", for_pixels)
  tab.set_gpu_drawing(false)
  tabs_past_sky = each(0..=Tool.all.size)
  if tabs_past_sky == 0 { click_toolbar_at(tab, 2.0) }
  for _ in 0..tabs_past_sky { tab.press("tab") }
  expect not tab.is_focused(css("canvas"))

  if tabs_past_sky > 0 {
    expect tab.is_focused(Tool.all[tabs_past_sky - 1].label)
    tab.press("space")
    wait(250ms)
    expect tab.attribute("Binoculars", "aria-pressed") == "{tabs_past_sky != 1}"
  }

  expect tab.is_visible(invitation)
  tab.key_down("left")
  wait(250ms)
  expect not tab.is_visible(invitation)
}

test "a key that's held as the viewer leaves the tab is let go" {
  set_time_limit(15m)
  tab = open_marsh("/?birds=1000", for_pixels)
  tab.key_down("space")
  play_for(tab, 100ms)
  expect not tab.is_visible(invitation)

  tab.hide()
  tab.show()
  play_for(tab, 100ms)
  expect tab.is_visible(invitation)
}

test "a dive that's held with the pointer goes on after a tap on Space" {
  set_time_limit(15m)
  tab = open_marsh("/?birds=1000", for_pixels)
  point_at(tab, 0.0, -44.0)
  tab.pointer_down()
  tab.press("space")
  play_for(tab, 3500ms)
  expect counts_shown(tab)[2] > 100

  tab.pointer_up()
  play_for(tab, 3500ms)
  expect counts_shown(tab)[2] == 0
}

test "a shortcut that's held down acts once" {
  set_time_limit(1h)
  tab = open_marsh("/?birds=1000", for_pixels)
  for tool in reverse Tool.all {
    tab.key_down(tool.key)
    play_for(tab, 1700ms)  // A new evening has faded in by then.
    (pressed, sky) = (tab.count(css("[aria-pressed=true]")), brightness(tab, 78.0, -73.0))

    tab.key_repeat(tool.key)
    play_for(tab, 300ms)
    expect tab.count(css("[aria-pressed=true]")) == pressed
    expect brightness(tab, 78.0, -73.0) > sky - 15
    tab.key_up(tool.key)
  }

  expect tab.attribute("Slow motion", "aria-pressed") == "true"
  expect tab.attribute("Binoculars", "aria-pressed") == "false"
}

test "a device that asks for very few birds gets the smallest flock" {
  set_time_limit(15m)
  expect counts_shown(open_marsh("/?birds=500", for_pixels)) == [1000, 0, 0]
}

// A hidden tab gets no frames, so it never asks the GPU for a count.
test "the counts are right before their first reading" {
  set_time_limit(15m)
  tab = open_marsh("/?birds=1234", Setup { ..for_words, is_hidden: true })
  expect counts_shown(tab) == [1234, 0, 0]
}

test "the falcon's own dive is reported, but isn't announced or a best" {
  set_time_limit(15m)
  tab = open_marsh("/?birds=2000", for_words)
  wait(4s)
  expect report_title(tab) == "" and tab.is_visible(aim)

  wait(2600ms)
  expect report_title(tab) == "Dive 1 the falcon’s own"
  expect tab.texts(css(".report dt")) == ["Saw it", "Warned", "Unmoved", "Longest chain", "Put up"]
  [saw_it, warned, 0, chain, 0] = figures_shown(tab) else panic("some birds weren't warned")
  expect 340 < saw_it < 400 and saw_it + warned == 2000 and 40 < chain < 60
  expect announced(tab) == "" and tab.is_visible(aim)
}

test "a dive that nobody sees is reported, and a second click is part of it until it has stopped" {
  set_time_limit(15m)
  tab = open_marsh("/?birds=2000", for_words)
  tab.point_at(css("canvas"), 1.0, 1.0)
  wait(3s)
  click_here(tab)
  gap = each(1s, 1500ms)
  wait(gap)
  click_here(tab)
  wait(3200ms)

  number = if gap == 1s { 1 } else { 2 }
  expect report_title(tab) == "Dive {number} yours" and figures_shown(tab) == [0, 0, 2000, 0, 0]
  expect announced(tab)
    == "Your dive {number}: Saw it 0, Warned 0, Unmoved 2,000, Longest chain 0, Put up 0."
  expect tab.is_visible(aim)
}

test "a best is marked and announced, and a press on its report dives" {
  set_time_limit(15m)
  tab = open_marsh("/?birds=1000", for_words)
  dive_into_flock(tab)
  wait(3200ms)
  expect report_title(tab) == "Dive 1 yours Best yet" and not tab.is_visible(aim)
  expect announced(tab).starts_with("Your dive 1: Saw it") and announced(tab).ends_with("Best yet.")

  box = tab.bounding_box(css(".report"))
  tab.point_at(css("canvas"), box.x + box.width / 2.0, box.y + box.height / 2.0)
  click_here(tab)
  wait(3200ms)
  expect report_title(tab).starts_with("Dive 2 yours")
}

test "a new evening drops the report and any dive that's still open, and counts from 1 again" {
  set_time_limit(15m)
  tab = open_marsh("/?birds=1000", for_words)
  dive_into_flock(tab)
  wait(3200ms)
  expect report_title(tab) == "Dive 1 yours Best yet"

  click_here(tab)
  wait(100ms)
  if each(true, false) { tab.press("n") } else { tab.lose_gpu(missing_for: 1s) }
  wait(1s)
  always(() => report_title(tab) == "" and not tab.is_visible(aim), () => wait(4s))
  expect announced(tab) == ""

  click_here(tab)
  wait(3200ms)
  expect report_title(tab).starts_with("Dive 1 yours")
}

test "the notes start closed, F or their button opens and closes them, and Escape closes them" {
  set_time_limit(15m)
  tab = open_marsh("/?birds=1000", for_words)
  for is_open in [true, false] {
    expect are_notes_open(tab) != is_open
    tab.press("f")
    expect tab.attribute(role(:button, "Field notes"), "aria-pressed") == "{is_open}"
  }

  for is_open in [true, false, true] {
    tab.click(role(:button, "Field notes"))
    expect are_notes_open(tab) == is_open
  }

  tab.hover(role(:button, "Slow motion"))
  wait(500ms)
  expect tab.is_visible(role(:tooltip))
  for _ in 0..2 {
    tab.press("escape")
    expect not are_notes_open(tab)
  }
}

test "the notes follow the evening while they're open" {
  set_time_limit(15m)
  tab = open_marsh("/?birds=2000", for_words)
  tab.press("f")
  wait(7s)
  expect tab.texts(css(".field-notes h2")) == ["Field notes 1 dive this evening"]
  expect tab.texts(css("th")) == ["Dive", "Saw it", "Warned", "Unmoved", "Longest chain", "Put up"]

  boxes = tab.bounding_boxes(css(".report, .field-notes, .invitation, .toolbar"))
  expect boxes.size == 4 and are_apart(boxes)

  figures = tab.texts(css(".report dd"))
  expect tab.texts(css("td")) == ["Dive 1 the falcon’s own"] + figures
  expect summary(tab) == ["None yet", "None yet with 2,000 birds", "{figures[1]} birds"]
}

test "the notes keep only the visit's best when an evening begins, and nothing after a reload" {
  set_time_limit(15m)
  tab = open_marsh("/?birds=1000", for_words)
  tab.press("f")
  dive_into_flock(tab)
  wait(3200ms)
  warned = figures_shown(tab)[1]
  best = "{warned} warned, dive 1"
  expect warned > 0 and summary(tab)[..2] == [best, "{best} with 1,000 birds"]

  click_here(tab)
  wait(100ms)
  if each(true, false) { tab.press("n") } else { tab.lose_gpu(missing_for: 1s) }
  wait(4s)
  expect tab.texts(css(".field-notes h2")) == ["Field notes no dives this evening"]
  expect tab.count(css("td")) == 0
  expect summary(tab)
    == ["None yet", "{best} of an earlier evening with 1,000 birds", "1,000 birds"]

  tab.reload()
  tab.press("f")
  expect summary(tab) == ["None yet", "None yet with 1,000 birds", "1,000 birds"]
}

test "the keys 1 to 4 each bring on an evening with their own size of flock" {
  set_time_limit(30m)
  tab = open_marsh("/?birds=1000", for_words)
  tab.set_frame_rate(15)
  for (key, birds) in [("2", 10_000), ("1", 2000), ("3", 30_000), ("4", 100_000)] {
    tab.press(key)
    expect tab.address() == "/?birds={birds}"
    expect becomes_true(1s, () => counts_shown(tab) == [birds, 0, 0])
  }
}

test "the key of the size that's chosen doesn't fade the picture, or take the report away" {
  set_time_limit(15m)
  tab = open_marsh("/?birds=2000", for_words)
  play_for(tab, 6600ms)
  sky = brightness(tab, 78.0, -73.0)
  tab.press("1")
  for _ in 0..3 {
    play_for(tab, 400ms)
    expect brightness(tab, 78.0, -73.0) > sky - 15
      and report_title(tab) == "Dive 1 the falcon’s own"
  }
}

test "the aim, Best yet and the notes' best go by the size of the flock in the sky" {
  set_time_limit(30m)
  tab = open_marsh("/?birds=2000", for_words)
  tab.press("f")
  dive_into_flock(tab)
  wait(3200ms)
  best = "{figures_shown(tab)[1].with_commas()} warned, dive 1"
  expect report_title(tab) == "Dive 1 yours Best yet"

  tab.press("2")
  wait(400ms)
  expect summary(tab)[1] == "{best} with 2,000 birds" and not tab.is_visible(aim)
  wait(600ms)
  expect summary(tab)[1] == "None yet with 10,000 birds" and tab.is_visible(aim)

  tab.press("1")
  wait(1s)
  expect summary(tab)[1] == "{best} of an earlier evening with 2,000 birds"
  expect not tab.is_visible(aim)
}

test "a choice goes into the address with no step for Back, and its evening starts with the sun up" {
  set_time_limit(15m)
  tab = open_marsh("/?birds=1500&dusk=0.3#reeds", for_pixels)
  tab.visit("/?birds=1500&dusk=0.3#sky")
  expect not is_sun_up(tab)

  tab.press("1")
  expect tab.address() == "/?birds=2000&dusk=0.3#sky"
  play_for(tab, 3s)
  expect is_sun_up(tab) and counts_shown(tab)[..2] == [2000, 0]

  tab.back()
  expect tab.address().ends_with("#reeds")
}

// Opens the list to look, and closes it again.
fn marked_sizes(tab: BrowserTab) -> List<Text> {
  tab.click("Flock size")
  marked = sizes.filter(size => tab.is_checked(size)).map(size => "{size}")
  tab.press("escape")
  marked
}

test "a size from the list brings on a new evening with no dive of mine, and outlasts a reload" {
  set_time_limit(15m)
  tab = open_marsh("/?birds=10000", for_words)
  expect marked_sizes(tab) == ["10,000 birds"]

  tab.click("Flock size")
  expect is_list_open(tab) and tab.count(role(:menuitemradio)) == 4
  tab.click("2,000 birds")
  expect not is_list_open(tab) and tab.address() == "/?birds=2000"
  expect marked_sizes(tab) == ["2,000 birds"]
  always(() => announced(tab) == "" and tab.is_visible(invitation), () => wait(3s))
  expect counts_shown(tab)[..2] == [2000, 0]

  tab.reload()
  tab.set_gpu_drawing(false)
  expect counts_shown(tab) == [2000, 0, 0] and marked_sizes(tab) == ["2,000 birds"]
}

test "no size is marked for a flock of 1,500, and a size's key works in the open list" {
  set_time_limit(15m)
  tab = open_marsh("/?birds=1500", for_words)
  expect marked_sizes(tab).is_empty()

  // The second time, it only closes the list.
  for has_new_evening in [true, false] {
    tab.click("Flock size")
    tab.press("1")
    expect not is_list_open(tab) and tab.address() == "/?birds=2000"
    expect marked_sizes(tab) == ["2,000 birds"]
    tab.press("t")
    wait(if has_new_evening { 6s } else { 1s })
    expect tab.is_disabled("Skip to sunset") and counts_shown(tab)[..2].sum() == 2000
  }
}

// The invitation would go at a dive, or at an arrow that reached the falcon.
test "the list works by keyboard alone without a dive, and Space dives after the pointer chooses" {
  set_time_limit(15m)
  tab = open_marsh("/?birds=1000", for_words)
  for _ in 0..6 { tab.press("tab") }
  for key in ["enter", "space"] {
    expect tab.is_focused("Flock size")
    tab.press(key)
    expect is_list_open(tab)
    tab.press("escape")
    expect not is_list_open(tab) and tab.address() == "/?birds=1000"
  }

  for key in ["space", "down", "space"] { tab.press(key) }
  expect not is_list_open(tab) and tab.address() == "/?birds=10000"
  wait(200ms)
  expect tab.is_visible(invitation) and tab.is_focused("Flock size")

  tab.press("enter")
  tab.click("2,000 birds")
  wait(1s)
  expect tab.is_visible(invitation) and counts_shown(tab) == [2000, 0, 0]
  tab.press("space")
  wait(3s)
  expect report_title(tab).starts_with("Dive 1 yours")
}

test "a double click on a size, a held Space on one, or a press outside the list doesn't dive" {
  set_time_limit(15m)
  tab = open_marsh("/?birds=2000", for_words)
  tab.click("Flock size")
  tab.press("down")
  tab.key_down("space")
  tab.key_repeat("space")
  tab.key_up("space")
  expect not is_list_open(tab)

  tab.click("Flock size")
  click_here(tab)
  expect not is_list_open(tab)
  wait(200ms)
  expect tab.is_visible(invitation)

  // The pointer is left over the sky, where the falcon follows it. A later press there does dive.
  tab.click("Flock size")
  tab.double_click("2,000 birds")
  wait(3s)
  expect announced(tab) == ""
  click_here(tab)
  wait(3s)
  expect announced(tab).starts_with("Your dive")
}

test "a dive that's still open when the size changes is dropped, and is no size's best" {
  set_time_limit(15m)
  tab = open_marsh("/?birds=1000", for_words)
  dive_into_flock(tab)
  tab.press("1")
  always(() => report_title(tab) == "" and tab.is_visible(aim), () => wait(3500ms))
  expect counts_shown(tab)[..2] == [2000, 0]
}

test "an address that asks for too many birds, or not in plain digits, gets a full flock" {
  set_time_limit(15m)
  tab = open_marsh("/?birds={each("250000", "many", "2e3")}", for_words)
  expect counts_shown(tab) == [100_000, 0, 0]
}

test "a dusk that's too late opens at night, and one that's too early or no number with the sun up" {
  set_time_limit(15m)
  asked = each("7", "-1", "soon")
  tab = open_marsh("/?birds=1000&dusk={asked}", for_words)
  expect story(tab) == if asked == "7" { night_story } else { opening_story }

  expect tab.is_disabled("Skip to sunset") == (asked == "7")
}

fn expect_slow_with_notes_and_no_binoculars(tab: BrowserTab) {
  expect tab.attribute("Slow motion", "aria-pressed") == "true"
  expect tab.attribute("Binoculars", "aria-pressed") == "false" and are_notes_open(tab)
}

test "slow motion, the binoculars and the notes stay as I set them, whatever begins an evening" {
  set_time_limit(15m)
  tab = open_marsh("/?birds=1000", for_words)
  for key in ["s", "b", "f"] { tab.press(key) }
  expect_slow_with_notes_and_no_binoculars(tab)

  tab.click("New evening")
  wait(2s)
  expect_slow_with_notes_and_no_binoculars(tab)

  tab.press("1")
  wait(2s)
  expect counts_shown(tab)[0] == 2000
  expect_slow_with_notes_and_no_binoculars(tab)

  lose_gpu_until_it_returns(tab)
  expect_slow_with_notes_and_no_binoculars(tab)
}

test "slow motion slows a dive and its report, but not a fade" {
  set_time_limit(15m)
  tab = open_marsh("/?birds=1000", for_words)
  tab.press("s")
  tab.click(css("canvas"))
  wait(12s)
  expect report_title(tab) == ""
  wait(1500ms)
  expect report_title(tab).starts_with("Dive 1 yours")

  tab.press("1")
  wait(1s)
  expect counts_shown(tab)[0] == 2000
}

test "twelve seconds after the pointer stops, the invitation is back and the falcon hunts again" {
  set_time_limit(15m)
  tab = open_marsh("/?birds=1000", for_words)
  tab.point_at(css("canvas"), 0.0, 0.0)
  wait(11500ms)
  expect not tab.is_visible(invitation)
  wait(1500ms)
  expect tab.is_visible(invitation)
  wait(7s)
  expect report_title(tab) == "Dive 1 the falcon’s own"
}

test "the open list keeps the tools' keys to itself, and one Escape closes it and the notes" {
  set_time_limit(15m)
  tab = open_marsh("/?birds=1000", for_words)
  tab.click(role(:button, "Field notes"))
  tab.click("Flock size")
  for key in ["b", "s", "t", "f"] { tab.press(key) }
  wait(7s)
  tab.press("n")
  wait(1500ms)
  expect is_list_open(tab) and are_notes_open(tab)
  expect tab.attribute("Binoculars", "aria-pressed") == "true"
  expect tab.attribute("Slow motion", "aria-pressed") == "false"
  expect tab.is_enabled("Skip to sunset") and report_title(tab) == "Dive 1 the falcon’s own"

  tab.press("escape")
  expect not is_list_open(tab) and not are_notes_open(tab)
}
