// The latest report, and the field notes.
import test_tabs { css, role, wait }
import ../test_helpers/boxes { are_apart }
import ../test_helpers/tabs { click_here, dive_into_flock, for_words, open_marsh }
import ../test_helpers/words {
  aim, announced, are_notes_open, figures_shown, report_title, summary,
}

with test_tabs

test "the falcon's own dive is reported, but isn't announced or a best" {
  set_time_limit(15m)
  tab = open_marsh("/?birds=2000", for_words)
  wait(4s)
  expect report_title(tab) == "" and tab.is_visible(aim)

  wait(2600ms)
  expect report_title(tab) == "Dive 1 the falcon’s own"
  expect tab.texts(css(".report dt")) == ["Saw it", "Warned", "Unmoved", "Longest chain", "Put up"]
  [saw_it, warned, 0, chain, 0] = figures_shown(tab) else panic("some birds weren't warned")
  expect 340 < saw_it < 400 and saw_it + warned == 2000 and 40 < chain < 60
  expect announced(tab) == "" and tab.is_visible(aim)
}

test "a dive that nobody sees is reported, and a second click is part of it until it has stopped" {
  set_time_limit(15m)
  tab = open_marsh("/?birds=2000", for_words)
  tab.point_at(css("canvas"), 1.0, 1.0)
  wait(3s)
  click_here(tab)
  gap = each(1s, 1500ms)
  wait(gap)
  click_here(tab)
  wait(3200ms)

  number = if gap == 1s { 1 } else { 2 }
  expect report_title(tab) == "Dive {number} yours" and figures_shown(tab) == [0, 0, 2000, 0, 0]
  expect announced(tab)
    == "Your dive {number}: Saw it 0, Warned 0, Unmoved 2,000, Longest chain 0, Put up 0."
  expect tab.is_visible(aim)
}

test "a best is marked and announced, and a press on its report dives" {
  set_time_limit(15m)
  tab = open_marsh("/?birds=1000", for_words)
  dive_into_flock(tab)
  wait(3200ms)
  expect report_title(tab) == "Dive 1 yours Best yet" and not tab.is_visible(aim)
  expect announced(tab).starts_with("Your dive 1: Saw it") and announced(tab).ends_with("Best yet.")

  box = tab.bounding_box(css(".report"))
  tab.point_at(css("canvas"), box.x + box.width / 2.0, box.y + box.height / 2.0)
  click_here(tab)
  wait(3200ms)
  expect report_title(tab).starts_with("Dive 2 yours")
}

test "a new evening drops the report and any dive that's still open, and counts from 1 again" {
  set_time_limit(15m)
  tab = open_marsh("/?birds=1000", for_words)
  dive_into_flock(tab)
  wait(3200ms)
  expect report_title(tab) == "Dive 1 yours Best yet"

  click_here(tab)
  wait(100ms)
  if each(true, false) { tab.press("n") } else { tab.lose_gpu(missing_for: 1s) }
  wait(1s)
  always(() => report_title(tab) == "" and not tab.is_visible(aim), () => wait(4s))
  expect announced(tab) == ""

  click_here(tab)
  wait(3200ms)
  expect report_title(tab).starts_with("Dive 1 yours")
}

test "the notes start closed, F or their button opens and closes them, and Escape closes them" {
  set_time_limit(15m)
  tab = open_marsh("/?birds=1000", for_words)
  for is_open in [true, false] {
    expect are_notes_open(tab) != is_open
    tab.press("f")
    expect tab.attribute(role(:button, "Field notes"), "aria-pressed") == "{is_open}"
  }

  for is_open in [true, false, true] {
    tab.click(role(:button, "Field notes"))
    expect are_notes_open(tab) == is_open
  }

  tab.hover(role(:button, "Slow motion"))
  wait(500ms)
  expect tab.is_visible(role(:tooltip))
  for _ in 0..2 {
    tab.press("escape")
    expect not are_notes_open(tab)
  }
}

test "the notes follow the evening while they're open" {
  set_time_limit(15m)
  tab = open_marsh("/?birds=2000", for_words)
  tab.press("f")
  wait(7s)
  expect tab.texts(css(".field-notes h2")) == ["Field notes 1 dive this evening"]
  expect tab.texts(css("th")) == ["Dive", "Saw it", "Warned", "Unmoved", "Longest chain", "Put up"]

  boxes = tab.bounding_boxes(css(".report, .field-notes, .invitation, .toolbar"))
  expect boxes.size == 4 and are_apart(boxes)

  figures = tab.texts(css(".report dd"))
  expect tab.texts(css("td")) == ["Dive 1 the falcon’s own"] + figures
  expect summary(tab) == ["None yet", "None yet with 2,000 birds", "{figures[1]} birds"]
}

test "the notes keep only the visit's best when an evening begins, and nothing after a reload" {
  set_time_limit(15m)
  tab = open_marsh("/?birds=1000", for_words)
  tab.press("f")
  dive_into_flock(tab)
  wait(3200ms)
  warned = figures_shown(tab)[1]
  best = "{warned} warned, dive 1"
  expect warned > 0 and summary(tab)[..2] == [best, "{best} with 1,000 birds"]

  click_here(tab)
  wait(100ms)
  if each(true, false) { tab.press("n") } else { tab.lose_gpu(missing_for: 1s) }
  wait(4s)
  expect tab.texts(css(".field-notes h2")) == ["Field notes no dives this evening"]
  expect tab.count(css("td")) == 0
  expect summary(tab)
    == ["None yet", "{best} of an earlier evening with 1,000 birds", "1,000 birds"]

  tab.reload()
  tab.press("f")
  expect summary(tab) == ["None yet", "None yet with 1,000 birds", "1,000 birds"]
}
