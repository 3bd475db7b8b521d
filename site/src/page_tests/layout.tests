// Where the parts of the page lie, in windows of many shapes. Larger text is in test/layout.py.
import shading { Vec2 }
import test_tabs { BrowserTab, TestColor, css, role, wait }
import ../close_up_place { place_in }
import ../test_helpers/boxes { are_apart, bottom_of, is_inside }
import ../test_helpers/tabs { Setup, click_here, for_pixels, for_words, open_marsh, play_for }
import ../test_helpers/windows { Screen, highest_perch, lowest_perch, phone }
import ../test_helpers/words { announced, are_notes_open, is_list_open, report_title, sizes }
import ../toolbar { FlockSize, Tool }

with test_tabs

// How far down the window the lowest bird can roost, in pixels.
fn foot_of_roost(screen: Screen) -> F64 { F64(screen.pixel_of(lowest_perch()).y) }

const button_labels = Tool.all.map(tool => "{tool.label}") + ["Flock size"]

fn shows_icon(tab: BrowserTab, label: Str) -> Bool {
  tab.is_visible(css("button[aria-label='{label}'] svg"))
}

// The close-up's center and radius, in pixels.
fn close_up_in(tab: BrowserTab, screen: Screen) -> (Vec2, F32) {
  captions_share = F32(tab.bounding_box(css(".below-captions")).y) / F32(screen.height)
  (center, radius) = place_in(screen.view(), captions_share) else panic("there's no room for it")
  (screen.pixel_of(center), radius * F32(screen.width) / screen.view().size.x)
}

fn points_across(left: F64, width: F64, y: F64) -> List<(F64, F64)> {
  List.filled_by(12, k => (left + (width - 1.0) * F64(k) / 11.0, y))
}

fn colors_at(tab: BrowserTab, points: [(F64, F64)]) -> List<TestColor> {
  play_for(tab, 35ms)
  points.map(((x, y)) => tab.color_at(css("canvas"), x, y))
}

// Which points change color when the close-up is hidden. The page has to be in slow motion.
fn are_on_close_up(tab: BrowserTab, points: [(F64, F64)]) -> List<Bool> {
  shown = colors_at(tab, points)
  tab.press("b")
  hidden = colors_at(tab, points)
  tab.press("b")
  List.filled_by(points.size, k => {
    (a, b) = (shown[k], hidden[k])
    (a.r - b.r).abs() + (a.g - b.g).abs() + (a.b - b.b).abs() > 20
  })
}

// The close-up is lower than the captions, so it would cross the foot of any that it touched.
fn expect_close_up_between_captions_and_roost(tab: BrowserTab, screen: Screen) {
  tab.resize(screen.width, screen.height)
  (width, roost) = (F64(screen.width), F64(screen.pixel_of(highest_perch()).y))
  feet = tab.bounding_boxes(css("hgroup, .captions dl"))
    .flat_map(box => points_across(box.x, box.width, bottom_of(box)))
  must_be_clear = feet + points_across(0.0, width, roost)
  between = points_across(0.0, width, feet[12].1 + width * 0.2)

  found = are_on_close_up(tab, must_be_clear + between)
  expect found[..must_be_clear.size].count(is_on => is_on) == 0
  expect found[must_be_clear.size..].count(is_on => is_on) >= 2
}

// Nothing that lies over the picture sticks out of the window, or covers another part or the roost.
fn expect_tidy_above_roost(tab: BrowserTab, screen: Screen) {
  tab.resize(screen.width, screen.height)
  boxes = tab.bounding_boxes(css("hgroup, .captions dl, .report, .field-notes, .toolbar button"))
  expect boxes.size == if are_notes_open(tab) { 10 } else { 9 }
  expect are_apart(boxes) and boxes.all(box => is_inside(box, screen))
  for box in tab.bounding_boxes(css(".report, .field-notes")) {
    expect bottom_of(box) < F64(screen.pixel_of(highest_perch()).y)
  }
}

// The rows of the notes that show whole, below the headings.
fn rows_in_view(tab: BrowserTab) -> List<Int> {
  panel = tab.bounding_box(css(".field-notes"))
  top = max(panel.y, bottom_of(tab.bounding_box(css("th:first-child"))))

  var in_view = List<Int>()
  for k, row in tab.bounding_boxes(css("tbody tr")) {
    if row.y >= top - 1.0 and bottom_of(row) <= bottom_of(panel) { in_view.push(k) }
  }

  in_view
}

fn expect_every_report_in_reach(tab: BrowserTab) {
  expect not tab.overflows_horizontally(css(".field-notes"))
  tab.scroll_by(css(".field-notes"), 0.0, -5000.0)

  var reached = Set<Int>()
  for _ in 0..30 {
    for row in rows_in_view(tab) { _ = reached.add(row) }
    tab.scroll_by(css(".field-notes"), 0.0, 40.0)
  }

  expect reached.size == 20
}

test "on a phone that asks for less motion, everything fits and starts slow" {
  set_time_limit(15m)
  screen = Screen { width: 360, height: 700 }
  tab = open_marsh("/?birds=1000", Setup { ..for_words, screen, asks_for_less_motion: true })
  expect tab.attribute("Slow motion", "aria-pressed") == "true"

  boxes = tab.bounding_boxes(css("hgroup, dl, .invitation, .toolbar"))
  expect boxes.size == 4 and are_apart(boxes) and boxes.all(box => is_inside(box, screen))
}

test "on a phone, the toolbar lies below the roost" {
  set_time_limit(15m)
  tab = open_marsh("/?birds=1000", Setup { ..for_words, screen: phone })
  expect tab.bounding_box(css(".toolbar")).y > foot_of_roost(phone)
}

// A touch screen has larger buttons, and a window that's wide enough has their labels.
test "in any tall window, the toolbar lies below the roost" {
  set_time_limit(30m)
  tab = open_marsh("/?birds=1000", Setup {
    ..for_words,
    screen: phone,
    has_touch: each(true, false),
  })

  for width in [u16(320), 360, 480, 736, 800, 1400] {
    for height in [width * 3 / 2, width * 2, width * 5] {
      tab.resize(width, height)
      expect tab.bounding_box(css(".toolbar")).y > foot_of_roost(Screen { width, height })
    }
  }
}

test "on a phone, six buttons lie below the roost, and each size can be pressed over the notes" {
  set_time_limit(15m)
  has_touch = each(true, false)
  tab = open_marsh("/?birds=1000", Setup { ..for_words, screen: phone, has_touch })
  tab.press("f")
  for screen in [Screen { width: 320, height: 480 }, phone] {
    tab.resize(screen.width, screen.height)
    buttons = tab.bounding_boxes(css(".toolbar button"))
    expect buttons.size == 6
    expect buttons.all(box => is_inside(box, screen) and box.y > foot_of_roost(screen))

    for size in FlockSize.all {
      if has_touch { tab.tap("Flock size") } else { tab.click("Flock size") }
      expect tab.bounding_boxes(role(:menuitemradio)).count(box => is_inside(box, screen)) == 4
      if has_touch { tab.tap(sizes[Int(size)]) } else { tab.click(sizes[Int(size)]) }
      expect tab.address() == "/?birds={size.birds}" and not is_list_open(tab)
      expect are_notes_open(tab)
    }
  }
}

test "the buttons show icons alone on a phone, words alone in a wider window, and then both" {
  set_time_limit(15m)
  tab = open_marsh("/?birds=1000", for_words)
  for (width, height, has_icons, has_words) in [
    (390, 780, true, false),
    (740, 360, true, false),
    (960, 600, false, true),
    (1400, 800, true, true),
  ] {
    tab.resize(width, height)
    words = tab.texts(css(".toolbar button"))
    for k, label in button_labels {
      expect words[k] == if has_words { label } else { "" }
      expect shows_icon(tab, label) == has_icons
    }
  }
}

test "around the width of a phone held sideways, each button shows an icon or words" {
  set_time_limit(30m)
  tab = open_marsh("/?birds=1000", Setup { ..for_words, screen: phone, has_touch: true })
  for width in 730..=775 {
    for height in [280, 360, 500, 1133] {
      tab.resize(width, height)
      words = tab.texts(css(".toolbar button"))
      for k, label in button_labels { expect words[k] == label or shows_icon(tab, label) }
    }
  }
}

test "where the close-up is in a corner, the toolbar stays clear of it" {
  set_time_limit(30m)
  tab = open_marsh("/?birds=1000", Setup {
    ..for_words,
    screen: phone,
    has_touch: each(true, false),
  })

  for width in [u16(480), 640, 736, 737, 780, 800, 900, 960, 1024, 1130, 1400] {
    for height in [u16(360), 600, width] {
      tab.resize(width, height)
      bar = tab.bounding_box(css(".toolbar"))
      (center, radius) = close_up_in(tab, Screen { width, height })
      expect bar.x + bar.width < F64(center.x - radius)
    }
  }

  // The buttons still have their words in this one.
  tab.resize(800, 600)
  expect tab.texts(css(".toolbar button")) == button_labels
}

test "on a small upright phone, the close-up lies below the counts and above the roost" {
  set_time_limit(30m)
  screen = Screen { width: 320, height: 520 }
  tab = open_marsh("/?birds=1000", Setup { ..for_pixels, screen, has_touch: true })
  for has_report in [false, true] {
    if has_report { play_for(tab, 6600ms) }
    expect (report_title(tab) != "") == has_report

    tab.press("s")
    for (width, height) in [(u16(320), u16(520)), (320, 568), (360, 560), (375, 553)] {
      expect_close_up_between_captions_and_roost(tab, Screen { width, height })
    }

    tab.press("s")
  }
}

// The close-up leaves its corner at a height of 1.4 widths, and the captions grow at 481 pixels.
test "in windows of any shape, the close-up is clear of the captions, even of the longest line" {
  set_time_limit(30m)
  tab = open_marsh(each("/?birds=1000", "/?birds=1000&dusk=1"), for_words)
  for width in [u16(320), 343, 360, 375, 400, 440, 480, 568, 736, 1400] {
    for height in [u16(260), 481, width * 7 / 5, width * 7 / 5 + 1, width * 8 / 5, width * 2] {
      tab.resize(width, height)
      (center, radius) = close_up_in(tab, Screen { width, height })
      for box in tab.bounding_boxes(css("h1, .story, .captions dl div")) {
        (x, y) = (F64(center.x), F64(center.y))
        nearest = (x.clamp(box.x, box.x + box.width), y.clamp(box.y, bottom_of(box)))
        expect (nearest.0 - x).hypot(nearest.1 - y) > F64(radius)
      }
    }
  }
}

// None of these dives is seen, so the report is at its tallest, with the aim below it.
test "in tall windows, twenty reports are in reach and clear of the roost, and take no dive" {
  set_time_limit(30m)
  tab = open_marsh("/?birds=1000", Setup {
    ..for_words,
    screen: phone,
    has_touch: each(true, false),
  })

  tab.set_frame_rate(15)
  tab.point_at(css("canvas"), 1.0, 1.0)
  wait(2s)
  for _ in 0..21 {
    click_here(tab)
    wait(1400ms)
  }

  wait(2s)
  for _ in 0..2 {
    for width in [u16(320), 360, 390, 480, 736, 740, 800, 1400] {
      for height in [width * 3 / 2, width * 3 / 2 + 1, width * 2, width * 5] {
        expect_tidy_above_roost(tab, Screen { width, height })
      }
    }

    tab.press("f")
  }

  tab.press("f")
  expect tab.texts(css(".field-notes h2")) == ["Field notes 21 dives this evening"]
  expect tab.texts(css("td:first-child")) == List.filled_by(20, k => "Dive {21 - k} yours")
  for screen in [Screen { width: 320, height: 480 }, phone] {
    tab.resize(screen.width, screen.height)
    expect_every_report_in_reach(tab)
  }

  tab.click(css(".field-notes"))
  wait(3s)
  expect report_title(tab) == "Dive 21 yours"

  tab.press("escape")
  expect not are_notes_open(tab)
  tab.press("space")
  wait(3s)
  expect report_title(tab).starts_with("Dive 22 yours")
}

test "in a small window, the notes can be read, and the report is there once they close" {
  set_time_limit(15m)
  tab = open_marsh("/?birds=1000", Setup {
    ..for_words,
    screen: Screen { width: 640, height: 280 },
  })

  tab.press("f")
  wait(7s)
  for (width, height) in [(u16(640), u16(280)), (568, 260), (360, 350)] {
    tab.resize(width, height)
    panel = tab.bounding_box(css(".field-notes"))
    expect panel.height >= 80.0 and is_inside(panel, Screen { width, height })
    expect not panel.overlaps(tab.bounding_box(css(".toolbar")))

    tab.scroll_by(css(".field-notes"), 0.0, 5000.0)
    expect tab.texts(css("td:first-child")) == ["Dive 1 the falcon’s own"]
    expect rows_in_view(tab) == [0]

    tab.press("f")
    expect tab.is_visible(css(".report")) and report_title(tab) == "Dive 1 the falcon’s own"
    tab.press("f")
  }

  tab.press("space")
  wait(3s)
  expect not tab.is_visible(css(".report")) and announced(tab).starts_with("Your dive 2")
}
