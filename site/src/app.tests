// How the page opens. The tests of its other subjects are in page_tests.
import test_tabs { open_tab }
import ./test_helpers/tabs { Setup, for_pixels, for_words, open_marsh }
import ./test_helpers/words { counts_shown, night_story, opening_story, story }

with test_tabs

test "a browser with no GPU is told what it needs" {
  expect open_tab("/").is_visible("This page needs a browser that has WebGPU.")
}

test "a device that asks for very few birds gets the smallest flock" {
  set_time_limit(15m)
  expect counts_shown(open_marsh("/?birds=500", for_pixels)) == [1000, 0, 0]
}

// A hidden tab gets no frames, so it never asks the GPU for a count.
test "the counts are right before their first reading" {
  set_time_limit(15m)
  tab = open_marsh("/?birds=1234", Setup { ..for_words, is_hidden: true })
  expect counts_shown(tab) == [1234, 0, 0]
}

test "an address that asks for too many birds, or not in plain digits, gets a full flock" {
  set_time_limit(15m)
  tab = open_marsh("/?birds={each("250000", "many", "2e3")}", for_words)
  expect counts_shown(tab) == [100_000, 0, 0]
}

test "a dusk that's too late opens at night, and one that's too early or no number with the sun up" {
  set_time_limit(15m)
  asked = each("7", "-1", "soon")
  tab = open_marsh("/?birds=1000&dusk={asked}", for_words)
  expect story(tab) == if asked == "7" { night_story } else { opening_story }
  expect tab.is_disabled("Skip to sunset") == (asked == "7")
}
