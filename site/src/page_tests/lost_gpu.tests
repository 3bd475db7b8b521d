// Which evening begins when the browser takes its GPU away and gives it back. A real crash is in
// test/lost_gpu.py.
import test_tabs { becomes_true, wait }
import ../test_helpers/pixels { brightness }
import ../test_helpers/tabs {
  for_pixels, for_words, lose_gpu_until_it_returns, open_marsh, play_for, turns_out_hurried,
}
import ../test_helpers/words { counts_shown, opening_story, story }

with test_tabs

test "the evening starts again if the browser takes its GPU away" {
  set_time_limit(15m)
  tab = open_marsh("/?birds=1000&dusk=0.9", for_pixels)
  play_for(tab, 5s)
  expect counts_shown(tab)[1] > 0

  tab.lose_gpu(missing_for: 1s)
  play_for(tab, 2500ms)
  expect counts_shown(tab) == [1000, 0, 0]
  expect brightness(tab, 50.3, -55.0) > 170  // This is the moon.
}

test "once a new evening has begun, a loss of the GPU goes back to the address's dusk" {
  set_time_limit(15m)
  tab = open_marsh("/?birds=1000&dusk=0.9", for_words)
  tab.press("n")
  wait(3s)
  expect tab.is_enabled("Skip to sunset")

  lose_gpu_until_it_returns(tab)
  always(() => tab.is_disabled("Skip to sunset"), () => wait(5s))
  expect counts_shown(tab)[1] > 0
}

test "the size that I chose outlasts New evening, and the loss of the GPU" {
  set_time_limit(15m)
  tab = open_marsh("/?birds=1000", for_words)
  tab.press("1")
  wait(3s)
  tab.press("n")
  wait(2s)
  expect counts_shown(tab) == [2000, 0, 0]

  tab.lose_gpu(missing_for: 1s)
  wait(2500ms)
  expect counts_shown(tab) == [2000, 0, 0]

  // This time it goes before the chosen size has reached the sky.
  tab.press("2")
  tab.lose_gpu(missing_for: 1s)
  expect becomes_true(2300ms, () => counts_shown(tab) == [10_000, 0, 0])
}

test "a size that's chosen just before the GPU goes, or while it's away, begins one evening" {
  set_time_limit(15m)
  tab = open_marsh("/?birds=1500&dusk=0.7", for_words)
  is_chosen_first = each(true, false)
  if is_chosen_first { tab.press("1") } else { tab.lose_gpu(missing_for: 1s) }
  wait(400ms)
  if is_chosen_first { tab.lose_gpu(missing_for: 1s) } else { tab.press("1") }

  wait(if is_chosen_first { 2s } else { 1600ms })
  expect story(tab) == opening_story and counts_shown(tab) == [2000, 0, 0]
  tab.press("t")
  expect turns_out_hurried(tab)
}

test "a skip after sunset doesn't hurry an evening that starts again with a new GPU" {
  set_time_limit(15m)
  tab = open_marsh("/?birds=1000&dusk=0.54", for_pixels)
  play_for(tab, 2s)
  expect tab.is_disabled("Skip to sunset")
  tab.press("t")

  tab.lose_gpu(missing_for: 1s)
  play_for(tab, 3s)
  expect tab.is_enabled("Skip to sunset")
}

test "a skip doesn't outlast an evening that's lost with the GPU, and the next can have its own" {
  set_time_limit(30m)
  tab = open_marsh("/?birds=1000", for_words)
  tab.press("t")
  wait(20s)
  lose_gpu_until_it_returns(tab)
  wait(19s)
  expect tab.is_enabled("Skip to sunset")

  tab.click("Skip to sunset")
  wait(4s)
  expect tab.is_disabled("Skip to sunset")
}

test "a skip in a fade that the GPU's loss cuts short hurries the new evening, and no other" {
  set_time_limit(30m)
  tab = open_marsh("/?birds=1000", for_words)
  tab.press("n")
  tab.press("t")
  wait(400ms)
  lose_gpu_until_it_returns(tab)
  expect story(tab) == opening_story and turns_out_hurried(tab)

  wait(10400ms)
  lose_gpu_until_it_returns(tab)
  expect not turns_out_hurried(tab)
}

test "while the GPU is away, a skip counts only for a new evening that I've asked for" {
  set_time_limit(15m)
  tab = open_marsh("/?birds=1000", for_words)
  tab.lose_gpu(missing_for: 1s)
  asks_for_evening = each(true, false)
  if asks_for_evening { tab.press("n") }
  tab.press("t")
  wait(2s)
  expect turns_out_hurried(tab) == asks_for_evening
}
