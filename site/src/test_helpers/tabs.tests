// Opens the page in a tab that has a GPU, and takes the steps that several files of tests need.
import test_tabs { BrowserTab, css, open_blank_tab, wait }
import ./windows { Screen }

pub data Setup {
  screen: Screen,
  is_drawn: Bool,
  has_touch: Bool = false,
  asks_for_less_motion: Bool = false,
  is_hidden: Bool = false,
}

// A test's GPU is slow, so a test that reads pixels has a small window.
pub const for_pixels = Setup { screen: Screen { width: 640, height: 448 }, is_drawn: true }

// A test that reads only what lies over the picture doesn't have it drawn, and gets fewer frames.
pub const for_words = Setup { screen: Screen { width: 960, height: 600 }, is_drawn: false }

// A marsh that's drawn has played for a tenth of a second, so that there's a picture to read.
pub fn open_marsh(address: Str, setup: Setup) -> BrowserTab {
  tab = open_blank_tab()
  tab.add_gpu()
  tab.set_gpu_drawing(false)
  tab.resize(setup.screen.width, setup.screen.height)
  if not setup.is_drawn { tab.set_frame_rate(20) }
  if setup.has_touch { tab.add_touch_screen() }
  if setup.asks_for_less_motion { tab.set_reduced_motion(true) }
  if setup.is_hidden { tab.hide() }

  tab.visit(address)
  if setup.is_drawn { play_for(tab, 100ms) }
  tab
}

// Lets time pass, and draws only the last of it.
pub fn play_for(tab: BrowserTab, time: Duration) {
  tab.set_gpu_drawing(false)
  wait(time - 35ms)
  tab.set_gpu_drawing(true)
  wait(35ms)
}

// Presses and lets go wherever the pointer is.
pub fn click_here(tab: BrowserTab) {
  tab.pointer_down()
  tab.pointer_up()
}

// Holds a dive for long enough to reach the flock from where the falcon starts, in the window of
// `for_words`.
pub fn dive_into_flock(tab: BrowserTab) {
  tab.point_at(css("canvas"), 480.0, 200.0)
  tab.pointer_down()
  wait(500ms)
  tab.pointer_up()
}

// The page looks for its GPU two seconds after it has gone.
pub fn lose_gpu_until_it_returns(tab: BrowserTab) {
  tab.lose_gpu(missing_for: 1s)
  wait(2s)
}

// Watches the first eight seconds of an evening. A hurried sun takes 4⅛ seconds to set, so it would
// be too late if a fade and a second evening came first.
pub fn turns_out_hurried(tab: BrowserTab, begins_in: Duration = 0s) -> Bool {
  tab.set_gpu_drawing(false)
  always(() => tab.is_enabled("Skip to sunset"), () => wait(begins_in + 3900ms))
  wait(500ms)

  has_set = tab.is_disabled("Skip to sunset")
  always(() => tab.is_disabled("Skip to sunset") == has_set, () => wait(3600ms))
  has_set
}
