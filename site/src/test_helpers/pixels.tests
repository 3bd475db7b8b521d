// Reads the picture at places in the world, in the window of `for_pixels`.
import test_tabs { BrowserTab, TestColor, css }
import ./tabs { play_for }

// The window shows 160 by 112 of the world's units, from (-80, -80).
const pixels_per_unit = 4.0

pub fn point_at(tab: BrowserTab, x: F64, y: F64) {
  tab.point_at(css("canvas"), (x + 80.0) * pixels_per_unit, (y + 80.0) * pixels_per_unit)
}

// The color at a place in the world.
pub fn color_at(tab: BrowserTab, x: F64, y: F64) -> TestColor {
  tab.color_at(css("canvas"), (x + 80.0) * pixels_per_unit, (y + 80.0) * pixels_per_unit)
}

pub fn brightness(tab: BrowserTab, x: F64, y: F64) -> Int {
  color = color_at(tab, x, y)
  (color.r + color.g + color.b) / 3
}

// The brightness of `count` neighboring pixels in a row.
pub fn strip(tab: BrowserTab, x: F64, y: F64, count: Size) -> List<Int> {
  List.filled_by(count, k => brightness(tab, x + F64(k) / pixels_per_unit, y))
}

// It draws a frame to look at. A bird may hide part of the sun.
pub fn is_sun_up(tab: BrowserTab) -> Bool {
  play_for(tab, 35ms)
  strip(tab, -44.0, -12.5, 18).any(level => level > 235)
}
