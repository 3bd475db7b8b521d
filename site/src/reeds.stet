// The reed bed: where each reed stands, where its places are, and how it's drawn.
import shading {
  Quad, Rgb, Rgba, Vec2, abs, fract, floor, noise, random, rgb, saturate, sin, smoothstep, vec2,
}
import ./roost { places_per_reed }
import ./sky { Sky }

// The reeds that birds use stand roughly on a grid, and are numbered in rows from far to near.
// Every window shows all of them.
const columns = 480
const rows = 20
pub const count = columns * rows

pub const half_width: F32 = 70
const column_spacing = half_width * 2 / columns
const row_spacing: F32 = 0.85
pub const depth = row_spacing * rows

// Reeds that no bird uses run on this far to each side.
const marsh_half_width: F32 = 125

// `shade` is 0 for a reed that's in full light, and 1 for a silhouette.
pub data Reed { root: Vec2, height: F32, lean: F32, shade: F32 }

// Where the open water ends. The reeds curve out of sight at both ends.
pub fn far_edge(x: F32) -> F32 {
  10 + sin(x * 0.055 - 2.2) * 1.3 + sin(x * 0.17) * 0.5 + (x / marsh_half_width).powi(16) * 25
}

// How much of the light the reeds keep from the water under them.
pub fn shadow(at: Vec2) -> F32 { smoothstep(0.5, 4, at.y - far_edge(at.x)) * 0.84 }

// `k` is a number of the reed's own, which decides how it grows. Nearer rows look taller.
fn Reed.new(k: Int, x: F32, row: F32) -> Reed {
  vigor = noise(vec2(x * 0.16, row * 0.4))
  Reed {
    root: vec2(x, far_edge(x) + row * row_spacing + 2.2 + row * 0.12),
    height: (3.6 + row * 0.2) * (0.7 + random(4 * k + 2) * 0.25 + vigor * 0.35),
    lean: random(4 * k + 3) * 0.2 - 0.07,
    shade: saturate(
      0.42 + smoothstep(4, 0, row) * 0.4 + min(row, rows) * 0.015 - vigor * 0.4 + random(-k) * 0.2
    ),
  }
}

pub fn bed() -> List<Reed> {
  List.filled_by(count, k => {
    (column, row) = (F32(k % columns) + random(4 * k), F32(k / columns) + random(4 * k + 1))
    Reed(k, column * column_spacing - half_width, row)
  })
}

// The reeds that no bird uses, in the order that they're drawn.
pub fn scenery() -> List<Reed> { flanks() + near_rows() + foreground() }

// These carry the bed on to each side in a wide window, and thin out as they go.
fn flanks() -> List<Reed> {
  per_row = 180
  List.filled_by(per_row * (rows + 6), n => {
    k = count + n
    out = (F32(n % per_row / 2) + random(4 * k)) / F32(per_row / 2)
    x = half_width + (marsh_half_width - half_width) * out * (0.6 + out * 0.4)
    Reed(k, side_of(k) * x, F32(n / per_row) + random(4 * k + 1))
  })
}

// These carry it on to the bottom of a tall window. They're larger, so fewer are needed.
fn near_rows() -> List<Reed> {
  (per_row, row_count) = (140, 14)
  List.filled_by(per_row * row_count, n => {
    k = 2 * count + n
    across = (F32(n % per_row) + random(4 * k)) / F32(per_row) * 2 - 1
    nearness = (F32(n / per_row) + random(4 * k + 1)) / F32(row_count)
    Reed(k, across * 76, rows + nearness * (18 + nearness * 38))
  })
}

// A few tall reeds that frame the picture.
fn foreground() -> List<Reed> {
  List.filled_by(70, k => {
    out = random(3 * k + 900).sqrt()
    Reed {
      root: vec2(side_of(k) * (56 + out * 66), 40),
      height: 15 + out * 29 + random(3 * k + 901) * 14,
      lean: random(3 * k + 902) * 0.2 - 0.08,
      shade: 1,
    }
  })
}

fn side_of(k: Int) -> F32 {
  if k % 2 == 0 { 1 } else { -1 }
}

// The reed that a bird at this spot could drop onto, if it's over the bed.
pub fn reed_under(at: Vec2) -> u32? {
  (column, row) = ((at.x + half_width) / column_spacing, (at.y - far_edge(at.x)) / row_spacing)
  if not (0 <= column < columns and 0 <= row < rows) { return none }
  u32(row.to_int_clamped(0, rows - 1) * columns + column.to_int_clamped(0, columns - 1))
}

// How far the tip is from upright. Gusts run across the bed from the left.
fn Reed.bend(self, time: F32) -> F32 {
  gust = sin(@root.x * 0.09 + @root.y * 0.3 - time * 0.9) * 0.035
  @height * (@lean + gust + sin(time * 1.7 + @lean * 200) * 0.012)
}

// Where a bird sits. A reed's places go up its stem, on one side and then the other.
pub fn Reed.perch(self, place: u32, time: F32) -> Vec2 {
  up = 0.5 + 0.4 * F32(place % places_per_reed) / places_per_reed
  @root + vec2(@bend(time) * up * up + F32(place % 2) * 0.1 - 0.05, -@height * up)
}

pub fn Reed.quad(self, time: F32) -> Quad {
  half_stem = vec2(@bend(time), -@height) / 2
  Quad { center: @root + half_stem, across: vec2(@height * 0.13, 0), down: -half_stem }
}

pub fn Reed.color_at(self, at: Vec2, sky: Sky, blur: F32) -> Rgba? {
  // These are measured from the stem, as shares of the reed's height.
  up = (@root.y - at.y) / @height
  aside = (at.x - @root.x - @bend(sky.time) * up * up) / @height
  edge = blur / @height

  stem = saturate((0.005 - up * 0.004 - abs(aside)) / edge + 0.5) * smoothstep(1, 0.9, up)
  plume = @plume_cover(aside, up, edge)
  cover = max(max(stem, plume), @leaf_cover(aside, up, edge))
  if cover <= 0 { return none }
  @lit(sky, up * up * 0.7 + plume * 0.45).with_alpha(cover)
}

fn Reed.plume_cover(self, aside: F32, up: F32, edge: F32) -> F32 {
  along = (up - 0.76) / 0.24
  if along <= 0 { return 0 }
  strands = noise(vec2((up - abs(aside) * 1.6) * 170, aside * 40 + @lean * 300))
  width = along * (1 - along) * (1.4 - along) * (0.05 + strands * 0.1)
  saturate((width - abs(aside - along * along * 0.025)) / edge + 0.3) * (0.7 + strands * 0.3)
}

// Leaves arch away from the stem, on alternate sides.
fn Reed.leaf_cover(self, aside: F32, up: F32, edge: F32) -> F32 {
  spacing: F32 = 0.23
  out = if aside > 0 { aside / 0.12 } else { aside / -0.07 }
  joint =
    (up - out * (0.17 - out * 0.07)) / spacing + @lean * 40 + (if aside > 0 { 0.5 } else { 0 })
  off_leaf = (fract(joint) - 0.5) * spacing
  if out > 1 or up - off_leaf - out * (0.17 - out * 0.07) > 0.68 { return 0 }
  saturate((out * (1 - out) * 0.04 - abs(off_leaf)) / edge + 0.3)
}

// The sun is behind the bed, so the plumes glow and the stems sink into shadow.
fn Reed.lit(self, sky: Sky, exposure: F32) -> Rgb {
  backlight = 0.25 + smoothstep(70, 0, abs(@root.x - sky.sun.x)) * 0.6
  light = sky.colors.middle * 0.75 + sky.colors.glow * backlight
  sky.colors.shade * (0.15 - @shade * 0.11)
    + rgb(0.85, 0.66, 0.42) * light * (exposure * (1 - @shade))
}
