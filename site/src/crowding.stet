// How thick the flock is in each part of the sky. A bird can only follow seven others, but it can
// see the rest as a dark mass. Without that, a flock of this size would crush or scatter itself.
import gpu
import graphics { Grid }
import shading { Vec2, vec2 }
import ./airspace { Cells }

// A flock that was spread evenly over this area would have a density of 1.
const usual_area: F32 = 2500

// `slope` points toward thicker flock.
pub data Crowd { density: F32, slope: Vec2 }

pub type Crowding { grid: Grid<Crowd> }

pub fn Crowding.new(places: gpu.Buffer<Vec2?>, cells: Cells) -> Crowding {
  var counts = Grid.filled(cells.columns(), cells.rows, u32(0))
  counts.cells.scatter(
    places.size,
    (a, b) => a +% b,
    bird => {
      (Int(cells.holding(cells.measure(try places.items()[bird]))), u32(1))
    },
  )

  each_bird = usual_area / (F32(max(places.size, 1)) * cells.width().powi(2))
  var densities = Grid.filled(counts.width, counts.height, F32(0))
  densities.update((x, y, edit density) => { density = blurred(counts, x, y) * each_bird })

  var grid = Grid.filled(counts.width, counts.height, Crowd { density: 0, slope: Vec2.zero() })
  grid.update((x, y, edit crowd) => {
    across = densities.at(x +% 1, y) - densities.at(x -% 1, y)
    down = densities.at(x, y +% 1) - densities.at(x, y -% 1)
    crowd = Crowd { density: densities.at(x, y), slope: vec2(across, down) / (2 * cells.width()) }
  })

  Crowding { grid }
}

fn blurred(counts: Grid<u32>, x: Int, y: Int) -> F32 {
  (blurred_row(counts, x, y -% 1) + 2 * blurred_row(counts, x, y) + blurred_row(counts, x, y +% 1))
    / 4
}

fn blurred_row(counts: Grid<u32>, x: Int, y: Int) -> F32 {
  (F32(counts.at(x -% 1, y)) + 2 * F32(counts.at(x, y)) + F32(counts.at(x +% 1, y))) / 4
}

pub fn Crowding.at(self, at: Vec2) -> Crowd {
  @grid.sample(airspace.uv(at), (a, b, share) => Crowd {
    density: shading.mix(a.density, b.density, share),
    slope: a.slope.mix(b.slope, share),
  })
}
