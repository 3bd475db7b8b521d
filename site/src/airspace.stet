// The part of the world that birds are sorted and counted in. A bird that strays outside it is
// treated as if it were at the nearest edge.
import shading { Vec2, vec2 }

const top_left = vec2(-128, -100)
pub const size = vec2(256, 128)

// A way of dividing the airspace into square cells, which are numbered in rows.
pub data Cells { rows: u32 } where 1 <= rows <= 1024

pub fn Cells.columns(self) -> u32 { @rows * 2 }

pub fn Cells.count(self) -> u32 { @rows * @columns() }

pub fn Cells.width(self) -> F32 { size.y / F32(@rows) }

// A place, measured in cells from the top left corner.
pub fn Cells.measure(self, at: Vec2) -> Vec2 { (at - top_left) / @width() }

// The number of the cell that holds a place which `measure` gave.
pub fn Cells.holding(self, measured: Vec2) -> u32 {
  column = min(u32(measured.x.to_int_clamped(0, 2048)), @columns() - 1)
  row = min(u32(measured.y.to_int_clamped(0, 1024)), @rows - 1)
  row * @columns() + column
}

// A place, from (0, 0) at the top left corner to (1, 1) at the bottom right.
pub fn uv(at: Vec2) -> Vec2 { (at - top_left) / size }
