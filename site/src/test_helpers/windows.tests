// Windows of given sizes, and where the world lies in them.
import shading { Camera2d, Vec2, vec2 }
import ../camera
import ../reeds

// A window's size in pixels.
pub data Screen { width: u16, height: u16 } where width > 0 and height > 0

pub fn Screen.view(self) -> Camera2d { camera.wide_view(F32(@width) / F32(@height)) }

// Where a place in the world is drawn, in pixels from the top left corner.
pub fn Screen.pixel_of(self, at: Vec2) -> Vec2 {
  view = @view()
  (at - view.top_left) / view.size * vec2(F32(@width), F32(@height))
}

pub fn Screen.shows(self, at: Vec2) -> Bool {
  pixel = @pixel_of(at)
  0 <= pixel.x <= F32(@width) and 0 <= pixel.y <= F32(@height)
}

pub const phone = Screen { width: 390, height: 780 }

pub const usual_screens = [
  phone,
  Screen { width: 600, height: 600 },
  Screen { width: 960, height: 600 },
  Screen { width: 1440, height: 480 },
]

// The reeds only sway sideways, so a place is at the same height at any time.
fn perches() -> List<Vec2> {
  reeds.bed().flat_map(reed => List.filled_by(16, place => reed.perch(u32(place), 0)))
}

pub fn highest_perch() -> Vec2 {
  perches().min_by(at => at.y) else panic("the bed has places")
}

pub fn lowest_perch() -> Vec2 {
  perches().max_by(at => at.y) else panic("the bed has places")
}
