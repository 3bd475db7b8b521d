// Which part of the world the window shows. x runs right from the middle of the marsh, and y runs
// down from the horizon.
import shading { Camera2d, vec2 }

// Every window shows at least this much, which holds the whole roost and the sky that the flock
// uses.
const least_height: F32 = 112
const least_width: F32 = 148
const bottom_edge: F32 = 32

// `aspect` is the window's width over its height. A tall window gets more sky.
pub fn wide_view(aspect: F32) -> Camera2d {
  height = max(least_height, least_width / aspect)
  Camera2d {
    top_left: vec2(-height * aspect / 2, bottom_edge - height),
    size: vec2(height * aspect, height),
  }
}
