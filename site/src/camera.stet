// Which part of the world the window shows. x runs right from the middle of the marsh, and y runs
// down from the horizon.
import shading { Camera2d, vec2 }

// Every window shows at least this much, which holds the whole roost and the sky that the flock
// uses.
const least_height: F32 = 112
const least_width: F32 = 148
const least_bottom: F32 = 32

// A tall window goes on down to here, which leaves room for the toolbar below the roost. In one
// that's 320 pixels wide, that room is about 75 pixels.
const most_bottom: F32 = 65

// `aspect` is the window's width over its height. A tall window gets more marsh, and more sky.
pub fn wide_view(aspect: F32) -> Camera2d {
  height = max(least_height, least_width / aspect)
  bottom = min(least_bottom + (height - least_height) / 3, most_bottom)
  Camera2d {
    top_left: vec2(-height * aspect / 2, bottom - height),
    size: vec2(height * aspect, height),
  }
}
