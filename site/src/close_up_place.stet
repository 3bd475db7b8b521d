// Where in the picture the binoculars' close-up goes.
import shading { Camera2d, Vec2, vec2 }

// No bird roosts above this.
const horizon: F32 = 0

// The close-up is in the corner unless the window is more than this many widths tall. There its
// radius is `corner_share` of the shorter side, and its center is `corner_inset` radii from each
// edge. The toolbar keeps clear of it by the same three figures, in style.css.
const tall_shape = 1.4
const corner_share = 0.15
const corner_inset = 1.15

// The close-up's center and radius, or none if there's no room. A tall window has sky to spare, and
// a wide one has reeds. It keeps below the captions, which take `captions_share` of the height.
pub fn place_in(view: Camera2d, captions_share: F32) -> (Vec2, F32)? {
  foot_of_captions = view.top_left.y + view.size.y * captions_share
  if view.size.y > view.size.x * tall_shape {
    (usual_center, usual_radius) =
      (view.top_left + view.size * vec2(0.73, 0.34), view.size.x * 0.21)
    top = max(usual_center.y - usual_radius, foot_of_captions)
    radius = min(usual_radius, (horizon - top) / 2)
    return if radius > 0 { (vec2(usual_center.x, top + radius), radius) } else { none }
  }

  corner = view.top_left + view.size
  largest_that_fits = (corner.y - foot_of_captions) / (1 + corner_inset)
  radius = min(min(view.size.x, view.size.y) * corner_share, largest_that_fits)
  if radius > 0 { (corner - radius * corner_inset, radius) } else { none }
}
