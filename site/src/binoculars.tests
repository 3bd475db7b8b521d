import ./helpers { Screen, highest_perch }

const top_of_roost = highest_perch().y

test "in a tall window, the close-up lies above the roost" (width: u8, extra_height: u8) {
  screen = Screen {
    width: 320 + u16(width) * 8,
    height: 480 + u16(width) * 12 + u16(extra_height) * 8,
  }

  (center, radius) = place_in(screen.view())
  expect center.y + radius < top_of_roost
}

// The close-up's left edge, in pixels.
pub fn left_edge_in(screen: Screen) -> F64 {
  (center, radius) = place_in(screen.view())
  F64(screen.pixel_of(center - vec2(radius, 0)).x)
}
