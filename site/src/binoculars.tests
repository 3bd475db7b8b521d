import ./helpers { Screen, highest_perch }

const top_of_roost = highest_perch().y

test "in a tall window, the close-up lies above the roost" (width: u8, extra_height: u8) {
  screen = Screen {
    width: 320 + u16(width) * 8,
    height: 480 + u16(width) * 12 + u16(extra_height) * 8,
  }

  (center, radius) = place_in(screen.view())
  expect center.y + radius < top_of_roost
}

// The close-up's center and radius, in pixels.
pub fn circle_in(screen: Screen) -> (Vec2, F32) {
  (center, radius) = place_in(screen.view())
  (screen.pixel_of(center), radius * F32(screen.width) / screen.view().size.x)
}
