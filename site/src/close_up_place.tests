import ./test_helpers/windows { Screen, highest_perch }

const top_of_roost = highest_perch().y

// Captions that take up to 60% of the height leave room for a close-up in any of these windows.
test "in a tall window, the close-up lies above the roost" (
  width: u8,
  extra_height: u8,
  captions: u8,
) {
  screen = Screen {
    width: 320 + u16(width) * 8,
    height: 480 + u16(width) * 12 + u16(extra_height) * 8,
  }

  (center, radius) = place_in(screen.view(), F32(captions) / 255 * 0.6) else panic("there's room")
  expect center.y + radius < top_of_roost
}

test "the close-up is below captions of any height, and moves only if they reach it" (
  screen: Screen,
  captions: u8,
) {
  (view, share) = (screen.view(), F32(captions) / 255)
  foot = view.top_left.y + view.size.y * share
  slack = view.size.y / 10_000
  usual = place_in(view, 0) else panic("there's room")
  place = place_in(view, share)
  if usual.0.y - usual.1 > foot + slack { expect place == usual }
  if place is some((center, radius)) {
    expect center.y - radius > foot - slack and radius <= usual.1
    expect center.y + radius < view.top_left.y + view.size.y
  }
}
