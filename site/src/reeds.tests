test "a bird only drops onto a reed that's close to it" {
  standing = bed()
  var reached = Set<u32>()
  for x in -600..600 {
    for y in 0..150 {
      at = vec2(F32(x) * 0.2, F32(y) * 0.3)
      reed = reed_under(at) else continue
      _ = reached.add(reed)
      expect (standing[reed].perch(0, 0) - at).length() < 3
    }
  }

  expect reached.size == count
}

test "reeds that no bird uses carry the marsh on to both sides" {
  standing = bed() + scenery()
  for x in -110..110 {
    expect standing.count(reed => F32(x) <= reed.root.x < F32(x + 1) and reed.height < 12) > 15
  }
}

test "a reed's 16 places are one above another on its stem" {
  reed = bed()[each(0, 5000, count - 1)]
  heights = List.filled_by(16, k => reed.root.y - reed.perch(u32(32 + k), 0).y)
  expect heights[0] > 0 and heights[15] < reed.height
  for k in 1..16 { expect heights[k] > heights[k - 1] + 0.05 }
}
