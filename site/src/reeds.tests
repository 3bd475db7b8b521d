test "a bird only drops onto a reed that's close to it" {
  standing = bed()
  var reached = Set<u32>()
  for x in -600..600 {
    for y in 0..150 {
      at = vec2(F32(x) * 0.2, F32(y) * 0.3)
      reed = reed_under(at) else continue
      _ = reached.add(reed)
      expect (standing[reed].perch(0, 0) - at).length() < 3
    }
  }

  expect reached.size == count
}
