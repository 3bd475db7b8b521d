fn area_of(shape: Silhouette) -> F32 {
  var area: F32 = 0
  for x in -22..22 {
    for y in -22..22 {
      area += shape.close_cover(vec2(F32(x), F32(y)) / 20, 0.02) / 400
    }
  }

  area
}

test "close up, a bird that rolls shows more wing" {
  level = Silhouette { at: Vec2.zero(), heading: vec2(1, 0) }
  expect area_of(Silhouette { ..level, bank: 1 }) > area_of(level) * 2 > 0.4
}
