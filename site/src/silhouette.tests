import ./test_helpers/sample_flocks { busy_flock, is_mid_roll }

fn area_of(shape: Silhouette) -> F32 {
  var area: F32 = 0
  for x in -22..22 {
    for y in -22..22 {
      area += shape.close_cover(vec2(F32(x), F32(y)) / 20, 0.02) / 400
    }
  }

  area
}

test "close up, a bird that rolls shows more wing" {
  level = Silhouette { at: Vec2.zero(), heading: vec2(1, 0) }
  expect area_of(Silhouette { ..level, bank: 1 }) > area_of(level) * 2 > 0.4
}

test "each bird is drawn where it is, sitting if it has a perch and banked if it's rolling" {
  set_time_limit(3m)
  starlings = busy_flock()
  shapes = of_flock(starlings, 50, 0)
  expect shapes.size == 1000
  for number, shape in shapes.items() {
    expect shape.at == starlings.birds.items()[number].at
    expect shape.is_sitting == (starlings.roosting.perches.items()[number] is not none)
    expect (shape.bank > 0) == is_mid_roll(starlings, number)
  }
}
