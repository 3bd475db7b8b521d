import shading { random, vec2 }

// Measures the way to every other bird.
fn plain_distances(places: [Vec2?], bird: Int) -> List<F32> {
  at = places[bird] else return []
  var distances = List<F32>()
  for other, place in places {
    if other != bird and place is some(there) { distances.push((there - at).length()) }
  }

  distances.sort_with((a, b) => a < b)
  distances.truncate(min(distances.size, 7))
  distances
}

// Checks one bird in each `stride`.
fn expect_nearest(places: List<Vec2?>, stride: Int = 1) {
  found = find(gpu.Buffer.of(places))
  for bird, nearest in found.items() {
    if bird % stride != 0 { continue }
    (others, distances) = (nearest.filter(other => other != nobody), plain_distances(places, bird))
    expect Set.of(others).size == others.size == distances.size and not others.has(u32(bird))
    for k, other in others {
      expect places[bird] is some(at)
        and places[other] is some(there)
        and abs((there - at).length() - distances[k]) < 0.001
    }
  }
}

// Some of these are outside the airspace, and some aren't flying.
test "scattered birds find their seven nearest" (spots: List<(i8, i8)?>) {
  expect_nearest(spots.map(spot => spot.map(((x, y)) => vec2(F32(x), F32(y)) * 1.3)))
}

test "so do birds in a dense flock with stragglers" {
  expect_nearest(List.filled_by(700, k => {
    some(shading.direction(F32(k)) * (random(k).powi(6) * 170 + random(-k) * 8) + vec2(9, -40))
  }))
}

test "so do birds in a flock of full size" {
  set_time_limit(5m)
  places = List.filled_by(100_000, k => {
    if k % 10 == 3 {
      none
    } else {
      some(shading.direction(F32(k)) * (random(k) * 30) + vec2(9, -40))
    }
  })

  expect_nearest(places, stride: 3001)
}

test "of birds that are equally near, those with the lowest numbers are watched" {
  found = find(gpu.Buffer.filled(12, some(vec2(3, -20))))
  expect found.items()[2] == [0, 1, 3, 4, 5, 6, 7]
}
