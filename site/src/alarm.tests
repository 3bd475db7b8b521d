// Birds in a ring, each of which watches the one on either side. Only bird 0 can see the falcon.
fn ring(count: Size, has_falcon: Bool) -> gpu.Buffer<Attention> {
  gpu.Buffer.of(List.filled_by(count, bird => {
    var neighbors = [u32.max_value(); watched_count]
    neighbors[2] = u32((bird + 1) % count)
    neighbors[6] = u32((bird + count - 1) % count)
    Attention { neighbors, sees_falcon: has_falcon and bird == 0 }
  }))
}

fn Alarm.beginning(self) -> List<Int> {
  List.filled_by(@rolls.size, bird => bird).filter(bird => @rolls.items()[bird].age == 0)
}

test "nobody rolls until the falcon is seen" {
  var alarm = Alarm(8, 120)
  for _ in 0..400 {
    alarm.advance(ring(8, false))
    expect alarm.beginning() == []
  }
}

test "a warning moves one bird in each instant, and doesn't come back" {
  var alarm = Alarm(6, 120), history = List<List<Int>>()
  for instant in 0..6 {
    alarm.advance(ring(6, instant == 0))
    history.push(alarm.beginning())
  }

  expect history == [[0], [1, 5], [2, 4], [3], [], []]
}

test "a bird that keeps seeing the falcon rolls again after each rest" {
  var alarm = Alarm(3, 150), instants = List<Int>()
  for instant in 0..400 {
    alarm.advance(ring(3, true))
    if alarm.beginning().has(0) { instants.push(instant) }
  }

  expect instants == [0, 151, 302]
}

test "a warning fades out before it has crossed a very wide flock" {
  var alarm = Alarm(1200, 120), rolled = 0
  (hunted, quiet) = (ring(1200, true), ring(1200, false))
  for instant in 0..600 {
    alarm.advance(if instant == 0 { hunted } else { quiet })
    rolled += alarm.beginning().size
  }

  expect rolled == 1 + 2 * 479
}
