import gpu
import ./airspace { Cells }

fn water_under_flock_at(x: F32) -> F32 {
  flock = Crowding(gpu.Buffer.filled(10, some(vec2(x, -18))), Cells { rows: 16 })
  backdrop(Sky(0, 0), flock, vec2(20, 5), 0.1).r
}

test "a low flock darkens the water beneath it" {
  expect water_under_flock_at(20) < water_under_flock_at(-20) / 2
}
