// The broad sweep of the flock's flight: a loop over the reeds, and slow gusts that stretch and
// fold the cloud as it goes. This is the same for every bird at a given place.
import shading { Vec2, direction, sin, smoothstep, vec2 }

// `time` is in seconds. The loop tightens as `dusk` deepens.
pub data Wheel { time: F32, dusk: F32 = 0 }

pub fn Wheel.center(self) -> Vec2 { @route(@time) }

fn Wheel.settling(self) -> F32 { smoothstep(0.46, 0.62, @dusk) }

fn Wheel.route(self, time: F32) -> Vec2 {
  across = 25 * sin(time * 0.27) + 6 * sin(time * 0.61 + 1)
  down = 9 * sin(time * 0.47 + 2.2) + 3 * sin(time * 0.19)
  vec2(0, -38) + vec2(across, down) * vec2(1, 1).mix(vec2(0.45, 0.2), @settling())
}

// The velocity that a bird here would settle to, if it were alone.
pub fn Wheel.velocity_at(self, at: Vec2) -> Vec2 {
  offset = at - @center()

  // One side of the cloud takes each turn before the other does.
  local_time = @time + offset.dot(direction(@time * 0.13)) * 0.04
  onward = @route(local_time + 0.5) - @route(local_time - 0.5)

  // In the end the cloud spreads out over the funnel's mouth, and slides into it.
  inward = (vec2(0, 12) - offset) * vec2(0.04, 0.14)
  onward
    + homeward(offset)
    + clearance(at)
    + @gusts(offset) * (1 - @settling() * 0.4)
    + inward * @settling()
}

// The cloud may spread farther sideways than up and down.
fn homeward(offset: Vec2) -> Vec2 {
  squash = vec2(0.6, 1.1)
  stray = (offset * squash).length()
  speed = 10 * smoothstep(5, 42, stray) + 12 * smoothstep(36, 60, stray)
  (offset * squash * squash).normalize_or_zero() * -speed
}

// This keeps the birds off the water, and in sight of the narrowest window.
fn clearance(at: Vec2) -> Vec2 {
  inward = smoothstep(-52, -76, at.x) - smoothstep(52, 76, at.x)
  downward = smoothstep(-56, -75, at.y) - smoothstep(-20, -2, at.y)
  vec2(inward * 32, downward * 18)
}

// Each gust is a bent wave that turns slowly. It shears the cloud along its crests, and squeezes it
// across them.
fn Wheel.gusts(self, offset: Vec2) -> Vec2 {
  var sum = Vec2.zero()
  for gust in 0..4 {
    k = F32(gust)
    across = direction(k * 2.4 + @time * (if gust % 2 == 0 { -0.05 } else { 0.07 }))
    along = across.perpendicular()
    phase =
      offset.dot(across) * (0.06 + 0.035 * k) + sin(offset.dot(along) * 0.06 + @time * 0.2 + k)
    sum += along * (sin(phase - @time * (0.35 + 0.15 * k) + k) * (5.2 - 0.8 * k))
    sum += across * (sin(phase - @time * (0.7 + 0.25 * k) + 2 * k) * 2.8)
  }

  sum
}
