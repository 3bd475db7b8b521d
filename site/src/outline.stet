// The shapes of birds. Each function gives the distance to an outline, which is negative inside it.
// A bird faces along x, and its wing is about 1 long.
import shading { Vec2, abs, mix, saturate, sin, vec2 }

// `spread` is how much of each wing's length shows.
pub fn of_falcon(at: Vec2, tuck: F32, spread: F32) -> F32 {
  half = vec2(at.x, abs(at.y))
  wrist = vec2(0.26, 0.4 * spread).mix(vec2(0.14, 0.22), tuck)
  tip = vec2(-0.14, 1.05 * spread).mix(vec2(-0.62, 0.36), tuck)
  wing = min(limb(half, vec2(0.1, 0.05), wrist, 0.17, 0.125), limb(half, wrist, tip, 0.125, 0.005))
  head = limb(half, vec2(0.38, 0), vec2(0.52, 0), 0.095, 0.01)
  body = limb(half, vec2(0.2, 0), vec2(-0.3, 0), 0.13, 0.07)
  tail = max(limb(half, vec2(-0.2, 0), vec2(-0.66, 0), 0.06, 0.13 - tuck * 0.08), -0.66 - at.x)
  min(min(wing, head), min(body, tail))
}

// A starling from the side. `flap` and `roll` are angles. In level flight
// the wings are seen nearly edge on, and a roll turns one up and the other down.
pub fn of_starling(at: Vec2, flap: F32, roll: F32) -> F32 {
  body = limb(at, vec2(0.2, 0), vec2(-0.62, 0), 0.17, 0.04)
  head = limb(at, vec2(0.4, 0), vec2(0.72, 0), 0.11, 0.005)
  wings = min(starling_wing(at, sin(flap + roll)), starling_wing(at, sin(flap - roll)))
  min(min(body, head), wings)
}

// A starling that's sitting with its feathers fluffed. y runs down.
pub fn of_sitting_starling(at: Vec2) -> F32 {
  body = limb(at, vec2(0, 0.05), vec2(0.2, -0.42), 0.34, 0.18)
  beak = limb(at, vec2(0.3, -0.46), vec2(0.62, -0.42), 0.06, 0.005)
  tail = limb(at, vec2(-0.1, 0.2), vec2(-0.45, 0.75), 0.2, 0.05)
  min(body, min(beak, tail))
}

// A pointed wing whose tip is at y = `reach`.
fn starling_wing(at: Vec2, reach: F32) -> F32 {
  wrist = vec2(0.12, reach * 0.42)
  breadth = 0.06 + abs(reach) * 0.15
  min(
    limb(at, vec2(0.04, 0), wrist, breadth, breadth),
    limb(at, wrist, vec2(-0.24, reach), breadth, 0.01),
  )
}

// A line whose thickness changes from one end to the other.
pub fn limb(at: Vec2, from: Vec2, to: Vec2, from_radius: F32, to_radius: F32) -> F32 {
  share = saturate((at - from).dot(to - from) / max((to - from).length_squared(), 1e-9))
  (at - from.mix(to, share)).length() - mix(from_radius, to_radius, share)
}
