// The far shore and the open water in front of it. The horizon is at y = 0.
import shading { Rgb, Rgba, Vec2, abs, direction, exp, noise, rgb, smoothstep, transparent, vec2 }
import ./crowding { Crowding }
import ./reeds
import ./sky { Sky }

// The water is seen at a low angle, so this much sky is mirrored in each unit of it.
const foreshortening: F32 = 3.6

// Everything that's behind the reeds and the birds, with the reflection of `flock` in the water.
// `blur` is the width of a pixel.
pub fn backdrop(sky: Sky, flock: Crowding, at: Vec2, blur: F32) -> Rgb {
  if at.y <= 0 {
    return sky.color_at(at).mix(shore_color(sky, at), shore_cover(at, blur))
  }

  ripple = ripple_at(at, sky.time)
  mirrored = vec2(at.x + ripple * (0.6 + at.y * 0.35), -at.y * (1 + ripple * 0.35))
  overhead = mirrored * vec2(1, foreshortening)
  reflection =
    sky.color_at(overhead).mix(shore_color(sky, mirrored), shore_cover(mirrored, 0.3) * 0.85)
  water = reflection * rgb(0.74, 0.72, 0.78) * (1 + ripple * 0.2) + glitter(sky, at, ripple)
  water * exp(flock.at(overhead).density * -0.45) * (1 - reeds.shadow(at))
}

// From -1 to 1. Ripples look finer the farther away they are.
fn ripple_at(at: Vec2, time: F32) -> F32 {
  on_water = vec2(at.x * 3.5, 700) / (at.y + 11)
  noise(on_water + vec2(time * 0.2, time * 0.7)) + noise(on_water * 2.3 - vec2(0, time * 0.9)) - 1
}

fn glitter(sky: Sky, at: Vec2, ripple: F32) -> Rgb {
  in_sun_path = exp(-((at.x - sky.sun.x) / (3 + at.y * 0.4)).powi(2))
  sky.colors.glow * (in_sun_path * smoothstep(0, 0.5, ripple) * smoothstep(4, -3, sky.sun.y))
}

fn shore_color(sky: Sky, at: Vec2) -> Rgb {
  sky.colors.shade * 0.3 + sky.colors.glow * (0.4 * exp(-(at - sky.sun).length() / 16))
}

// How much of the sky is hidden by hazy hills, a line of trees and a windpump.
fn shore_cover(at: Vec2, blur: F32) -> F32 {
  if at.y < -10 { return 0 }
  hills = 0.8 + noise(vec2(at.x * 0.03, 7.5)) * 4.5
  copses = smoothstep(0.4, 0.75, noise(vec2(at.x * 0.09, 2.5)))
  trees = 0.45 + copses * (0.7 + noise(vec2(at.x * 0.7, 0.5)) * 1.5) + noise(at * 2.8) * 0.45
  max(
    smoothstep(-blur, blur, at.y + hills) * 0.36,
    smoothstep(-blur, blur, max(at.y + trees, inside_windpump(at))),
  )
}

// How far a place is inside the windpump's outline.
fn inside_windpump(at: Vec2) -> F32 {
  from_hub = at - vec2(47, -5)
  tower = min(0.5 + from_hub.y * 0.11 - abs(from_hub.x), from_hub.y + 0.5)
  turned = from_hub.rotate(direction(0.6)).abs()
  (along, across) = (max(turned.x, turned.y), min(turned.x, turned.y))
  sails = min(0.06 + smoothstep(0.7, 1, along) * 0.18 - across, 3.2 - along)
  max(tower, sails)
}

// The mist that rises off the water as the air cools, and drifts in among the reeds.
pub fn mist(sky: Sky, at: Vec2) -> Rgba {
  band = smoothstep(-4, 3, at.y) * smoothstep(26, 6, at.y) * smoothstep(0.62, 0.95, sky.dusk)
  if band == 0 { return transparent }
  drifted = vec2(at.x - sky.time * 0.9, at.y * 7) * 0.04
  swirl = noise(drifted) * 0.65 + noise(drifted * 2.6 + vec2(sky.time * 0.05, 0)) * 0.35
  (sky.colors.middle * 0.9 + 0.06).with_alpha(band * smoothstep(0.25, 0.85, swirl) * 0.55)
}
