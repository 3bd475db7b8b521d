// How a starling decides to land, and how it gets from the flock to a reed.
import shading { Vec2, abs, clamp, fract, mix, sign, sin, smoothstep, vec2 }
import ./bird { Bird, Company, Intent }
import ./falcon { Threat }
import ./reeds
import ./roost { places_per_reed }
import ./wheeling { Wheel }

// How tired a bird has to be to follow a neighbor down, to go on into the reeds, and to go first.
// Those that are tired enough to follow but not to go on make the flock's early feints.
const tired_to_follow: F32 = 0.1
const tired_to_roost: F32 = 0.6
const tired_to_lead: F32 = 0.75

// A bird's nerve fails at about this height, if it's going to.
const brink: F32 = -4

fn tiredness(one: Bird, dusk: F32) -> F32 { dusk + one.exertion + one.quirk * 0.015 }

// How tired a bird has to be to start down, when this many of its neighbors already have.
fn reluctance(one: Bird, going_down: u32, wheel: Wheel) -> F32 {
  boldness = one.quirk.powi(40)
  company = if going_down == 0 {
    mix(tired_to_lead, tired_to_follow, boldness)
  } else {
    tired_to_follow - F32(going_down) * 0.005
  }

  // It's easiest from just over the reeds, but by nightfall a bird will start from anywhere.
  mouth = vec2(funnel_middle(wheel, one.at.y), -8)
  distance = ((one.at - mouth) * vec2(1.7, 1)).length()
  company + distance * 0.021 * smoothstep(0.8, 0.6, wheel.dusk)
}

// What a bird that's in the air means to do next.
pub fn next_intent(one: Bird, company: Company, wheel: Wheel) -> Intent {
  tired = tiredness(one, wheel.dusk)
  match one.intent {
    _ if one.wary_seconds > 0 => :wheeling
    :wheeling if tired > reluctance(one, company.going_down, wheel) => :descending
    :descending if one.at.y > reeds.far_edge(one.at.x) - 3 => :searching
    else => one.intent
  }
}

pub fn loses_nerve(one: Bird, dusk: F32) -> Bool {
  one.intent is :descending and one.at.y > brink and tiredness(one, dusk) < tired_to_roost
}

// The funnel snakes from under the flock down to the middle of the bed.
fn funnel_middle(wheel: Wheel, y: F32) -> F32 {
  mix(4, wheel.center().x, 0.2 + 0.8 * smoothstep(8, -30, y))
    + sin(y * 0.13 + wheel.time * 0.8) * 2.2
}

// Birds spiral down the funnel, which from the side looks like a swing.
pub fn descending(one: Bird, company: Company, wheel: Wheel) -> Vec2 {
  radius = min(2.1 + (max(4 - one.at.y, 0) / 14).powi(3), 20) * (0.5 + fract(one.quirk * 77) * 0.7)
  goal_x = funnel_middle(wheel, one.at.y + 6) + radius * sin(one.quirk * 500 + wheel.time * 2.6)
  off_course = goal_x - one.at.x
  fall = mix(19, 8, smoothstep(3, 22, abs(off_course))) * (0.8 + fract(one.quirk * 191) * 0.4)
  (vec2(clamp(off_course * 3, -24, 24), fall) - one.velocity) * 4 + company.slip * 1.2
}

// A bird skims back and forth over the bed, at a depth of its own, until it finds a free place.
pub fn searching(one: Bird, time: F32) -> Vec2 {
  goal_y = reeds.far_edge(one.at.x) + reeds.depth * fract(one.quirk * 331 + time * 0.02)
  speed = (16 + fract(one.quirk * 53) * 16) * smoothstep(9, 3, abs(goal_y - one.at.y))
  wanted = vec2(skimming_direction(one) * speed, clamp((goal_y - one.at.y) * 3, -20, 20))
  (wanted - one.velocity) * vec2(3, 8)
}

// A bird picks a side, and keeps going until it nears the end of the bed. Some turn back sooner
// than others, so the roost doesn't end in a straight line.
fn skimming_direction(one: Bird) -> F32 {
  reach = reeds.half_width * (0.76 + fract(one.quirk * 47) * 0.18)
  if abs(one.at.x) > reach { return -sign(one.at.x) }
  if abs(one.velocity.x) > 12 { return sign(one.velocity.x) }
  if one.number % 2 == 0 { 1 } else { -1 }
}

// The place that a bird wants: its own unless the falcon flushes it, or one that it's passing over.
// `luck` is a new random number from 0 to 1 at each step.
pub fn wish(one: Bird, perch: u32?, threat: Threat, luck: F32) -> u32? {
  if threat.flushes(one.at, one.quirk) { return none }
  if perch is not none or one.intent is not :searching { return perch }

  // It passes up most of its chances, so the edge of the roost is ragged.
  place = u32((luck * places_per_reed * 6).to_int_clamped(0, 999))
  if place >= places_per_reed { return none }
  (try reeds.reed_under(one.at)) * places_per_reed + place
}
