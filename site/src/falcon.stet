// The falcon, and how it answers to whoever is flying it.
import shading { Vec2, clamp, direction, mix, modulo, sign, sin, smoothstep, vec2 }

const cruising_speed: F32 = 16
const diving_speed: F32 = 31
const sighting_distance: F32 = 7
const trail_length = 24

// Where the falcon is asked to go, and whether to dive there.
pub data Aim { at: Vec2, is_diving: Bool }

// Where the falcon goes when it's too dark to hunt.
pub const homeward = Aim { at: vec2(300, -250), is_diving: false }

// With nobody flying it, the falcon climbs beside the flock and dives through it now and then.
// It gives up at sunset.
pub fn instinct(time: F32, is_before_sunset: Bool, prey: Vec2) -> Aim {
  if 2 < modulo(time, 13) < 3.4 and is_before_sunset { return Aim { at: prey, is_diving: true } }
  Aim { at: vec2(sin(time * 0.24) * 44, -64), is_diving: false }
}

// `tuck` goes from 0 to 1 as the wings fold for a dive. `trail` has its latest places, oldest
// first.
pub type Falcon {
  pub readonly at: Vec2,
  pub readonly heading: Vec2 = vec2(1, 0),
  pub readonly tuck: F32 = 0,
  pub readonly trail: List<(Vec2, F32)> = [],
  dive_seconds_left: F32 = 0,
  turn_rate: F32 = 0,
}

pub fn Falcon.new(at: Vec2) -> Falcon { Falcon { at } }

pub fn Falcon.is_diving(self) -> Bool { @dive_seconds_left > 0 }

pub fn Falcon.velocity(self) -> Vec2 { @heading * mix(cruising_speed, diving_speed, @tuck) }

pub fn Falcon.heading_before(self, seconds: F32) -> Vec2 {
  @heading.rotate(direction(-@turn_rate * seconds))
}

pub fn Falcon.step(edit self, aim: Aim, seconds: F32) {
  // A dive carries on for a moment after it's let go, so one click is enough for a whole one.
  @dive_seconds_left = if aim.is_diving { 1.2 } else { max(@dive_seconds_left - seconds, 0) }
  @tuck = mix(@tuck, if @is_diving() { 1 } else { 0 }, 5 * seconds)
  @turn_toward(aim.at - @at, seconds)

  @trail.push((@at, @tuck))
  if @trail.size > trail_length { _ = @trail.remove(0) }
  @at += @velocity() * seconds
}

// It can't stop, so it circles its goal. In a dive it follows through before it comes around.
fn Falcon.turn_toward(edit self, offset: Vec2, seconds: F32) {
  wanted = @heading.cross(offset).atan2(@heading.dot(offset))
  agility = if @is_diving() { 0.4 + 4.6 * smoothstep(6, 22, offset.length()) } else { 3.2 }
  @turn_rate = clamp(wanted * 6, -agility, agility)
  @heading = @heading.rotate(direction(@turn_rate * seconds)).normalize_or_zero()
}

// The falcon as the starlings see it.
pub data Threat { at: Vec2, heading: Vec2, tuck: F32, is_diving: Bool }

pub fn Falcon.threat(self) -> Threat {
  Threat { at: @at, heading: @heading, tuck: @tuck, is_diving: @is_diving() }
}

pub fn Threat.is_seen_diving_from(self, at: Vec2) -> Bool {
  @is_diving and (at - @at).length() < sighting_distance
}

// Whether a bird here would leave its reed. One with more `nerve`, from 0 to 1, sits tighter.
pub fn Threat.flushes(self, at: Vec2, nerve: F32) -> Bool {
  (at - @at).length() < (6 + @tuck * 7) * (1 - nerve * 0.6)
}

// The acceleration that takes a bird out of the falcon's path.
pub fn Threat.escape_from(self, at: Vec2) -> Vec2 {
  offset = at - (@at + @heading * (2 + @tuck * 3))
  aside = @heading.perpendicular() * sign(@heading.cross(offset))
  urgency = smoothstep(4.5 + @tuck * 2, 0.5, offset.length())
  (aside + offset.normalize_or_zero() * 0.6) * (urgency * (26 + @tuck * 26))
}
