// One starling, and how it flies.
import math { tau }
import shading { Vec2, direction, random, sin, sqrt, vec2 }
import ./alarm { watched_count }
import ./crowding { Crowd }
import ./neighbors { Nearest }
import ./wheeling { Wheel }

const cruising_speed: F32 = 12

pub type Intent = wheeling | descending | searching | roosting

pub data Bird {
  number: u32,
  // A number from 0 to 1 that keeps birds from doing things in unison.
  quirk: F32,
  at: Vec2,
  velocity: Vec2,
  intent: Intent = :wheeling,
  // The tiredness that rolling has added to the evening's own.
  exertion: F32 = 0,
  // How long it will be before the bird thinks of landing again.
  wary_seconds: F32 = 0,
}

// The evening begins with the birds on a twisted sheet, which looks dark where it's seen edge on.
pub fn Bird.new(number: u32, wheel: Wheel) -> Bird {
  seed = Int(number) * 3
  quirk = random(seed + 2)
  spot = direction(random(seed) * tau) * sqrt(random(seed + 1))
  across = spot.y + sin(spot.y * 3 + spot.x * 4) * 0.25
  at = wheel.center()
    + vec2(spot.x * 44 + across * 7, across * (15 + spot.x * 5) + sin(spot.x * 3.4) * 7)
    + direction(quirk * 500) * (0.7 + quirk.powi(30) * 3)
  Bird { number, quirk, at, velocity: wheel.velocity_at(at) }
}

pub fn Bird.place_in_air(self) -> Vec2? {
  if @intent is :roosting { none } else { @at }
}

// What a bird makes of the seven that it watches. `offset` and `slip` are their average place and
// velocity, measured from its own, and `jostle` points away from any that are too close.
pub data Company {
  offset: Vec2 = Vec2.zero(),
  slip: Vec2 = Vec2.zero(),
  jostle: Vec2 = Vec2.zero(),
  going_down: u32 = 0,
}

pub fn Bird.watch(self, nearest: Nearest, birds: [Bird], personal_space: F32) -> Company {
  var company = Company {}
  for number in nearest {
    other = birds.get(number) else continue
    if other.intent is not :wheeling { company.going_down += 1 }
    offset = other.at - @at
    company.offset += offset / watched_count
    company.slip += (other.velocity - @velocity) / watched_count
    company.jostle -= offset.normalize_or_zero() * max(1 - offset.length() / personal_space, 0)
  }

  company
}

// The acceleration of a bird that's wheeling with the flock. It shuns a crush that's `nearby`, and
// is drawn to the mass of birds that's `around` it.
pub fn Bird.flocking(self, company: Company, nearby: Crowd, around: Crowd, wheel: Wheel) -> Vec2 {
  following =
    company.slip * 6 + company.offset * min(company.offset.length() * 2, 3) + company.jostle * 19
  spreading = nearby.slope * (-24 * (nearby.density + 1) / (nearby.density + 0.3))
  gathering = around.slope * (40 / (around.density + 0.3))
  sweeping = (wheel.velocity_at(@at) - @velocity) * 1.5
  cruising = @velocity.normalize_or_zero() * ((cruising_speed - @velocity.length()) * 0.8)
  whim = direction(@quirk * 500 + wheel.time * (2 + @quirk * 2)) * (11 + @quirk.powi(60) * 70)
  following + spreading + gathering + sweeping + cruising + whim
}

pub fn Bird.fly(edit self, acceleration: Vec2, seconds: F32) {
  @velocity += acceleration * seconds
  @at += @velocity * seconds
  @wary_seconds = max(@wary_seconds - seconds, 0)
}

pub fn Bird.shy(edit self) { @wary_seconds = 2 + @quirk * 2 }

// A roll puts a bird off landing for now, but leaves it wanting to land sooner.
pub fn Bird.feel_roll(edit self) {
  @shy()
  @exertion = min(@exertion + 0.0006, 0.1)
}

// Flutters onto a perch, and then sways with it.
pub fn Bird.sit(edit self, perch: Vec2, seconds: F32) {
  @intent = :roosting
  @fly(((perch - @at) * 5 - @velocity) * 18, seconds)
}

pub fn Bird.burst_from(edit self, danger: Vec2) {
  @intent = :wheeling
  @velocity = (@at - danger).normalize_or_zero() * 8 + direction(@quirk * 900) * 9 - vec2(0, 20)
  @shy()
}
