// One starling, and how it flies.
import math { tau }
import shading { Vec2, direction, random, sin, sqrt, vec2 }
import ./alarm { watched_count }
import ./crowding { Crowd }
import ./neighbors { Nearest }
import ./wheeling { Wheel }

const cruising_speed: F32 = 12

// `quirk` is a number from 0 to 1 that keeps birds from doing things in unison.
pub data Bird { number: u32, quirk: F32, at: Vec2, velocity: Vec2 }

// The evening begins with the birds on a twisted sheet, which looks dark where it's seen edge on.
pub fn Bird.new(number: u32, wheel: Wheel) -> Bird {
  seed = Int(number) * 3
  quirk = random(seed + 2)
  spot = direction(random(seed) * tau) * sqrt(random(seed + 1))
  across = spot.y + sin(spot.y * 3 + spot.x * 4) * 0.25
  at = wheel.center()
    + vec2(spot.x * 44 + across * 7, across * (15 + spot.x * 5) + sin(spot.x * 3.4) * 7)
    + direction(quirk * 500) * (0.7 + quirk.powi(30) * 3)
  Bird { number, quirk, at, velocity: wheel.velocity_at(at) }
}

// What a bird makes of the seven that it watches. `offset` and `slip` are their average place and
// velocity, measured from its own, and `jostle` points away from any that are too close.
pub data Company {
  offset: Vec2 = Vec2.zero(),
  slip: Vec2 = Vec2.zero(),
  jostle: Vec2 = Vec2.zero(),
}

pub fn Bird.watch(self, nearest: Nearest, birds: [Bird], personal_space: F32) -> Company {
  var company = Company {}
  for number in nearest {
    other = birds.get(number) else continue
    offset = other.at - @at
    company.offset += offset / watched_count
    company.slip += (other.velocity - @velocity) / watched_count
    company.jostle -= offset.normalize_or_zero() * max(personal_space - offset.length(), 0)
  }

  company
}

// The acceleration of a bird that's wheeling with the flock. It shuns a crush that's `nearby`, and
// is drawn to the mass of birds that's `around` it.
pub fn Bird.flocking(self, company: Company, nearby: Crowd, around: Crowd, wheel: Wheel) -> Vec2 {
  following =
    company.slip * 6 + company.offset * min(company.offset.length() * 2, 3) + company.jostle * 80
  spreading = nearby.slope * (-24 * (nearby.density + 1) / (nearby.density + 0.3))
  gathering = around.slope * (40 / (around.density + 0.3))
  sweeping = (wheel.velocity_at(@at) - @velocity) * 1.5
  cruising = @velocity.normalize_or_zero() * ((cruising_speed - @velocity.length()) * 0.8)
  whim = direction(@quirk * 500 + wheel.time * (2 + @quirk * 2)) * (11 + @quirk.powi(60) * 70)
  following + spreading + gathering + sweeping + cruising + whim
}

pub fn Bird.fly(edit self, acceleration: Vec2, seconds: F32) {
  @velocity += acceleration * seconds
  @at += @velocity * seconds
}
