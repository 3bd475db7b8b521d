import shading { vec2 }
import ./falcon { Aim }
import ./flock { Flock }
import ./world { World }

// A thousand birds that a dive has caught as they land, so that some are doing each thing.
pub fn busy_flock() -> Flock {
  var evening = World(1000, dusk: 0.78)
  for tick in 0..120 {
    evening.step(if tick < 60 { none } else { Aim { at: vec2(4, -8), is_diving: true } })
  }

  evening.starlings
}

// In a flock of that size a step has one instant, and a roll shows for the five after its first.
pub fn is_mid_roll(starlings: Flock, number: Int) -> Bool {
  1 <= starlings.warnings.rolls.items()[number].age <= 5
}
