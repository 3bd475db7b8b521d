// How a warning crosses the flock. Time passes here in instants, each of which is as long as a bird
// takes to react. Only `advance` changes an Alarm, so its claims cover every roll that is ever
// made.
import gpu

pub const watched_count = 7

// A bird's latest roll. `age` is 0 in the instant when it begins, and stops once the bird is
// rested. Each copy of a roll has less `strength` than the roll that it copies, so a warning fades.
pub data Roll { age: u32, strength: u32 }

pub spec fn Roll.continues(self, earlier: Roll) -> Bool {
  @age >= earlier.age and @strength == earlier.strength
}

// A roll at the sight of the falcon has the full strength, and each copy has one less.
pub fn Roll.times_passed_on(self, full_strength: u32) -> Int { Int(full_strength) - @strength }

// How long ago this roll's warning set out, since each copy takes one instant. It's only right
// until the bird is rested.
pub fn Roll.instants_since_sighting(self, full_strength: u32) -> Int {
  @age + @times_passed_on(full_strength)
}

pub type Rest = u32 where 1 <= it <= 1000

// A warning fades out in the time that this many rests take.
const rests_per_warning = 4

// What one bird is attending to. A neighbor's number that belongs to no bird is an empty place.
pub data Attention { neighbors: [u32; watched_count], sees_falcon: Bool }

// A bird has to `rest` for that many instants from the start of one roll before it can make
// another, which keeps a ripple from washing back over the birds that it came from. `spare` is
// where the next instant is worked out, so that every bird sees the same past.
pub type Alarm {
  pub readonly rest: Rest,
  pub readonly rolls: gpu.Buffer<Roll>,
  spare: gpu.Buffer<Roll>,
} where rolls.size == spare.size

pub fn Alarm.new(bird_count: Size, rest: Rest) -> Alarm {
  claim result.rolls.size == bird_count and result.is_within_strength()
  claim every roll in result.rolls.items() { roll.age == result.rest == rest }

  calm = Roll { age: rest, strength: 0 }
  Alarm {
    rest,
    rolls: gpu.Buffer.filled(bird_count, calm),
    spare: gpu.Buffer.filled(bird_count, calm),
  }
}

pub fn Alarm.full_strength(self) -> u32 { @rest * rests_per_warning }

pub spec fn Alarm.is_within_strength(self) -> Bool {
  @rolls.items().all(roll => roll.strength <= @full_strength())
}

// Whether this bird began a roll in the latest instant, and made it harder than `strength`.
spec fn just_rolled_harder(rolls: [Roll], bird: Int, strength: Int) -> Bool {
  0 <= bird < rolls.size and rolls[bird].age == 0 and rolls[bird].strength > strength
}

// Moves the whole flock on by one instant.
fn Alarm.advance(edit self, attention: gpu.Buffer<Attention>) {
  require attention.size == @rolls.size
  spec before = old @rolls.items()
  spec seen = attention.items()

  claim @rolls.size == before.size and @rest == old @rest

  // A bird rolls only if it sees the falcon, or a neighbor that it watches rolled an instant
  // earlier.
  claim every bird in 0..before.size {
    if @rolls.items()[bird].age == 0 and not seen[bird].sees_falcon {
      any other in seen[bird].neighbors {
        just_rolled_harder(before, other, @rolls.items()[bird].strength)
          and @rolls.items()[other].age == 1
      }
    }
  }

  // A warning sets out at full strength, and loses just one with each copy.
  claim every bird, roll in @rolls.items() {
    if roll.age == 0 and seen[bird].sees_falcon {
      roll.strength == @full_strength()
    } else if roll.age == 0 {
      any other in seen[bird].neighbors {
        other < before.size
          and before[other].age == 0
          and before[other].strength == roll.strength + 1
      }
    }
  }

  // A rested bird never misses the falcon, or a warning that has any strength left to pass on.
  claim every bird in 0..before.size {
    if before[bird].age >= @rest and @rolls.items()[bird].age != 0 {
      not seen[bird].sees_falcon
        and every other in seen[bird].neighbors { not just_rolled_harder(before, other, 1) }
    }
  }

  // A bird that has rolled is left to finish, and gets its rest on time.
  claim every bird in 0..before.size {
    if before[bird].age < @rest { @rolls.items()[bird].age == before[bird].age + 1 }
  }

  // Unless a bird begins a new roll, its last one only grows older.
  claim every bird, roll in @rolls.items() { roll.age == 0 or roll.continues(before[bird]) }

  @spare.each((bird, edit roll) => {
    roll = next_roll(@rolls.items()[bird], attention.items()[bird], @rolls.items(), @rest)
  })

  swap(edit @rolls, edit @spare)
}

// One of these neighbors made a harder roll, just an instant before this one.
pub spec fn Roll.copies_one_of(self, neighbors: [u32; watched_count], rolls: [Roll]) -> Bool {
  any other in neighbors {
    other < rolls.size and rolls[other].age == @age + 1 and rolls[other].strength > @strength
  }
}

// Moves on by several instants, which are too few for any bird to roll twice.
pub fn Alarm.advance_by(edit self, instants: u32, attention: gpu.Buffer<Attention>) {
  require attention.size == @rolls.size and instants <= @rest
  spec before = old @rolls.items()
  claim @rolls.size == before.size and @rest == old @rest
  claim @follows_from(before, attention.items(), instants)
  claim @spreads_from(before, attention.items().any(it => it.sees_falcon), instants)
  claim if old @is_within_strength() { @is_within_strength() }

  for done in 0..instants {
    invariant @follows_from(before, attention.items(), done)

    @advance(attention)
  }
}

// Each roll that began in these instants had a cause, and no rested bird ignored the falcon.
spec fn Alarm.follows_from(self, before: [Roll], seen: [Attention], instants: Int) -> Bool {
  every bird, roll in @rolls.items() {
    if roll.age < instants {
      seen[bird].sees_falcon or roll.copies_one_of(seen[bird].neighbors, @rolls.items())
    } else {
      roll.continues(before[bird])
        and (instants == 0 or before[bird].age < @rest or not seen[bird].sees_falcon)
    }
  }
}

// How many instants ago the falcon was seen, by the bird that this roll's warning started from.
pub spec fn Alarm.warning_age(self, roll: Roll) -> Int {
  roll.age + @full_strength() - roll.strength
}

// Each roll that began in these instants is of a warning that set out in them, when the falcon was
// seen, or of one that was already on its way and has aged by just that much.
pub spec fn Alarm.spreads_from(self, before: [Roll], was_falcon_seen: Bool, instants: Int) -> Bool {
  every roll in @rolls.items() {
    if roll.age < instants {
      (was_falcon_seen and @warning_age(roll) < instants) or any earlier in before {
        earlier.age == 0 and @warning_age(roll) == @warning_age(earlier) + instants
      }
    }
  }
}

fn next_roll(own: Roll, attention: Attention, rolls: [Roll], rest: Rest) -> Roll {
  if own.age < rest { return Roll { ..own, age: own.age + 1 } }
  if attention.sees_falcon { return Roll { age: 0, strength: rest * rests_per_warning } }

  warning = strongest_warning(attention.neighbors, rolls)
  if warning > 1 { Roll { age: 0, strength: warning - 1 } } else { own }
}

// The strength of the hardest roll that these birds have just begun, or 0 if there's none.
fn strongest_warning(neighbors: [u32; watched_count], rolls: [Roll]) -> u32 {
  var strongest: u32 = 0
  for other in neighbors {
    if rolls.get(other) is some(roll) and roll.age == 0 {
      strongest = max(strongest, roll.strength)
    }
  }

  strongest
}
