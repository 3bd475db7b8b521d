// All the starlings, which live on the GPU.
import gpu
import shading { Vec2, random, saturate, smoothstep }
import ./airspace { Cells }
import ./alarm { Alarm, Attention, Roll }
import ./bird { Bird }
import ./crowding { Crowding }
import ./falcon { Threat }
import ./landing
import ./neighbors { Nearest }
import ./reeds { Reed }
import ./roost { Roost, places_per_reed }
import ./wheeling { Wheel }

pub const full_size = 100_000
const smallest_size = 1000
pub type BirdCount = u32 where smallest_size <= it <= full_size

pub fn size_nearest_to(asked: Int) -> BirdCount {
  claim every size: BirdCount { (Int(result) - asked).abs() <= (Int(size) - asked).abs() }

  BirdCount(asked.clamp(smallest_size, full_size))
}

const personal_space: F32 = 0.26
const fine_cells = Cells { rows: 96 }
const coarse_cells = Cells { rows: 32 }

// At this pace a warning crosses the flock about twice as fast as the falcon can dive.
const most_instants_per_step: F32 = 9
const steps_between_rolls = 10

pub type Flock {
  pub readonly birds: gpu.Buffer<Bird>,
  pub readonly warnings: Alarm,
  pub readonly nearest: gpu.Buffer<Nearest>,
  // Whether each bird saw the falcon dive in the latest step.
  pub readonly sightings: gpu.Buffer<Bool>,
  pub readonly roosting: Roost,
  pub readonly thickness: Crowding,
  // How many times farther apart the birds are than in a flock of full size.
  pub readonly sparseness: F32,
  seed: u32 = 0,
}
  claim @birds.size
    == @roosting.perches.size
    == @warnings.rolls.size
    == @nearest.size
    == @sightings.size
  // The roost's places are those on the bed's reeds, and are enough for the largest flock.
  claim @birds.size <= full_size <= @roosting.place_count() == reeds.count * places_per_reed
  claim @warnings.rest >= steps_between_rolls

// There are this many birds, and the roost has a perch for each and agrees with itself. A type's
// claim can't read a Buffer's items, so each function that makes or steps a flock claims this.
pub spec fn Flock.accounts_for(self, count: Int) -> Bool {
  @birds.size == @roosting.perches.size == count and @roosting.is_in_agreement()
}

pub fn Flock.new(count: BirdCount, wheel: Wheel) -> Flock {
  claim result.accounts_for(count) and result.warnings.is_within_strength()

  // In a sparser flock each copy of a roll goes farther, so fewer are made in a step.
  sparseness = (full_size / F32(count)).sqrt()
  instants_per_step = (most_instants_per_step / sparseness).ceil().to_int_clamped(1, 100)
  birds = gpu.Buffer.filled_by(count, number => Bird(u32.wrap(number), wheel))
  Flock {
    warnings: Alarm(count, u32(instants_per_step * steps_between_rolls)),
    nearest: gpu.Buffer.filled(count, neighbors.alone),
    sightings: gpu.Buffer.filled(count, false),
    roosting: Roost(count, reeds.count),
    thickness: Crowding(places_of(birds), fine_cells),
    birds,
    sparseness,
  }
}

// `stems` are the reeds, in the order of their numbers.
pub fn Flock.step(edit self, wheel: Wheel, threat: Threat, stems: gpu.Buffer<Reed>, seconds: F32) {
  claim @accounts_for(old @birds.size)
  claim @rolled_by_the_rules(old @warnings.rolls.items())
  claim @warnings_spread_from(old @warnings)

  // The neighbors that a bird copies are those that were found for it in this step.
  claim last neighbors.find returned found and identical(found, @nearest)

  @take_places(threat)
  @sit_or_leave(threat, stems, wheel.time, seconds)

  places = places_of(@birds)
  @thickness = Crowding(places, fine_cells)
  @nearest = neighbors.find(places)
  @sightings = gpu.Buffer.filled_by(places.size, number => {
    places.items()[number] is some(at) and threat.is_seen_diving_from(at)
  })

  @pass_warnings()
  @fly(Crowding(places, coarse_cells), wheel, threat, seconds)
}

fn places_of(birds: gpu.Buffer<Bird>) -> gpu.Buffer<Vec2?> {
  gpu.Buffer.filled_by(birds.size, number => birds.items()[number].place_in_air())
}

fn Flock.take_places(edit self, threat: Threat) {
  @seed = @seed +% full_size
  @roosting.settle(gpu.Buffer.filled_by(@birds.size, number => {
    one = @birds.items()[number]
    landing.wish(one, @roosting.perches.items()[number], threat, random(@seed +% one.number))
  }))
}

// The roost has the last word on which birds are sitting.
fn Flock.sit_or_leave(edit self, threat: Threat, stems: gpu.Buffer<Reed>, time: F32, seconds: F32) {
  @birds.each((number, edit one) => {
    if @roosting.perches.items()[number] is some(place) {
      one.sit(stems.items()[place / places_per_reed].perch(place, time), seconds)
    } else if one.intent is :roosting {
      one.burst_from(threat.at)
    }
  })
}

pub fn Flock.instants_per_step(self) -> u32 { @warnings.rest / steps_between_rolls }

// A bird that began a roll in this step is in the air, and either saw the falcon or copied one of
// its nearest. A rested bird in the air that saw the falcon did begin one.
spec fn Flock.rolled_by_the_rules(self, before: [Roll]) -> Bool {
  rolls = @warnings.rolls.items()
  every number, roll in rolls {
    is_flying = @roosting.perches.items()[number] is none
    saw_falcon = @sightings.items()[number]
    if roll.age < @instants_per_step() {
      is_flying and (saw_falcon or roll.copies_one_of(@nearest.items()[number], rolls))
    } else {
      roll.continues(before[number])
        and not (is_flying and saw_falcon and before[number].age >= @warnings.rest)
    }
  }
}

pub spec fn Flock.warnings_spread_from(self, before: Alarm) -> Bool {
  @warnings.rest == before.rest
    and (@warnings.is_within_strength() or not before.is_within_strength())
    and @warnings.spreads_from(
      before.rolls.items(),
      @sightings.items().has(true),
      @instants_per_step(),
    )
}

fn Flock.pass_warnings(edit self) {
  claim @rolled_by_the_rules(old @warnings.rolls.items())
  claim @warnings_spread_from(old @warnings)
  claim identical(self, Flock { ..old self, warnings: @warnings, birds: @birds })

  // A proof can't follow a GPU's loop that has floats in it, so this one doesn't read the birds.
  attention = gpu.Buffer.filled_by(@nearest.size, number => {
    if @roosting.perches.items()[number] is not none {
      return Attention { neighbors: neighbors.alone, sees_falcon: false }
    }

    Attention { neighbors: @nearest.items()[number], sees_falcon: @sightings.items()[number] }
  })

  instants = @instants_per_step()
  @warnings.advance_by(instants, attention)
  @birds.each((number, edit one) => {
    if @warnings.rolls.items()[number].age < instants { one.feel_roll() }
  })
}

fn Flock.fly(edit self, around: Crowding, wheel: Wheel, threat: Threat, seconds: F32) {
  @birds = gpu.Buffer.filled_by(@birds.size, number => {
    var one = @birds.items()[number]
    if one.intent is :roosting { return one }

    company = one.watch(@nearest.items()[number], @birds.items(), personal_space * @sparseness)
    if landing.loses_nerve(one, wheel.dusk) { one.shy() }
    one.intent = landing.next_intent(one, company, wheel)
    steering = match one.intent {
      :descending => landing.descending(one, company, wheel)
      :searching => landing.searching(one, wheel.time)
      else => one.flocking(company, @thickness.at(one.at), around.at(one.at), wheel)
    }

    one.fly(steering + threat.escape_from(one.at), seconds)
    one
  })
}

// How far a bird was rolled over, from 0 to 1, at this share of a step before the latest one.
pub fn Flock.bank_of(self, number: Size, steps_ago: F32) -> F32 {
  roll = @warnings.rolls.items()[number]
  steps = F32(roll.age) / F32(@warnings.rest) * steps_between_rolls - steps_ago
  vigor = saturate(F32(roll.strength) / F32(@warnings.rest) / 1.5)
  smoothstep(0, 1.2, steps) * smoothstep(5.5, 1.5, steps) * vigor
}
