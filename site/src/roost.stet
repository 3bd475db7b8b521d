// Who is sitting where in the reeds. Each bird knows its place and each place knows its bird, and
// other modules can only change either by `settle`, which keeps the two in agreement.
import gpu
import ./counting

// Places are numbered reed by reed, so a place's reed is its number divided by this.
pub const places_per_reed = 16

const nobody = u32.max_value()

// A bird that has no perch is flying.
pub type Roost { pub readonly perches: gpu.Buffer<u32?>, sitters: gpu.Buffer<u32?> }

// Whenever an entry of `from` names an entry of `to`, that one names it back.
spec fn is_named_back(from: [u32?], to: [u32?]) -> Bool {
  every k in 0..from.size {
    if from[k] is some(named) { named < to.size and to[named] is some(back) and back == k }
  }
}

pub spec fn Roost.is_in_agreement(self) -> Bool {
  is_named_back(@perches.items(), @sitters.items())
    and is_named_back(@sitters.items(), @perches.items())
}

pub spec fn Roost.place_count(self) -> Int { @sitters.size }

pub fn Roost.new(bird_count: u32, reed_count: u16) -> Roost {
  claim result.perches.size == bird_count and result.is_in_agreement()
  claim result.place_count() == reed_count * places_per_reed
  claim every perch in result.perches.items() { perch is none }

  vacant: u32? = none
  Roost {
    perches: gpu.Buffer.filled(bird_count, vacant),
    sitters: gpu.Buffer.filled(Int(reed_count) * places_per_reed, vacant),
  }
}

// Each bird wishes for a place, or for none if it wants to fly. If several wish for the same free
// place, one of them gets it.
pub fn Roost.settle(edit self, wishes: gpu.Buffer<u32?>) {
  require wishes.size == @perches.size
  spec before = old @perches.items()

  claim @perches.size == before.size and @is_in_agreement()
  claim @place_count() == old @place_count()

  // No bird is put where it didn't ask to be, or pushed off a place that it wants to keep.
  claim every bird, perch in @perches.items() { perch is none or perch == wishes.items()[bird] }
  claim if old @is_in_agreement() {
    every bird, wish in wishes.items() { before[bird] != wish or @perches.items()[bird] == wish }
  }

  first_comers = propose_sitters(wishes, @sitters.size)

  @sitters.each((place, edit sitter) => {
    sitter = if_named_back(sitter, wishes.items(), place)
    if sitter is none {
      sitter = if_named_back(first_comers.items()[place], wishes.items(), place)
    }
  })

  @perches.each((bird, edit perch) => {
    perch = if_named_back(wishes.items()[bird], @sitters.items(), bird)
  })
}

// Picks one of the birds that wish for each place. No claim rests on this, since `settle` checks
// it.
fn propose_sitters(wishes: gpu.Buffer<u32?>, place_count: Size) -> gpu.Buffer<u32> {
  var proposed = gpu.Buffer.filled(place_count, nobody)
  proposed.scatter(wishes.size, min, bird => {
    place = Int(try wishes.items()[bird])
    if place < place_count { (place, u32.wrap(bird)) } else { none }
  })

  proposed
}

// Returns `named` if its entry names `back`.
fn if_named_back(named: u32?, entries: [u32?], back: Int) -> u32? {
  entry = try entries.get(try named)
  if Int(try entry) == back { named } else { none }
}

pub spec fn Roost.flying(self) -> Int { @perches.items().count(perch => perch is none) }

pub spec fn Roost.roosting(self) -> Int { @sitters.items().count(sitter => sitter is not none) }

pub fn Roost.count_flying(self) -> gpu.Value<u32> {
  claim result.get() == @flying()

  counting.count(@perches, perch => perch is none)
}

pub fn Roost.count_roosting(self) -> gpu.Value<u32> {
  claim result.get() == @roosting()

  counting.count(@sitters, sitter => sitter is not none)
}

// The birds with no perch and the places with a bird on them add up to the whole flock.
pub proof fn no_bird_is_lost(roost: Roost) {
  require roost.is_in_agreement()
  claim roost.flying() + roost.roosting() == roost.perches.size

  (perches, sitters) = (roost.perches.items(), roost.sitters.items())
  as_many_birds_as_taken_places(perches, sitters, 0, sitters.size)
}

// This counts the birds that believe they're on the reed, whatever its own places say.
pub proof fn no_reed_is_overloaded(roost: Roost, reed: Size) {
  require roost.is_in_agreement()
  claim roost.perches.items().count(perch => is_on_reed(perch, reed)) <= places_per_reed

  (perches, sitters) = (roost.perches.items(), roost.sitters.items())
  from = min(reed * places_per_reed, sitters.size)
  to = min(from + places_per_reed, sitters.size)
  as_many_birds_as_taken_places(perches, sitters, from, to)
}

spec fn is_on_reed(perch: u32?, reed: Int) -> Bool {
  perch is some(place) and place / places_per_reed == reed
}

spec fn is_between(perch: u32?, from: Int, to: Int) -> Bool {
  perch is some(place) and from <= place < to
}

// Each place that's added to a range brings one more bird into it if it's taken, and otherwise
// none.
proof fn as_many_birds_as_taken_places(perches: [u32?], sitters: [u32?], from: Int, to: Int) {
  require is_named_back(perches, sitters) and is_named_back(sitters, perches)
  require 0 <= from <= to <= sitters.size
  decreases to
  claim perches.count(perch => is_between(perch, from, to))
    == sitters[from..to].count(sitter => sitter is not none)

  if from == to { return }
  as_many_birds_as_taken_places(perches, sitters, from, to - 1)
}
