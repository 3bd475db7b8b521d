// What one dive does to each bird, and the report that comes of it. A dive only reads the flock.
import gpu
import ./alarm { Alarm, Roll }
import ./counting

pub data Figures { saw_it: u32, warned: u32, unmoved: u32, longest_chain: u32, put_up: u32 }

// Every bird is in one of the first three figures, and a dive that nobody saw warns nobody.
pub spec fn Figures.make_sense(self, bird_count: Int) -> Bool {
  @saw_it + @warned + @unmoved == bird_count and (@saw_it > 0 or @warned == 0)
}

// What has happened to one bird in a dive. `chain` is the most times that a roll had been passed on
// when this bird made it.
data Mark {
  is_sitting: Bool,
  saw_it: Bool = false,
  rolled: Bool = false,
  was_put_up: Bool = false,
  chain: u32 = 0,
}

fn Mark.is_warned(self) -> Bool { @rolled and not @saw_it }

fn Mark.is_unmoved(self) -> Bool { not @rolled and not @saw_it }

// When a dive began and ended, in instants ago. It `ended` at 0 while it's under way.
data Span { began: u32 = 0, ended: u32 = 0 }

// A roll belongs to the dive that was under way when its warning set out.
fn Span.owns(self, roll: Roll, full_strength: u32) -> Bool {
  @ended <= roll.instants_since_sighting(full_strength) < @began
}

pub type Dive {
  pub readonly number: Int,
  pub readonly is_mine: Bool = false,
  pub readonly is_under_way: Bool = true,
  span: Span = Span {},
  marks: gpu.Buffer<Mark>,
}
  claim @span.ended <= @span.began and (@span.ended == 0 or not @is_under_way)
  claim @marks.size <= u32.max_value()

// Whether the dive was under way this many instants ago, counting from a moment that's `ahead`.
spec fn Dive.was_under_way(self, ago: Int, ahead: Int) -> Bool {
  ago < @span.began + ahead and (@is_under_way or ago >= @span.ended + ahead)
}

spec fn Dive.was_seen(self) -> Bool { @marks.items().any(mark => mark.saw_it) }

// Unless somebody has seen the dive, nobody has rolled for it, and no warning of it is on its way.
pub spec fn Dive.agrees_with(self, warnings: Alarm) -> Bool {
  @marks.size == warnings.rolls.size
    and (@was_seen()
      or (@marks.items().all(mark => not mark.rolled) and every roll in warnings.rolls.items() {
        roll.age > 0 or not @was_under_way(warnings.warning_age(roll), 0)
      }))
}

// The same, when the flock has taken a step that the dive has yet to watch.
pub spec fn Dive.is_a_step_behind(self, warnings: Alarm, instants: Int, sightings: [Bool]) -> Bool {
  @marks.size == warnings.rolls.size
    and (@was_seen()
      or (@is_under_way and sightings.has(true))
      or (@marks.items().all(mark => not mark.rolled) and every roll in warnings.rolls.items() {
        roll.age >= instants or not @was_under_way(warnings.warning_age(roll), instants)
      }))
}

// `perches` are from before the dive's first step.
pub fn Dive.new(number: Int, perches: gpu.Buffer<u32?>) -> Dive {
  require perches.size <= u32.max_value()

  Dive {
    number,
    marks: gpu.Buffer.filled_by(perches.size, bird => {
      Mark { is_sitting: perches.items()[bird] is not none }
    }),
  }
}

pub fn Dive.follow_falcon(edit self, is_diving: Bool, is_pressed: Bool) {
  if not is_diving { @is_under_way = false }
  if @is_under_way and is_pressed { @is_mine = true }
}

// Takes note of a step of the flock, which had this many instants in it.
pub fn Dive.watch(
  edit self,
  warnings: Alarm,
  instants: u32,
  sightings: gpu.Buffer<Bool>,
  perches: gpu.Buffer<u32?>,
) {
  require @marks.size == warnings.rolls.size == sightings.size == perches.size
  claim if instants > 0 and (old self).is_a_step_behind(warnings, instants, sightings.items()) {
    @agrees_with(warnings)
  }

  // It counts each roll whose warning set out while it was under way, and no other.
  claim every bird, mark in @marks.items() {
    roll = warnings.rolls.items()[bird]
    is_its_own = roll.age < instants and @span.ended <= warnings.warning_age(roll) < @span.began
    mark.rolled == ((old @marks.items())[bird].rolled or is_its_own)
  }

  // A bird that ever sees it stays among those that did, whether or not it rolls.
  claim every bird, mark in @marks.items() {
    mark.saw_it
      == ((old @marks.items())[bird].saw_it or (@is_under_way and sightings.items()[bird]))
  }

  @span.began += instants
  if not @is_under_way { @span.ended += instants }

  (span, is_under_way, full_strength) = (@span, @is_under_way, warnings.full_strength())
  @marks.each((bird, edit mark) => {
    if is_under_way {
      is_sitting = perches.items()[bird] is not none
      if sightings.items()[bird] { mark.saw_it = true }
      if mark.is_sitting and not is_sitting { mark.was_put_up = true }
      mark.is_sitting = is_sitting
    }

    roll = warnings.rolls.items()[bird]
    if roll.age < instants and span.owns(roll, full_strength) {
      mark.rolled = true
      chain = roll.times_passed_on(full_strength)
      if chain > mark.chain { mark.chain = u32(chain) }
    }
  })
}

// A warning loses strength in each instant, so by now the dive's last one has none left.
pub fn Dive.has_died_away(self, warnings: Alarm) -> Bool { @span.ended >= warnings.full_strength() }

pub fn Dive.was_seen_by(self, bird: Size) -> Bool { @marks.items()[bird].saw_it }

pub fn Dive.figures(self) -> gpu.Value<Figures> {
  spec marks = @marks.items()
  claim result.get().saw_it == marks.count(mark => mark.saw_it)
  claim result.get().warned == marks.count(mark => mark.rolled and not mark.saw_it)
  claim result.get().unmoved == marks.count(mark => not (mark.rolled or mark.saw_it))
  claim if @was_seen() or marks.all(mark => not mark.rolled) { result.get().make_sense(marks.size) }

  saw_it = counting.count(@marks, mark => mark.saw_it)
  warned = counting.count(@marks, mark => mark.is_warned())
  unmoved = counting.count(@marks, mark => mark.is_unmoved())
  put_up = counting.count(@marks, mark => mark.was_put_up)
  var longest = gpu.Buffer.filled(1, u32(0))
  longest.scatter(@marks.size, max, bird => (0, @marks.items()[bird].chain))
  gpu.Value.made_by(() => Figures {
    saw_it: saw_it.get(),
    warned: warned.get(),
    unmoved: unmoved.get(),
    longest_chain: longest.items()[0],
    put_up: put_up.get(),
  })
}
