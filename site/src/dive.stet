// What one dive does to each bird, and the report that comes of it. A dive only reads the flock.
import gpu
import ./alarm { Alarm, Roll }
import ./counting

pub data Figures { saw_it: u32, warned: u32, unmoved: u32, longest_chain: u32, put_up: u32 }

// What has happened to one bird in a dive. `chain` is the most times that a roll had been passed on
// when this bird made it.
data Mark {
  is_sitting: Bool,
  saw_it: Bool = false,
  rolled: Bool = false,
  was_put_up: Bool = false,
  chain: u32 = 0,
}

fn Mark.is_warned(self) -> Bool { @rolled and not @saw_it }

fn Mark.is_unmoved(self) -> Bool { not @rolled and not @saw_it }

// When a dive began and ended, in instants ago. It `ended` at 0 while it's under way.
data Span { began: u32 = 0, ended: u32 = 0 }

// A roll belongs to the dive that was under way when its warning set out.
fn Span.owns(self, roll: Roll, full_strength: u32) -> Bool {
  @ended <= roll.instants_since_sighting(full_strength) < @began
}

pub type Dive {
  pub readonly number: Int,
  pub readonly is_mine: Bool = false,
  pub readonly is_under_way: Bool = true,
  span: Span = Span {},
  marks: gpu.Buffer<Mark>,
}

// `perches` are from before the dive's first step.
pub fn Dive.new(number: Int, perches: gpu.Buffer<u32?>) -> Dive {
  Dive {
    number,
    marks: gpu.Buffer.filled_by(perches.size, bird => {
      Mark { is_sitting: perches.items()[bird] is not none }
    }),
  }
}

pub fn Dive.follow_falcon(edit self, is_diving: Bool, is_pressed: Bool) {
  if not is_diving { @is_under_way = false }
  if @is_under_way and is_pressed { @is_mine = true }
}

// Takes note of a step of the flock, which had this many instants in it.
pub fn Dive.watch(
  edit self,
  warnings: Alarm,
  instants: u32,
  sightings: gpu.Buffer<Bool>,
  perches: gpu.Buffer<u32?>,
) {
  require @marks.size == warnings.rolls.size == sightings.size == perches.size

  @span.began += instants
  if not @is_under_way { @span.ended += instants }

  (span, is_under_way, full_strength) = (@span, @is_under_way, warnings.full_strength())
  @marks.each((bird, edit mark) => {
    if is_under_way {
      is_sitting = perches.items()[bird] is not none
      if sightings.items()[bird] { mark.saw_it = true }
      if mark.is_sitting and not is_sitting { mark.was_put_up = true }
      mark.is_sitting = is_sitting
    }

    roll = warnings.rolls.items()[bird]
    if roll.age < instants and span.owns(roll, full_strength) {
      mark.rolled = true
      mark.chain = max(mark.chain, roll.times_passed_on(full_strength))
    }
  })
}

// A warning loses strength in each instant, so by now the dive's last one has none left.
pub fn Dive.has_died_away(self, warnings: Alarm) -> Bool { @span.ended >= warnings.full_strength() }

pub fn Dive.was_seen_by(self, bird: Size) -> Bool { @marks.items()[bird].saw_it }

pub fn Dive.figures(self) -> gpu.Value<Figures> {
  saw_it = counting.count(@marks, mark => mark.saw_it)
  warned = counting.count(@marks, mark => mark.is_warned())
  unmoved = counting.count(@marks, mark => mark.is_unmoved())
  put_up = counting.count(@marks, mark => mark.was_put_up)
  var longest = gpu.Buffer.filled(1, u32(0))
  longest.scatter(@marks.size, max, bird => (0, @marks.items()[bird].chain))
  gpu.Value.made_by(() => Figures {
    saw_it: saw_it.get(),
    warned: warned.get(),
    unmoved: unmoved.get(),
    longest_chain: longest.items()[0],
    put_up: put_up.get(),
  })
}
