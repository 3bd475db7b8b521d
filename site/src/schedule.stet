// The rule for skips and new evenings: when the next evening is due, how it begins, and which
// evening a skip hurries. Nothing else decides any of that.
import ./flock { BirdCount }

// The opening evening is under way even before the page has a GPU to play it on. An evening is
// `lost` from when its GPU goes until another evening is asked for, or begins.
type Stage = under_way(is_hurried: Bool) | fading_out(hurries_next: Bool) | lost

// `bird_count` is the size that was chosen last, which the next evening begins with.
pub type Schedule { pub readonly bird_count: BirdCount, stage: Stage = :under_way(false) }

pub fn Schedule.new(bird_count: BirdCount) -> Schedule { Schedule { bird_count } }

pub fn Schedule.is_fading_out(self) -> Bool { @stage is :fading_out(_) }

// Whether the sun of the evening in the sky is being hurried.
pub fn Schedule.is_hurried(self) -> Bool { @stage is :under_way(true) }

// Whether a skip is waiting for the evening that follows a fade.
pub spec fn Schedule.hurries_next(self) -> Bool { @stage is :fading_out(true) }

pub fn Schedule.can_skip(self, is_before_sunset: Bool) -> Bool {
  match @stage {
    :under_way(_) => is_before_sunset
    :fading_out(_) => true
    :lost => false
  }
}

pub fn Schedule.skip_to_sunset(edit self, is_before_sunset: Bool) {
  claim @bird_count == old @bird_count and @is_fading_out() == old @is_fading_out()
  claim if old @stage is :lost { self == old self }

  if not @can_skip(is_before_sunset) { return }
  @stage = if @is_fading_out() { :fading_out(true) } else { :under_way(true) }
}

// This cancels any skip that was asked for before it.
pub fn Schedule.ask_for_new_evening(edit self) { @stage = :fading_out(false) }

// Another size is just like asking for a new evening. The same size changes nothing, and returns
// false.
pub fn Schedule.choose_size(edit self, bird_count: BirdCount) -> Bool {
  claim result == (bird_count != old @bird_count)
  claim self == if result { Schedule { bird_count, stage: :fading_out(false) } } else { old self }

  if bird_count == @bird_count { return false }
  @bird_count = bird_count
  @ask_for_new_evening()
  true
}

// A night that's over fades out, unless it's doing so already.
pub fn Schedule.end_night(edit self) {
  if not @is_fading_out() { @ask_for_new_evening() }
}

// A new evening that's on its way outlasts the loss, with its skip. Any other skip goes with the
// evening that it was for.
pub fn Schedule.lose_gpu(edit self) {
  claim @bird_count == old @bird_count
  claim if old @stage is :fading_out(_) { self == old self } else { @stage is :lost }
  claim not @is_hurried()

  if not @is_fading_out() { @stage = :lost }
}

// Where the evening on a new GPU begins. If a new one was on its way, this is that one.
pub fn Schedule.dusk_on_new_gpu(self, opening_dusk: F32) -> F32 {
  if @is_fading_out() { 0 } else { opening_dusk }
}

// The evening takes any skip that was waiting for it, and none from an evening that was lost.
pub fn Schedule.begin_evening(edit self) {
  claim @stage is :under_way(_)
  claim @is_hurried() == (old @stage is :under_way(true) | :fading_out(true))

  @stage = match @stage {
    :under_way(is_hurried) | :fading_out(is_hurried) => :under_way(is_hurried)
    :lost => :under_way(false)
  }
}
