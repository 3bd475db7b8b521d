// The counts that the page shows, and the story that they tell.
import gpu
import ./flock { Flock }
import ./roost

// The birds that are rolling, wary or going down are all among those that are flying.
pub data Census {
  flying: Int,
  roosting: Int = 0,
  rolling: Int = 0,
  wary: Int = 0,
  going_down: Int = 0,
}

// Counts that the GPU has been asked for. They're all of the same moment, however late they're
// read.
pub type Tally {
  flying: gpu.Value<u32>,
  roosting: gpu.Value<u32>,
  rolling: gpu.Value<u32>,
  wary: gpu.Value<u32>,
  going_down: gpu.Value<u32>,
}

pub spec fn Tally.total(self) -> Int { @flying.get() + @roosting.get() }

pub fn Tally.new(starlings: Flock) -> Tally {
  proved require starlings.roosting.is_in_agreement()
  claim result.flying.get() == starlings.roosting.flying()
  claim result.total() == starlings.birds.size

  proof roost.no_bird_is_lost(starlings.roosting)
  Tally {
    flying: starlings.roosting.count_flying(),
    roosting: starlings.roosting.count_roosting(),
    rolling: starlings.birds.count(one => starlings.bank_of(one.number, 0) > 0),
    wary: starlings.birds.count(one => one.wary_seconds > 0),
    going_down: starlings.birds.count(one => one.intent is :descending | :searching),
  }
}

pub fn Tally.read(self) -> Census {
  claim result.flying == @flying.get() and result.flying + result.roosting == @total()

  Census {
    flying: await @flying.read(),
    roosting: await @roosting.read(),
    rolling: await @rolling.read(),
    wary: await @wary.read(),
    going_down: await @going_down.read(),
  }
}

pub fn Census.story(self, dusk: F32) -> Str {
  if dusk == 1 {
    return "It’s too dark to hunt. Another evening is on its way."
  }

  if @flying == 0 { return "Every bird has found a reed." }
  if @wary * 2 > @flying { return "The flock is on edge, and a wary bird won’t land." }
  if @roosting > @flying * 9 { return "The last few are looking for a place." }
  if @roosting > 0 { return "Someone has gone first, and the rest pour after." }
  if @going_down * 100 > @flying { return "The boldest dip toward the reeds, and think again." }
  if dusk > 0.3 { return "The birds are tiring, but nobody wants to go first." }
  "Each bird is watching its seven nearest neighbors."
}
