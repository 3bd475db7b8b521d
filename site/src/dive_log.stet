// Follows an evening's dives, each from its start until its last warning has died away. A warning
// outlasts a short dive, so as many as three can be open at once.
import gpu
import ./alarm { Alarm }
import ./counting
import ./dive { Dive, Figures }

pub data Report { number: Int, is_mine: Bool, figures: Figures }

// A report that the GPU has been asked for. `unaware` counts the birds that saw neither this dive
// nor an earlier one.
pub data Pending {
  number: Int,
  is_mine: Bool,
  figures: gpu.Value<Figures>,
  unaware: gpu.Value<u32>,
}

pub fn Pending.read(self) -> Report {
  claim result.figures == @figures.get()

  Report { number: @number, is_mine: @is_mine, figures: await @figures.read() }
}

// `open` and `pending` are oldest first. `have_seen` says which birds saw any dive that has closed.
pub type DiveLog {
  count: Int = 0,
  open: List<Dive> = [],
  pending: List<Pending> = [],
  have_seen: gpu.Buffer<Bool>,
}

// Every report that's due makes sense, and the open dives are on course for theirs to.
pub spec fn DiveLog.agrees_with(self, warnings: Alarm) -> Bool {
  warnings.is_within_strength()
    and @open.all(one => one.agrees_with(warnings))
    and make_sense(@pending, warnings.rolls.size)
}

pub spec fn make_sense(reports: [Pending], bird_count: Int) -> Bool {
  reports.all(report => report.figures.get().make_sense(bird_count))
}

pub fn DiveLog.new(bird_count: u32) -> DiveLog {
  DiveLog { have_seen: gpu.Buffer.filled(bird_count, false) }
}

// This comes between the falcon's step and the flock's.
pub fn DiveLog.follow_falcon(
  edit self,
  is_diving: Bool,
  is_pressed: Bool,
  perches: gpu.Buffer<u32?>,
) {
  claim every warnings: Alarm {
    if warnings.rolls.size == perches.size and (old self).agrees_with(warnings) {
      @agrees_with(warnings)
    }
  }

  if is_diving and not @open.any(one => one.is_under_way) {
    @count += 1
    @open.push(Dive(@count, perches))
  }

  if edit @open.last() is some(latest) { latest.follow_falcon(is_diving, is_pressed) }
}

// This comes after the flock's step.
pub fn DiveLog.watch(
  edit self,
  warnings: Alarm,
  instants: u32,
  sightings: gpu.Buffer<Bool>,
  perches: gpu.Buffer<u32?>,
) {
  claim if instants > 0
      and warnings.is_within_strength()
      and make_sense(old @pending, warnings.rolls.size)
      and (old @open).all(one => one.is_a_step_behind(warnings, instants, sightings.items())) {
    @agrees_with(warnings)
  }

  spec before = @open
  for k, edit one in @open {
    invariant every done in 0..k {
      if instants > 0 and before[done].is_a_step_behind(warnings, instants, sightings.items()) {
        @open[done].agrees_with(warnings)
      }
    }

    one.watch(warnings, instants, sightings, perches)
  }

  if @open.first() is some(oldest) and oldest.has_died_away(warnings) { @close_oldest() }
}

fn DiveLog.close_oldest(edit self) {
  oldest = @open.remove(0)
  @have_seen.each((bird, edit has_seen) => { has_seen = has_seen or oldest.was_seen_by(bird) })
  @pending.push(Pending {
    number: oldest.number,
    is_mine: oldest.is_mine,
    figures: oldest.figures(),
    unaware: counting.count(@have_seen, has_seen => not has_seen),
  })
}

pub fn DiveLog.take_pending(edit self) -> List<Pending> { replace(edit @pending, []) }
