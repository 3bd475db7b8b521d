// What the page shows of the evening that's in the sky.
import ./census { Census }
import ./dive_log { Report }
import ./flock { BirdCount }
import ./notes { Notes }
import ./world { sunset }

// `dusk` arrives with the counts, which can be well behind the sun. `is_before_sunset` keeps up
// with it.
pub type Readout {
  pub readonly counts: Census,
  pub readonly dusk: F32,
  pub readonly is_before_sunset: Bool,
  pub readonly field_notes: Notes,
}

pub fn Readout.new(bird_count: BirdCount, dusk: F32) -> Readout {
  Readout {
    counts: Census { flying: bird_count },
    dusk,
    is_before_sunset: dusk < sunset,
    field_notes: Notes(bird_count),
  }
}

// Only the notes have anything to keep from the evening before.
pub fn Readout.begin_evening(edit self, bird_count: BirdCount, dusk: F32) {
  @field_notes.begin_evening(bird_count)
  self = Readout { ..Readout(bird_count, dusk), field_notes: @field_notes }
}

pub fn Readout.show_sunset(edit self) { @is_before_sunset = false }

pub fn Readout.show_counts(edit self, counts: Census, dusk: F32, bird_count: BirdCount) {
  proved require counts.flying + counts.roosting == bird_count

  (@counts, @dusk) = (counts, dusk)
}

pub fn Readout.show_report(edit self, report: Report, unaware: u32, bird_count: BirdCount) {
  proved require report.figures.make_sense(bird_count)

  @field_notes.add(report, unaware)
}
