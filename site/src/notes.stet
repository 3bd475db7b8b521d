// The field notes: an evening's reports, and the viewer's best dives.
import fields
import ./dive_log { Report }

const reports_kept = 20

// A report `is_best_yet` if it set a new best for the visit when it came.
pub data Entry { report: Report, is_best_yet: Bool }
pub Entry is fields.Fields

// `latest` is newest first. `unaware` counts the birds that have seen none of the reported dives.
pub type Notes {
  pub readonly latest: List<Entry> = [],
  pub readonly count: Int = 0,
  pub readonly unaware: u32,
  pub readonly evening_best: Entry? = none,
  pub readonly visit_best: Entry? = none,
}

pub fn Notes.new(bird_count: u32) -> Notes { Notes { unaware: bird_count } }

pub fn Notes.begin_evening(edit self, bird_count: u32) {
  self = Notes { unaware: bird_count, visit_best: @visit_best }
}

pub fn Notes.add(edit self, report: Report, unaware: u32) {
  entry = Entry { report, is_best_yet: beats(report, @visit_best) }
  if entry.is_best_yet { @visit_best = entry }
  if beats(report, @evening_best) { @evening_best = entry }

  @latest.insert(0, entry)
  @latest.truncate(reports_kept)
  @count += 1
  @unaware = unaware
}

fn beats(report: Report, best: Entry?) -> Bool {
  report.is_mine and report.figures.warned > (best?.report.figures.warned else 0)
}

pub fn Notes.my_latest(self) -> Entry? { @latest.first_where(entry => entry.report.is_mine) }
