// The field notes: an evening's reports, and the viewer's best dives.
import fields
import ./dive_log { Report }

const reports_kept = 20

// A report `is_best_yet` if it set a new best for the visit when it came.
pub data Entry { report: Report, is_best_yet: Bool }
pub Entry is fields.Fields

// `latest` is newest first. `unaware` counts the birds that have seen none of the reported dives.
pub type Notes {
  pub readonly latest: List<Entry> = [],
  pub readonly count: Int = 0,
  pub readonly unaware: u32,
  pub readonly evening_best: Entry? = none,
  pub readonly visit_best: Entry? = none,
}
  claim @latest.size == min(@count, 20)
  // A best is a dive of mine that warned somebody, and no dive of mine in the notes did better.
  claim if @evening_best is some(best) { best.report.is_mine and best.report.figures.warned > 0 }
  claim if @visit_best is some(best) { best.report.is_mine and best.report.figures.warned > 0 }
  claim every entry in @latest { score(entry) <= score(@evening_best) }
  claim score(@evening_best) <= score(@visit_best)

// Only my own dives score.
spec fn score(entry: Entry?) -> Int {
  if entry is some(it) and it.report.is_mine { it.report.figures.warned } else { 0 }
}

// The earlier wins a tie.
spec fn is_better_of(best: Entry?, earlier: Entry?, later: Entry) -> Bool {
  best == if score(later) > score(earlier) { some(later) } else { earlier }
}

pub fn Notes.new(bird_count: u32) -> Notes { Notes { unaware: bird_count } }

pub fn Notes.begin_evening(edit self, bird_count: u32) {
  claim @latest.is_empty() and @count == 0 and @unaware == bird_count and @evening_best is none
  claim @visit_best == old @visit_best

  self = Notes { unaware: bird_count, visit_best: @visit_best }
}

pub fn Notes.add(edit self, report: Report, unaware: u32) {
  claim @count == old @count + 1 and @unaware == unaware
  claim @latest[0].report == report and @latest[1..] == (old @latest)[..@latest.size - 1]
  claim @latest[0].is_best_yet == (@visit_best != old @visit_best)
  claim is_better_of(@visit_best, old @visit_best, @latest[0])
  claim is_better_of(@evening_best, old @evening_best, @latest[0])

  entry = Entry { report, is_best_yet: beats(report, @visit_best) }
  if entry.is_best_yet { @visit_best = entry }
  if beats(report, @evening_best) { @evening_best = entry }

  @latest.insert(0, entry)
  @latest.truncate(reports_kept)
  @count += 1
  @unaware = unaware
}

fn beats(report: Report, best: Entry?) -> Bool {
  report.is_mine and report.figures.warned > (best?.report.figures.warned else 0)
}

pub fn Notes.my_latest(self) -> Entry? { @latest.first_where(entry => entry.report.is_mine) }
