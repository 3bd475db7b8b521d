// The field notes: an evening's reports, and the viewer's best dives.
import fields
import ./dive_log { Report }

const reports_kept = 20

// A report `is_best_yet` if it set the visit's best for its size of flock when it came.
pub data Entry { report: Report, is_best_yet: Bool }
pub Entry is fields.Fields

// `latest` is newest first. `unaware` counts the birds that have seen none of the reported dives.
// `bird_count` is the size of this evening's flock, and `visit_bests` has the best for each size.
pub type Notes {
  pub readonly bird_count: u32,
  pub readonly latest: List<Entry> = [],
  pub readonly count: Int = 0,
  pub readonly unaware: u32,
  pub readonly evening_best: Entry? = none,
  visit_bests: Map<u32, Entry> = Map(),
}
  claim @latest.size == min(@count, 20)
  // A best is a dive of mine that warned somebody, and no dive of mine in the notes did better.
  claim if @evening_best is some(best) { best.report.is_mine and best.report.figures.warned > 0 }
  claim every _, best in @visit_bests { best.report.is_mine and best.report.figures.warned > 0 }
  claim every entry in @latest { score(entry) <= score(@evening_best) }
  claim score(@evening_best) <= score(@visit_bests.get(@bird_count))
  // A best is of a dive at a flock of the very size that it's kept for.
  claim if @evening_best is some(best) { flock_of(best.report) == @bird_count }
  claim every size, best in @visit_bests { flock_of(best.report) == size }

// Every bird is in one of these three figures.
fn flock_of(report: Report) -> Int {
  Int(report.figures.saw_it) + report.figures.warned + report.figures.unmoved
}

// Only my own dives score.
spec fn score(entry: Entry?) -> Int {
  if entry is some(it) and it.report.is_mine { it.report.figures.warned } else { 0 }
}

// The earlier wins a tie.
spec fn is_better_of(best: Entry?, earlier: Entry?, later: Entry) -> Bool {
  best == if score(later) > score(earlier) { some(later) } else { earlier }
}

pub fn Notes.new(bird_count: u32) -> Notes { Notes { bird_count, unaware: bird_count } }

// The visit's best for a flock of this evening's size.
pub fn Notes.visit_best(self) -> Entry? {
  claim if result is some(best) { flock_of(best.report) == @bird_count }

  @visit_bests.get(@bird_count)
}

pub fn Notes.begin_evening(edit self, bird_count: u32) {
  claim @latest.is_empty() and @count == 0 and @unaware == bird_count and @evening_best is none
  claim @bird_count == bird_count and identical(@visit_bests, old @visit_bests)

  self = Notes { bird_count, unaware: bird_count, visit_bests: @visit_bests }
}

pub fn Notes.add(edit self, report: Report, unaware: u32) {
  require flock_of(report) == @bird_count
  claim @count == old @count + 1 and @unaware == unaware and @bird_count == old @bird_count
  claim @latest[0].report == report and @latest[1..] == (old @latest)[..@latest.size - 1]
  claim @latest[0].is_best_yet == (@visit_best() != old @visit_best())
  claim is_better_of(@visit_best(), old @visit_best(), @latest[0])
  claim is_better_of(@evening_best, old @evening_best, @latest[0])

  // No size's best is lost or made worse, and a dive leaves those of other sizes alone.
  claim every size, best in old @visit_bests { score(@visit_bests.get(size)) >= score(best) }
  claim every size: u32 {
    size == flock_of(report) or @visit_bests.get(size) == (old @visit_bests).get(size)
  }

  entry = Entry { report, is_best_yet: beats(report, @visit_best()) }
  if entry.is_best_yet { @visit_bests[@bird_count] = entry }
  if beats(report, @evening_best) { @evening_best = entry }

  @latest.insert(0, entry)
  @latest.truncate(reports_kept)
  @count += 1
  @unaware = unaware
}

fn beats(report: Report, best: Entry?) -> Bool {
  report.is_mine and report.figures.warned > (best?.report.figures.warned else 0)
}

pub fn Notes.my_latest(self) -> Entry? { @latest.first_where(entry => entry.report.is_mine) }
