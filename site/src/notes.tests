import ./dive { Figures }

// Adds the next dive at a flock of 2,000. Ten birds see it, unless it warns nobody.
fn Notes.add_dive(edit self, warned: u32, is_mine: Bool = true) {
  saw_it: u32 = if warned > 0 { 10 } else { 0 }
  figures = Figures { saw_it, warned, unmoved: 2000 - saw_it - warned, longest_chain: 0, put_up: 0 }
  @add(Report { number: @count + 1, is_mine, figures }, @unaware - saw_it)
}

fn number_and_warned(best: Entry?) -> (Int, u32)? {
  best.map(entry => (entry.report.number, entry.report.figures.warned))
}

test "my best outlasts a tie, the falcon's own, twenty more dives and the evening" {
  var notes = Notes(2000)
  for warned in [u32(1700), 1900, 1900] { notes.add_dive(warned) }
  notes.add_dive(1990, is_mine: false)
  expect notes.latest.map(entry => entry.is_best_yet) == [false, false, true, true]
  expect notes.my_latest()?.report.number == 3

  for _ in 0..20 { notes.add_dive(0) }
  expect notes.latest.map(entry => entry.report.number) == List.filled_by(20, k => 24 - k)
  expect notes.count == 24 and notes.unaware == 1960
  expect number_and_warned(notes.evening_best) == (2, 1900)
  expect number_and_warned(notes.visit_best) == (2, 1900)

  notes.begin_evening(2000)
  expect notes.latest.is_empty() and notes.count == 0 and notes.unaware == 2000
  expect notes.evening_best is none

  notes.add_dive(1800)
  expect not notes.latest[0].is_best_yet
  expect number_and_warned(notes.evening_best) == (1, 1800)
  expect number_and_warned(notes.visit_best) == (2, 1900)
}

test "a dive has to warn at least one bird to be a best" {
  var notes = Notes(2000)
  notes.add_dive(0)
  expect notes.evening_best is none and notes.visit_best is none
  expect not notes.latest[0].is_best_yet

  notes.add_dive(1)
  expect notes.latest[0].is_best_yet and number_and_warned(notes.evening_best) == (2, 1)
}
