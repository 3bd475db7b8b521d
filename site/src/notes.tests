import ./dive { Figures }

// Adds the next dive at this evening's flock. Ten birds see it, unless it warns nobody, and
// they're new to the falcon while any such are left.
fn Notes.add_dive(edit self, warned: u32, is_mine: Bool = true) {
  saw_it: u32 = if warned > 0 { 10 } else { 0 }
  unmoved = @bird_count - saw_it - warned
  figures = Figures { saw_it, warned, unmoved, longest_chain: 0, put_up: 0 }
  @add(Report { number: @count + 1, is_mine, figures }, @unaware - min(saw_it, @unaware))
}

fn number_and_warned(best: Entry?) -> (Int, u32)? {
  best.map(entry => (entry.report.number, entry.report.figures.warned))
}

test "my best outlasts a tie, the falcon's own, twenty more dives and the evening" {
  var notes = Notes(2000)
  for warned in [u32(1700), 1900, 1900] { notes.add_dive(warned) }
  notes.add_dive(1990, is_mine: false)
  expect notes.latest.map(entry => entry.is_best_yet) == [false, false, true, true]
  expect notes.my_latest()?.report.number == 3

  for _ in 0..20 { notes.add_dive(0) }
  expect notes.latest.map(entry => entry.report.number) == List.filled_by(20, k => 24 - k)
  expect notes.count == 24 and notes.unaware == 1960
  expect number_and_warned(notes.evening_best) == (2, 1900)
  expect number_and_warned(notes.visit_best()) == (2, 1900)

  notes.begin_evening(2000)
  expect notes.latest.is_empty() and notes.count == 0 and notes.unaware == 2000
  expect notes.evening_best is none

  notes.add_dive(1800)
  expect not notes.latest[0].is_best_yet
  expect number_and_warned(notes.evening_best) == (1, 1800)
  expect number_and_warned(notes.visit_best()) == (2, 1900)
}

test "a dive has to warn at least one bird to be a best" {
  var notes = Notes(2000)
  notes.add_dive(0)
  expect notes.evening_best is none and notes.visit_best() is none
  expect not notes.latest[0].is_best_yet

  notes.add_dive(1)
  expect notes.latest[0].is_best_yet and number_and_warned(notes.evening_best) == (2, 1)
}

test "each size of flock has its own best, which is still there when I come back to it" {
  var notes = Notes(10_000)
  notes.add_dive(9000)

  notes.begin_evening(2000)
  expect notes.visit_best() is none
  notes.add_dive(1700)
  expect notes.latest[0].is_best_yet

  notes.begin_evening(10_000)
  expect number_and_warned(notes.visit_best()) == (1, 9000)
  notes.add_dive(8000)
  expect not notes.latest[0].is_best_yet

  notes.begin_evening(2000)
  expect number_and_warned(notes.visit_best()) == (1, 1700)
}

type Happening = evening(is_large: Bool) | dive(warned: u8, is_mine: Bool)

// The plain model keeps every dive of mine, with the size of its flock.
test "the visit's best is the most that I've warned in a flock of this size" (
  happenings: List<Happening>,
) {
  var notes = Notes(1500), size: u32 = 1500, mine = List<(u32, u32)>()
  for happening in happenings {
    match happening {
      :evening(is_large) => {
        size = if is_large { 30_000 } else { 1500 }
        notes.begin_evening(size)
      }
      :dive(warned, is_mine) => {
        notes.add_dive(warned, is_mine: is_mine)
        is_a_record = is_mine and warned > 0 and mine.all(it => it.0 != size or it.1 < warned)
        expect notes.latest[0].is_best_yet == is_a_record
        if is_mine and warned > 0 { mine.push((size, warned)) }
      }
    }

    expect notes.visit_best()?.report.figures.warned
      == mine.filter(it => it.0 == size).map(it => it.1).max()
  }
}
