import ./test_helpers/sample_flocks { Row }

fn Dive.follow(edit self, edit row: Row, seen_by: List<Int> = [], steps: Int = 1) {
  for _ in 0..steps {
    row.step(seen_by)
    @watch(row.warnings, row.instants, row.sightings, row.perches)
  }
}

test "a bird counts once, and as having seen the dive even if it was too busy to roll" {
  (a, c, e) = (0, 2, 4)
  var row = Row(5)
  row.sit(e)
  var dive = Dive(1, row.perches)
  dive.follow(edit row, seen_by: [a])
  dive.follow(edit row, steps: 3)
  dive.follow(edit row, seen_by: [c])
  expect row.warnings.rolls.items()[c].age == 2

  dive.follow(edit row, steps: 15)
  dive.follow(edit row, seen_by: [a])
  dive.follow(edit row, steps: 3)
  expect row.warnings.rolls.items().map(roll => roll.age) == [3, 2, 1, 0, 10]
  expect dive.figures().get()
    == Figures { saw_it: 2, warned: 2, unmoved: 1, longest_chain: 3, put_up: 0 }
}

test "the longest chain is 0 if nobody copied" {
  var row = Row(3)
  var dive = Dive(1, row.perches)
  dive.follow(edit row, seen_by: [2], steps: 30)
  expect dive.figures().get()
    == Figures { saw_it: 1, warned: 0, unmoved: 2, longest_chain: 0, put_up: 0 }
}

test "a bird is put up once, and only if it leaves a reed while the dive is under way" {
  (at_once, twice, too_late, sits_tight) = (0, 1, 2, 3)
  var row = Row(5)
  for bird in [at_once, too_late, sits_tight] { row.sit(bird) }
  var dive = Dive(1, row.perches)
  row.leave(at_once)
  for _ in 0..2 {
    row.sit(twice)
    dive.follow(edit row)
    row.leave(twice)
    dive.follow(edit row)
  }

  dive.follow_falcon(false, false)
  row.leave(too_late)
  dive.follow(edit row)
  expect dive.figures().get()
    == Figures { saw_it: 0, warned: 0, unmoved: 5, longest_chain: 0, put_up: 2 }
}

// The warning sets out in the dive's very last instant.
test "a dive hasn't died away until its warning has gone as far as any can" {
  instants = u32(each(1, 2, 9))
  var row = Row(400, instants: instants)
  var dive = Dive(1, row.perches)

  // The first bird rolls alone, again and again. Each roll comes an instant later in its step.
  row.sit(1)
  dive.follow(edit row, seen_by: [0])
  while row.warnings.rolls.items()[0].age > 0 { dive.follow(edit row, seen_by: [0]) }
  row.leave(1)
  dive.follow_falcon(false, false)

  var steps = 0
  while not dive.has_died_away(row.warnings) {
    dive.follow(edit row)
    steps += 1
  }

  figures = dive.figures().get()
  expect steps == 40 and figures.warned == figures.longest_chain == 40 * instants - 1
}
