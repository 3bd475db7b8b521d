import ./test_helpers/plain_log { PlainLog }
import ./test_helpers/sample_flocks { Row }

// A row of birds, whose dives a test directs.
type Hunt { row: Row, log: DiveLog }

fn Hunt.new(size: u32, instants: u32 = 1) -> Hunt {
  Hunt { row: Row(size, instants: instants), log: DiveLog(size) }
}

fn Hunt.play(edit self, steps: Int, is_diving: Bool, seen_by: List<Int> = []) {
  for _ in 0..steps {
    @log.follow_falcon(is_diving, false, @row.perches)
    @row.step(seen_by)
    @log.watch(@row.warnings, @row.instants, @row.sightings, @row.perches)
  }
}

// Those who saw it, were warned and were unmoved, for each dive that has closed.
fn Hunt.splits(self) -> List<(u32, u32, u32)> {
  @log.pending.map(it => it.figures.get()).map(it => (it.saw_it, it.warned, it.unmoved))
}

test "a warning stays with its own dive, even once the next has begun" {
  z_sees_second = each(false, true)
  var hunt = Hunt(30)
  hunt.play(35, true)
  hunt.play(1, true, seen_by: [0])
  hunt.play(1, false)
  hunt.play(35, true)
  hunt.play(1, true, seen_by: if z_sees_second { [29] } else { [] })
  hunt.play(40, false)
  expect hunt.splits() == [(1, 29, 0), if z_sees_second { (1, 0, 29) } else { (0, 0, 30) }]
}

test "a warning that outlasts a whole dive isn't counted for the third" {
  var hunt = Hunt(50)
  hunt.play(1, true, seen_by: [0])
  for _ in 0..2 {
    hunt.play(1, false)
    hunt.play(36, true)
  }

  hunt.play(40, false)
  expect hunt.splits() == [(1, 39, 10), (0, 0, 50), (0, 0, 50)]
}

test "a bird that has seen only a later dive is still unaware in an earlier one's report" {
  var hunt = Hunt(5)
  for seen_by in [[0, 1], [1, 4]] {
    hunt.play(1, true, seen_by: seen_by)
    hunt.play(1, false)
  }

  hunt.play(40, false)
  expect hunt.log.take_pending().map(it => it.unaware.get()) == [3, 2]
  expect hunt.log.take_pending().is_empty()
}

type Few = Int where 0 <= it < 12
type Falcon = cruising | diving | pressed
data Spell { falcon: Falcon, steps: Few, seen_by: List<Few>, sitting: List<Few> }

// The birds that a spell names are spread along a row that's longer than a warning can cross.
test "any run of dives is reported as a plain log would report it" (
  spells: List<Spell>,
  is_quick: Bool,
) {
  set_time_limit(2m)
  instants: u32 = if is_quick { 3 } else { 1 }
  var row = Row(60, instants: instants), log = DiveLog(60), plain = PlainLog(60, instants)
  lull = Spell { falcon: :cruising, steps: 10, seen_by: [], sitting: [] }
  for spell in spells + List.filled(4, lull) {
    (is_diving, is_pressed) = (spell.falcon != :cruising, spell.falcon == :pressed)
    for _ in 0..=spell.steps {
      log.follow_falcon(is_diving, is_pressed, row.perches)
      for k in 0..12 {
        if spell.sitting.has(k) { row.sit(k * 5 + 4) } else { row.leave(k * 5 + 4) }
      }

      row.step(if is_diving { spell.seen_by.map(k => k * 4) } else { [] })
      log.watch(row.warnings, instants, row.sightings, row.perches)
      plain.step(is_diving, is_pressed, row.watched(), row.sightings.items(), row.perches.items())
    }
  }

  plain.expect_reports(log.take_pending())
}
