import ./dive { Figures }

test "a new evening starts as the first one does, but for the visit's best" {
  var readout = Readout(1000, 0.7)
  figures = Figures { saw_it: 100, warned: 900, unmoved: 0, longest_chain: 9, put_up: 0 }
  readout.show_report(Report { number: 1, is_mine: true, figures }, 900, 1000)
  readout.show_counts(Census { flying: 600, roosting: 400 }, 0.8, 1000)

  readout.begin_evening(1000, 0)
  expect readout.counts == Census { flying: 1000 }
    and readout.dusk == 0
    and readout.is_before_sunset
  expect readout.field_notes.count == 0
  expect readout.field_notes.visit_best()?.report.figures == figures
}

test "sunset is known at once, while the dusk that goes with the counts waits for them" {
  var readout = Readout(1000, 0.5)
  readout.show_sunset()
  expect not readout.is_before_sunset and readout.dusk == 0.5
}
