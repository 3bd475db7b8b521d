import ./test_helpers/sample_flocks { busy_flock, is_mid_roll }
import ./world { World }

test "the story follows the evening" {
  aloft = Census { flying: 1000 }
  expect aloft.story(0).starts_with("Each bird is watching")
  expect aloft.story(1).starts_with("It’s too dark")
  expect aloft.story(0.4).starts_with("The birds are tiring")
  expect Census { ..aloft, wary: 700 }.story(0).starts_with("The flock is on edge")
  expect Census { ..aloft, going_down: 50 }.story(0.4).starts_with("The boldest dip")
  expect Census { flying: 600, roosting: 400 }.story(0.6).starts_with("Someone has gone first")
  expect Census { flying: 1, roosting: 999 }.story(0.7).starts_with("The last few")
  expect Census { flying: 0, roosting: 1000 }.story(0.8).starts_with("Every bird")
}

test "a tally counts what the birds are doing" {
  set_time_limit(3m)
  starlings = busy_flock()
  tally = Tally(starlings)
  aloft = starlings.birds.items().filter(one => one.intent is not :roosting)
  expect tally.flying.get() == aloft.size > 20
  expect tally.roosting.get() == 1000 - aloft.size > 20
  expect tally.rolling.get() == aloft.count(one => is_mid_roll(starlings, one.number)) > 20
  expect tally.wary.get() == aloft.count(one => one.wary_seconds > 0) > 20
  expect tally.going_down.get() == aloft.count(one => one.intent is not :wheeling) > 20
}

test "birds are counted as going down from when they start" {
  var evening = World(1000, dusk: 1)
  evening.step(none)
  expect Tally(evening.starlings).going_down.get() == 1000
}
