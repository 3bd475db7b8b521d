test "the story follows the evening" {
  aloft = Census { flying: 1000 }
  expect aloft.story(0).starts_with("Each bird is watching")
  expect aloft.story(1).starts_with("It’s too dark")
  expect aloft.story(0.4).starts_with("The birds are tiring")
  expect Census { ..aloft, wary: 700 }.story(0).starts_with("The flock is on edge")
  expect Census { ..aloft, going_down: 50 }.story(0.4).starts_with("The boldest dip")
  expect Census { flying: 600, roosting: 400 }.story(0.6).starts_with("Someone has gone first")
  expect Census { flying: 1, roosting: 999 }.story(0.7).starts_with("The last few")
  expect Census { flying: 0, roosting: 1000 }.story(0.8).starts_with("Every bird")
}
