fn Roost.after(edit self, wishes: List<u32?>) -> List<u32?> {
  @settle(gpu.Buffer.of(wishes))
  @perches.items().map(perch => perch)
}

test "of two birds that want the same place, one gets it" {
  var roost = Roost(3, 1)
  expect roost.after([none, 4, 4]) == [none, 4, none]
}

test "a bird keeps its place until it leaves, and then another can have it" {
  var roost = Roost(2, 1)
  expect roost.after([none, 4]) == [none, 4]
  expect roost.after([4, 4]) == [none, 4]
  expect roost.after([4, none]) == [4, none]
}

test "there's no place beyond the last reed" {
  var roost = Roost(2, 2)
  expect roost.after([31, 32]) == [31, none]
}

// The claims would allow a roost that refused everybody.
test "every place that's wished for is taken" (rounds: List<[u8?; 40]>) {
  var roost = Roost(40, 2)
  for round in rounds {
    wishes = round.map(wish => wish.map(place => u32(place % 32)))
    perches = roost.after(wishes)
    expect wishes.all(wish => wish is none or perches.count(perch => perch == wish) == 1)
  }
}
