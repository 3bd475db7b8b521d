test "the size is added to an address that has none" {
  expect with_birds("/", 2000) == "/?birds=2000"
  expect with_birds("/?", 100_000) == "/?birds=100000"
  expect with_birds("/?dusk=0.3&songbirds=7", 2000) == "/?dusk=0.3&songbirds=7&birds=2000"
  expect with_birds("/#a?birds=7", 2000) == "/?birds=2000#a?birds=7"
}

test "the size takes the place of any that the page would read, however it's spelled" {
  expect with_birds("/?birds=1500&dusk=0.3", 2000) == "/?birds=2000&dusk=0.3"
  expect with_birds("/?birds&%62irds=7", 2000) == "/?birds=2000&birds=2000"
}

test "the rest of the address isn't reordered or respelled" {
  expect with_birds(`/a/b?x=a%20b+c&birds=1&flag&&x=a,b\c#top`, 2000)
    == `/a/b?x=a%20b+c&birds=2000&flag&&x=a,b\c#top`
}
