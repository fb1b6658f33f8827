test "fleece grows until it would fill a ball" {
  var valley = Valley.new(1)
  valley.graze()
  expect valley.flock[0].fleece == 428

  for _ in 0..100 { valley.graze() }
  expect valley.flock.all(sheep => sheep.fleece == 600)
}

test "the woolliest sheep with another color of that shade is next" {
  valley = Valley.new(1)
  expect valley.flock[valley.successor(:blue)].name == "Bramble"
  expect valley.flock[valley.successor(:purple)].name == "Nutmeg"
  expect valley.flock[valley.successor(:cream)].name == "Clover"
}

test "a shorn sheep changes color, and no two are ever alike" (seed: Int, shorn: List<SheepId>) {
  var valley = Valley.new(seed)
  for id in shorn {
    ball = valley.shear(id)
    expect valley.flock[id].dye != ball.dye
    expect Set.of(valley.flock.map(sheep => sheep.dye)).size == flock_size
    expect Dye.all.all(spent => valley.flock[valley.successor(spent)].dye != spent)
  }
}

test "every color turns up in time" {
  var valley = Valley.new(1), seen = Set<Dye>()
  for turn in 0..120 { _ = seen.add(valley.shear(turn % flock_size).dye) }
  expect seen.size == Dye.all.size
}
