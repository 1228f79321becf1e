const swivel = Swivel { rest: 0, limit: 100 }

test "an idle mirror swings evenly to its next job, and stays put after its last" {
  expect turns(swivel, [none, 40, none, none, -20, none]) == [20, 40, 20, 0, -20, -20]
}

test "a mirror waits at rest until its job is near" {
  var working: List<Turn?> = List.filled(30, none)
  working.push(42)
  expect turns(swivel, working)[8..13] == [0, 0, 2, 4, 6]
}
