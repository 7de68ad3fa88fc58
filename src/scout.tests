import ./sketch { at, sketch }

test "scouts rank near and rich ground first, and skip what's being raided" {
  var game = Game.starting_in(sketch(["..*......*"]), at("A1"))
  expect raids(game).map(found => found.target) == [at("A1"), at("E1"), at("I1")]
  game.raid(at("C1"), :usual)
  expect raids(game).map(found => found.target) == [at("H1")]
}

test "scouts find what to build, in an order that it can be built in" {
  var game = Game.starting_in(sketch([".~.=*X"]), at("A1"))
  expect raids(game).is_empty()
  [found] = shortcuts(game) else panic("there's one patch")
  expect found.works == [at("B1"), at("D1")] and found.nests == [at("F1")]
  expect found.minutes == 40 and found.narrowest == 2200

  _ = game.build(:bridge, at("B1"), :usual)
  _ = game.build(:ramp, at("D1"), :usual)
  expect shortcuts(game).is_empty() and raids(game)[0].minutes == 40
}
