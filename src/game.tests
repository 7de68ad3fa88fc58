import ./sketch { at, game_in }

fn Game.bridge(edit self, name: Str, amount: Amount = :usual) -> ignorable List<Cell> {
  @build(:bridge, at(name), amount).map(walk => walk.from)
}

// Adds resting ants. Other files' tests can't reach the colony to do that.
pub fn add_workers(edit game: Game, workers: Size) { game.colony.hatch(workers) }

test "a bridge takes its ants from the resting ones" {
  var game = game_in([".~."])
  resting = game.colony.resting
  game.bridge("B1")
  expect game.colony.resting == resting - 400
  expect game.ways().reaches(at("C1"))
}

test "building is refused on the wrong ground, out of reach or without the ants" {
  var game = game_in([".~=~"])
  expect game.build(:ramp, at("B1"), :usual) fails :wrong_ground(:ramp)
  expect game.bridge("D1") fails :no_way_there
  expect game.bridge("B1", :exactly(first_size + 1)) fails :too_few_ants(_)
  expect game.release(at("B1")) fails :nobody_there
}

test "giving up a bridge brings home the crews beyond it first, and leaves the others" {
  var game = game_in([".~.~.~.", "~"])
  for name in ["A2", "B1", "D1", "F1"] { game.bridge(name) }
  expect game.release(at("B1")).map(walk => walk.from) == [at("F1"), at("D1"), at("B1")]
  expect game.colony.crews() == [at("A2")]
}

test "thinning a bridge until it no longer holds brings home the crews beyond it" {
  var game = game_in([".~.~."])
  for name in ["B1", "D1"] { game.bridge(name) }
  expect game.bridge("B1", :exactly(399)) == [at("D1")]
  expect game.colony.crews() == [at("B1")]
}

test "a crew with another way home stays" {
  var game = game_in([".~.~.", ".+."])
  for name in ["B1", "D1"] { game.bridge(name) }
  expect game.release(at("B1")).size == 1
  expect game.colony.crews() == [at("D1")]
}

test "a raid needs open ground, a way there and some ants" {
  var game = game_in(["*~*", ".", ".", ".", "."])
  expect game.raid(at("B1"), :usual) fails :not_open_ground
  expect game.raid(at("C1"), :usual) fails :no_way_there
  expect game.raid(at("A5"), :usual) fails :no_prey
  game.raid(at("A5"), :all)
  expect game.raid(at("A1"), :usual) fails :too_few_ants(0)
}

test "a raid is called off when its bridge is given up" {
  var game = game_in([".~*"])
  game.bridge("B1")
  game.raid(at("C1"), :usual)
  _ = game.release(at("B1"))
  expect game.end_day().hauls.is_empty()
}

fn food_with(ground: Str, structure: Structure, crew: Amount) -> Int {
  var game = game_in([ground, "#####**"])
  _ = game.build(structure, at("B1"), crew)
  game.raid(at("F1"), :all)
  game.end_day().food
}

test "a ramp pays for itself, but a huge one leaves too few to carry" {
  bare = food_with(".=..****", :ramp, :exactly(0))
  expect food_with(".=..****", :ramp, :exactly(700)) > 3 * bare
  expect food_with(".=..****", :ramp, :exactly(game_in(["."]).colony.resting - 200)) < bare
}

test "a thinned shelter frees ants and chills the brood, and forms again at dawn" {
  var game = game_in(["."])
  expect game.colony.resting == 7000
  game.shelter(:exactly(0))
  expect game.colony.resting == 10_000
  expect game.end_day().night.chilled == 400
  expect game.colony.ants(:shelter) == game.brood.shelter_needed()
}

test "a colony that never raids is too small when the season ends" {
  var game = game_in(["."])
  expect game.forced_move_day(0) == 4
  for _ in 0..36 {
    expect game.ending() is none
    _ = game.end_day()
  }

  expect game.ending() == :too_small
}

test "the colony divides from its 20,000th ant" {
  var game = game_in(["."])
  game.day = 37
  game.colony.hatch(9999)
  expect game.ending() == :too_small
  game.colony.hatch(1)
  expect game.ending() == :divided
}

test "rain closes a thin bridge, and the crews beyond it come home first" {
  var game = game_in([".~.~.~*"], rainy_days: [2])
  game.bridge("B1", :exactly(600))
  for name in ["D1", "F1"] { game.bridge(name) }
  game.raid(at("G1"), :usual)
  expect game.end_day().evacuated.map(walk => walk.from) == [at("F1")]
  expect game.forest.tiles.all(tile => tile.scent == 0)
  expect game.ways().reaches(at("C1")) and not game.ways().reaches(at("E1"))

  _ = game.end_day()
  expect game.ways().reaches(at("E1"))
}
