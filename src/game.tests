import ./sketch { at, sketch }

fn game_in(lines: [Str]) -> Game { Game.starting_in(sketch(lines), at("A1")) }

fn Game.bridge(edit self, name: Str, amount: Amount = :usual) -> ignorable List<Cell> {
  @build(:bridge, at(name), amount).map(walk => walk.from)
}

test "a bridge takes its ants from the resting ones" {
  var game = game_in([".~."])
  resting = game.colony.resting
  game.bridge("B1")
  expect game.colony.resting == resting - 400
  expect game.ways().reaches(at("C1"))
}

test "building is refused on the wrong ground, out of reach or without the ants" {
  var game = game_in([".~=~"])
  expect game.build(:ramp, at("B1"), :usual) fails :wrong_ground(:ramp)
  expect game.bridge("D1") fails :no_way_there
  expect game.bridge("B1", :exactly(first_size + 1)) fails :too_few_ants(_)
  expect game.release(at("B1")) fails :nobody_there
}

test "giving up a bridge brings home the crews beyond it first, and leaves the others" {
  var game = game_in([".~.~.~.", "~"])
  for name in ["A2", "B1", "D1", "F1"] { game.bridge(name) }
  expect game.release(at("B1")).map(walk => walk.from) == [at("F1"), at("D1"), at("B1")]
  expect game.colony.crews() == [at("A2")]
}

test "so does thinning a bridge until it no longer holds" {
  var game = game_in([".~.~."])
  for name in ["B1", "D1"] { game.bridge(name) }
  expect game.bridge("B1", :exactly(399)) == [at("D1")]
  expect game.colony.crews() == [at("B1")]
}

test "a crew with another way home stays" {
  var game = game_in([".~.~.", ".+."])
  for name in ["B1", "D1"] { game.bridge(name) }
  expect game.release(at("B1")).size == 1
  expect game.colony.crews() == [at("D1")]
}
