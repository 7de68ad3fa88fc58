import ./game { Game }
import ./grid { cell_name }
import ./sketch { at, build_on, game_in }

// Releases the idle crews, and names them in the order that they leave.
fn Game.released(edit self) -> Text { @release_idle().map(walk => cell_name(walk.from)).join(" ") }

test "a wall of any size keeps each bridge on its only way home, but no ramp" {
  var game = game_in([".~=~.X", "~###~"], built: "B1 C1 D1 A2 E2")
  build_on(edit game, at("F1"), :exactly(each(1, 300)))
  expect game.released() == "E2 C1 A2"
  expect game.colony.crews() == [at("B1"), at("D1"), at("F1")]
  expect game.release_idle() fails :nothing_idle
}

test "a wall with a slower way home keeps no bridge" {
  var game = game_in([".~.X", ".+."], built: "B1 D1")
  expect game.released() == "B1"
}

test "nor does a nest with no wall" {
  var game = game_in([".~.X"], built: "B1")
  expect game.released() == "B1"
}

test "of two bridges to a wall, the nearer stays" {
  var game = game_in([".~.X", ".~."], built: "B1 B2 D1")
  expect game.released() == "B2"
  expect game.release_idle() fails :nothing_idle
}

test "if they're as near, the first in reading order leaves" {
  var game = game_in([".~", "~X"], built: "B1 A2 B2")
  expect game.released() == "B1"
}

test "a wall makes do with a bridge that raiders use" {
  var game = game_in([".~.X", ".#=", ".~*"], built: "B1 B3 D1")
  game.raid(at("C3"), :exactly(60))
  expect game.released() == "B1"
}

test "a bridge is judged by today's weather" {
  var game = game_in([".~*", ".+."], built: "B1", rainy_days: [2])
  game.raid(at("C1"), :exactly(60))
  expect game.release_idle() fails :nothing_idle

  _ = game.end_day()
  game.raid(at("C1"), :exactly(60))
  expect game.released() == "B1"
}
