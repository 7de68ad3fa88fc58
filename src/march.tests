import ./game { Game, add_workers }
import ./session { Session }
import ./sketch { at, build_on, game_in, sketch }
import ./transcript { say }

test "a move folds the bridges from the rear, and takes part of the day" {
  var game = game_in([".~.~.", "~", "~"], built: "B1 D1 A2 A3")
  game.raid(at("C1"), :exactly(100))
  journey = game.move(at("E1"))
  expect journey.crews.map(walk => walk.from) == [at("A3"), at("A2"), at("B1"), at("D1")]
  expect game.colony.resting == 7000 and game.colony.ants(:shelter) == 3000
  expect game.daylight == 720 - (120 + 40 + 125)
  expect game.move(at("A1")) fails :has_moved
}

test "a site has to be open ground, neither too near nor too far, with a way there" {
  var game = game_in([".....===.~."])
  expect game.move(at("F1")) fails :bad_site(:not_open_ground)
  expect game.move(at("D1")) fails :bad_site(:too_near)
  expect game.move(at("I1")) fails :bad_site(:too_far)
  build_on(edit game, at("J1"), :exactly(399))
  expect game.move(at("K1")) fails :bad_site(:no_way_there)
}

test "a site may be exactly 150 minutes away" {
  var game = game_in(["................."])
  expect game.move(at("Q1")) fails :bad_site(:too_far)
  expect game.move(at("P1")).minutes == 120 + 150
}

test "a site's prey is all that's within four steps, even across a stream" {
  expect prey_in_range(sketch([".~*.**"]), at("A1")) == 2 * 280
}

test "the sites, and a forced move, take no account of rivals" {
  var game = game_in(["..........*", "######X"])
  expect suggested_sites(game.forest, game.ways()) == [at("G1"), at("K1")]
  for _ in 0..4 { _ = game.end_day() }
  expect game.home == at("G1")
}

test "three hungry nights force a move, which the colony makes by itself if it has to" {
  var game = game_in(["..........*"])
  for _ in 0..3 { expect game.end_day().forced_march is none }
  expect game.raid(at("K1"), :usual) fails :must_move
  expect game.end_day().forced_march is not none
  expect game.home == at("G1") and game.brood.hungry_nights == 1
}

test "a colony that's penned in can bridge its way out" {
  var game = game_in(["..~.*"])
  for _ in 0..5 { expect game.end_day().forced_march is none }
  build_on(edit game, at("C1"))
  _ = game.move(at("E1"))
  game.raid(at("E1"), :usual)
}

test "a march is slowed by the narrowest place on its way" {
  var game = game_in([each(".+=..", ".=+..")])
  expect game.move(at("E1")).minutes == 120 + 100 + 10_000 * 30 / 1000
}

// The wait at the vine is 250 minutes. These ways around take 150 and 160.
test "a march goes around a narrow place by a walk of up to 150 minutes, and no longer" {
  var near = game_in([".+....", ".####.", ".####.", ".####.", ".####.", "......"])
  expect near.move(at("F1")).minutes == 120 + 150

  var far = game_in([".+....", ".####.", ".####.", ".####.", ".####.", ".####.", "......"])
  expect far.move(at("F2")).minutes == 120 + 80 + 250
}

// Straight over the vine is a walk of 60 minutes, by the bridge 80, and over open ground 120.
fn game_with_three_ways(crew: Size) -> Game {
  var game = game_in([".+..*", ".###.", ".~...", ".###.", "....."])
  build_on(edit game, at("B3"), :exactly(crew))
  game
}

test "a march may take neither the shortest way nor the widest, and a tie goes to the shorter" {
  (crew, crossing, minutes) = each((1200, "B5", 120), (1250, "B3", 80 + 40), (2000, "B3", 80 + 25))
  var game = game_with_three_ways(crew)
  journey = game.move(at("E1"))
  expect journey.column.trail.has(at(crossing)) and journey.minutes == 120 + minutes
}

test "of two marches that would both outlast the day, the column takes the quicker" {
  var game = game_in([".=...", ".###.", ".+..."])
  add_workers(edit game, 20_000)
  expect game.move(at("E1")).column.trail.has(at("B3")) and game.daylight == 0
}

test "a forced move goes around a narrow place, while its crews take their shortest walks" {
  var game = game_in([".+......*", ".=##.", ".###.", "....."])
  _ = game.build(:ramp, at("B2"), :exactly(1))
  for _ in 0..3 { _ = game.end_day() }
  var ordered = copy game
  journey = game.end_day().forced_march else panic("the brood is hungry")
  expect journey == ordered.move(at("E1")) and journey.minutes == 120 + 100
  expect journey.crews[0].trail == [at("B1"), at("C1"), at("D1"), at("E1")]
}

test "the sites' minutes are for the way around a narrow place, if that's quicker" {
  var session = Session.new(Game.new(1))
  expect session.reply("move") == [
    "Site  Prey nearby  Minutes to move",
    "T5          2,854              515",
    "R3          2,516              515",
    "P5          2,476              210",
    "S8          2,437              500",
    "K11         2,299              160",
  ]
  expect say(edit session, "move p5").contains("with {720 - 210} minutes of daylight left")
}

test "the column queues if the way around is too long for the brood" {
  var session = Session.new(Game.new(2))
  expect session.reply("move n16") == [
    "The shelter unlinks, and the column carries the brood by N9 N10 N11 N12 N13 N14",
    "N15 N16.",
    "Every ant has reached N16, with 305 minutes of daylight left.",
    "10,000 ants = 3,000 sheltering + 7,000 resting",
  ]
}
