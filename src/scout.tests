import random
import ./sketch { at, build_on, game_in }

test "scouts rank near and rich ground first, and skip what's being raided" {
  var game = game_in(["..*......*"])
  expect raids(game).map(found => found.target) == [at("A1"), at("E1"), at("I1")]
  game.raid(at("C1"), :usual)
  expect raids(game).map(found => found.target) == [at("H1")]
}

test "scouts find what to build, in an order that it can be built in" {
  var game = game_in([".~.=*X"])
  expect raids(game).is_empty()
  [found] = shortcuts(game) else panic("there's one patch")
  expect found.works == [at("B1"), at("D1")] and found.nests == [at("F1")]
  expect found.minutes == 40 and found.narrowest == 2200

  _ = game.build(:bridge, at("B1"), :usual)
  _ = game.build(:ramp, at("D1"), :usual)
  expect shortcuts(game).is_empty() and raids(game)[0].minutes == 40
}

// Lays yesterday's trails at random, and gives out some crews and a raid.
fn scented_game(seed: u64) -> Game {
  fresh = Game.new(seed)
  var forest = copy fresh.forest, rng = random.new(seed)
  for edit tile in forest.tiles { tile.scent = 50 * rng.below(2) }

  var game = Game.starting_in(forest, fresh.home)
  if rng.choice(shortcuts(game)) is some(found) {
    for cell in (found.works + found.nests).first_items(rng.below(4)) { build_on(edit game, cell) }
  }

  if rng.choice(raids(game)) is some(found) { game.raid(found.target, :exactly(rng.below(3000))) }
  game
}

// Builds what a lead advises, and sends one raider as the day's only raid.
fn check_lead(take game: Game, found: Lead) {
  game.shelter(:exactly(0))
  for target in game.colony.raids() { _ = game.release(target) }
  for cell in found.works { build_on(edit game, cell) }
  game.raid(found.target, :exactly(1))

  trail = game.traffic().columns[0].trail
  passages = roads.survey(game.forest, game.colony).passages
  expect found.works == trail.reversed().filter(cell => found.works.has(cell))
  expect found.narrowest == trail.filter_map(cell => passages[cell]?.width).min()

  var attackers = List<Cell>()
  while game.expected_hauls()[0].killed_by.keys() is [nest] {
    build_on(edit game, nest)
    attackers.push(nest)
  }

  expect found.nests == attackers.sorted()
}

test "a lead's raiders use all that it builds, and meet just its narrowest place and its nests" {
  set_time_limit(120s)
  game = scented_game(u64(each(0..100)))
  for found in raids(game) + shortcuts(game) { check_lead(game, found) }
  expect shortcuts(game).all(found => not found.works.is_empty())
}
