import random
import ./session { Session }
import ./sketch { at, build_on, game_in }
import ./transcript { check_transcript }

test "scouts rank near and rich ground first, and skip what's being raided" {
  var game = game_in(["..*......*"])
  expect raids(game).map(found => found.target) == [at("A1"), at("E1"), at("I1")]
  game.raid(at("C1"), :usual)
  expect raids(game).map(found => found.target) == [at("H1")]
}

test "scouts find what to build, in an order that it can be built in" {
  var game = game_in([".~.=*X"])
  expect raids(game).is_empty()
  [found] = shortcuts(game) else panic("there's one patch")
  expect found.works == [at("B1"), at("D1")] and found.nests == [at("F1")]
  expect found.minutes == 40 and found.narrowest == 2200

  _ = game.build(:bridge, at("B1"), :usual)
  _ = game.build(:ramp, at("D1"), :usual)
  expect shortcuts(game).is_empty() and raids(game)[0].minutes == 40
}

// Lays yesterday's trails at random, and gives out some crews and a raid.
fn scented_game(seed: u64) -> Game {
  fresh = Game.new(seed)
  var forest = copy fresh.forest, rng = random.new(seed)
  for edit tile in forest.tiles { tile.scent = 50 * rng.below(2) }

  var game = Game.starting_in(forest, fresh.home)
  if rng.choice(shortcuts(game)) is some(found) {
    for cell in (found.works + found.nests).first_items(rng.below(4)) { build_on(edit game, cell) }
  }

  if rng.choice(raids(game)) is some(found) { game.raid(found.target, :exactly(rng.below(3000))) }
  game
}

// Builds what a lead advises, and sends one raider as the day's only raid.
fn check_lead(take game: Game, found: Lead) {
  game.shelter(:exactly(0))
  for target in game.colony.raids() { _ = game.release(target) }
  for cell in found.works { build_on(edit game, cell) }
  game.raid(found.target, :exactly(1))

  trail = game.traffic().columns[0].trail
  passages = roads.survey(game.forest, game.colony).passages
  expect found.works == trail.reversed().filter(cell => found.works.has(cell))
  expect found.narrowest == trail.filter_map(cell => passages[cell]?.width).min()

  var attackers = List<Cell>()
  while game.expected_hauls()[0].killed_by.keys() is [nest] {
    build_on(edit game, nest)
    attackers.push(nest)
  }

  expect found.nests == attackers.sorted()
}

test "a lead's raiders use all that it builds, and meet just its narrowest place and its nests" {
  set_time_limit(120s)
  game = scented_game(u64(each(0..100)))
  for found in raids(game) + shortcuts(game) { check_lead(game, found) }
  expect shortcuts(game).all(found => not found.works.is_empty())
}

test "the scouts' advice is in the words of the orders" {
  var session = Session.new(game_in([".~*X"]))
  expect session.reply("scout") == [
    "On the roads that you have:",
    "The scouts found nothing.",
    "If you build:",
    "Raid  Prey  Minutes  Ants to strip  Room for",
    "C1     280       20          1,167     2,400  bridge B1, wall D1",
  ]
}

test "a lead with much to build keeps to its columns" {
  var session = Session.new(game_in([".~.~.~.~*"]))
  expect session.reply("scout")[3..] == [
    "Raid  Prey  Minutes  Ants to strip  Room for",
    "I1     280       80          2,567     2,400  bridge B1, bridge D1, bridge F1,",
    "                                              bridge H1",
  ]
}

test "the scouts name a nest that scent will lead the raid past" {
  check_transcript(
    """
      > raid j11
      7,000 ants will raid J11, 50 minutes away, for 1,174 prey.
      10,000 ants = 3,000 sheltering + 7,000 raiding + 0 resting

      > go
      --- Evening of day 1 ---
      Raid   Ants  Minutes   Food  Died
      J11   7,000       30  1,174    70  stripped
      Food brought home: 1,174. The brood ate its fill of 400, and 258 spoiled.
      Hungry nights here: 0 of 3. The brood will force a move:
        on day 35 at today's haul, or on day 6 if no more food comes.

      --- Day 2 of 36, at M9 ---
      4,000 larvae hatch on day 12. They need 440 food tonight, and 516 is stored.
      9,930 ants = 3,000 sheltering + 6,930 resting

      > scout
      On the roads that you have:
      Raid   Prey  Minutes  Ants to strip  Room for
      M9      731        0          1,828       any
      L6    1,002       40          5,845       any  wall J7
      M3    1,108       60          8,310       any
      E10   1,688      110         19,694     1,200  wall D9
      J4    1,231       80         11,285       any  wall J7
      If you build:
      Raid   Prey  Minutes  Ants to strip  Room for
      E9    1,604       80         14,704     2,400  bridge I9, wall D9
      C11   1,205      120         15,063     1,200  bridge G11, wall D9
      C7    1,226      120         15,325     2,400  bridge I9, wall D9
      H8      714       60          5,355     2,400  bridge I9
      V10     861      100          9,328     2,200  ramp Q9, bridge S9

      > raid l6
      5,845 ants will raid L6, 36 minutes away, for 1,002 prey.
        Rivals from J7 will kill 585 ants, unless they're walled in.
      9,930 ants = 3,000 sheltering + 5,845 raiding + 1,085 resting

      > wall j7
      The wall at J7 has 300 ants. It holds.
      5,845 ants will raid L6, 36 minutes away, for 1,002 prey.
      9,930 ants = 3,000 sheltering + 300 in walls + 5,845 raiding + 785 resting
      """,
    seed: 117,
  )
}

test "the scouts drop a lead whose raid wouldn't use its ramp, and don't replace it" {
  check_transcript(
    """
      > bridge h2
      The bridge at H2 has 500 ants. It takes 3,000 raiders a day.
      10,000 ants = 3,000 sheltering + 500 in bridges + 6,500 resting

      > raid d2
      6,500 ants will raid D2, 160 minutes away, for 1,200 prey.
        3,500 ants will jam at H2.
      10,000 ants = 3,000 sheltering + 500 in bridges + 6,500 raiding + 0 resting

      > go
      --- Evening of day 1 ---
      Raid   Ants  Minutes  Food  Died
      D2    6,500       96   230    65  3,500 jammed at H2
      Food brought home: 230. The brood got 230 of the 400 it needed.
      Larvae lost to hunger: 425.
      Hungry nights here: 1 of 3. The brood will force a move:
        on day 4 at today's haul, or on day 4 if no more food comes.

      --- Day 2 of 36, at M9 ---
      3,575 larvae hatch on day 12. They need 394 food tonight, and 0 is stored.
      9,935 ants = 2,681 sheltering + 500 in bridges + 6,754 resting

      > scout
      On the roads that you have:
      Raid   Prey  Minutes  Ants to strip  Room for
      L9    1,225       10          4,084       any
      M6    1,279       30          6,395       any
      J7    1,552       50         10,347       any
      P9      588       30          2,940       any
      N3      787       70          6,559       any
      If you build:
      Raid   Prey  Minutes  Ants to strip  Room for
      E11   1,478      100         16,012     2,200  bridge H9, ramp G9, wall I10
      U4    1,011      130         13,480     1,800  bridge S6, wall T4
      M14     568       50          3,787     3,000  bridge M12
      D8      814      100          8,819     2,200  bridge H8, ramp G8, wall I10
      """,
    seed: 104,
  )
}
