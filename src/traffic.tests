import random
import ./game { Game }
import ./grid { cells_where }
import ./sketch { at, sketch }
import ./transcript { check_transcript }

fn raid_on(forest: Forest, target: Str, ants: Size, bridge: Str = "A1", crew: Size = 0) -> Traffic {
  var colony = Colony.new(20_000)
  colony.assign(:raid(at(target)), ants)
  colony.assign(:crew(at(bridge)), crew)
  flow(forest, colony, at("A1"))
}

test "every raider goes out, and either gets through or is stuck" (ants: u16) {
  sent = ants % 5000
  traffic = raid_on(sketch([".+*"]), "C1", sent)
  expect traffic.columns.sum(column => column.through) == min(sent, 1200)
  expect traffic.columns.sum(column => column.through + column.stuck) == sent
}

test "a jam is named at a full place, and not at those that still have room" {
  traffic = raid_on(sketch([".+=+*"]), "E1", 1100)
  expect traffic.columns.filter_map(column => column.jam) == [at("C1")]
}

test "of two full places, a jam is named at the one that's farther from home" {
  traffic = raid_on(sketch([".+.+*"]), "E1", 1300)
  expect traffic.columns.filter_map(column => column.jam) == [at("D1")]
}

test "traffic follows an old scent where the ways are equal" {
  var forest = sketch(["..", ".*"])
  marked = each("B1", "A2")
  forest.tiles[at(marked)].scent = 50
  expect raid_on(forest, "B2", 3000).load[at(marked)] == 3000
}

test "a strong scent even beats a way that's a little shorter" {
  var forest = sketch(["......*", "......."])
  for column in 0..7 { forest.tiles[at("A2") + column].scent = 100 }
  expect raid_on(forest, "G1", 600).load[at("D2")] == 600
}

test "later waves run faster on the scent of the first" {
  traffic = raid_on(sketch(["....*"]), "E1", 3000)
  expect traffic.columns.map(column => column.minutes) == [40, 36, 32, 28, 24, 24]
}

test "a full bridge spills over onto a vine nearby" {
  traffic = raid_on(sketch([".~*", ".+."]), "C1", 3600, "B1", 400)
  expect traffic.load[at("B1")] == 2400 and traffic.load[at("B2")] == 1200
}

test "nobody crosses a bridge that's one ant short" {
  expect raid_on(sketch([".~*", ".+."]), "C1", 3600, "B1", 399).load[at("B1")] == 0
}

// On its own scent, the way by the vine takes 24 minutes. These ways around take 80 and 100.
test "a wave goes up to an hour out of its way around a full place, and no farther" {
  near = raid_on(sketch([".+*", ".#.", ".#.", "..."]), "C1", 7200)
  far = raid_on(sketch([".+*", ".#.", ".#.", ".#.", "..."]), "C1", 7200)
  expect near.columns.sum(column => column.stuck) == 0
  expect far.columns.sum(column => column.stuck) == 6000
}

test "a wave that's too large for either of two vines still uses both" {
  traffic = raid_on(sketch([".+*", ".+."]), "C1", each(7200, 7206))
  expect traffic.columns.sum(column => column.through) == 2400
}

test "raiders take the quickest way with room, and jam only if there's none within an hour" {
  check_ways(with_random_raids(u64(each(0..200))))
}

test "raiders jam only if they must, where old scent makes a detour just about an hour longer" {
  var rng = random.new(u64(each(0..100)))
  var forest = sketch([each(".+.", ".=."), ".#.", each(".#.", ".+."), ".#.", "..."])
  for edit tile in forest.tiles { tile.scent = rng.below(51) }

  var game = Game.starting_in(forest, at("A1"))
  for target in ["C1", "C2"] { game.raid(at(target), :exactly(rng.below(3500))) }
  check_ways(game)
}

fn check_ways(game: Game) {
  standing = roads.survey(game.forest, game.colony)
  var load: Load = [0; cell_count]
  for column in game.traffic().columns {
    var paces: [Minutes?; cell_count] = [none; cell_count]
    for cell in 0..cell_count {
      bare = standing.passages[cell]?.minutes else continue
      scent = min(game.forest.tiles[cell].scent + load[cell] / 20, 100)
      paces[cell] = bare - bare * scent * 4 / 1000
    }

    if column.through > 0 {
      expect quickest_with_room(game, paces, load, column.target) == column.minutes
    }

    for cell in column.trail { load[cell] += column.through }
    if column.stuck > 0 and quickest_with_room(game, paces, load, column.target) is some(around) {
      expect around > column.minutes + 60
    }
  }
}

fn with_random_raids(seed: u64) -> Game {
  var game = Game.new(seed), rng = random.new(seed)
  game.shelter(:exactly(0))
  from_home = game.ways()
  targets =
    cells_where(cell => game.forest.tiles[cell].terrain is :litter and from_home.reaches(cell))
  for _ in 0..3 {
    target = rng.choice(targets) else panic("home is reached")
    game.raid(target, :exactly(rng.below(game.colony.resting + 1))) catch :too_little_daylight {}
  }

  game
}

fn quickest_with_room(
  game: Game,
  paces: [Minutes?; cell_count],
  load: Load,
  target: Cell,
) -> Size? {
  var tolls = copy paces
  for cell, passage in roads.survey(game.forest, game.colony).passages {
    if passage?.width is some(width) and load[cell] == width { tolls[cell] = none }
  }

  ways.cheapest(game.home, tolls).costs[target]
}

test "raiders go around a full place by a way that's exactly an hour longer" {
  check_transcript(
    """
      > raid s8 1200
      1,200 ants will raid S8, 130 minutes away, for 318 prey.
      10,000 ants = 3,000 sheltering + 1,200 raiding + 5,800 resting

      > tonight
      --- If day 1 ended now ---
      Raid   Ants  Minutes  Food  Died
      S8    1,200      164    91    12
      Food brought home: 91. The brood got 91 of the 400 it needed.
      Larvae lost to hunger: 772.
      Hungry nights here: 1 of 3. The brood will force a move:
        on day 4 at today's haul, or on day 4 if no more food comes.

      > raid s8 2400
      2,400 ants will raid S8, 130 minutes away, for 318 prey.
      10,000 ants = 3,000 sheltering + 2,400 raiding + 4,600 resting

      > tonight
      --- If day 1 ended now ---
      Raid   Ants  Minutes  Food  Died
      S8    2,400      178   154    24
      Food brought home: 154. The brood got 154 of the 400 it needed.
      Larvae lost to hunger: 615.
      Hungry nights here: 1 of 3. The brood will force a move:
        on day 4 at today's haul, or on day 4 if no more food comes.
      """,
    seed: 30,
  )
}
