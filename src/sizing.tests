import random { Rng }
import ./game { Game }
import ./grid { Cell, cell_count, cells_within }
import ./sketch { at }

// Each pair is the food and the jammed ants with that many raiders, from 0 up.
fn best_of(outcomes: [(Size, Int)], enough: Size) -> Size {
  best_size(outcomes.size - 1, enough, ants => {
    Outcome { food: outcomes[ants].0, jammed: outcomes[ants].1 }
  })
}

test "the search goes on past a number that jams, or that brings less" {
  outcomes: List<(Size, Int)> = [(2, 5), (9, 6), (4, 5), (1, 0), (6, 4), (6, 0), (5, 0)]
  expect best_of(outcomes, each(3, 4)) == 2
  expect best_of(outcomes, each(5, 6, 7, 9)) == 4
  expect best_of(outcomes[..2], 3) == 0
}

test "any number may be the only good one, even the last" {
  good = each(1..=600)
  expect best_size(600, each(1, 2), ants => {
    Outcome { food: if ants == good { 1 } else { 0 }, jammed: 0 }
  }) == good
}

// A slow model of `feed`, from the ticket's words. It orders each raid, and really ends the day.
data Trial { ants: Size, food: Size, jammed: Int, short: Int }

fn trial(take game: Game, target: Cell, ants: Size) -> Trial {
  game.raid(target, :exactly(ants))
  evening = game.end_day()
  jammed = evening.hauls.sum(haul => haul.stuck_at.values().sum())
  Trial { ants, food: evening.food, jammed, short: evening.night.appetite - evening.night.eaten }
}

fn check_feed(take game: Game, target: Cell) {
  if game.ways().costs[target] is some(minutes) and 2 * minutes + 60 > game.daylight {
    expect game.feed(target) fails :too_little_daylight
    return
  }

  free = game.colony.resting + game.colony.ants(:raid(target))
  trials = List.filled_by(free + 1, ants => trial(game, target, ants))
  considered = trials.filter(each => each.jammed <= trials[0].jammed)
  most = considered.map(each => each.food).max()
  best = considered.first_where(each => each.short == 0)
    else considered.first_where(each => each.food == most)
    else panic("no raid at all is always considered")

  if trials[0].short == 0 {
    expect game.feed(target) fails :already_fed
  } else if free == 0 {
    expect game.feed(target) fails :too_few_ants(0)
  } else if best.ants == 0 {
    expect game.feed(target) fails :adds_no_food
  } else {
    var ordered = copy game
    ordered.raid(target, :exactly(best.ants))
    expect game.feed(target) == best.short
    expect game == ordered
  }
}

// Returns the square that it could raid, of those around `center`.
fn raid_near(edit game: Game, edit rng: Rng, center: Cell, ants: Size) -> Cell? {
  target = try rng.choice(cells_within(2, center))
  game.raid(target, :exactly(ants)) catch _ { return none }
  target
}

test "feed agrees with the model among raids that share its prey and its way" {
  set_time_limit(120s)
  seed = u64(each(0..100))
  var game = Game.new(seed), rng = random.new(seed)
  game.raid(game.home, :exactly(900 + rng.below(800)))
  _ = game.end_day()

  center = rng.below(cell_count)
  for _ in 0..rng.below(3) { _ = raid_near(edit game, edit rng, center, rng.below(1400)) }
  target = raid_near(edit game, edit rng, center, rng.below(2) * 50) else return

  // A raid at home brings most of the meal, so that few ants need be free and the model is quick.
  rest_of_meal = forage.ants_to_clear(game.brood.shortfall(game.expected_food()), 0, game.daylight)
  game.raid(game.home, :exactly(max(rest_of_meal + 10 - rng.below(100), 0)))
  game.shelter(:exactly(game.colony.ants(:shelter) + game.colony.resting - 100 * rng.below(6)))
  check_feed(game, target)
}

test "in a real forest, one more ant can bring less" {
  set_time_limit(120s)
  var game = Game.new(379)
  game.raid(at("W7"), :exactly(1031))
  expect trial(game, at("V5"), 161).food < trial(game, at("V5"), 160).food
  expect game.feed(at("V5")) == 329 and game.colony.ants(:raid(at("V5"))) == 160
}

test "in a real forest, a larger raid can jam less" {
  set_time_limit(120s)
  var game = Game.new(264)
  game.raid(at("S2"), :exactly(1400))
  expect trial(game, at("R5"), 500).jammed > trial(game, at("R5"), 0).jammed
  expect game.feed(at("R5")) == 264 and game.colony.ants(:raid(at("R5"))) == 1000
}

// F6 jams in two places without the new raid, and in one with it.
test "feed counts every jam of a raid that jams in two places" {
  set_time_limit(120s)
  var game = Game.new(5125)
  game.shelter(:exactly(0))
  game.raid(at("H4"), :exactly(1036))
  game.raid(at("F6"), :exactly(6191))
  expect game.expected_hauls()[1].stuck_at.size == 2
  expect game.feed(at("H5")) == 0 and game.colony.ants(:raid(at("H5"))) == 1208
}
