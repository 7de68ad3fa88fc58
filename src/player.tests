// A simple player, to check that the game can be won and that building is worth its ants.
import ./forage
import ./game { Game, size_to_divide }
import ./march
import ./report
import ./roads { raiders_per_builder }
import ./scout { Lead }
import ./sketch { build_on }

type Style = builder | walker

const spare_food = 10

test "a player who builds wins, and the same player loses without building" {
  set_time_limit(120s)
  seed: u64 = each(1, 2, 3)
  (won, lost) = (played_season(seed, :builder), played_season(seed, :walker))
  expect won.colony.size >= size_to_divide and verdict(won).ends_with("You win.")
  expect lost.colony.size < size_to_divide and verdict(lost).contains("short of the 20,000")
}

fn verdict(game: Game) -> Text {
  report.ending(game.ending() else panic("the season is over"), game).join("\n")
}

fn played_season(seed: u64, style: Style) -> Game {
  var game = Game.new(seed)
  while game.ending() is none {
    game = planned_day(game, style)
    _ = game.end_day()
    while game.colony.crews().first() is some(cell) { _ = game.release(cell) }
  }

  game
}

// Stays while the ground feeds the brood, and otherwise tries the sites that the game suggests.
fn planned_day(game: Game, style: Style) -> Game {
  staying = with_raids(game, style)
  if shortfall(staying) <= 0 { return staying }

  var plans = List<Game>()
  for site in march.suggested_sites(game.forest, game.ways()) {
    var moved = copy game
    _ = moved.move(site)
    plans.push(with_raids(moved, style))
  }

  plans.min_by(plan => shortfall(plan)) else staying
}

// Follows whichever of the scouts' leads adds the most food, until there's enough for the night.
fn with_raids(game: Game, style: Style) -> Game {
  lacking = shortfall(game)
  if lacking <= 0 or game.colony.resting == 0 or game.daylight == 0 { return game }

  var leads = scout.raids(game)
  if style is :builder { leads.append(scout.shortcuts(game)) }

  // A lead that takes more ants than are free is refused, and so passed over.
  plans = leads.filter_map(lead => following(game, lead, lacking, style) catch _ { none })
  with_raids(plans.min_by(plan => shortfall(plan)) else return game, style)
}

fn following(take game: Game, lead: Lead, food: Size, style: Style) -> Game? {
  raiders = forage.ants_to_clear(min(lead.prey, food + spare_food), lead.minutes, game.daylight)
  if style is :builder {
    affordable = game.colony.resting / (raiders_per_builder + lead.works.size)
    wide_enough = min(lead.raiders / raiders_per_builder, affordable)
    for cell in lead.works {
      build_on(edit game, cell, :exactly(max(wide_enough, game.forest.crew_needed(cell))))
    }

    for nest in lead.nests { _ = game.build(:wall, nest, :usual) }
  }

  if game.colony.resting == 0 { return none }
  game.raid(lead.target, :exactly(min(raiders, game.colony.resting)))
  game
}

// Returns how much more food the brood would need tonight, if the day ended with these orders.
fn shortfall(take game: Game) -> Int {
  needed = game.brood.appetite() - game.brood.larder
  needed - game.end_day().food
}
