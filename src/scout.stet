// Advice on where to raid, and on what to build to get there.
import ./forage
import ./forest { structure_for }
import ./game { Game }
import ./grid { Cell, cell_count, cells_where, spread_out, steps_between }
import ./rivals
import ./roads { Minutes, Passage, Roads, level_minutes }
import ./traffic
import ./ways { Ways }

const lead_count = 5
const steps_apart = 4           // Patches this far apart hardly overlap.
const builders_per_minute = 25  // A way is worth this many builders for each minute that it saves.

// Targets are ranked by their prey for this many minutes of a trip, rounded down. So it sets how
// close two targets have to be to tie, and changing it changes the leads.
const minutes_per_score = 1000

pub data Lead {
  target: Cell,
  prey: Size,
  minutes: Size,      // One way, once the works are built.
  raiders: Size,      // Enough to strip it in a whole day.
  works: List<Cell>,  // The bridges and ramps to build first, from the shelter outward.
  narrowest: Size?,
  nests: List<Cell>,  // Rivals on the way that aren't walled in.
}

// Returns the best raids over the roads as they are.
pub fn raids(game: Game) -> List<Lead> {
  from_home = game.ways()
  targets = spread_out(ranked_targets(game, from_home), steps_apart, lead_count)
  targets.map(target => lead(game, from_home, target, []))
}

// Returns the best raids whose way is worth building.
pub fn shortcuts(game: Game) -> List<Lead> {
  standing = game.ways().tolls
  var tolls: [Minutes?; cell_count] = copy standing, is_work = [false; cell_count]
  for cell in 0..cell_count {
    if structure_for(game.forest.tiles[cell].terrain) is not some(:bridge | :ramp) { continue }
    lacking = lacking_at(game, cell)
    toll = level_minutes + lacking / builders_per_minute
    if lacking == 0 or (standing[cell] is some(bare) and bare <= toll) { continue }
    tolls[cell] = toll
    is_work[cell] = true
  }

  planned = ways.cheapest(game.home, tolls)
  targets =
    ranked_targets(game, planned).filter(target => planned.trail(target).any(cell => is_work[cell]))
  leads = spread_out(targets, steps_apart, lead_count).map(target => {
    lead(game, planned, target, planned.trail(target).filter(cell => is_work[cell]))
  })

  leads.filter(found => not found.works.is_empty())
}

// Much prey and a short trip rank first, with ties in reading order. Ground that's being raided
// today is left out.
fn ranked_targets(game: Game, from_home: Ways) -> List<Cell> {
  claim every target in result { from_home.reaches(target) }

  raided = game.colony.raids()
  targets = cells_where(cell => {
    game.forest.tiles[cell].terrain is :litter
      and from_home.reaches(cell)
      and raided.all(other => steps_between(cell, other) >= steps_apart)
  })

  // A rank is the score negated, so that the best sorts first.
  ranked = targets.map(target => {
    (-score(game.forest.prey_around(target), from_home.cost(target)), target)
  })

  ranked.filter(((rank, _)) => rank < 0).sorted().map(((_, target)) => target)
}

fn score(prey: Int, minutes: Size) -> Int { prey * minutes_per_score / forage.round_trip(minutes) }

// Its minutes are for the way in `from_home`, once the planned works are built. Scent may then lead
// the first raiders another way, and it's that one whose works, room and nests are given.
fn lead(game: Game, from_home: Ways, target: Cell, planned_works: [Cell]) -> Lead {
  proved require from_home.reaches(target)

  var built = roads.survey(game.forest, game.colony)
  for cell in planned_works {
    built.passages[cell] = roads.passage(game.forest, cell, game.forest.crew_needed(cell))
  }

  by_scent = traffic.first_ways(built, game.forest, game.home)
  if not by_scent.reaches(target) { panic("the works open a way there") }
  trail = by_scent.trail(target)

  prey = game.forest.prey_around(target)
  minutes = passages_along(built, from_home.trail(target)).sum(passage => Int(passage.minutes))
  Lead {
    target,
    prey,
    minutes,
    raiders: forage.ants_to_clear(prey, minutes, forage.day_minutes),
    works: trail.filter(cell => planned_works.has(cell)).reversed(),
    narrowest: passages_along(built, trail).filter_map(passage => passage.width).min(),
    nests: rivals.nests_along(game.forest, target, trail)
      .filter(nest => lacking_at(game, nest) > 0),
  }
}

fn passages_along(built: Roads, trail: [Cell]) -> List<Passage> {
  trail.map(cell => built.passages[cell] else panic("the works open the whole trail"))
}

fn lacking_at(game: Game, cell: Cell) -> Size {
  game.forest.crew_shortfall(cell, game.colony.ants(:crew(cell)))
}
