// Plans the colony's move to a new home.
import ./colony { Colony }
import ./forage
import ./forest { Forest }
import ./grid { Cell, cells_where, cells_within, steps_between }
import ./roads { Roads }
import ./ways { Route, Ways, has_way, leads }
import ./withdrawal { Walk }

pub const fewest_steps = 4
pub const most_minutes = 150
const minutes_to_pack = 120
const hunting_range = 4  // In steps.

pub type BadSite = not_open_ground | too_near | no_way_there | too_far

// The column goes first, with the brood and every ant that isn't in a crew, while all that's built
// still stands. Then the crews follow in order.
pub data March { column: Walk, crews: List<Walk>, minutes: Size }

pub fn objection(forest: Forest, from_home: Ways, site: Cell) -> BadSite? {
  if forest.tiles[site].terrain is not :litter { return :not_open_ground }
  if steps_between(from_home.origin, site) < fewest_steps { return :too_near }
  if not from_home.reaches(site) { return :no_way_there }
  if from_home.cost(site) > most_minutes { return :too_far }
  none
}

// Returns every square that the colony can move to, with the best hunting first.
pub fn sites(forest: Forest, from_home: Ways) -> List<Cell> {
  claim every site: Cell {
    result.has(site) == (objection(forest, from_home, site) is none)
  }

  possible = cells_where(site => objection(forest, from_home, site) is none)
  ranked = possible.map(site => (-prey_in_range(forest, site), site)).sorted()
  ranked.map(((_, site)) => site)
}

pub fn prey_in_range(forest: Forest, site: Cell) -> Int {
  cells_within(hunting_range, site).sum(cell => Int(forest.tiles[cell].prey))
}

pub fn plan(forest: Forest, colony: Colony, home: Cell, site: Cell) -> March {
  proved require withdrawal.strands_nobody(forest, colony, home)
  proved require forest.tiles[site].terrain is :litter and has_way(forest, colony, site, home)

  claim brings_everyone(result, forest, colony, home, site)
  claim is_quickest(result, forest, colony, home, site)

  standing = roads.survey(forest, colony)
  to_site = ways.quickest(site, forest, colony)

  // Whoever can get to the old home can go on from there to the new one.
  proof ways.reaches_both_ends(to_site, forest, colony, site, home)
  prove every cell: Cell {
    if has_way(forest, colony, cell, home) { to_site.reaches(cell) }
  } by {
    ways.reaches_both_ends(to_site, forest, colony, cell, home)
  }

  trail = to_site.trail(home)
  minutes =
    minutes_to_pack + to_site.cost(home) + minutes_in_single_file(standing, trail, colony.size)
  March {
    column: Walk { from: home, trail },
    crews: withdrawal.rear_first(to_site, colony.crews()),
    minutes: min(minutes, forage.day_minutes),  // A longer march goes on into the night.
  }
}

// The column and every crew walk all the way to the site, over squares that were open as they set
// out, and no crew walks over a square whose crew has let go.
pub spec fn brings_everyone(
  march: March,
  forest: Forest,
  colony: Colony,
  home: Cell,
  site: Cell,
) -> Bool {
  march.column.from == home
    and leads(forest, colony, home, march.column.trail, site)
    and march.crews.all(walk => leads(forest, colony, walk.from, walk.trail, site))
    and withdrawal.is_rear_first(march.crews)
    and every cell: Cell {
      march.crews.any(walk => walk.from == cell) == (colony.ants(:crew(cell)) > 0)
    }
}

// The brood can be carried the column's way. No other such way takes fewer minutes in all, or as
// many with a shorter walk. The march uses up that much of the day.
pub spec fn is_quickest(
  march: March,
  forest: Forest,
  colony: Colony,
  home: Cell,
  site: Cell,
) -> Bool {
  taken = march.column.trail
  can_carry_brood(forest, colony, home, taken, site)
    and march.minutes == min(minutes_in_all(forest, colony, taken), 12 * 60)
    and every other: Route {
      if can_carry_brood(forest, colony, home, other.trail, site) {
        is_as_good(forest, colony, taken, other.trail)
      }
    }
}

spec fn can_carry_brood(
  forest: Forest,
  colony: Colony,
  home: Cell,
  trail: [Cell],
  site: Cell,
) -> Bool {
  leads(forest, colony, home, trail, site) and walk_along(forest, colony, trail) <= 150
}

spec fn is_as_good(forest: Forest, colony: Colony, taken: [Cell], other: [Cell]) -> Bool {
  saved = minutes_in_all(forest, colony, other) - minutes_in_all(forest, colony, taken)
  saved > 0
    or (saved == 0 and walk_along(forest, colony, taken) <= walk_along(forest, colony, other))
}

spec fn minutes_in_all(forest: Forest, colony: Colony, trail: [Cell]) -> Int {
  120 + walk_along(forest, colony, trail) + wait_along(forest, colony, trail)
}

spec fn walk_along(forest: Forest, colony: Colony, trail: [Cell]) -> Int {
  trail.sum(cell => roads.minutes_at(forest, colony, cell))
}

// Only the longest wait counts, which is at the narrowest place.
spec fn wait_along(forest: Forest, colony: Colony, trail: [Cell]) -> Int {
  claim every cell in trail { wait_at(forest, colony, cell) <= result }
  claim result == 0 or any cell in trail { wait_at(forest, colony, cell) == result }
  claim result >= 0

  last = trail.last() else return 0
  max(wait_along(forest, colony, trail[..trail.size - 1]), wait_at(forest, colony, last))
}

spec fn wait_at(forest: Forest, colony: Colony, cell: Cell) -> Int {
  if roads.room_at(forest, colony, cell) is some(room) and room > 0 {
    colony.size * 30 / room
  } else {
    0
  }
}

// The whole colony has to file through the narrowest place on its way.
fn minutes_in_single_file(roads: Roads, trail: [Cell], ants: Size) -> Int {
  narrowest = trail.filter_map(cell => roads.passages[cell]?.width).min() else return 0
  ants * 30 / narrowest
}
