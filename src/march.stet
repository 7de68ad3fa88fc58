// Plans the colony's move to a new home.
part proofs/march

import ./colony { Colony }
import ./forage
import ./forest { Forest }
import ./grid { Cell, cell_count, cells_where, cells_within, spread_out, steps_between }
import ./roads { Minutes, Passage }
import ./ways { Route, Ways, has_way, leads }
import ./withdrawal { Walk }

pub const fewest_steps = 4
pub const most_minutes = 150
const minutes_to_pack = 120
const hunting_range = 4  // In steps.
const suggestion_count = 5
const steps_between_suggestions = 4

// In this time a narrow place lets through as many marching ants as it has room for raiders in a
// day.
const minutes_per_roomful = 30

pub type BadSite = not_open_ground | too_near | no_way_there | too_far

// The column goes first, with the brood and every ant that isn't in a crew, while all that's built
// still stands. Then the crews follow in order.
pub data March { column: Walk, crews: List<Walk>, minutes: Size }

// A way for the column, with the minutes of its walk and of its wait at the narrowest place.
data Course { trail: List<Cell>, walk: Size, wait: Int }

pub fn objection(forest: Forest, from_home: Ways, site: Cell) -> BadSite? {
  if forest.tiles[site].terrain is not :litter { return :not_open_ground }
  if steps_between(from_home.origin, site) < fewest_steps { return :too_near }
  if not from_home.reaches(site) { return :no_way_there }
  if from_home.cost(site) > most_minutes { return :too_far }
  none
}

// Returns every square that the colony can move to, with the best hunting first.
pub fn sites(forest: Forest, from_home: Ways) -> List<Cell> {
  claim every site: Cell {
    result.has(site) == (objection(forest, from_home, site) is none)
  }

  possible = cells_where(site => objection(forest, from_home, site) is none)
  ranked = possible.map(site => (-prey_in_range(forest, site), site)).sorted()
  ranked.map(((_, site)) => site)
}

// Returns the few sites that the player is shown, which are the best that aren't close together.
pub fn suggested_sites(forest: Forest, from_home: Ways) -> List<Cell> {
  claim every site in result { objection(forest, from_home, site) is none }

  spread_out(sites(forest, from_home), steps_between_suggestions, suggestion_count)
}

// This counts across streams, and takes no account of rivals.
pub fn prey_in_range(forest: Forest, site: Cell) -> Int {
  cells_within(hunting_range, site).sum(cell => Int(forest.tiles[cell].prey))
}

pub fn plan(forest: Forest, colony: Colony, home: Cell, site: Cell) -> March {
  proved require withdrawal.strands_nobody(forest, colony, home)
  proved require forest.tiles[site].terrain is :litter and has_way(forest, colony, site, home)
  proved require any route: Route { can_carry_brood(forest, colony, home, route.trail, site) }

  claim brings_everyone(result, forest, colony, home, site)
  claim is_quickest(result, forest, colony, home, site)

  to_site = ways.quickest(site, forest, colony)

  // Whoever can get to the old home can go on from there to the new one.
  proof ways.reaches_both_ends(to_site, forest, colony, site, home)
  prove every cell: Cell {
    if has_way(forest, colony, cell, home) { to_site.reaches(cell) }
  } by {
    ways.reaches_both_ends(to_site, forest, colony, cell, home)
  }

  course = quickest_course(forest, colony, home, site)
  minutes = minutes_to_pack + course.walk + course.wait
  March {
    column: Walk { from: home, trail: course.trail },
    crews: withdrawal.rear_first(to_site, colony.crews()),
    minutes: min(minutes, forage.day_minutes),  // A longer march goes on into the night.
  }
}

// Tries the shortest walk, then the shortest that has less of a wait, and so on. The walks only get
// longer, so a tie goes to the one that was found first.
fn quickest_course(forest: Forest, colony: Colony, home: Cell, site: Cell) -> Course {
  proved require any route: Route { can_carry_brood(forest, colony, home, route.trail, site) }
  claim result.is_sound(forest, colony, home, site)
  claim every other: Route {
    if can_carry_brood(forest, colony, home, other.trail, site) {
      is_as_good(forest, colony, result.trail, other.trail)
    }
  }

  var best = shortest_course(forest, colony, home, site, longest_wait: Int.max_value())
    else panic("the site is near enough")
  var least_wait = best.wait
  while least_wait > 0 {
    invariant best.is_sound(forest, colony, home, site)
    invariant every other: Route {
      if can_carry_brood(forest, colony, home, other.trail, site) {
        if wait_along(forest, colony, other.trail) >= least_wait {
          is_as_good(forest, colony, best.trail, other.trail)
        } else {
          best.walk <= walk_along(forest, colony, other.trail)
        }
      }
    }

    decreases least_wait

    wider = shortest_course(forest, colony, home, site, longest_wait: least_wait - 1) else break
    least_wait = wider.wait
    if wider.walk + wider.wait < best.walk + best.wait { best = wider }
  }

  best
}

// Returns none if every way with so short a wait is too long a walk for the brood.
fn shortest_course(
  forest: Forest,
  colony: Colony,
  home: Cell,
  site: Cell,
  longest_wait: Int,
) -> Course? {
  proved require longest_wait >= 0
  claim if result is some(course) {
    course.is_sound(forest, colony, home, site) and course.wait <= longest_wait
  }

  claim every other: Route {
    if can_carry_brood(forest, colony, home, other.trail, site)
        and wait_along(forest, colony, other.trail) <= longest_wait {
      result is some(course) and course.walk <= walk_along(forest, colony, other.trail)
    }
  }

  standing = roads.survey(forest, colony)
  var tolls: [Minutes?; cell_count] = [none; cell_count]
  for cell, passage in standing.passages {
    if minutes_in_single_file(passage, colony.size) <= longest_wait {
      tolls[cell] = passage?.minutes
    }
  }

  to_site = ways.cheapest(site, tolls)
  prove every other: Route {
    if leads(forest, colony, home, other.trail, site)
        and wait_along(forest, colony, other.trail) <= longest_wait {
      to_site.costs[home] is some(least) and least <= walk_along(forest, colony, other.trail)
    }
  } by {
    ways.none_is_cheaper(to_site, home, other.trail)
    toll_is_walk(to_site, forest, colony, other.trail)
  }

  if not to_site.reaches(home) or to_site.cost(home) > most_minutes { return none }
  trail = to_site.trail(home)
  proof toll_is_walk(to_site, forest, colony, trail)
  waits = trail.map(cell => minutes_in_single_file(standing.passages[cell], colony.size))
  Course { trail, walk: to_site.cost(home), wait: waits.max() else 0 }
}

// The brood can be carried this way, and its minutes are right.
spec fn Course.is_sound(self, forest: Forest, colony: Colony, home: Cell, site: Cell) -> Bool {
  can_carry_brood(forest, colony, home, @trail, site)
    and @walk == walk_along(forest, colony, @trail)
    and @wait == wait_along(forest, colony, @trail)
}

// The column and every crew walk all the way to the site, over squares that were open as they set
// out, and no crew walks over a square whose crew has let go.
pub spec fn brings_everyone(
  march: March,
  forest: Forest,
  colony: Colony,
  home: Cell,
  site: Cell,
) -> Bool {
  march.column.from == home
    and leads(forest, colony, home, march.column.trail, site)
    and march.crews.all(walk => leads(forest, colony, walk.from, walk.trail, site))
    and withdrawal.is_rear_first(march.crews)
    and every cell: Cell {
      march.crews.any(walk => walk.from == cell) == (colony.ants(:crew(cell)) > 0)
    }
}

// The brood can be carried the column's way. No other such way takes fewer minutes in all, or as
// many with a shorter walk. The march uses up that much of the day.
pub spec fn is_quickest(
  march: March,
  forest: Forest,
  colony: Colony,
  home: Cell,
  site: Cell,
) -> Bool {
  taken = march.column.trail
  can_carry_brood(forest, colony, home, taken, site)
    and march.minutes == min(minutes_in_all(forest, colony, taken), 12 * 60)
    and every other: Route {
      if can_carry_brood(forest, colony, home, other.trail, site) {
        is_as_good(forest, colony, taken, other.trail)
      }
    }
}

spec fn can_carry_brood(
  forest: Forest,
  colony: Colony,
  home: Cell,
  trail: [Cell],
  site: Cell,
) -> Bool {
  leads(forest, colony, home, trail, site) and walk_along(forest, colony, trail) <= 150
}

spec fn is_as_good(forest: Forest, colony: Colony, taken: [Cell], other: [Cell]) -> Bool {
  saved = minutes_in_all(forest, colony, other) - minutes_in_all(forest, colony, taken)
  saved > 0
    or (saved == 0 and walk_along(forest, colony, taken) <= walk_along(forest, colony, other))
}

spec fn minutes_in_all(forest: Forest, colony: Colony, trail: [Cell]) -> Int {
  120 + walk_along(forest, colony, trail) + wait_along(forest, colony, trail)
}

spec fn walk_along(forest: Forest, colony: Colony, trail: [Cell]) -> Int {
  trail.sum(cell => roads.minutes_at(forest, colony, cell))
}

// Only the longest wait counts, which is at the narrowest place.
spec fn wait_along(forest: Forest, colony: Colony, trail: [Cell]) -> Int {
  claim every cell in trail { wait_at(forest, colony, cell) <= result }
  claim result == 0 or any cell in trail { wait_at(forest, colony, cell) == result }
  claim result >= 0

  last = trail.last() else return 0
  max(wait_along(forest, colony, trail[..trail.size - 1]), wait_at(forest, colony, last))
}

spec fn wait_at(forest: Forest, colony: Colony, cell: Cell) -> Int {
  if roads.room_at(forest, colony, cell) is some(room) and room > 0 {
    colony.size * 30 / room
  } else {
    0
  }
}

// The whole colony has to file through a narrow place.
fn minutes_in_single_file(passage: Passage?, ants: Size) -> Int {
  width = passage?.width else return 0
  ants * minutes_per_roomful / width
}
