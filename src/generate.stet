// Grows a forest from a seed.
import random { Rng }
import ./forest { Forest, Terrain, Tile }
import ./grid {
  Cell, Direction, cell_at, cell_count, cells_within, columns, neighbor, rows, steps_between,
}

pub const first_home: Cell = rows / 2 * columns + columns / 2

const log_count = 7
const trunk_count = 9
const hotspot_count = 9
const nest_count = 4

pub fn forest_from(edit rng: Rng) -> Forest {
  claim result.tiles[first_home].terrain is :litter

  var forest = Forest { tiles: [Tile {}; cell_count] }
  add_stream(edit forest, edit rng, :south, rng.between(6, 8))
  add_stream(edit forest, edit rng, :south, rng.between(16, 18))
  add_stream(edit forest, edit rng, :east, if rng.below(2) == 0 { 4 } else { 12 })
  for _ in 0..log_count { add_log(edit forest, edit rng) }
  for _ in 0..trunk_count { add_trunk(edit forest, edit rng) }

  // The colony starts in a clearing.
  clearing = cells_within(1, first_home)
  for done, cell in clearing {
    invariant every cleared in clearing[..done] { forest.tiles[cleared].terrain is :litter }

    forest.tiles[cell] = Tile {}
  }

  add_prey(edit forest, edit rng)
  forest
}

// It rains on about one day in six, but never in the first three.
pub fn rainy_days(edit rng: Rng, last_day: Size) -> List<Size> {
  var days = List<Size>()
  for day in 4..=last_day {
    if rng.below(6) == 0 { days.push(day) }
  }

  days
}

// Runs a stream across the map, within two squares of the column or row `course`, with two vines
// over it.
fn add_stream(edit forest: Forest, edit rng: Rng, flow: Direction, course: Int) {
  length = if flow is :south { rows } else { columns }
  vines = [rng.below(length / 2), length / 2 + rng.below(length / 2)]
  var drift = 0, hundreds = rng.between(3, 6)
  for along in 0..length {
    place = if flow is :south {
      cell_at(course + drift, along)
    } else {
      cell_at(along, course + drift)
    }

    cell = place else panic("a stream's course is at least two squares from the edge")
    forest.tiles[cell] = if vines.has(along) {
      Tile { terrain: :vine }
    } else {
      Tile { terrain: :stream, crew_needed: 100 * hundreds }
    }

    if rng.below(2) == 0 { drift = rng.between(max(drift - 1, -2), min(drift + 1, 2)) }
    hundreds = rng.between(max(hundreds - 2, 2), min(hundreds + 2, 8))
  }
}

fn add_log(edit forest: Forest, edit rng: Rng) {
  direction: Direction = if rng.below(2) == 0 { :east } else { :south }
  var cell: Cell = rng.below(cell_count)
  for _ in 0..rng.between(4, 7) {
    cover(edit forest, cell, :log, 200)
    cell = neighbor(cell, direction) else return
  }
}

fn add_trunk(edit forest: Forest, edit rng: Rng) {
  center: Cell = rng.below(cell_count)
  cover(edit forest, center, :trunk, 0)
  for cell in cells_within(1, center) {
    if rng.below(4) > 0 { cover(edit forest, cell, :roots, 100) }
  }
}

// Only open ground is covered, so a log is never a way over a stream.
fn cover(edit forest: Forest, cell: Cell, terrain: Terrain, crew_needed: Int) {
  if forest.tiles[cell].terrain is :litter { forest.tiles[cell] = Tile { terrain, crew_needed } }
}

// Prey is thin in most places, and thick around a few hotspots. Rivals nest in some of those.
fn add_prey(edit forest: Forest, edit rng: Rng) {
  claim forest.tiles[first_home].terrain == (old forest).tiles[first_home].terrain

  var hotspots = List<Cell>()
  for _ in 0..hotspot_count { hotspots.push(rng.below(cell_count)) }

  far_hotspots = hotspots.filter(cell => steps_between(cell, first_home) > 4)
  for cell in far_hotspots.first_items(nest_count) {
    cover(edit forest, cell, :rivals, 100 * rng.between(3, 6))
  }

  for cell in 0..cell_count {
    edit tile = forest.tiles[cell]
    if tile.terrain is not :litter { continue }
    bonus = hotspots.sum(hotspot => 25 * max(4 - steps_between(cell, hotspot), 0))
    tile.richness = rng.between(30, 70) + bonus
    tile.prey = tile.richness
  }
}
