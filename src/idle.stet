// Gives up the bridges and ramps that the colony can do without today.
part proofs/idle

import ./colony { Colony }
import ./forest { Forest, structure_for }
import ./grid { Cell }
import ./traffic { Column }
import ./ways { Route, has_way, leads }
import ./withdrawal { strands_nobody }

// Dismisses each crew that these columns don't use, and that no wall needs as a way home. The
// farthest go first, so of two bridges that would each do for a wall, the nearer stays. Returns
// false if no crew is idle.
pub fn dismiss(edit colony: Colony, forest: Forest, home: Cell, columns: [Column]) -> Bool {
  proved require strands_nobody(forest, colony, home)
  claim colony.size == old colony.size
  claim result == not none_is_idle(forest, old colony, home, columns)
  claim if result { has_lost_a_crew(old colony, colony) } else { identical(colony, old colony) }
  claim only_spares_leave(forest, old colony, colony, columns)
  claim walls_have_ways(forest, colony, home)
  claim none_is_idle(forest, colony, home, columns)

  unused = colony.crews().filter(cell => is_unused(forest, colony, columns, cell))
  from_home = ways.quickest(home, forest, colony)
  farthest_first = unused.sorted_by(crew => -from_home.cost(crew))
  var has_dismissed = false
  for done, cell in farthest_first {
    invariant colony.size == old colony.size
    invariant only_spares_leave(forest, old colony, colony, columns)
    invariant walls_have_ways(forest, colony, home)
    invariant every past in farthest_first[..done] {
      colony.ants(:crew(past)) == 0 or is_lifeline(forest, colony, home, past)
    }

    invariant if has_dismissed {
      has_lost_a_crew(old colony, colony) and not none_is_idle(forest, old colony, home, columns)
    } else {
      identical(colony, old colony)
    }

    if is_needed_by_wall(forest, colony, home, cell) { continue }
    spec earlier = colony
    colony.dismiss(:crew(cell))
    proof lifelines_last(forest, earlier, colony, home)
    has_dismissed = true
  }

  has_dismissed
}

// This goes by the trails and not by the load, which leaves out the raiders who jam.
fn is_unused(forest: Forest, colony: Colony, columns: [Column], cell: Cell) -> Bool {
  if structure_for(forest.tiles[cell].terrain) is not some(:bridge | :ramp) { return false }
  forest.crew_is_short(cell, colony.ants(:crew(cell)))
    or not columns.any(column => column.trail.has(cell))
}

fn is_needed_by_wall(forest: Forest, colony: Colony, home: Cell, cell: Cell) -> Bool {
  proved require forest.tiles[home].terrain is :litter and walls_have_ways(forest, colony, home)
  claim result == is_lifeline(forest, colony, home, cell)

  var without = copy colony
  without.dismiss(:crew(cell))
  from_home = ways.quickest(home, forest, without)
  without.crews().any(crew => forest.tiles[crew].terrain is :rivals and not from_home.reaches(crew))
}

// There's a bridge or a ramp here that doesn't hold, or that's on none of these trails.
pub spec fn is_spare(forest: Forest, colony: Colony, columns: [Column], cell: Cell) -> Bool {
  crew = colony.ants(:crew(cell))
  crew > 0
    and forest.tiles[cell].terrain is :stream | :log | :roots
    and (crew < forest.crew_needed(cell) or every column in columns { not column.trail.has(cell) })
}

// Some wall has no way home but over the stream here.
pub spec fn is_lifeline(forest: Forest, colony: Colony, home: Cell, cell: Cell) -> Bool {
  forest.tiles[cell].terrain is :stream and any wall: Cell {
    is_wall(forest, colony, wall) and every route: Route {
      if leads(forest, colony, wall, route.trail, home) { route.trail.has(cell) }
    }
  }
}

// Every job keeps all of its ants, but for spare crews, which may end.
pub spec fn only_spares_leave(
  forest: Forest,
  before: Colony,
  after: Colony,
  columns: [Column],
) -> Bool {
  after.ants(:shelter) == before.ants(:shelter) and every cell: Cell {
    after.ants(:raid(cell)) == before.ants(:raid(cell))
      and (after.ants(:crew(cell)) == before.ants(:crew(cell))
        or (after.ants(:crew(cell)) == 0 and is_spare(forest, before, columns, cell)))
  }
}

pub spec fn none_is_idle(forest: Forest, colony: Colony, home: Cell, columns: [Column]) -> Bool {
  every cell: Cell {
    if is_spare(forest, colony, columns, cell) { is_lifeline(forest, colony, home, cell) }
  }
}

pub spec fn walls_have_ways(forest: Forest, colony: Colony, home: Cell) -> Bool {
  every wall: Cell {
    if is_wall(forest, colony, wall) { has_way(forest, colony, wall, home) }
  }
}

spec fn is_wall(forest: Forest, colony: Colony, cell: Cell) -> Bool {
  forest.tiles[cell].terrain is :rivals and colony.ants(:crew(cell)) > 0
}

pub spec fn has_lost_a_crew(before: Colony, after: Colony) -> Bool {
  any cell: Cell {
    before.ants(:crew(cell)) > 0 and after.ants(:crew(cell)) == 0
  }
}
