// Takes living structures apart in an order that leaves nobody behind.
import ./colony { Colony, Job }
import ./forest { Forest }
import ./grid { Cell }
import ./roads
import ./ways { Ways, has_way, joins, leads }

// A crew lets go of the square `from`, and walks over the squares of `trail`.
pub data Walk { from: Cell, trail: List<Cell> }

// Home can be walked on, and every crew and every raid has a way there.
pub spec fn strands_nobody(forest: Forest, colony: Colony, home: Cell) -> Bool {
  forest.tiles[home].terrain is :litter and every cell: Cell {
    if colony.ants(:crew(cell)) > 0 or colony.ants(:raid(cell)) > 0 {
      has_way(forest, colony, cell, home)
    }
  }
}

// Nobody sets foot on a square whose crew has already let go.
pub spec fn is_rear_first(walks: [Walk]) -> Bool {
  every later in 0..walks.size {
    every earlier in 0..=later { not walks[later].trail.has(walks[earlier].from) }
  }
}

// Just the crews that have gone from `before` to `after` walk. Each gets all the way home over
// squares that were open before, and none over a square whose crew has let go.
pub spec fn walk_home(
  walks: [Walk],
  forest: Forest,
  before: Colony,
  after: Colony,
  home: Cell,
) -> Bool {
  is_rear_first(walks)
    and walks.all(walk => leads(forest, before, walk.from, walk.trail, home))
    and every cell: Cell {
      walks.any(walk => walk.from == cell)
        == (before.ants(:crew(cell)) > 0 and after.ants(:crew(cell)) == 0)
    }
}

// The job keeps all of its ants if it still has a way home, and otherwise ends.
pub spec fn stays_unless_cut_off(
  job: Job,
  forest: Forest,
  before: Colony,
  after: Colony,
  home: Cell,
) -> Bool {
  match job {
    :crew(cell) | :raid(cell) => after.ants(job)
      == if has_way(forest, after, cell, home) { before.ants(job) } else { 0 }
    :shelter => after.ants(job) == before.ants(job)
  }
}

// Brings the crews home one after another, beginning with the one that's farthest from it.
pub fn rear_first(to_home: Ways, crews: [Cell]) -> List<Walk> {
  // Each of them has a way there before the first lets go.
  proved require every crew in crews { to_home.reaches(crew) }

  // Every crew walks, and nobody else.
  claim result.size == crews.size
  claim every cell: Cell { result.any(walk => walk.from == cell) == crews.has(cell) }

  // Each walk leads all the way home, over squares that were open at the start.
  claim every walk in result { joins(walk.from, walk.trail, to_home.origin) }
  claim every walk in result {
    every cell in walk.trail { to_home.tolls[cell] is not none }
  }

  claim is_rear_first(result)

  order = crews.sorted_by(crew => -to_home.cost(crew))
  order.map(crew => Walk { from: crew, trail: to_home.trail(crew) })
}

// Anything that may close a road has to call this, with the crews and the ways as they were. The
// crews that were dismissed, or would now be cut off, leave by the old roads before those close. A
// raid that would be cut off is called off.
pub fn bring_home(edit colony: Colony, forest: Forest, before: Ways, crews: [Cell]) -> List<Walk> {
  proved require forest.tiles[before.origin].terrain is :litter
  proved require every crew in crews { before.reaches(crew) }
  proved require every cell: Cell {
    if colony.ants(:crew(cell)) > 0 {
      crews.has(cell) or has_way(forest, colony, cell, before.origin)
    }
  }

  claim never panics except [roads.too_wide]
  claim terminates
  claim strands_nobody(forest, colony, before.origin)
  claim colony.size == old colony.size
  claim every job: Job {
    stays_unless_cut_off(job, forest, old colony, colony, before.origin)
  }

  // Those who leave were nobody else's way home.
  claim every cell: Cell {
    has_way(forest, colony, cell, before.origin) == has_way(forest, old colony, cell, before.origin)
  }

  claim every cell: Cell {
    result.any(walk => walk.from == cell) == (crews.has(cell) and colony.ants(:crew(cell)) == 0)
  }

  claim every walk in result { joins(walk.from, walk.trail, before.origin) }
  claim every walk in result {
    every cell in walk.trail { before.tolls[cell] is not none }
  }

  claim is_rear_first(result)

  after = ways.quickest(before.origin, forest, colony)
  raids = colony.raids()
  for done, target in raids {
    invariant colony.ants(:shelter) == (old colony).ants(:shelter)
    invariant every cell: Cell {
      colony.ants(:crew(cell)) == (old colony).ants(:crew(cell))
        and colony.ants(:raid(cell))
          == if raids[..done].has(cell) and not after.reaches(cell) {
            0
          } else {
            (old colony).ants(:raid(cell))
          }
    }

    if not after.reaches(target) { colony.dismiss(:raid(target)) }
  }

  spec recalled = colony
  leaving = crews.filter(cell => colony.ants(:crew(cell)) == 0 or not after.reaches(cell))
  walks = rear_first(before, leaving)
  for done, cell in leaving {
    invariant colony.ants(:shelter) == (old colony).ants(:shelter)
    invariant every other: Cell {
      colony.ants(:raid(other)) == recalled.ants(:raid(other))
        and colony.ants(:crew(other))
          == if leaving[..done].has(other) { 0 } else { recalled.ants(:crew(other)) }
    }

    colony.dismiss(:crew(cell))
  }

  prove every cell: Cell {
    if after.reaches(cell) { has_way(forest, colony, cell, before.origin) }
  } by {
    ways.keeps_its_way(after, forest, colony, cell)
  }

  proof ways.ways_outlast(forest, colony, forest, old colony)
  prove every cell: Cell {
    after.reaches(cell) == has_way(forest, colony, cell, before.origin)
  }

  prove every cell: Cell {
    stays_unless_cut_off(:raid(cell), forest, old colony, colony, before.origin)
  }

  prove every cell: Cell {
    stays_unless_cut_off(:crew(cell), forest, old colony, colony, before.origin)
  }

  walks
}
