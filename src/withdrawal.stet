// Takes living structures apart in an order that leaves nobody behind.
import ./colony { Colony }
import ./forest { Forest }
import ./grid { Cell }
import ./ways { Ways, has_way, joins }

// A crew lets go of the square `from`, and walks over the squares of `trail`.
pub data Walk { from: Cell, trail: List<Cell> }

// Home can be walked on, and every crew and every raid has a way there.
pub spec fn strands_nobody(forest: Forest, colony: Colony, home: Cell) -> Bool {
  forest.tiles[home].terrain is :litter and every cell: Cell {
    if colony.ants(:crew(cell)) > 0 or colony.ants(:raid(cell)) > 0 {
      has_way(forest, colony, cell, home)
    }
  }
}

// Nobody sets foot on a square whose crew has already let go.
pub spec fn is_rear_first(walks: [Walk]) -> Bool {
  every later in 0..walks.size {
    every earlier in 0..=later { not walks[later].trail.has(walks[earlier].from) }
  }
}

// Brings the crews home one after another, beginning with the one that's farthest from it.
pub fn rear_first(to_home: Ways, crews: [Cell]) -> List<Walk> {
  // Each of them has a way there before the first lets go.
  proved require every crew in crews { to_home.reaches(crew) }

  // Every crew walks.
  claim result.size == crews.size
  claim every crew in crews { result.any(walk => walk.from == crew) }

  // Each walk leads all the way home, over squares that were open at the start.
  claim every walk in result { joins(walk.from, walk.trail, to_home.origin) }
  claim every walk in result {
    every cell in walk.trail { to_home.tolls[cell] is not none }
  }

  claim is_rear_first(result)

  order = crews.sorted_by(crew => -to_home.cost(crew))
  order.map(crew => Walk { from: crew, trail: to_home.trail(crew) })
}

// Anything that may close a road has to call this, with the crews and the ways as they were. The
// crews that were dismissed, or would now be cut off, leave by the old roads before those close. A
// raid that would be cut off is called off.
pub fn bring_home(edit colony: Colony, forest: Forest, before: Ways, crews: [Cell]) -> List<Walk> {
  proved require forest.tiles[before.origin].terrain is :litter
  proved require every crew in crews { before.reaches(crew) }
  proved require every cell: Cell {
    if colony.ants(:crew(cell)) > 0 {
      crews.has(cell) or has_way(forest, colony, cell, before.origin)
    }
  }

  claim strands_nobody(forest, colony, before.origin)
  claim colony.size == old colony.size

  after = ways.quickest(before.origin, forest, colony)
  raids = colony.raids()
  for done, target in raids {
    invariant every cell: Cell {
      colony.ants(:crew(cell)) == (old colony).ants(:crew(cell))
        and colony.ants(:raid(cell))
          == if raids[..done].has(cell) and not after.reaches(cell) {
            0
          } else {
            (old colony).ants(:raid(cell))
          }
    }

    if not after.reaches(target) { colony.dismiss(:raid(target)) }
  }

  spec recalled = colony
  leaving = crews.filter(cell => colony.ants(:crew(cell)) == 0 or not after.reaches(cell))
  walks = rear_first(before, leaving)
  for done, cell in leaving {
    invariant every other: Cell {
      colony.ants(:raid(other)) == recalled.ants(:raid(other))
        and colony.ants(:crew(other))
          == if leaving[..done].has(other) { 0 } else { recalled.ants(:crew(other)) }
    }

    colony.dismiss(:crew(cell))
  }

  prove every cell: Cell {
    if after.reaches(cell) { has_way(forest, colony, cell, before.origin) }
  } by {
    ways.keeps_its_way(after, forest, colony, cell)
  }

  walks
}
