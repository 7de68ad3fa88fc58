// Finds the bridges and ramps that the colony can do without today.
import ./colony { Colony }
import ./forest { Forest }
import ./grid { Cell }
import ./traffic { Column }
import ./ways
import ./withdrawal { strands_nobody }

// A crew is idle if the raids don't use it and no wall needs it as a way home. The farthest are
// given up first, so of two bridges that would each do for a wall, the nearer stays.
pub fn crews(forest: Forest, colony: Colony, home: Cell) -> List<Cell> {
  proved require strands_nobody(forest, colony, home)

  columns = traffic.flow(forest, colony, home).columns
  unused = colony.crews().filter(cell => is_unused(forest, colony, columns, cell))
  from_home = ways.quickest(home, forest, colony)
  var idle = List<Cell>(), remaining = copy colony
  for cell in unused.sorted_by(crew => -from_home.cost(crew)) {
    if is_needed_by_wall(forest, copy remaining, home, cell) { continue }
    remaining.dismiss(:crew(cell))
    idle.push(cell)
  }

  idle
}

// This goes by the trails and not by the load, which leaves out the raiders who jam.
fn is_unused(forest: Forest, colony: Colony, columns: [Column], cell: Cell) -> Bool {
  if forest.tiles[cell].terrain is :rivals { return false }
  colony.ants(:crew(cell)) < forest.crew_needed(cell)
    or not columns.any(column => column.trail.has(cell))
}

fn is_needed_by_wall(forest: Forest, take colony: Colony, home: Cell, cell: Cell) -> Bool {
  colony.dismiss(:crew(cell))
  without = ways.quickest(home, forest, colony)
  colony.crews().any(crew => forest.tiles[crew].terrain is :rivals and not without.reaches(crew))
}
