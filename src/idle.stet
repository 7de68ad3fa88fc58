// Finds the bridges and ramps that the colony can do without today.
import ./colony { Colony }
import ./forest { Forest }
import ./grid { Cell }
import ./traffic { Column }
import ./withdrawal { strands_nobody }

pub fn crews(forest: Forest, colony: Colony, home: Cell) -> List<Cell> {
  proved require strands_nobody(forest, colony, home)

  columns = traffic.flow(forest, colony, home).columns
  colony.crews().filter(cell => is_unused(forest, colony, columns, cell))
}

// This goes by the trails and not by the load, which leaves out the raiders who jam.
fn is_unused(forest: Forest, colony: Colony, columns: [Column], cell: Cell) -> Bool {
  if forest.tiles[cell].terrain is :rivals { return false }
  colony.ants(:crew(cell)) < forest.crew_needed(cell)
    or not columns.any(column => column.trail.has(cell))
}
