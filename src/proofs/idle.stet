// Lemmas on why nobody misses the idle crews.
part of idle

// Each job that stays is a wall, or is on a raid's trail or a wall's way home.
pub proof fn cuts_nobody_off(
  forest: Forest,
  before: Colony,
  after: Colony,
  home: Cell,
  columns: [Column],
) {
  require forest.tiles[home].terrain is :litter
  require every cell: Cell {
    before.ants(:crew(cell)) == 0 or structure_for(forest.tiles[cell].terrain) is not none
  }

  require traffic.keeps_the_rules(columns, forest, before, home)
  require only_spares_leave(forest, before, after, columns)
  require walls_have_ways(forest, after, home) and none_is_idle(forest, after, home, columns)
  claim strands_nobody(forest, after, home)

  prove every column in columns {
    has_way(forest, after, column.target, home)
      and every cell in column.trail { has_way(forest, after, cell, home) }
  } by {
    ways.serves_every_square(forest, after, column.target, column.trail, home)
  }

  prove every cell: Cell {
    if is_lifeline(forest, after, home, cell) { has_way(forest, after, cell, home) }
  } by {
    lifeline_has_way(forest, after, home, cell)
  }
}

proof fn lifeline_has_way(forest: Forest, colony: Colony, home: Cell, cell: Cell) {
  require walls_have_ways(forest, colony, home) and is_lifeline(forest, colony, home, cell)
  claim has_way(forest, colony, cell, home)

  prove every wall: Cell {
    every route: Route {
      if leads(forest, colony, wall, route.trail, home) and route.trail.has(cell) {
        has_way(forest, colony, cell, home)
      }
    }
  } by {
    ways.serves_every_square(forest, colony, wall, route.trail, home)
  }
}

// A wall gains no new way when other crews leave.
pub proof fn lifelines_last(forest: Forest, before: Colony, after: Colony, home: Cell) {
  require every cell: Cell {
    after.ants(:crew(cell)) <= before.ants(:crew(cell))
      and is_wall(forest, after, cell) == is_wall(forest, before, cell)
  }

  claim every cell: Cell {
    if is_lifeline(forest, before, home, cell) { is_lifeline(forest, after, home, cell) }
  }
}
