// Lemmas that the columns stay in turn, and so depend only on the roads that they take.
part of traffic

proof fn stay_in_turn(
  column: Column,
  earlier: [Column],
  turn: Turn,
  standing: Roads,
  forest: Forest,
  colony: Colony,
  home: Cell,
) {
  require are_in_turn(earlier, standing, forest, colony, home)
  require is_next(column, earlier, turn, standing, forest, colony, home)
  claim are_in_turn(earlier + [column], standing, forest, colony, home)
}

// The same raids send the same columns over poorer roads, if those spare their trails. One list
// could only be longer by sending more ants.
pub proof fn flows_alike(
  columns: [Column],
  others: [Column],
  standing: Roads,
  poorer: Roads,
  forest: Forest,
  colony: Colony,
  fewer: Colony,
  home: Cell,
) {
  require are_in_turn(columns, standing, forest, colony, home)
  require are_in_turn(others, poorer, forest, fewer, home)
  require every cell: Cell { colony.ants(:raid(cell)) == fewer.ants(:raid(cell)) }
  require spare_the_trails(poorer, standing, columns)
  decreases columns.size + others.size
  claim if columns.size == others.size { columns == others }
  claim if columns.size < others.size { has_sent_more(others, columns) }
  claim if columns.size > others.size { has_sent_more(columns, others) }

  if columns.size > others.size {
    flows_alike(columns[..columns.size - 1], others, standing, poorer, forest, colony, fewer, home)
    last_sends_more(columns, standing, forest, colony, home)
  } else if columns.size < others.size {
    flows_alike(columns, others[..others.size - 1], standing, poorer, forest, colony, fewer, home)
  } else if columns.size > 0 {
    last = columns.size - 1
    flows_alike(columns[..last], others[..last], standing, poorer, forest, colony, fewer, home)
    prove every turn: Turn {
      every other_turn: Turn {
        if is_next(columns[last], columns[..last], turn, standing, forest, colony, home)
            and is_next(others[last], columns[..last], other_turn, poorer, forest, fewer, home) {
          columns[last] == others[last]
        }
      }
    } by {
      next_is_alike(
        columns[last],
        others[last],
        columns[..last],
        turn,
        other_turn,
        standing,
        poorer,
        forest,
        colony,
        fewer,
        home,
      )
    }
  }
}

proof fn last_sends_more(
  columns: [Column],
  standing: Roads,
  forest: Forest,
  colony: Colony,
  home: Cell,
) {
  require are_in_turn(columns, standing, forest, colony, home) and columns.size > 0
  claim has_sent_more(columns, columns[..columns.size - 1])

  last = columns[columns.size - 1]
  prove sent_to(columns, last.target) > sent_to(columns[..columns.size - 1], last.target)
}

proof fn next_is_alike(
  column: Column,
  other: Column,
  earlier: [Column],
  turn: Turn,
  other_turn: Turn,
  standing: Roads,
  poorer: Roads,
  forest: Forest,
  colony: Colony,
  fewer: Colony,
  home: Cell,
) {
  require is_next(column, earlier, turn, standing, forest, colony, home)
  require is_next(other, earlier, other_turn, poorer, forest, fewer, home)
  require every cell: Cell { colony.ants(:raid(cell)) == fewer.ants(:raid(cell)) }
  require spare_the_trails(poorer, standing, earlier + [column])
  claim column == other

  prove turn.load == other_turn.load

  one_is_due(column.target, turn, other.target, other_turn, earlier, colony)

  prove every cell: Cell {
    if other_turn.from_home.tolls[cell] is some(more) {
      turn.from_home.tolls[cell] is some(less) and less <= more
    }
  } by {
    toll_never_falls(standing, poorer, forest, turn.load, cell)
  }

  prove every cell in column.trail { poorer.passages[cell] == standing.passages[cell] }
  way_is_alike(column, other, turn.from_home, other_turn.from_home)
  trip_is_alike(column.trail, standing, poorer, forest, turn.load, turn.waiting)
}

// A column chooses the same way when squares that aren't on it cost more, or close.
proof fn way_is_alike(column: Column, other: Column, found: Ways, dearer: Ways) {
  require takes_best_way(column, found) and takes_best_way(other, dearer)
  require column.target == other.target
  require found.origin == dearer.origin and ways.is_no_cheaper(dearer, found)
  require every cell in column.trail { dearer.tolls[cell] == found.tolls[cell] }
  claim column.trail == other.trail

  target = column.target
  prove if takes_clear_way(column, found) and takes_clear_way(other, dearer) {
    column.trail == other.trail
  } by {
    ways.keeps_its_trail(found, dearer, target)
  }

  prove every around: Ways {
    if takes_clear_way(column, found) and prefers_room(other, dearer, around) {
      column.trail == other.trail
    }
  } by {
    ways.keeps_its_trail(found, dearer, target)
    ways.keeps_its_trail(dearer, around, target)
  }

  prove every around: Ways {
    if prefers_room(column, found, around) and takes_clear_way(other, dearer) {
      column.trail == other.trail
    }
  } by {
    if around.costs[target] == found.costs[target] {
      ways.way_back_adds_up(around, target)
      ways.way_back_adds_up(dearer, target)
      ways.break_ties_alike(around, dearer, target)
    } else {
      ways.keeps_its_trail(found, dearer, target)
    }
  }

  prove every around: Ways {
    every dearer_around: Ways {
      if prefers_room(column, found, around) and prefers_room(other, dearer, dearer_around) {
        column.trail == other.trail
      }
    }
  } by {
    detour_is_alike(column, other, found, dearer, around, dearer_around)
  }
}

proof fn detour_is_alike(
  column: Column,
  other: Column,
  found: Ways,
  dearer: Ways,
  around: Ways,
  dearer_around: Ways,
) {
  require prefers_room(column, found, around) and prefers_room(other, dearer, dearer_around)
  require column.target == other.target
  require found.origin == dearer.origin and ways.is_no_cheaper(dearer, found)
  require every cell in column.trail { dearer.tolls[cell] == found.tolls[cell] }
  claim column.trail == other.trail

  target = column.target
  if around.costs[target] == found.costs[target] {
    ways.keeps_its_trail(around, dearer_around, target)
    ways.costs_no_less(found, dearer, target)
    ways.costs_no_less(dearer, dearer_around, target)
  } else {
    ways.keeps_its_trail(found, dearer, target)
    ways.costs_no_less(found, around, target)
    ways.costs_no_less(around, dearer_around, target)
  }
}

proof fn one_is_due(
  target: Cell,
  turn: Turn,
  other: Cell,
  other_turn: Turn,
  earlier: [Column],
  colony: Colony,
) {
  require is_due(target, turn.wave, turn.waiting, earlier, colony)
  require is_due(other, other_turn.wave, other_turn.waiting, earlier, colony)
  claim target == other and turn.waiting == other_turn.waiting

  // If the first wave were the earlier, it would have nobody left waiting.
  waves_add_up(colony.ants(:raid(target)), turn.wave + 1, other_turn.wave)

  // The same goes the other way round.
  waves_add_up(colony.ants(:raid(other)), other_turn.wave + 1, turn.wave)
}

proof fn waves_add_up(ants: Size, fewer: Int, more: Int) {
  claim if 0 <= fewer <= more { ants * fewer / waves <= ants * more / waves }
}

proof fn toll_never_falls(standing: Roads, poorer: Roads, forest: Forest, load: Load, cell: Cell) {
  require spare_the_trails(poorer, standing, [])
  require poorer.passages[cell] == standing.passages[cell] or load[cell] == 0
  claim if toll_at(poorer, forest, load, cell) is some(more) {
    toll_at(standing, forest, load, cell) is some(less) and less <= more
  }
}

proof fn trip_is_alike(
  trail: [Cell],
  standing: Roads,
  poorer: Roads,
  forest: Forest,
  load: Load,
  ants: Int,
) {
  require every cell in trail { poorer.passages[cell] == standing.passages[cell] }
  decreases trail.size
  claim trip_along(trail, poorer, forest, load, ants)
    == trip_along(trail, standing, forest, load, ants)

  if trail.size > 0 {
    trip_is_alike(trail[..trail.size - 1], standing, poorer, forest, load, ants)
  }
}
