// Lemmas that the day's traffic depends only on the roads that it takes.
part of traffic

// What a column goes by as it sets out. `waiting` is how many ants of its wave have yet to leave.
pub spec data Turn { load: Load, from_home: Ways, wave: Int, waiting: Int }

// Each column is the one that has to come next, after those before it.
pub spec fn are_in_turn(
  columns: [Column],
  roads: Roads,
  forest: Forest,
  colony: Colony,
  home: Cell,
) -> Bool {
  last = columns.last() else return true
  earlier = columns[..columns.size - 1]
  are_in_turn(earlier, roads, forest, colony, home)
    and any turn: Turn { is_next(last, earlier, turn, roads, forest, colony, home) }
}

spec fn is_next(
  column: Column,
  earlier: [Column],
  turn: Turn,
  roads: Roads,
  forest: Forest,
  colony: Colony,
  home: Cell,
) -> Bool {
  opaque
  (every cell: Cell { turn.load[cell] == crossing(earlier, cell) })
    and turn.from_home.origin == home
    and is_current(turn.from_home, roads, forest, turn.load)
    and is_due(column.target, turn.wave, turn.waiting, earlier, colony)
    and takes_best_way(column, turn.from_home)
    and is_sized(column, roads, forest, turn.load, turn.waiting)
}

spec fn is_current(from_home: Ways, roads: Roads, forest: Forest, load: Load) -> Bool {
  every cell: Cell { from_home.tolls[cell] == toll_at(roads, forest, load, cell) }
}

// This is `toll` without its limit, so that it has a value on any roads.
spec fn toll_at(roads: Roads, forest: Forest, load: Load, cell: Cell) -> Int? {
  passage = try roads.passages[cell]
  pace(passage, forest.tiles[cell].scent_after(load[cell]))
    + if passage.width == load[cell] { longest_detour_minutes } else { 0 }
}

// A toll is only out of date on the last column's trail.
spec fn lags_by_one(from_home: Ways, roads: Roads, forest: Forest, traffic: Traffic) -> Bool {
  every cell: Cell {
    from_home.tolls[cell] == toll_at(roads, forest, traffic.load, cell)
      or (traffic.columns.last() is some(last) and last.trail.has(cell))
  }
}

// The raids before this one have sent all of this wave, and those after it none.
spec fn is_due(target: Cell, wave: Int, waiting: Int, earlier: [Column], colony: Colony) -> Bool {
  0 <= wave < waves and waiting > 0 and every cell: Cell {
    sent = sent_to(earlier, cell)
    least = colony.ants(:raid(cell)) * wave / waves
    most = colony.ants(:raid(cell)) * (wave + 1) / waves
    least <= sent <= most
      and sent == if cell < target { most } else if cell == target { most - waiting } else { least }
  }
}

// No square takes over an hour to cross.
spec fn are_brisk(roads: Roads) -> Bool {
  every cell: Cell {
    if roads.passages[cell] is some(way) { way.minutes <= longest_detour_minutes }
  }
}

spec fn is_full(from_home: Ways, cell: Cell) -> Bool {
  from_home.tolls[cell] is some(minutes) and minutes > longest_detour_minutes
}

spec fn shuns_full_places(around: Ways, from_home: Ways) -> Bool {
  around.origin == from_home.origin and every cell: Cell {
    around.tolls[cell] == if is_full(from_home, cell) { none } else { from_home.tolls[cell] }
  }
}

spec fn takes_best_way(column: Column, from_home: Ways) -> Bool {
  takes_clear_way(column, from_home) or any around: Ways { prefers_room(column, from_home, around) }
}

spec fn takes_clear_way(column: Column, from_home: Ways) -> Bool {
  takes_way(column, from_home) and every cell in column.trail { not is_full(from_home, cell) }
}

// The column goes around the full places if that costs no more.
spec fn prefers_room(column: Column, from_home: Ways, around: Ways) -> Bool {
  is_tied = around.costs[column.target] == from_home.costs[column.target]
  shuns_full_places(around, from_home)
    and if is_tied { takes_way(column, around) } else { takes_way(column, from_home) }
}

spec fn takes_way(column: Column, from_home: Ways) -> Bool {
  from_home.reaches(column.target) and column.trail == ways.way_back(from_home, column.target)
}

// The column has the minutes of its trail, and as many of these ants as that has room for.
spec fn is_sized(column: Column, roads: Roads, forest: Forest, load: Load, ants: Int) -> Bool {
  trip = trip_along(column.trail, roads, forest, load, ants)
  column.minutes == trip.minutes
    and column.through == trip.through
    and column.jam == trip.jam
    and column.stuck == if trip.through == 0 { ants } else { 0 }
}

spec data Trip { minutes: Int, through: Int, jam: Cell? }

spec fn trip_along(trail: [Cell], roads: Roads, forest: Forest, load: Load, ants: Int) -> Trip {
  cell = trail.last() else return Trip { minutes: 0, through: ants, jam: none }
  rest = trip_along(trail[..trail.size - 1], roads, forest, load, ants)
  passage = roads.passages[cell] else return rest
  through = if passage.width is some(width) {
    min(rest.through, width - load[cell])
  } else {
    rest.through
  }

  Trip {
    minutes: rest.minutes + pace(passage, forest.tiles[cell].scent_after(load[cell])),
    through,
    jam: if through == 0 and rest.through > 0 { cell } else { rest.jam },
  }
}

proof fn stay_in_turn(
  column: Column,
  earlier: [Column],
  turn: Turn,
  roads: Roads,
  forest: Forest,
  colony: Colony,
  home: Cell,
) {
  require are_in_turn(earlier, roads, forest, colony, home)
  require is_next(column, earlier, turn, roads, forest, colony, home)
  claim are_in_turn(earlier + [column], roads, forest, colony, home)
}

// The only squares that differ are on none of these trails, and have closed or are no quicker.
pub spec fn spare_the_trails(poorer: Roads, roads: Roads, columns: [Column]) -> Bool {
  every cell: Cell {
    poorer.passages[cell] == roads.passages[cell]
      or ((every column in columns { not column.trail.has(cell) })
        and if poorer.passages[cell] is some(slower) {
          roads.passages[cell] is some(quicker) and quicker.minutes <= slower.minutes
        })
  }
}

// The same raids send the same columns over poorer roads, if those spare their trails. One list
// could only be longer by sending more ants.
pub proof fn flows_alike(
  columns: [Column],
  others: [Column],
  roads: Roads,
  poorer: Roads,
  forest: Forest,
  colony: Colony,
  fewer: Colony,
  home: Cell,
) {
  require are_in_turn(columns, roads, forest, colony, home)
  require are_in_turn(others, poorer, forest, fewer, home)
  require every cell: Cell { colony.ants(:raid(cell)) == fewer.ants(:raid(cell)) }
  require spare_the_trails(poorer, roads, columns)
  decreases columns.size + others.size
  claim if columns.size == others.size { columns == others }
  claim if columns.size < others.size { has_sent_more(others, columns) }
  claim if columns.size > others.size { has_sent_more(columns, others) }

  if columns.size > others.size {
    flows_alike(columns[..columns.size - 1], others, roads, poorer, forest, colony, fewer, home)
    last_sends_more(columns, roads, forest, colony, home)
  } else if columns.size < others.size {
    flows_alike(columns, others[..others.size - 1], roads, poorer, forest, colony, fewer, home)
  } else if columns.size > 0 {
    last = columns.size - 1
    flows_alike(columns[..last], others[..last], roads, poorer, forest, colony, fewer, home)
    prove every turn: Turn {
      every other_turn: Turn {
        if is_next(columns[last], columns[..last], turn, roads, forest, colony, home)
            and is_next(others[last], columns[..last], other_turn, poorer, forest, fewer, home) {
          columns[last] == others[last]
        }
      }
    } by {
      next_is_alike(
        columns[last],
        others[last],
        columns[..last],
        turn,
        other_turn,
        roads,
        poorer,
        forest,
        colony,
        fewer,
        home,
      )
    }
  }
}

pub spec fn has_sent_more(longer: [Column], shorter: [Column]) -> Bool {
  (every cell: Cell { sent_to(longer, cell) >= sent_to(shorter, cell) })
    and any cell: Cell { sent_to(longer, cell) > sent_to(shorter, cell) }
}

proof fn last_sends_more(
  columns: [Column],
  roads: Roads,
  forest: Forest,
  colony: Colony,
  home: Cell,
) {
  require are_in_turn(columns, roads, forest, colony, home) and columns.size > 0
  claim has_sent_more(columns, columns[..columns.size - 1])

  last = columns[columns.size - 1]
  prove sent_to(columns, last.target) > sent_to(columns[..columns.size - 1], last.target)
}

proof fn next_is_alike(
  column: Column,
  other: Column,
  earlier: [Column],
  turn: Turn,
  other_turn: Turn,
  roads: Roads,
  poorer: Roads,
  forest: Forest,
  colony: Colony,
  fewer: Colony,
  home: Cell,
) {
  require is_next(column, earlier, turn, roads, forest, colony, home)
  require is_next(other, earlier, other_turn, poorer, forest, fewer, home)
  require every cell: Cell { colony.ants(:raid(cell)) == fewer.ants(:raid(cell)) }
  require spare_the_trails(poorer, roads, earlier + [column])
  claim column == other

  prove turn.load == other_turn.load

  one_is_due(column.target, turn, other.target, other_turn, earlier, colony)

  prove every cell: Cell {
    if other_turn.from_home.tolls[cell] is some(more) {
      turn.from_home.tolls[cell] is some(less) and less <= more
    }
  } by {
    toll_never_falls(roads, poorer, forest, turn.load, cell)
  }

  prove every cell in column.trail { poorer.passages[cell] == roads.passages[cell] }
  way_is_alike(column, other, turn.from_home, other_turn.from_home)
  trip_is_alike(column.trail, roads, poorer, forest, turn.load, turn.waiting)
}

// A column chooses the same way when squares that aren't on it cost more, or close.
proof fn way_is_alike(column: Column, other: Column, found: Ways, dearer: Ways) {
  require takes_best_way(column, found) and takes_best_way(other, dearer)
  require column.target == other.target
  require found.origin == dearer.origin and ways.is_no_cheaper(dearer, found)
  require every cell in column.trail { dearer.tolls[cell] == found.tolls[cell] }
  claim column.trail == other.trail

  target = column.target
  prove if takes_clear_way(column, found) and takes_clear_way(other, dearer) {
    column.trail == other.trail
  } by {
    ways.keeps_its_trail(found, dearer, target)
  }

  prove every around: Ways {
    if takes_clear_way(column, found) and prefers_room(other, dearer, around) {
      column.trail == other.trail
    }
  } by {
    ways.keeps_its_trail(found, dearer, target)
    ways.keeps_its_trail(dearer, around, target)
  }

  prove every around: Ways {
    if prefers_room(column, found, around) and takes_clear_way(other, dearer) {
      column.trail == other.trail
    }
  } by {
    if around.costs[target] == found.costs[target] {
      ways.way_back_adds_up(around, target)
      ways.way_back_adds_up(dearer, target)
      ways.break_ties_alike(around, dearer, target)
    } else {
      ways.keeps_its_trail(found, dearer, target)
    }
  }

  prove every around: Ways {
    every dearer_around: Ways {
      if prefers_room(column, found, around) and prefers_room(other, dearer, dearer_around) {
        column.trail == other.trail
      }
    }
  } by {
    detour_is_alike(column, other, found, dearer, around, dearer_around)
  }
}

proof fn detour_is_alike(
  column: Column,
  other: Column,
  found: Ways,
  dearer: Ways,
  around: Ways,
  dearer_around: Ways,
) {
  require prefers_room(column, found, around) and prefers_room(other, dearer, dearer_around)
  require column.target == other.target
  require found.origin == dearer.origin and ways.is_no_cheaper(dearer, found)
  require every cell in column.trail { dearer.tolls[cell] == found.tolls[cell] }
  claim column.trail == other.trail

  target = column.target
  if around.costs[target] == found.costs[target] {
    ways.keeps_its_trail(around, dearer_around, target)
    ways.costs_no_less(found, dearer, target)
    ways.costs_no_less(dearer, dearer_around, target)
  } else {
    ways.keeps_its_trail(found, dearer, target)
    ways.costs_no_less(found, around, target)
    ways.costs_no_less(around, dearer_around, target)
  }
}

proof fn one_is_due(
  target: Cell,
  turn: Turn,
  other: Cell,
  other_turn: Turn,
  earlier: [Column],
  colony: Colony,
) {
  require is_due(target, turn.wave, turn.waiting, earlier, colony)
  require is_due(other, other_turn.wave, other_turn.waiting, earlier, colony)
  claim target == other and turn.waiting == other_turn.waiting

  // If the first wave were the earlier, it would have nobody left waiting.
  waves_add_up(colony.ants(:raid(target)), turn.wave + 1, other_turn.wave)

  // The same goes the other way round.
  waves_add_up(colony.ants(:raid(other)), other_turn.wave + 1, turn.wave)
}

proof fn waves_add_up(ants: Size, fewer: Int, more: Int) {
  claim if 0 <= fewer <= more { ants * fewer / waves <= ants * more / waves }
}

proof fn toll_never_falls(roads: Roads, poorer: Roads, forest: Forest, load: Load, cell: Cell) {
  require spare_the_trails(poorer, roads, [])
  require poorer.passages[cell] == roads.passages[cell] or load[cell] == 0
  claim if toll_at(poorer, forest, load, cell) is some(more) {
    toll_at(roads, forest, load, cell) is some(less) and less <= more
  }
}

proof fn trip_is_alike(
  trail: [Cell],
  roads: Roads,
  poorer: Roads,
  forest: Forest,
  load: Load,
  ants: Int,
) {
  require every cell in trail { poorer.passages[cell] == roads.passages[cell] }
  decreases trail.size
  claim trip_along(trail, poorer, forest, load, ants)
    == trip_along(trail, roads, forest, load, ants)

  if trail.size > 0 {
    trip_is_alike(trail[..trail.size - 1], roads, poorer, forest, load, ants)
  }
}
