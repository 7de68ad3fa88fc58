// Says exactly which column sets out next, and by which way. The running code is proved to do this,
// and the lemmas reason from it.
part of traffic

// What a column goes by as it sets out. `waiting` is how many ants of its wave have yet to leave.
pub spec data Turn { load: Load, from_home: Ways, wave: Int, waiting: Int }

// Each column is the one that has to come next, after those before it.
pub spec fn are_in_turn(
  columns: [Column],
  standing: Roads,
  forest: Forest,
  colony: Colony,
  home: Cell,
) -> Bool {
  last = columns.last() else return true
  earlier = columns[..columns.size - 1]
  are_in_turn(earlier, standing, forest, colony, home)
    and any turn: Turn { is_next(last, earlier, turn, standing, forest, colony, home) }
}

spec fn is_next(
  column: Column,
  earlier: [Column],
  turn: Turn,
  standing: Roads,
  forest: Forest,
  colony: Colony,
  home: Cell,
) -> Bool {
  opaque
  (every cell: Cell { turn.load[cell] == crossing(earlier, cell) })
    and turn.from_home.origin == home
    and is_current(turn.from_home, standing, forest, turn.load)
    and is_due(column.target, turn.wave, turn.waiting, earlier, colony)
    and takes_best_way(column, turn.from_home)
    and is_sized(column, standing, forest, turn.load, turn.waiting)
}

spec fn Wayfinder.is_for(self, standing: Roads, forest: Forest, home: Cell) -> Bool {
  identical(@standing, standing) and identical(@forest, forest) and @from_home.origin == home
}

spec fn is_current(from_home: Ways, standing: Roads, forest: Forest, load: Load) -> Bool {
  every cell: Cell {
    from_home.tolls[cell] == toll_at(standing, forest, load, cell)
  }
}

// This is `toll` without its limit, so that it has a value on any roads.
spec fn toll_at(standing: Roads, forest: Forest, load: Load, cell: Cell) -> Int? {
  passage = try standing.passages[cell]
  pace(passage, forest.tiles[cell].scent_after(load[cell]))
    + if passage.width == load[cell] { longest_detour_minutes } else { 0 }
}

// A toll is only out of date on the last column's trail.
spec fn lags_by_one(from_home: Ways, standing: Roads, forest: Forest, traffic: Traffic) -> Bool {
  every cell: Cell {
    from_home.tolls[cell] == toll_at(standing, forest, traffic.load, cell)
      or (traffic.columns.last() is some(last) and last.trail.has(cell))
  }
}

// The raids before this one have sent all of this wave, and those after it none.
spec fn is_due(target: Cell, wave: Int, waiting: Int, earlier: [Column], colony: Colony) -> Bool {
  0 <= wave < waves and waiting > 0 and every cell: Cell {
    sent = sent_to(earlier, cell)
    least = colony.ants(:raid(cell)) * wave / waves
    most = colony.ants(:raid(cell)) * (wave + 1) / waves
    least <= sent <= most
      and sent == if cell < target { most } else if cell == target { most - waiting } else { least }
  }
}

// No square takes over an hour to cross.
spec fn are_brisk(standing: Roads) -> Bool {
  every cell: Cell {
    if standing.passages[cell] is some(way) { way.minutes <= longest_detour_minutes }
  }
}

// On brisk roads these are just the full places, as `ways_with_room` proves. That's why its answer
// holds for as long as the tolls do.
spec fn is_tolled_as_full(from_home: Ways, cell: Cell) -> Bool {
  from_home.tolls[cell] is some(minutes) and minutes > longest_detour_minutes
}

spec fn shuns_full_places(around: Ways, from_home: Ways) -> Bool {
  around.origin == from_home.origin and every cell: Cell {
    around.tolls[cell]
      == if is_tolled_as_full(from_home, cell) { none } else { from_home.tolls[cell] }
  }
}

spec fn takes_best_way(column: Column, from_home: Ways) -> Bool {
  takes_clear_way(column, from_home) or any around: Ways { prefers_room(column, from_home, around) }
}

spec fn takes_clear_way(column: Column, from_home: Ways) -> Bool {
  takes_way(column, from_home)
    and every cell in column.trail { not is_tolled_as_full(from_home, cell) }
}

// The column goes around the full places if that costs no more.
spec fn prefers_room(column: Column, from_home: Ways, around: Ways) -> Bool {
  is_tied = around.costs[column.target] == from_home.costs[column.target]
  shuns_full_places(around, from_home)
    and if is_tied { takes_way(column, around) } else { takes_way(column, from_home) }
}

spec fn takes_way(column: Column, from_home: Ways) -> Bool {
  from_home.reaches(column.target) and column.trail == ways.way_back(from_home, column.target)
}

// The column has the minutes of its trail, and as many of these ants as that has room for.
spec fn is_sized(column: Column, standing: Roads, forest: Forest, load: Load, ants: Int) -> Bool {
  trip = trip_along(column.trail, standing, forest, load, ants)
  column.minutes == trip.minutes
    and column.through == trip.through
    and column.jam == trip.jam
    and column.stuck == if trip.through == 0 { ants } else { 0 }
}

spec data Trip { minutes: Int, through: Int, jam: Cell? }

spec fn trip_along(trail: [Cell], standing: Roads, forest: Forest, load: Load, ants: Int) -> Trip {
  cell = trail.last() else return Trip { minutes: 0, through: ants, jam: none }
  rest = trip_along(trail[..trail.size - 1], standing, forest, load, ants)
  passage = standing.passages[cell] else return rest
  through = if passage.width is some(width) {
    min(rest.through, width - load[cell])
  } else {
    rest.through
  }

  Trip {
    minutes: rest.minutes + pace(passage, forest.tiles[cell].scent_after(load[cell])),
    through,
    jam: if through == 0 and rest.through > 0 { cell } else { rest.jam },
  }
}

// The column keeps to the roads, has some of these ants, and overfills no narrow place.
spec fn is_sound(
  column: Column,
  standing: Roads,
  forest: Forest,
  load: Load,
  home: Cell,
  ants: Int,
) -> Bool {
  follows_roads(column, standing, home)
    and is_sized(column, standing, forest, load, ants)
    and 0 < column.through + column.stuck <= ants
    and every cell in column.trail {
      if standing.passages[cell]?.width is some(width) and load[cell] <= width {
        load[cell] + column.through <= width
      }
    }
}

spec fn follows_roads(column: Column, standing: Roads, home: Cell) -> Bool {
  joins(column.target, column.trail, home)
    and column.trail.all(cell => standing.passages[cell] is not none)
    and if column.trail.all(cell => standing.passages[cell] is some(way) and way.minutes >= 10) {
      column.minutes >= 6 * column.trail.size
    }
}

spec fn fits(traffic: Traffic, standing: Roads) -> Bool {
  every cell in 0..cell_count {
    traffic.load[cell] == crossing(traffic.columns, cell)
      and if standing.passages[cell]?.width is some(width) { traffic.load[cell] <= width }
  }
}

spec fn is_surveyed(standing: Roads, forest: Forest, colony: Colony) -> Bool {
  standing.follow(forest, colony) and every cell: Cell {
    if standing.passages[cell] is some(way) {
      way.width == roads.room_at(forest, colony, cell)
        and way.minutes == roads.minutes_at(forest, colony, cell)
    }
  }
}

// The only squares that differ are on none of these trails, and have closed or are no quicker.
pub spec fn spare_the_trails(poorer: Roads, standing: Roads, columns: [Column]) -> Bool {
  every cell: Cell {
    poorer.passages[cell] == standing.passages[cell]
      or ((every column in columns { not column.trail.has(cell) })
        and if poorer.passages[cell] is some(slower) {
          standing.passages[cell] is some(quicker) and quicker.minutes <= slower.minutes
        })
  }
}

pub spec fn has_sent_more(longer: [Column], shorter: [Column]) -> Bool {
  (every cell: Cell { sent_to(longer, cell) >= sent_to(shorter, cell) })
    and any cell: Cell { sent_to(longer, cell) > sent_to(shorter, cell) }
}
