// Lemmas that nobody jams while a way that's up to an hour longer has room.
part of traffic

proof fn no_jam_is_needless(
  columns: [Column],
  standing: Roads,
  forest: Forest,
  colony: Colony,
  home: Cell,
) {
  require is_surveyed(standing, forest, colony)
    and are_in_turn(columns, standing, forest, colony, home)
  decreases columns.size
  claim jam_only_if_they_must(columns, forest, colony, home)

  if columns.last() is some(last) {
    earlier = columns[..columns.size - 1]
    no_jam_is_needless(earlier, standing, forest, colony, home)
    prove every turn: Turn {
      every other: Route {
        if is_next(last, earlier, turn, standing, forest, colony, home)
            and last.stuck > 0
            and leads(forest, colony, last.target, other.trail, home)
            and has_room(other.trail, earlier, forest, colony) {
          minutes_along(other.trail, earlier, forest, colony) > last.minutes + 60
        }
      }
    } by {
      is_too_far_around(last, other.trail, earlier, turn, standing, forest, colony, home)
    }
  }
}

proof fn is_too_far_around(
  column: Column,
  trail: [Cell],
  earlier: [Column],
  turn: Turn,
  standing: Roads,
  forest: Forest,
  colony: Colony,
  home: Cell,
) {
  require is_surveyed(standing, forest, colony)
  require is_next(column, earlier, turn, standing, forest, colony, home) and column.stuck > 0
  require leads(forest, colony, column.target, trail, home)
  require has_room(trail, earlier, forest, colony)
  claim minutes_along(trail, earlier, forest, colony) > column.minutes + 60

  jam_costs_an_hour(column.trail, turn, standing, forest)
  ways.way_back_adds_up(turn.from_home, column.target)
  prove every around: Ways {
    if prefers_room(column, turn.from_home, around) {
      minutes_along(trail, earlier, forest, colony) > column.minutes + 60
    }
  } by {
    room_costs_its_minutes(trail, around, earlier, turn, standing, forest, colony)
    ways.none_is_cheaper(around, column.target, trail)
    ways.way_back_adds_up(around, column.target)
    ways.costs_no_less(turn.from_home, around, column.target)
  }
}

proof fn jam_costs_an_hour(trail: [Cell], turn: Turn, standing: Roads, forest: Forest) {
  require is_current(turn.from_home, standing, forest, turn.load) and turn.waiting > 0
  decreases trail.size

  spec trip = trip_along(trail, standing, forest, turn.load, turn.waiting)
  claim ways.toll_for(turn.from_home.tolls, trail)
    >= trip.minutes + if trip.through == 0 { 60 } else { 0 }
  claim if trip.through == 0 {
    any cell in trail { is_tolled_as_full(turn.from_home, cell) }
  }

  if trail.size > 0 {
    jam_costs_an_hour(trail[..trail.size - 1], turn, standing, forest)
  }
}

proof fn room_costs_its_minutes(
  trail: [Cell],
  around: Ways,
  earlier: [Column],
  turn: Turn,
  standing: Roads,
  forest: Forest,
  colony: Colony,
) {
  require is_surveyed(standing, forest, colony)
    and is_current(turn.from_home, standing, forest, turn.load)
  require every cell: Cell { turn.load[cell] == crossing(earlier, cell) }
  require shuns_full_places(around, turn.from_home) and has_room(trail, earlier, forest, colony)
  require every cell in trail { standing.passages[cell] is not none }
  decreases trail.size
  claim every cell in trail { around.tolls[cell] is not none }
  claim ways.toll_for(around.tolls, trail) == minutes_along(trail, earlier, forest, colony)

  if trail.size > 0 {
    room_costs_its_minutes(trail[..trail.size - 1], around, earlier, turn, standing, forest, colony)
  }
}
