// Sends the day's raids out along their trails.
//
// Raiders leave in waves. Each wave follows the scent of those before it, so trails merge. When it
// fills a narrow place, the rest of it turns aside if there's another way close by, and otherwise
// jams there.
//
// This file has the running code. The terms in its claims are defined in specs/.
part specs/traffic, specs/columns, proofs/jams, proofs/traffic

import ./colony { Colony }
import ./forest { Forest, full_scent }
import ./grid { Cell, cell_count }
import ./roads { Minutes, Passage, Roads }
import ./ways { Route, Ways, has_way, joins, leads }
import ./withdrawal { strands_nobody }

const waves = 6
const longest_detour_minutes = 60
const percent_saved_by_scent = 40

// One wave of one raid, or a part of one that was divided at a narrow place.
pub data Column {
  target: Cell,
  trail: List<Cell>,  // From the target back to the shelter.
  minutes: Size,      // One way.
  through: Size,      // The ants that reached the target.
  stuck: Size,        // The ants that spent the day in a jam.
  jam: Cell?,
}

// How many raiders have crossed each square.
pub type Load = [Size; cell_count]

pub data Traffic { columns: List<Column>, load: Load }

// Returns how many ants jam, over all raids.
pub fn Traffic.jammed(self) -> Int { @columns.sum(column => column.stuck) }

pub fn flow(forest: Forest, colony: Colony, home: Cell) -> Traffic {
  proved require strands_nobody(forest, colony, home)
  claim keeps_the_rules(result.columns, forest, colony, home)
  claim jam_only_if_they_must(result.columns, forest, colony, home)
  claim if roads.survey(forest, colony) returns surveyed {
    are_in_turn(result.columns, surveyed, forest, colony, home)
  }

  standing = roads.survey(forest, colony)
  traffic = flow_on(standing, forest, colony, home)
  proof no_jam_is_needless(traffic.columns, standing, forest, colony, home)
  traffic
}

fn flow_on(standing: Roads, forest: Forest, colony: Colony, home: Cell) -> Traffic {
  proved require standing.follow(forest, colony) and strands_nobody(forest, colony, home)
  proved require are_brisk(standing)
  claim every column in result.columns { follows_roads(column, standing, home) }
  claim fits(result, standing)
  claim are_in_turn(result.columns, standing, forest, colony, home)
  claim every target: Cell {
    sent_to(result.columns, target) == colony.ants(:raid(target))
  }

  var traffic = Traffic { columns: [], load: [0; cell_count] }
  var finder = Wayfinder(standing, forest, traffic.load, home)
  targets = colony.raids()
  for wave in 0..waves {
    for done, target in targets {
      invariant every cell: Cell {
        sent_to(traffic.columns, cell)
          == if targets[..done].has(cell) {
            colony.ants(:raid(cell)) * (wave + 1) / waves
          } else {
            colony.ants(:raid(cell)) * wave / waves
          }
      }

      var waiting = wave_size(colony.ants(:raid(target)), wave)
      spec earlier = traffic.columns
      spec whole_wave = waiting
      while waiting > 0 {
        invariant finder.is_for(standing, forest, home)
        invariant lags_by_one(finder.from_home, standing, forest, traffic)
        invariant fits(traffic, standing)
        invariant every cell: Cell {
          sent_to(traffic.columns, cell)
            == sent_to(earlier, cell) + if cell == target { whole_wave - waiting } else { 0 }
        }

        decreases waiting

        if finder.is_out_of_date(traffic) {
          finder = Wayfinder(standing, forest, traffic.load, home)
        }

        prove is_current(finder.from_home, standing, forest, traffic.load)
        prove is_due(target, wave, waiting, traffic.columns, colony)

        // A full place only costs more, so the search still reaches every square that has a way.
        proof ways.reaches_both_ends(finder.from_home, forest, colony, target, home)
        spec turn = Turn { load: traffic.load, from_home: finder.from_home, wave, waiting }
        column = finder.next_column(traffic.load, target, waiting)
        proof stay_in_turn(column, traffic.columns, turn, standing, forest, colony, home)
        waiting -= column.through + column.stuck
        traffic.add(column)
      }
    }
  }

  traffic
}

fn wave_size(ants: Size, wave: Int) -> Size { ants * (wave + 1) / waves - ants * wave / waves }

// Returns the ways that the day's first raiders choose from.
pub fn first_ways(standing: Roads, forest: Forest, home: Cell) -> Ways {
  best_ways(standing, forest, [0; cell_count], home)
}

fn best_ways(standing: Roads, forest: Forest, load: Load, home: Cell) -> Ways {
  claim result.origin == home
  claim is_current(result, standing, forest, load)
  claim every cell: Cell {
    (result.tolls[cell] is not none) == (standing.passages[cell] is not none)
  }

  var tolls: [Minutes?; cell_count] = [none; cell_count]
  for cell in 0..cell_count { tolls[cell] = toll(standing, forest, load, cell) }

  ways.cheapest(home, tolls)
}

// Returns what a square counts for when a column chooses its way.
fn toll(standing: Roads, forest: Forest, load: Load, cell: Cell) -> Minutes? {
  passage = try standing.passages[cell]
  pace(passage, forest.tiles[cell].scent_after(load[cell]))
    + if is_full(standing, load, cell) { longest_detour_minutes } else { 0 }
}

fn is_full(standing: Roads, load: Load, cell: Cell) -> Bool {
  standing.passages[cell]?.width is some(width) and load[cell] == width
}

// The ways that columns choose from. It's kept until a toll changes, and is then replaced whole.
type Wayfinder {
  standing: read Roads,
  forest: read Forest,
  from_home: Ways,          // With an hour added for each full place.
  with_room: Ways? = none,  // With the full places closed. It's none until a column would jam.
}
  claim are_brisk(@standing)
  claim if @with_room is some(around) { shuns_full_places(around, @from_home) }

fn Wayfinder.new(standing: Roads, forest: Forest, load: Load, home: Cell) -> Wayfinder {
  proved require are_brisk(standing)

  Wayfinder { standing, forest, from_home: best_ways(standing, forest, load, home) }
}

// A column changes the tolls only on its own trail, and a small one seldom changes any.
fn Wayfinder.is_out_of_date(self, traffic: Traffic) -> Bool {
  last = traffic.columns.last() else return false
  last.trail.any(cell => toll(@standing, @forest, traffic.load, cell) != @from_home.tolls[cell])
}

// Sends these ants by the best way. A way with room wins a tie with one that jams.
fn Wayfinder.next_column(edit self, load: Load, target: Cell, ants: Size) -> Column {
  proved require is_current(@from_home, @standing, @forest, load)
  proved require @from_home.reaches(target) and ants > 0
  claim result.target == target and takes_best_way(result, @from_home)
  claim is_sound(result, @standing, @forest, load, @from_home.origin, ants)

  column = @column_by(@from_home, load, target, ants)
  if column.stuck == 0 { return column }

  if @with_room is none { @with_room = @ways_with_room(load) }
  if @with_room is some(around) and around.costs[target] == @from_home.costs[target] {
    return @column_by(around, load, target, ants)
  }

  column
}

fn Wayfinder.ways_with_room(self, load: Load) -> Ways {
  proved require is_current(@from_home, @standing, @forest, load)
  claim shuns_full_places(result, @from_home)

  var tolls = copy @from_home.tolls
  for cell in 0..cell_count {
    if is_full(@standing, load, cell) { tolls[cell] = none }
  }

  ways.cheapest(@from_home.origin, tolls)
}

// Sends as many of these ants as the way that was found has room for. If it has none, they all jam,
// at the full place that's farthest from home.
fn Wayfinder.column_by(self, found: Ways, load: Load, target: Cell, ants: Size) -> Column {
  proved require found.reaches(target) and ants > 0
  claim result.target == target and takes_way(result, found)
  claim is_sound(result, @standing, @forest, load, found.origin, ants)

  trail = found.trail(target)
  var minutes: Size = 0, through = ants, jam: Cell? = none
  for done, cell in trail {
    invariant Trip { minutes, through, jam }
      == trip_along(trail[..done], @standing, @forest, load, ants)

    passage = @standing.passages[cell] else panic("a trail keeps to the roads")
    minutes += pace(passage, @forest.tiles[cell].scent_after(load[cell]))
    fitting = room(passage, load[cell], through)
    if fitting == 0 and through > 0 { jam = cell }
    through = fitting
  }

  Column { target, trail, minutes, through, stuck: if through == 0 { ants } else { 0 }, jam }
}

// Ants run faster where they needn't cast about for the trail.
fn pace(passage: Passage, scent: Int) -> Minutes {
  claim if passage.minutes >= 10 and scent <= full_scent { result >= 6 }

  passage.minutes - passage.minutes * scent * percent_saved_by_scent / (full_scent * 100)
}

// Returns how many of these ants still fit through.
fn room(passage: Passage, load: Size, ants: Size) -> Size {
  width = passage.width else return ants
  min(ants, width - load)
}

fn Traffic.add(edit self, take column: Column) {
  claim @columns == old @columns + [old column]
  claim every cell in 0..cell_count {
    @load[cell]
      == (old @load)[cell] + if (old column).trail.has(cell) { (old column).through } else { 0 }
  }

  before = @load
  for cell in column.trail { @load[cell] = before[cell] + column.through }

  @columns.push(column)
}
