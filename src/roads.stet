// Where ants can walk, given the ground and what the colony has built on it.
import ./colony { Colony }
import ./forest { Forest, Terrain }
import ./grid { Cell, cell_count }

pub type Minutes = Int where 1 <= it <= 1000
pub type Width = Size where it > 0

pub data Passage {
  minutes: Minutes,  // To cross the square.
  width: Width?,     // How many raiders it takes in a day. Open ground has no limit.
}

// A square with no passage can't be crossed.
pub data Roads { passages: [Passage?; cell_count] }

pub const level_minutes = 10
pub const raiders_per_builder = 6

// Ants can cross this square. Claims go by this, and not by what `survey` works out.
pub spec fn is_open(forest: Forest, colony: Colony, cell: Cell) -> Bool {
  match forest.tiles[cell].terrain {
    :stream => colony.ants(:crew(cell)) >= forest.crew_needed(cell)
    :trunk | :rivals => false
    :litter | :roots | :log | :vine => true
  }
}

// How long it takes to cross this square if it's open, by the numbers in NOTES.md.
pub spec fn minutes_at(forest: Forest, colony: Colony, cell: Cell) -> Int {
  is_built = colony.ants(:crew(cell)) >= forest.crew_needed(cell)
  match forest.tiles[cell].terrain {
    :roots if not is_built => 25
    :log if not is_built => 50
    :vine => 30
    else => 10
  }
}

// How many raiders may cross this square in a day, by the numbers in NOTES.md. Open ground has no
// limit.
pub spec fn room_at(forest: Forest, colony: Colony, cell: Cell) -> Int? {
  crew = colony.ants(:crew(cell))
  built = if crew >= forest.crew_needed(cell) { 6 * crew } else { 0 }
  match forest.tiles[cell].terrain {
    :litter => none
    :roots => 1500 + built
    :log => 1000 + built
    :vine => 1200
    :stream => built
    :trunk | :rivals => 0
  }
}

pub spec fn Roads.follow(self, forest: Forest, colony: Colony) -> Bool {
  every cell: Cell {
    (@passages[cell] is not none) == is_open(forest, colony, cell)
  }
}

pub fn survey(forest: Forest, colony: Colony) -> Roads {
  // A stream is open exactly when enough ants hold it, and a trunk or a nest never is.
  claim result.follow(forest, colony)
  claim every cell: Cell {
    if result.passages[cell] is some(way) {
      way.width == room_at(forest, colony, cell) and way.minutes == minutes_at(forest, colony, cell)
    }
  }

  var passages: [Passage?; cell_count] = [none; cell_count]
  for cell in 0..cell_count {
    passages[cell] = passage(forest, cell, colony.ants(:crew(cell)))
  }

  Roads { passages }
}

// Returns the way across a square that has this many builders on it.
pub fn passage(forest: Forest, cell: Cell, crew: Size) -> Passage? {
  terrain = forest.tiles[cell].terrain
  bare = bare_passage(terrain)
  if terrain is not :stream | :log | :roots or forest.crew_is_short(cell, crew) { return bare }

  bare_width = if bare is some(ground) { ground.width else panic("it's a narrow place") } else { 0 }
  width = Width.of(bare_width + raiders_per_builder * crew) else too_wide()
  Passage { minutes: level_minutes, width }
}

// This has a name so that a claim can allow this one overflow, and no other panic.
pub fn too_wide() -> never { panic("no season breeds a crew of quadrillions") }

table bare_passage(terrain: Terrain) -> Passage? {
  :litter                      => Passage { minutes: level_minutes, width: none }
  :roots                       => Passage { minutes: 25, width: 1500 }
  :vine                        => Passage { minutes: 30, width: 1200 }
  :log                         => Passage { minutes: 50, width: 1000 }
  :stream or :trunk or :rivals => none
}
