// The forest floor: what's on each square, and the prey that lives there.
import ./grid { Cell, Direction, cell_count, neighbor }

pub const full_scent = 100
pub const nights_to_recover = 28
const ants_per_scent = 20  // This many ants add one to the scent of a square that they cross.

pub type Terrain =
  | litter  // Open ground, and the only kind that has prey.
  | roots
  | log
  | vine  // A natural crossing of a stream.
  | stream
  | trunk
  | rivals  // A nest of ants that attack passing trails.

pub type Structure = bridge | ramp | wall

pub table structure_for(terrain: Terrain) -> Structure? {
  :stream                    => :bridge
  :log or :roots             => :ramp
  :rivals                    => :wall
  :litter or :vine or :trunk => none
}

pub type Prey = Int where 0 <= it <= 1000
pub type Scent = Int where 0 <= it <= full_scent
pub type CrewSize = Int where 0 <= it <= 900

pub data Tile {
  terrain: Terrain = :litter,
  crew_needed: CrewSize = 0,  // How many ants it takes to build here in dry weather.
  richness: Prey = 0,         // The prey that it has when it's left alone.
  prey: Prey = 0,
  scent: Scent = 0,
} where terrain is not :stream or crew_needed > 0

pub data Forest { tiles: [Tile; cell_count], is_raining: Bool = false }

// Rain swells the streams by half.
pub fn Forest.crew_needed(self, cell: Cell) -> Size {
  tile = @tiles[cell]
  if @is_raining and tile.terrain is :stream {
    Int(tile.crew_needed) * 3 / 2
  } else {
    tile.crew_needed
  }
}

// Returns how many more ants a crew of this size needs on this square today.
pub fn Forest.crew_shortfall(self, cell: Cell, crew: Size) -> Size {
  max(@crew_needed(cell) - crew, 0)
}

// A bridge or a ramp that's short of ants doesn't hold, and such a wall lets some rivals out.
pub fn Forest.crew_is_short(self, cell: Cell, crew: Size) -> Bool {
  @crew_shortfall(cell, crew) > 0
}

// Returns the open ground that ants cover when they fan out two steps from `center`. They cross
// nothing on the way, so they never hunt on the far side of a stream.
pub fn Forest.patch(self, center: Cell) -> List<Cell> {
  var patch: List<Cell> = [center]
  for _ in 0..2 {
    for cell in copy patch {
      for direction in Direction.all {
        next = neighbor(cell, direction) else continue
        if @tiles[next].terrain is :litter { patch.push_unique(next) }
      }
    }
  }

  patch.filter(cell => @tiles[cell].terrain is :litter)
}

pub fn Forest.prey_around(self, center: Cell) -> Int {
  @patch(center).sum(cell => Int(@tiles[cell].prey))
}

// Returns how strongly a square smells once this many more ants have crossed it.
pub fn Tile.scent_after(self, ants: Size) -> Scent {
  min(@scent + ants / ants_per_scent, full_scent)
}

pub spec fn Forest.all_prey(self) -> Int { @tiles.sum(tile => Int(tile.prey)) }

// Catches up to `most` prey in the patch around `center`, from the middle outward.
pub fn Forest.hunt(edit self, center: Cell, most: Size) -> Size {
  claim result <= most
  claim @has_lost(result, old self)

  var caught: Size = 0
  for cell in @patch(center) {
    taken = min(@tiles[cell].prey, most - caught)
    @tiles[cell].prey -= taken
    caught += taken
  }

  caught
}

// Lays down the scent of the day's traffic, and lets the night pass. Prey returns, and scent fades,
// or is washed away if rain sets in.
pub fn Forest.pass_night(
  edit self,
  day: Size,
  load: [Size; cell_count],
  brings_rain: Bool = false,
) {
  claim @has_regrown_from(old self, day)

  @is_raining = brings_rain
  for cell in 0..cell_count {
    edit tile = @tiles[cell]
    tile.scent = if brings_rain { 0 } else { tile.scent_after(load[cell]) / 2 }

    // The rounding depends on the day, so that poor ground recovers in the same time as rich.
    regrown =
      tile.richness * (day + 1) / nights_to_recover - tile.richness * day / nights_to_recover
    tile.prey = min(tile.prey + regrown, tile.richness)
  }
}

// Each square has gained its one night's share of four weeks' recovery, and no more.
pub spec fn Forest.has_regrown_from(self, dusk: Forest, day: Size) -> Bool {
  every cell: Cell {
    whole = Int(dusk.tiles[cell].richness)
    @tiles[cell].prey
      == min(dusk.tiles[cell].prey + whole * (day + 1) / 28 - whole * day / 28, whole)
  }
}

// Hunting has taken this much prey from `dawn`, and has changed nothing else.
pub spec fn Forest.has_lost(self, food: Int, dawn: Forest) -> Bool {
  @all_prey() == dawn.all_prey() - food and @is_raining == dawn.is_raining and every cell: Cell {
    @tiles[cell].prey <= dawn.tiles[cell].prey
      and @tiles[cell] == Tile { ..dawn.tiles[cell], prey: @tiles[cell].prey }
  }
}
