// The state of a game, and the orders that change it.
import random
import ./colony { Colony, Job }
import ./forest { Forest, Structure, structure_for }
import ./generate
import ./grid { Cell }
import ./roads { Roads }
import ./ways { Ways }
import ./withdrawal { Walk }

pub const first_size = 10_000

pub type Game { pub readonly forest: Forest, pub readonly colony: Colony, pub readonly home: Cell }

// How many ants an order asks for. What's usual depends on the job.
pub type Amount = usual | all | exactly(Size)

pub type Refusal =
  | too_few_ants(available: Int)
  | wrong_ground(Structure)
  | no_way_there
  | nobody_there

pub fn Game.new(seed: u64) -> Game {
  var rng = random.new(seed)
  Game.starting_in(generate.forest_from(edit rng), generate.first_home)
}

pub fn Game.starting_in(forest: Forest, home: Cell) -> Game {
  Game { forest, colony: Colony.new(first_size), home }
}

pub fn Game.roads(self) -> Roads { roads.survey(@forest, @colony) }
pub fn Game.ways(self) -> Ways { ways.quickest(@home, @roads()) }

// Sets the size of a crew. If that closes a bridge, the crews beyond it come home first, and it
// returns their walks.
pub fn Game.build(edit self, structure: Structure, cell: Cell, amount: Amount) -> List<Walk> {
  claim if fails { identical(self, old self) }
  claim @colony.size == old @colony.size

  if structure_for(@forest.tiles[cell].terrain) != structure {
    fail Refusal.wrong_ground(structure)
  }

  if not @ways().reaches(cell) { fail Refusal.no_way_there }
  ants = @count(:crew(cell), amount, usual: @forest.crew_needed(cell))

  before = @roads()
  crews = @colony.crews()
  @assign(:crew(cell), ants)
  @bring_home(crews, before)
}

// Calls a crew home, after any that depend on it.
pub fn Game.release(edit self, cell: Cell) -> List<Walk> {
  claim if fails { identical(self, old self) }
  claim @colony.size == old @colony.size

  if @colony.ants(:crew(cell)) == 0 { fail Refusal.nobody_there }
  before = @roads()
  crews = @colony.crews()
  @colony.dismiss(:crew(cell))
  @bring_home(crews, before)
}

fn Game.count(self, job: Job, amount: Amount, usual: Size) -> Size {
  match amount {
    :usual => usual
    :all => @colony.resting + @colony.ants(job)
    :exactly(ants) => ants
  }
}

fn Game.assign(edit self, job: Job, ants: Size) {
  @colony.assign(job, ants) catch e { fail Refusal.too_few_ants(e.available) }
}

// Anything that may close a road has to call this, with the crews and the roads as they were, so
// that every crew always has a way home. Those that were dismissed, or would now be cut off, leave
// by the old roads before they close.
fn Game.bring_home(edit self, crews: [Cell], before: Roads) -> List<Walk> {
  claim @colony.size == old @colony.size

  after = @ways()
  leaving = crews.filter(cell => @colony.ants(:crew(cell)) == 0 or not after.reaches(cell))
  walks = withdrawal.rear_first(before, leaving, @home)
  for walk in walks { @colony.dismiss(:crew(walk.from)) }
  walks
}
