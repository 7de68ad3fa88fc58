// Turns the day's traffic into food.
import ./colony { Colony }
import ./forest { Forest }
import ./grid { Cell }
import ./rivals
import ./traffic { Column }

pub const day_minutes = 12 * 60
const hunting_minutes = 60  // On each trip.
const ants_per_prey = 30
const raiders_per_death = 100

// What came of one raid.
pub data Haul {
  target: Cell,
  sent: Size,
  first_minutes: Size,  // One way, for its first wave.
  last_minutes: Size,
  stuck_at: Map<Cell, Int>,
  killed_by: Map<Cell, Int>,  // For each nest of rivals.
  food: Size,
  prey_left: Int,  // In its patch, once it has had its turn.
  dead: Size,
}

// Raids take their turns in reading order, which matters only where their patches overlap.
pub fn gather(
  edit forest: Forest,
  colony: Colony,
  columns: [Column],
  daylight: Size,
) -> List<Haul> {
  // All of the food that's counted was taken from the ground, and nothing else was.
  claim forest.has_lost(result.sum(haul => haul.food), old forest)

  // Each raid has a haul.
  claim result.map(haul => haul.target) == colony.raids()
  claim are_carried_by(result, columns, daylight)

  var hauls = List<Haul>()
  for target in colony.raids() {
    hauls.push(
      raid(edit forest, colony, columns.filter(column => column.target == target), daylight)
    )
  }

  hauls
}

pub spec fn are_carried_by(hauls: [Haul], columns: [Column], daylight: Size) -> Bool {
  every haul in hauls {
    is_carried_by(haul, columns.filter(column => column.target == haul.target), daylight)
  }
}

// It takes 30 trips to carry one prey. Only the ants that got through make any, and each trip takes
// the walk there and back, and an hour's hunting.
spec fn is_carried_by(haul: Haul, waves: [Column], daylight: Size) -> Bool {
  haul.sent == waves.sum(wave => wave.through + wave.stuck)
    and haul.dead <= haul.sent
    and 30 * haul.food <= waves.sum(wave => wave.through * daylight / (2 * wave.minutes + 60))
}

fn raid(edit forest: Forest, colony: Colony, waves: [Column], daylight: Size) -> Haul {
  claim forest.has_lost(result.food, old forest)
  claim is_carried_by(result, waves, daylight)
  claim waves.any(wave => wave.target == result.target)

  last = waves.last() else panic("every raid has at least one ant")
  sent = waves.sum(wave => wave.through + wave.stuck)
  ambushes = rivals.ambushes(forest, colony, waves)
  var trips: Size = 0, killed: Size = 0, stuck_at = Map<Cell, Int>(), killed_by = Map<Cell, Int>()
  for done, wave in waves {
    invariant killed <= waves[..done].sum(each => each.through + each.stuck)
    invariant trips <= waves[..done].sum(each => each.through * daylight / (2 * each.minutes + 60))

    ambush = ambushes[done]
    killed += ambush.killed
    trips += (wave.through - ambush.killed) * daylight / round_trip(wave.minutes)
    if wave.jam is some(jam) { stuck_at.get_or_insert(jam, 0) += wave.stuck }
    if ambush.nest is some(nest) and ambush.killed > 0 {
      killed_by.get_or_insert(nest, 0) += ambush.killed
    }
  }

  food = forest.hunt(last.target, trips / ants_per_prey)
  Haul {
    target: last.target,
    sent,
    first_minutes: waves[0].minutes,
    last_minutes: last.minutes,
    stuck_at,
    killed_by,
    food,
    prey_left: forest.prey_around(last.target),
    dead: killed + (sent - killed) / raiders_per_death,
  }
}

// Returns how many raiders can carry all of this prey home, if nothing holds them up.
pub fn ants_to_clear(prey: Size, minutes: Size, daylight: Size) -> Size {
  require daylight > 0

  (prey * ants_per_prey * round_trip(minutes)).ceil_div(daylight)
}

pub fn round_trip(minutes: Size) -> Size { 2 * minutes + hunting_minutes }
