// Turns the day's traffic into food.
import ./forest { Forest }
import ./grid { Cell }
import ./rivals { Walls }
import ./traffic { Column }

pub const day_minutes = 12 * 60
const hunting_minutes = 60  // On each trip.
const ants_per_prey = 30
const raiders_per_death = 100

// What came of one raid.
pub data Haul {
  target: Cell,
  sent: Size,
  first_minutes: Size,  // One way, for its first wave.
  last_minutes: Size,
  stuck_at: Map<Cell, Int>,
  killed_by: Map<Cell, Int>,  // For each nest of rivals.
  food: Size,
  prey_left: Int,  // In its patch, once it has had its turn.
  dead: Size,
}

// Returns the prey that was in the raid's patch when its turn came.
pub fn Haul.prey_found(self) -> Int { @food + @prey_left }

pub fn total_food(hauls: [Haul]) -> Size { hauls.sum(haul => haul.food) }

// Raids take their turns in reading order. That decides who gets the prey where their patches
// overlap, and which raid has each hundredth ant.
pub fn gather(
  edit forest: Forest,
  targets: [Cell],
  walls: Walls,
  columns: [Column],
  daylight: Size,
) -> List<Haul> {
  // All of the food that's counted was taken from the ground, and nothing else was.
  claim forest.has_lost(result.sum(haul => haul.food), old forest)

  // Each raid has a haul.
  claim result.map(haul => haul.target) == targets
  claim are_carried_by(result, columns, daylight)
  claim lose_each_hundredth(result)

  var hauls = List<Haul>(), counted: Size = 0
  for target in targets {
    invariant counted == hauls.sum(haul => haul.spared()) and lose_each_hundredth(hauls)

    waves = columns.filter(column => column.target == target)
    hauls.push(raid(edit forest, walls, waves, daylight, edit counted))
  }

  hauls
}

// After each raid's turn, the day's deaths are the rivals' kills and a hundredth of the other
// raiders so far.
pub spec fn lose_each_hundredth(hauls: [Haul]) -> Bool {
  every turns in 0..=hauls.size {
    hauls[..turns].sum(haul => haul.dead - haul.killed())
      == hauls[..turns].sum(haul => haul.spared()) / 100
  }
}

spec fn Haul.killed(self) -> Int { @killed_by.values().sum() }
spec fn Haul.spared(self) -> Int { @sent - @killed() }

pub spec fn are_carried_by(hauls: [Haul], columns: [Column], daylight: Size) -> Bool {
  every haul in hauls {
    is_carried_by(haul, columns.filter(column => column.target == haul.target), daylight)
  }
}

// It takes 30 trips to carry one prey. Only the ants that got through make any, and each trip takes
// the walk there and back, and an hour's hunting. Those without the daylight for one whole trip
// carry nothing.
spec fn is_carried_by(haul: Haul, waves: [Column], daylight: Size) -> Bool {
  haul.sent == waves.sum(wave => wave.through + wave.stuck)
    and haul.dead <= haul.sent
    and 30 * haul.food <= waves.sum(wave => most_trips(wave, daylight))
}

spec fn most_trips(wave: Column, daylight: Size) -> Int {
  trip = 2 * wave.minutes + 60
  if trip <= daylight { wave.through * daylight / trip } else { 0 }
}

// `counted` is the day's running total of the raiders that rivals haven't killed.
fn raid(
  edit forest: Forest,
  walls: Walls,
  waves: [Column],
  daylight: Size,
  edit counted: Size,
) -> Haul {
  claim forest.has_lost(result.food, old forest)
  claim is_carried_by(result, waves, daylight)
  claim waves.any(wave => wave.target == result.target)
  claim counted == old counted + result.spared()
  claim result.dead == result.killed() + counted / 100 - old counted / 100

  last = waves.last() else panic("every raid has at least one ant")
  sent = waves.sum(wave => wave.through + wave.stuck)
  ambushes = rivals.ambushes(forest, walls, waves)
  var trips: Size = 0, killed: Size = 0, stuck_at = Map<Cell, Int>(), killed_by = Map<Cell, Int>()
  for done, wave in waves {
    invariant killed <= waves[..done].sum(each => each.through + each.stuck)
    invariant killed == killed_by.values().sum()
    invariant trips <= waves[..done].sum(each => most_trips(each, daylight))

    ambush = ambushes[done]
    killed += ambush.killed
    if trip_fits(wave.minutes, daylight) {
      trips += (wave.through - ambush.killed) * daylight / round_trip(wave.minutes)
    }

    if wave.jam is some(jam) { stuck_at.get_or_insert(jam, 0) += wave.stuck }
    if ambush.nest is some(nest) and ambush.killed > 0 {
      killed_by.get_or_insert(nest, 0) += ambush.killed
    }
  }

  lost_earlier = counted / raiders_per_death
  counted += sent - killed
  food = forest.hunt(last.target, trips / ants_per_prey)
  Haul {
    target: last.target,
    sent,
    first_minutes: waves[0].minutes,
    last_minutes: last.minutes,
    stuck_at,
    killed_by,
    food,
    prey_left: forest.prey_around(last.target),
    dead: killed + counted / raiders_per_death - lost_earlier,
  }
}

// Returns how many raiders can carry all of this prey home, if nothing holds them up.
pub fn ants_to_clear(prey: Size, minutes: Size, daylight: Size) -> Size {
  require daylight > 0

  (prey * ants_per_prey * round_trip(minutes)).ceil_div(daylight)
}

pub fn round_trip(minutes: Size) -> Size { 2 * minutes + hunting_minutes }
pub fn trip_fits(minutes: Size, daylight: Size) -> Bool { round_trip(minutes) <= daylight }
