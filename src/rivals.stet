// Rival ants, which attack raiders on the open ground around their nests unless they're walled in.
import ./colony { Colony }
import ./forest { Forest }
import ./grid { Cell, cell_count, cells_where }
import ./traffic { Column }

const raiders_per_kill = 10

// What one wave meets on its way.
pub data Ambush { nest: Cell?, raiders: Size, killed: Size }

// How many ants are in the wall on each square.
pub type Walls = [Size; cell_count]

pub fn walls_of(forest: Forest, colony: Colony) -> Walls {
  claim every cell: Cell {
    result[cell] == if forest.tiles[cell].terrain is :rivals { colony.ants(:crew(cell)) } else { 0 }
  }

  var walls: Walls = [0; cell_count]
  for cell in 0..cell_count {
    if forest.tiles[cell].terrain is :rivals { walls[cell] = colony.ants(:crew(cell)) }
  }

  walls
}

// Returns the nests whose ground a raid would cross.
pub fn nests_along(forest: Forest, target: Cell, trail: [Cell]) -> List<Cell> {
  nests = cells_where(cell => forest.tiles[cell].terrain is :rivals)
  nests.filter(nest => forest.patch(nest).any(cell => cell == target or trail.has(cell)))
}

// Returns what each of one raid's waves would meet.
pub fn ambushes(forest: Forest, walls: Walls, waves: [Column]) -> List<Ambush> {
  claim result.size == waves.size
  claim every i in 0..waves.size { result[i].killed <= result[i].raiders == waves[i].through }
  claim every ambush in result { ambush.nest is not none or ambush.killed == 0 }
  claim every i in 0..waves.size {
    result[i].nest == worst_nest(forest, walls, waves[i].target, waves[i].trail)
  }

  // A nest kills its share of the whole raid, however that's divided into waves.
  claim every nest: Cell {
    killed_by(nest, result) == would_kill(forest, walls, nest, attacked_by(nest, result))
  }

  var met = List<Ambush>(), attacked: [Size; cell_count] = [0; cell_count]
  for wave in waves {
    invariant every nest: Cell {
      attacked[nest] == attacked_by(nest, met)
        and killed_by(nest, met) == would_kill(forest, walls, nest, attacked[nest])
    }

    attacker = worst_nest(forest, walls, wave.target, wave.trail)
    var killed: Size = 0
    if attacker is some(nest) {
      killed_earlier = kills(forest, walls, nest, attacked[nest])
      proof kills_no_more_than_come(forest, walls, nest, attacked[nest], wave.through)
      attacked[nest] += wave.through
      killed = kills(forest, walls, nest, attacked[nest]) - killed_earlier
    }

    met.push(Ambush { nest: attacker, raiders: wave.through, killed })
  }

  met
}

spec fn attacked_by(nest: Cell, met: [Ambush]) -> Int {
  met.sum(ambush => if ambush.nest == nest { ambush.raiders } else { 0 })
}

spec fn killed_by(nest: Cell, met: [Ambush]) -> Int {
  met.sum(ambush => if ambush.nest == nest { ambush.killed } else { 0 })
}

// Returns none if every nest on the way is walled in.
fn worst_nest(forest: Forest, walls: Walls, target: Cell, trail: [Cell]) -> Cell? {
  claim if result is some(worst) { nests_along(forest, target, trail).has(worst) }

  // No nest on the way lacks a larger share of its wall.
  claim every nest in nests_along(forest, target, trail) {
    if result is some(worst) {
      gap(forest, walls, nest) * forest.tiles[worst].crew_needed
        <= gap(forest, walls, worst) * forest.tiles[nest].crew_needed
    } else {
      gap(forest, walls, nest) == 0
    }
  }

  var worst: Cell? = none, worst_gap = 0, worst_whole = 1
  nests = nests_along(forest, target, trail)
  for done, nest in nests {
    invariant if worst is some(found) {
      nests.has(found)
        and worst_gap == gap(forest, walls, found)
        and worst_whole == forest.tiles[found].crew_needed
    } else {
      worst_gap == 0
    }

    invariant worst_whole > 0

    // No nest so far lacks a larger share. The fractions are compared by cross-multiplying.
    invariant every past in nests[..done] {
      gap(forest, walls, past) * worst_whole <= worst_gap * forest.tiles[past].crew_needed
    }

    lacking = gap(forest, walls, nest)
    whole = forest.tiles[nest].crew_needed
    if lacking * worst_whole <= worst_gap * whole { continue }
    worst = nest
    worst_gap = lacking
    worst_whole = whole
  }

  worst
}

// Returns how many ants a nest's wall is short of.
fn gap(forest: Forest, walls: Walls, nest: Cell) -> Size {
  max(forest.tiles[nest].crew_needed - walls[nest], 0)
}

fn kills(forest: Forest, walls: Walls, nest: Cell, raiders: Size) -> Size {
  claim result == would_kill(forest, walls, nest, raiders)

  lacking = gap(forest, walls, nest)
  if lacking == 0 { return 0 }
  (raiders * lacking).ceil_div(forest.tiles[nest].crew_needed * raiders_per_kill)
}

// A nest kills a tenth of the raiders, less the share that its wall stops, rounded up.
spec fn would_kill(forest: Forest, walls: Walls, nest: Cell, raiders: Int) -> Int {
  whole = Int(forest.tiles[nest].crew_needed)
  wall = walls[nest]
  if wall >= whole { 0 } else { (raiders * (whole - wall)).ceil_div(whole * 10) }
}

proof fn kills_no_more_than_come(
  forest: Forest,
  walls: Walls,
  nest: Cell,
  earlier: Size,
  more: Size,
) {
  claim would_kill(forest, walls, nest, earlier + more)
    <= would_kill(forest, walls, nest, earlier) + more

  whole = Int(forest.tiles[nest].crew_needed)
  if walls[nest] < whole { prove more * (whole - walls[nest]) <= more * (whole * 10) }
}
