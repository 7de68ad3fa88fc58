// Rival ants, which attack raiders on the open ground around their nests unless they're walled in.
import ./colony { Colony }
import ./forest { Forest }
import ./grid { Cell, cells_where }

const raiders_per_kill = 10

pub data Ambush { nest: Cell, killed: Size }

// Returns the nests whose ground a raid would cross.
pub fn nests_along(forest: Forest, target: Cell, trail: [Cell]) -> List<Cell> {
  nests = cells_where(cell => forest.tiles[cell].terrain is :rivals)
  nests.filter(nest => forest.patch(nest).any(cell => cell == target or trail.has(cell)))
}

// Returns the worst attack that these raiders would meet. A partial wall stops its share of one.
pub fn ambush(
  forest: Forest,
  colony: Colony,
  target: Cell,
  trail: [Cell],
  raiders: Size,
) -> Ambush? {
  // No nest on the way would kill more, and the attack is the one that its nest would make.
  claim every nest in nests_along(forest, target, trail) {
    would_kill(forest, colony, nest, raiders) <= (result?.killed else 0)
  }

  claim if result is some(attack) {
    nests_along(forest, target, trail).has(attack.nest)
      and attack.killed == would_kill(forest, colony, attack.nest, raiders)
  }

  var worst: Ambush? = none
  for nest in nests_along(forest, target, trail) {
    needed = forest.crew_needed(nest)
    lacking = needed - colony.ants(:crew(nest))
    if lacking <= 0 { continue }

    killed = (raiders * lacking).ceil_div(needed * raiders_per_kill)
    if killed > (worst?.killed else 0) { worst = Ambush { nest, killed } }
  }

  worst
}

// A nest kills a tenth of the raiders, less the share that its wall stops, rounded up.
pub spec fn would_kill(forest: Forest, colony: Colony, nest: Cell, raiders: Size) -> Int {
  whole = Int(forest.tiles[nest].crew_needed)
  wall = colony.ants(:crew(nest))
  if wall >= whole { 0 } else { (raiders * (whole - wall)).ceil_div(whole * 10) }
}
