// Takes living structures apart in an order that leaves nobody behind.
import ./grid { Cell }
import ./ways { Ways, joins }

// A crew lets go of the square `from`, and walks over the squares of `trail`.
pub data Walk { from: Cell, trail: List<Cell> }

// Nobody sets foot on a square whose crew has already let go.
pub spec fn is_rear_first(walks: [Walk]) -> Bool {
  every later in 0..walks.size {
    every earlier in 0..=later { not walks[later].trail.has(walks[earlier].from) }
  }
}

// Brings the crews home one after another, beginning with the one that's farthest from it.
// Each of them must have a way there before the first lets go.
pub fn rear_first(to_home: Ways, crews: [Cell]) -> List<Walk> {
  // Every crew walks.
  claim result.size == crews.size
  claim every crew in crews { result.any(walk => walk.from == crew) }

  // Each walk leads all the way home, over squares that were open at the start.
  claim every walk in result { joins(walk.from, walk.trail, to_home.origin) }
  claim every walk in result {
    every cell in walk.trail { to_home.tolls[cell] is not none }
  }

  claim is_rear_first(result)

  if crews.any(crew => not to_home.reaches(crew)) { panic("a crew has no way home") }
  order = crews.sorted_by(crew => -to_home.cost(crew))
  order.map(crew => Walk { from: crew, trail: to_home.trail(crew) })
}
