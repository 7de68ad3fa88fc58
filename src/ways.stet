// Finds the cheapest way from one square to all the others.
import ./grid { Cell, Direction, cell_count, neighbor, steps_between }
import ./roads { Minutes, Roads }

// `tolls` has the cost of crossing each square, or none if it can't be crossed. A way may end on
// such a square, which is how a crew gets to a stream that it has yet to bridge.
pub type Ways {
  pub readonly origin: Cell,
  pub readonly tolls: [Minutes?; cell_count],
  pub readonly costs: [Size?; cell_count],
  previous: [Cell; cell_count],
}
  claim leads_back(@origin, @tolls, @costs, @previous)

// Every square that's reached has a neighbor that can be crossed and is nearer to the origin.
spec fn leads_back(
  origin: Cell,
  tolls: [Minutes?; cell_count],
  costs: [Size?; cell_count],
  previous: [Cell; cell_count],
) -> Bool {
  every cell in 0..cell_count {
    if cell != origin and costs[cell] is some(cost) {
      steps_between(previous[cell], cell) == 1
        and tolls[previous[cell]] is not none
        and costs[previous[cell]] is some(nearer)
        and nearer < cost
    }
  }
}

// Dijkstra's algorithm.
pub fn cheapest(origin: Cell, tolls: [Minutes?; cell_count]) -> Ways {
  claim result.origin == origin and result.tolls == tolls

  var costs: [Size?; cell_count] = [none; cell_count]
  var previous: [Cell; cell_count] = [origin; cell_count]
  var frontier = Heap<(Size, Cell)>()
  costs[origin] = 0
  frontier.push((0, origin), (a, b) => a < b)
  while frontier.pop((a, b) => a < b) is some((cost, cell)) {
    // Costs only ever fall, so each square stays farther away than the one before it.
    invariant leads_back(origin, tolls, costs, previous)

    if costs[cell] != cost { continue }  // A cheaper way was found after this one was queued.
    toll = tolls[cell] else continue
    for direction in Direction.all {
      invariant leads_back(origin, tolls, costs, previous) and costs[cell] == cost

      next = neighbor(cell, direction) else continue
      if costs[next] is some(known) and known <= cost + toll { continue }
      costs[next] = cost + toll
      previous[next] = cell
      frontier.push((cost + toll, next), (a, b) => a < b)
    }
  }

  Ways { origin, tolls, costs, previous }
}

// The costs of these ways are plain walking times, which take no account of scent or jams.
pub fn quickest(origin: Cell, roads: Roads) -> Ways {
  claim result.origin == origin
  claim every cell in 0..cell_count {
    (result.tolls[cell] is none) == (roads.passages[cell] is none)
  }

  var tolls: [Minutes?; cell_count] = [none; cell_count]
  for cell in 0..cell_count { tolls[cell] = roads.passages[cell]?.minutes }

  cheapest(origin, tolls)
}

pub fn Ways.reaches(self, cell: Cell) -> Bool { @costs[cell] is not none }

pub fn Ways.cost(self, cell: Cell) -> Size {
  require @reaches(cell)

  @costs[cell] else panic("it's reached")
}

// Returns the squares on the way back from `start`, ending with the origin and leaving out `start`.
pub fn Ways.trail(self, start: Cell) -> List<Cell> {
  require @reaches(start)
  claim joins(start, result, @origin)
  claim every cell in result {
    @tolls[cell] is not none and @reaches(cell) and @cost(cell) < @cost(start)
  }

  var trail = List<Cell>(), at = start
  while at != @origin {
    invariant joins(start, trail, at)
    invariant @reaches(at) and @cost(at) <= @cost(start)

    at = @previous[at]
    trail.push(at)
  }

  trail
}

// The trail leads from `start` to `end` in single steps.
pub spec fn joins(start: Cell, trail: [Cell], end: Cell) -> Bool {
  if trail.size == 0 { return start == end }
  steps_between(trail[0], start) == 1
    and trail[trail.size - 1] == end
    and every i in 1..trail.size { steps_between(trail[i], trail[i - 1]) == 1 }
}
