// Finds the cheapest way from one square to all the others.
part proofs/ties, proofs/ways

import ./colony { Colony }
import ./forest { Forest }
import ./grid { Cell, Direction, cell_count, neighbor, steps_between }
import ./roads { Minutes, is_open }

// `tolls` has the cost of crossing each square, or none if it can't be crossed. A way may end on
// such a square, which is how a crew gets to a stream that it has yet to bridge.
pub type Ways {
  pub readonly origin: Cell,
  pub readonly tolls: [Minutes?; cell_count],
  pub readonly costs: [Size?; cell_count],
  previous: [Cell; cell_count],
}
  claim leads_back(@origin, @tolls, @costs, @previous)
  // No square that has a way to the origin is missed, and nor is a cheaper way.
  claim @costs[@origin] == 0
  claim every cell: Cell { is_explored(@tolls, @costs, cell) }
  claim are_bounded(@costs)
  // A tie between ways is always broken in the same way.
  claim every cell: Cell { wins_ties(@tolls, @costs, @previous, cell) }

// No way is longer than one that crosses every square that's reached.
spec fn are_bounded(costs: [Size?; cell_count]) -> Bool {
  every cell: Cell {
    (costs[cell] else 0) <= 1000 * costs.count(cost => cost is not none)
  }
}

// This falls whenever a square is first reached, or a cheaper way to it is found.
spec fn slack(costs: [Size?; cell_count]) -> Int { costs.sum(cost => cost else 1_000_000) }

// If this square is reached and can be crossed, then all of its neighbors are reached, for no more
// than the way across it costs.
spec fn is_explored(tolls: [Minutes?; cell_count], costs: [Size?; cell_count], cell: Cell) -> Bool {
  if costs[cell] is some(cost) and tolls[cell] is some(toll) {
    every next: Cell {
      if steps_between(cell, next) == 1 { is_within(costs[next], cost + toll) }
    }
  } else {
    true
  }
}

// If the way across this square is as cheap as any to a neighbor, that neighbor is reached from it,
// or from a square of lower rank.
spec fn wins_ties(
  tolls: [Minutes?; cell_count],
  costs: [Size?; cell_count],
  previous: [Cell; cell_count],
  cell: Cell,
) -> Bool {
  if costs[cell] is some(cost) and tolls[cell] is some(toll) {
    every next: Cell {
      if steps_between(cell, next) == 1 and costs[next] is some(total) and total == cost + toll {
        rank(costs, previous[next]) <= rank(costs, cell)
      }
    }
  } else {
    true
  }
}

// Squares are explored from the nearest outward, with ties in reading order.
spec fn rank(costs: [Size?; cell_count], cell: Cell) -> Int {
  (costs[cell] else 0) * cell_count + cell
}

spec fn is_within(cost: Size?, most: Int) -> Bool { cost is some(known) and known <= most }

// Every square that's reached has a neighbor that can be crossed, and is that much nearer to the
// origin.
spec fn leads_back(
  origin: Cell,
  tolls: [Minutes?; cell_count],
  costs: [Size?; cell_count],
  previous: [Cell; cell_count],
) -> Bool {
  every cell in 0..cell_count {
    if cell != origin and costs[cell] is some(cost) {
      steps_between(previous[cell], cell) == 1
        and tolls[previous[cell]] is some(toll)
        and costs[previous[cell]] is some(nearer)
        and nearer + toll <= cost
    }
  }
}

spec fn is_queued(frontier: [(Size, Cell)], costs: [Size?; cell_count], cell: Cell) -> Bool {
  costs[cell] is some(cost) and frontier.has((cost, cell))
}

// Dijkstra's algorithm.
pub fn cheapest(origin: Cell, tolls: [Minutes?; cell_count]) -> Ways {
  claim result.origin == origin and result.tolls == tolls
  claim never panics
  claim terminates

  var costs: [Size?; cell_count] = [none; cell_count]
  var previous: [Cell; cell_count] = [origin; cell_count]
  var frontier = Heap<(Size, Cell)>()
  costs[origin] = 0
  frontier.push((0, origin), (a, b) => a < b)
  spec var latest = 0
  while frontier.pop((a, b) => a < b) is some((cost, cell)) {
    // Costs only ever fall, so each square stays farther away than the one before it.
    invariant leads_back(origin, tolls, costs, previous)
    invariant costs[origin] == 0 and are_bounded(costs)
    decreases (slack(costs), frontier.size)

    // A square waits in the frontier until it's explored, so none is left over at the end.
    invariant every other: Cell {
      (is_explored(tolls, costs, other) and wins_ties(tolls, costs, previous, other))
        or is_queued(frontier.items(), costs, other)
    }

    // The squares that the ways come by rank no higher than any that's still waiting.
    invariant is_heap(frontier.items(), (a, b) => a < b)
    invariant every other: Cell {
      if other != origin and costs[other] is not none { rank(costs, previous[other]) <= latest }
    }

    invariant every waiting in frontier.items() { latest <= waiting.0 * cell_count + waiting.1 }

    if costs[cell] != cost { continue }  // A cheaper way was found after this one was queued.
    toll = tolls[cell] else continue
    spec latest = rank(costs, cell)
    spec slack_before = slack(costs)
    spec queued_before = frontier.size
    for turn, direction in Direction.all {
      invariant slack(costs) < slack_before
        or (slack(costs) == slack_before and frontier.size == queued_before)
      invariant leads_back(origin, tolls, costs, previous) and costs[cell] == cost
      invariant every other: Cell {
        other == cell
          or (is_explored(tolls, costs, other) and wins_ties(tolls, costs, previous, other))
          or is_queued(frontier.items(), costs, other)
      }

      invariant is_heap(frontier.items(), (a, b) => a < b)
      invariant every other: Cell {
        if other != origin and costs[other] is not none { rank(costs, previous[other]) <= latest }
      }

      invariant every waiting in frontier.items() { latest <= waiting.0 * cell_count + waiting.1 }

      // Each neighbor that has been tried is reached, at least as cheaply as from here.
      invariant every tried in 0..turn {
        if neighbor(cell, Direction.all[tried]) is some(next) {
          is_within(costs[next], cost + toll)
        }
      }

      next = neighbor(cell, direction) else continue
      if costs[next] is some(known) and known <= cost + toll { continue }
      costs[next] = cost + toll
      previous[next] = cell
      frontier.push((cost + toll, next), (a, b) => a < b)
    }

    prove every next: Cell {
      if steps_between(cell, next) == 1 { is_within(costs[next], cost + toll) }
    } by {
      // The four directions are the only steps that there are.
      grid.steps_go_to_neighbors(cell, next)
      prove any tried in 0..4 { neighbor(cell, Direction.all[tried]) == next }
    }
  }

  Ways { origin, tolls, costs, previous }
}

// The costs of these ways are plain walking times, which take no account of scent or jams.
pub fn quickest(origin: Cell, forest: Forest, colony: Colony) -> Ways {
  claim result.origin == origin and result.follows(forest, colony)
  claim result.has_walking_times(forest, colony)

  // It reaches exactly the squares that have a way to the origin.
  claim if is_open(forest, colony, origin) {
    every cell: Cell {
      result.reaches(cell) == has_way(forest, colony, cell, origin)
    }
  } by {
    finds_every_way(result, forest, colony)
  }

  standing = roads.survey(forest, colony)
  var tolls: [Minutes?; cell_count] = [none; cell_count]
  for cell in 0..cell_count { tolls[cell] = standing.passages[cell]?.minutes }

  cheapest(origin, tolls)
}

// These ways may cross just the squares that are open.
pub spec fn Ways.follows(self, forest: Forest, colony: Colony) -> Bool {
  every cell: Cell { (@tolls[cell] is not none) == is_open(forest, colony, cell) }
}

pub spec fn Ways.has_walking_times(self, forest: Forest, colony: Colony) -> Bool {
  every cell: Cell {
    if @tolls[cell] is some(toll) { toll == roads.minutes_at(forest, colony, cell) }
  }
}

pub fn Ways.reaches(self, cell: Cell) -> Bool { @costs[cell] is not none }

pub fn Ways.cost(self, cell: Cell) -> Size {
  require @reaches(cell)
  proved require @reaches(cell)

  @costs[cell] else panic("it's reached")
}

// Returns the squares on the way back from `start`, ending with the origin and leaving out `start`.
pub fn Ways.trail(self, start: Cell) -> List<Cell> {
  require @reaches(start)
  proved require @reaches(start)
  claim result == way_back(self, start)
  claim joins(start, result, @origin)
  claim toll_for(@tolls, result) == @cost(start)
  claim every cell in result {
    @tolls[cell] is not none and @reaches(cell) and @cost(cell) < @cost(start)
  }

  var trail = List<Cell>(), at = start
  while at != @origin {
    invariant trail + way_back(self, at) == way_back(self, start)
    invariant joins(start, trail, at)
    invariant @reaches(at) and @cost(at) <= @cost(start)
    invariant @cost(at) + toll_for(@tolls, trail) == @cost(start)
    decreases @cost(at)

    at = @previous[at]
    trail.push(at)
  }

  trail
}

pub spec fn toll_for(tolls: [Minutes?; cell_count], trail: [Cell]) -> Int {
  trail.sum(cell => Int(tolls[cell] else 0))
}

// The trail leads from `start` to `end` in single steps.
pub spec fn joins(start: Cell, trail: [Cell], end: Cell) -> Bool {
  if trail.size == 0 { return start == end }
  steps_between(trail[0], start) == 1
    and trail[trail.size - 1] == end
    and every i in 1..trail.size { steps_between(trail[i], trail[i - 1]) == 1 }
}

// The trail leads from `start` to `end`, and every square after `start` can be crossed.
pub spec fn leads(forest: Forest, colony: Colony, start: Cell, trail: [Cell], end: Cell) -> Bool {
  joins(start, trail, end) and every cell in trail { is_open(forest, colony, cell) }
}

// A list in a spec type can be any size.
pub spec data Route { trail: List<Cell> }

// Ants on `start` can walk to `end`.
pub spec fn has_way(forest: Forest, colony: Colony, start: Cell, end: Cell) -> Bool {
  opaque
  any route: Route { leads(forest, colony, start, route.trail, end) }
}
