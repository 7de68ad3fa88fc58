// Lemmas that tie what a search has reached to where ants can really walk.
part of ways

proof fn finds_every_way(found: Ways, forest: Forest, colony: Colony) {
  require found.follows(forest, colony) and is_open(forest, colony, found.origin)
  claim every cell: Cell {
    found.reaches(cell) == has_way(forest, colony, cell, found.origin)
  }

  prove every cell: Cell {
    if found.reaches(cell) { has_way(forest, colony, cell, found.origin) }
  } by {
    keeps_its_way(found, forest, colony, cell)
  }

  prove every cell: Cell {
    if has_way(forest, colony, cell, found.origin) { found.reaches(cell) }
  } by {
    // The search starts at one end of that way.
    reaches_both_ends(found, forest, colony, cell, found.origin)
  }
}

// A square that was reached still has a way to the origin, if no nearer square has closed.
pub proof fn keeps_its_way(found: Ways, forest: Forest, colony: Colony, start: Cell) {
  require found.reaches(start) and is_open_up_to(found, forest, colony, start)
  claim has_way(forest, colony, start, found.origin)

  way_back_leads(found, forest, colony, start)
}

pub spec fn is_open_up_to(found: Ways, forest: Forest, colony: Colony, start: Cell) -> Bool {
  every cell: Cell {
    if found.tolls[cell] is not none
        and found.costs[cell] is some(cost)
        and found.costs[start] is some(farther)
        and cost < farther {
      is_open(forest, colony, cell)
    }
  }
}

pub spec fn way_back(found: Ways, start: Cell) -> [Cell] {
  decreases found.costs[start] else 0

  if start == found.origin or found.costs[start] is none { return [] }
  [found.previous[start]] + way_back(found, found.previous[start])
}

pub proof fn way_back_adds_up(found: Ways, start: Cell) {
  require found.reaches(start)
  decreases found.costs[start] else 0
  claim every cell in way_back(found, start) { found.tolls[cell] is not none }
  claim toll_for(found.tolls, way_back(found, start)) == (found.costs[start] else 0)

  if start != found.origin { way_back_adds_up(found, found.previous[start]) }
}

proof fn way_back_leads(found: Ways, forest: Forest, colony: Colony, start: Cell) {
  require found.reaches(start) and is_open_up_to(found, forest, colony, start)
  decreases found.costs[start] else 0
  claim leads(forest, colony, start, way_back(found, start), found.origin)

  if start != found.origin { way_back_leads(found, forest, colony, found.previous[start]) }
}

// A search that gets onto either end of a way also reaches the other.
pub proof fn reaches_both_ends(
  found: Ways,
  forest: Forest,
  colony: Colony,
  start: Cell,
  end: Cell,
) {
  require found.follows(forest, colony) and has_way(forest, colony, start, end)
  claim if found.reaches(end) { found.reaches(start) }
  claim if found.reaches(start) and is_open(forest, colony, start) { found.reaches(end) }

  prove every route: Route {
    if leads(forest, colony, start, route.trail, end) {
      (found.reaches(start) or not found.reaches(end))
        and (found.reaches(end) or not found.reaches(start) or not is_open(forest, colony, start))
    }
  } by {
    spreads_along(found, forest, colony, start, route.trail, end)
  }
}

proof fn spreads_along(
  found: Ways,
  forest: Forest,
  colony: Colony,
  start: Cell,
  trail: [Cell],
  end: Cell,
) {
  require found.follows(forest, colony) and leads(forest, colony, start, trail, end)
  decreases trail.size
  claim if found.reaches(end) { found.reaches(start) }
  claim if found.reaches(start) and is_open(forest, colony, start) { found.reaches(end) }

  if trail.size > 0 {
    spreads_along(found, forest, colony, trail[0], trail[1..], end)
  }
}

// Every way is still there after a change that closes no square.
pub proof fn ways_outlast(
  forest: Forest,
  colony: Colony,
  next_forest: Forest,
  next_colony: Colony,
) {
  require every cell: Cell {
    if is_open(forest, colony, cell) { is_open(next_forest, next_colony, cell) }
  }

  claim every start: Cell {
    every end: Cell {
      if has_way(forest, colony, start, end) { has_way(next_forest, next_colony, start, end) }
    }
  }
}

// A trail is a way for its start, and for each square on it.
pub proof fn serves_every_square(
  forest: Forest,
  colony: Colony,
  start: Cell,
  trail: [Cell],
  end: Cell,
) {
  require leads(forest, colony, start, trail, end)
  decreases trail.size
  claim has_way(forest, colony, start, end)
  claim every cell in trail { has_way(forest, colony, cell, end) }

  if trail.size > 0 {
    serves_every_square(forest, colony, trail[0], trail[1..], end)
  }
}

// No trail to the origin is cheaper than the one that was found.
pub proof fn none_is_cheaper(found: Ways, start: Cell, trail: [Cell]) {
  require joins(start, trail, found.origin)
  require every cell in trail { found.tolls[cell] is not none }
  decreases trail.size
  claim is_within(found.costs[start], toll_for(found.tolls, trail))

  if trail.size > 0 { none_is_cheaper(found, trail[0], trail[1..]) }
}

// The way that was found, walked from the origin outward.
pub spec fn way_out(found: Ways, end: Cell) -> [Cell] {
  decreases found.costs[end] else 0

  if end == found.origin or found.costs[end] is none { return [] }
  way_out(found, found.previous[end]) + [end]
}

// It crosses the same squares as the way back, but for its two ends.
pub proof fn way_out_leads(found: Ways, forest: Forest, colony: Colony, end: Cell) {
  require found.follows(forest, colony) and found.reaches(end) and is_open(forest, colony, end)
  decreases found.costs[end] else 0
  claim leads(forest, colony, found.origin, way_out(found, end), end)
  claim toll_for(found.tolls, way_out(found, end)) + (found.tolls[found.origin] else 0)
    == (found.costs[end] else 0) + (found.tolls[end] else 0)

  if end != found.origin { way_out_leads(found, forest, colony, found.previous[end]) }
}
