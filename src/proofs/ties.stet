// Lemmas on which way a search takes, when several are as cheap.
part of ways

// The way back from `start` doesn't change when squares that aren't on it cost more, or close.
pub proof fn keeps_its_trail(found: Ways, dearer: Ways, start: Cell) {
  require found.origin == dearer.origin and is_no_cheaper(dearer, found)
  require found.reaches(start)
  require every cell in way_back(found, start) { dearer.tolls[cell] == found.tolls[cell] }
  claim dearer.costs[start] == found.costs[start]
  claim way_back(dearer, start) == way_back(found, start)

  way_back_adds_up(found, start)
  costs_no_more(found, dearer, start)
  way_back_adds_up(dearer, start)
  break_ties_alike(found, dearer, start)
}

pub spec fn is_no_cheaper(dearer: Ways, found: Ways) -> Bool {
  every cell: Cell {
    if dearer.tolls[cell] is some(more) { found.tolls[cell] is some(less) and less <= more }
  }
}

pub proof fn costs_no_less(found: Ways, dearer: Ways, start: Cell) {
  require found.origin == dearer.origin and is_no_cheaper(dearer, found)
  decreases dearer.costs[start] else 0
  claim if dearer.costs[start] is some(cost) { is_within(found.costs[start], cost) }

  if start != found.origin and dearer.reaches(start) {
    costs_no_less(found, dearer, dearer.previous[start])
  }
}

// Two searches take the same way back from `start`, if each could take the other's for no more.
pub proof fn break_ties_alike(one: Ways, other: Ways, start: Cell) {
  require could_follow(one, other, start) and could_follow(other, one, start)
  decreases one.costs[start] else 0
  claim way_back(one, start) == way_back(other, start)

  if start != one.origin {
    costs_no_more(one, other, one.previous[start])
    costs_no_more(other, one, other.previous[start])
    prove is_explored(one.tolls, one.costs, other.previous[start])
    prove is_explored(other.tolls, other.costs, one.previous[start])
    prove wins_ties(one.tolls, one.costs, one.previous, other.previous[start])
    prove wins_ties(other.tolls, other.costs, other.previous, one.previous[start])
    prove one.previous[start] == other.previous[start]
    break_ties_alike(one, other, one.previous[start])
  }
}

// No square on the way that was found costs the other search any more.
pub spec fn could_follow(found: Ways, other: Ways, start: Cell) -> Bool {
  found.origin == other.origin and found.reaches(start) and every cell in way_back(found, start) {
    found.tolls[cell] is some(more) and other.tolls[cell] is some(less) and less <= more
  }
}

proof fn costs_no_more(found: Ways, other: Ways, start: Cell) {
  require could_follow(found, other, start)
  decreases found.costs[start] else 0
  claim is_within(other.costs[start], found.costs[start] else 0)

  if start != found.origin { costs_no_more(found, other, found.previous[start]) }
}
