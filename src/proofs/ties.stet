// Lemmas on which way a search takes, when several are as cheap.
part of ways

// The way back from `start` doesn't change when squares that aren't on it cost more, or close.
pub proof fn keeps_its_trail(found: Ways, dearer: Ways, start: Cell) {
  require found.origin == dearer.origin and is_no_cheaper(dearer, found)
  require found.reaches(start)
  require every cell in way_back(found, start) { dearer.tolls[cell] == found.tolls[cell] }
  decreases found.costs[start] else 0
  claim dearer.costs[start] == found.costs[start]
  claim way_back(dearer, start) == way_back(found, start)

  if start != found.origin {
    keeps_its_trail(found, dearer, found.previous[start])
    prove is_explored(dearer.tolls, dearer.costs, found.previous[start])
    costs_no_less(found, dearer, start)
    prove dearer.costs[start] == found.costs[start]

    // Each search could have come by the other's square, so they broke the same tie.
    costs_no_less(found, dearer, dearer.previous[start])
    prove is_explored(found.tolls, found.costs, dearer.previous[start])
    prove wins_ties(found.tolls, found.costs, found.previous, dearer.previous[start])
    prove wins_ties(dearer.tolls, dearer.costs, dearer.previous, found.previous[start])
    prove dearer.previous[start] == found.previous[start]
  }
}

pub spec fn is_no_cheaper(dearer: Ways, found: Ways) -> Bool {
  every cell: Cell {
    if dearer.tolls[cell] is some(more) { found.tolls[cell] is some(less) and less <= more }
  }
}

proof fn costs_no_less(found: Ways, dearer: Ways, start: Cell) {
  require found.origin == dearer.origin and is_no_cheaper(dearer, found)
  decreases dearer.costs[start] else 0
  claim if dearer.costs[start] is some(cost) { is_within(found.costs[start], cost) }

  if start != found.origin and dearer.reaches(start) {
    costs_no_less(found, dearer, dearer.previous[start])
  }
}
