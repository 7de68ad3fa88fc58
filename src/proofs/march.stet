// Lemmas that tie the costs in a search to the column's walking times.
part of march

// A site that's allowed has a way that the brood can be carried.
pub proof fn is_in_reach(from_home: Ways, forest: Forest, colony: Colony, site: Cell) {
  require from_home.follows(forest, colony) and from_home.has_walking_times(forest, colony)
  require forest.tiles[from_home.origin].terrain is :litter
  require objection(forest, from_home, site) is none
  claim any route: Route {
    can_carry_brood(forest, colony, from_home.origin, route.trail, site)
  }

  out = Route { trail: ways.way_out(from_home, site) }
  ways.way_out_leads(from_home, forest, colony, site)
  toll_is_walk(from_home, forest, colony, out.trail)

  // Both ends are open ground, so the walk out is as long as the one back that the search timed.
  prove can_carry_brood(forest, colony, from_home.origin, out.trail, site)
}

proof fn toll_is_walk(found: Ways, forest: Forest, colony: Colony, trail: [Cell]) {
  require found.has_walking_times(forest, colony)
  require every cell in trail { found.tolls[cell] is not none }
  claim ways.toll_for(found.tolls, trail) == walk_along(forest, colony, trail)
}
