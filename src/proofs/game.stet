// What `feed` and `release idle` promise the player. Each rule gives real orders, so it's a
// function that nothing calls, and that's proved to return true.
part of game

// If the day ends next, the brood lacks just what `feed` said that it would.
pub fn feed_keeps_its_word(take game: Game, target: Cell) -> Bool {
  claim result

  shortfall = game.feed(target) catch _ { return true }
  night = game.end_day().night
  night.eaten + shortfall == night.appetite
}

// Its raid adds to no jam. One of any other size adds to the jams, brings less of the meal, or is
// larger and brings no more of it.
pub fn no_raid_beats_feed(game: Game, target: Cell, ants: Size) -> Bool {
  require ants <= game.colony.resting + game.colony.ants(:raid(target))
  claim result

  var fed = copy game
  _ = fed.feed(target) catch _ { return true }
  sent = fed.colony.ants(:raid(target))

  draft = DraftRaid(game, target)
  without = draft.outcome_with(0)
  chosen = draft.outcome_with(sent)
  other = draft.outcome_with(ants)
  meal = game.brood.appetite() - game.brood.larder
  gain = min(other.food, meal) - min(chosen.food, meal)
  chosen.jammed <= without.jammed
    and (other.jammed > without.jammed or gain < 0 or (gain == 0 and ants >= sent))
}

// Each raid brings the same food, and loses the same ants, as it would have without `release idle`.
// A day on which the brood forces a move has no raids.
pub fn release_idle_changes_no_raid(take game: Game) -> Bool {
  require not game.brood.forces_move()
  claim result

  var released = copy game
  _ = released.release_idle() catch _ {}
  _ = has_same_traffic(game, released)
  (raids, others) = (game.colony.raids(), released.colony.raids())
  proof same_members_sorted(raids, others, (a, b) => a < b)
  prove released.walls() == game.walls()
  released.expected_hauls() == game.expected_hauls()
    and released.end_day().hauls == game.end_day().hauls
}

// A second `release idle` is refused, which changes nothing.
pub fn release_idle_leaves_none(take game: Game) -> Bool {
  claim result

  before = game
  _ = game.release_idle() catch _ {}
  _ = has_same_traffic(before, game)
  _ = game.release_idle() catch _ { return true }
  false
}

// The same columns go out without the spare crews.
fn has_same_traffic(before: Game, after: Game) -> Bool {
  proved require after.forest == before.forest and after.home == before.home
  proved require if before.traffic() returns flow {
    idle.only_spares_leave(before.forest, before.colony, after.colony, flow.columns)
  }

  claim result

  (columns, others) = (before.traffic().columns, after.traffic().columns)
  built = roads.survey(before.forest, before.colony)
  poorer = roads.survey(after.forest, after.colony)

  // A crew that didn't hold made no difference to its square, and the others were on no trail.
  prove traffic.spare_the_trails(poorer, built, columns)
  proof traffic.flows_alike(
    columns, others, built, poorer, before.forest, before.colony, after.colony, before.home,
  )
  columns == others
}
