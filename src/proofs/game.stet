// What `feed` promises the player. Each rule gives real orders, so it's a function that nothing
// calls, and that's proved to return true.
part of game

// If the day ends next, the brood lacks just what `feed` said that it would.
pub fn feed_keeps_its_word(take game: Game, target: Cell) -> Bool {
  claim result

  shortfall = game.feed(target) catch _ { return true }
  night = game.end_day().night
  night.eaten + shortfall == night.appetite
}

// Its raid adds to no jam. One of any other size adds to the jams, brings less of the meal, or is
// larger and brings no more of it.
pub fn no_raid_beats_feed(game: Game, target: Cell, ants: Size) -> Bool {
  require ants <= game.colony.resting + game.colony.ants(:raid(target))
  claim result

  var fed = copy game
  _ = fed.feed(target) catch _ { return true }
  sent = fed.colony.ants(:raid(target))

  without = game.outcome_with(target, 0)
  chosen = game.outcome_with(target, sent)
  other = game.outcome_with(target, ants)
  meal = game.brood.appetite() - game.brood.larder
  gain = min(other.food, meal) - min(chosen.food, meal)
  chosen.jammed <= without.jammed
    and (other.jammed > without.jammed or gain < 0 or (gain == 0 and ants >= sent))
}
