// Chooses the size of a raid, for `feed` and for a `raid` with no number. Both try sizes out on
// copies of the game, since a raid's traffic changes what every raid brings.
import parallel
import ./forage { Haul }
import ./game { Game, Refusal }
import ./grid { Cell }
import ./ways { has_way }

const batch_size = 128  // `feed` tries this many numbers at once, on all cores.

// A raid whose size has yet to be chosen. It would replace any that the game has on that square.
pub type DraftRaid { game: read Game, target: Cell }
  claim has_way(@game.forest, @game.colony, @target, @game.home)

// What comes of all of a day's raids.
pub data Outcome { food: Size, jammed: Int }

// A raid with no number gets at least the first of these, and at most the second.
data Sizes { for_prey: Size, with_extra_ants: Size }

pub fn DraftRaid.new(game: Game, target: Cell) -> DraftRaid {
  proved require has_way(game.forest, game.colony, target, game.home)

  DraftRaid { game, target }
}

fn DraftRaid.free_ants(self) -> Size { @game.available(:raid(@target)) }
fn DraftRaid.game_with(self, ants: Size) -> Game { @game.with_raid(@target, ants) }

// Returns the size for tonight's meal.
pub fn DraftRaid.size_to_feed(self) -> Size {
  needed = @game.brood.shortfall(0)
  if @outcome_with(0).food >= needed { fail Refusal.already_fed }
  if @free_ants() == 0 { fail Refusal.too_few_ants(0) }

  ants = best_size(@free_ants(), needed, size => @outcome_with(size))
  if ants == 0 { fail Refusal.adds_no_food }
  ants
}

pub fn DraftRaid.outcome_with(self, ants: Size) -> Outcome {
  trial = @game_with(ants)
  flow = trial.traffic()
  Outcome { food: forage.total_food(trial.hauls_from(flow)), jammed: flow.jammed() }
}

// Returns the fewest ants that give `enough` food without adding to the jams, or else the fewest
// that give the most. That's 0 if no number adds any.
//
// It has to try each number in turn. One more ant can divide the waves differently and turn a trail
// aside, so both the food and the jams can fall as well as rise.
fn best_size(free: Size, enough: Size, outcome_with: pure fn(Size) -> Outcome) -> Size {
  claim result <= free and outcome_with(result).jammed <= outcome_with(0).jammed
  claim every ants in 0..=free {
    if outcome_with(ants).jammed <= outcome_with(0).jammed {
      is_no_better(ants, outcome_with(ants).food, result, outcome_with(result).food, enough)
    }
  }

  without = outcome_with(0)
  var tried: Size = 0, best: Size = 0, most_food = without.food
  while tried < free and most_food < enough {
    invariant best <= tried <= free and most_food == outcome_with(best).food
    invariant outcome_with(best).jammed <= without.jammed
    invariant every ants in 0..=tried {
      if outcome_with(ants).jammed <= without.jammed {
        is_no_better(ants, outcome_with(ants).food, best, most_food, enough)
      }
    }

    first = tried + 1
    batch = parallel.filled_by(min(batch_size, free - tried), i => outcome_with(first + i))
    for done, outcome in batch {
      invariant tried + 1 == first + done
      invariant best <= tried <= free and most_food == outcome_with(best).food
      invariant outcome_with(best).jammed <= without.jammed

      tried += 1
      if most_food < enough and outcome.jammed <= without.jammed and outcome.food > most_food {
        best = tried
        most_food = outcome.food
      }
    }
  }

  best
}

// These ants give less of the meal than the chosen ones do, or else as much and are no fewer.
spec fn is_no_better(ants: Int, food: Int, chosen: Int, its_food: Int, meal: Int) -> Bool {
  min(food, meal) < min(its_food, meal)
    or (min(food, meal) == min(its_food, meal) and ants >= chosen)
}

// Returns the size for a raid with no number, whose target is a plain walk of so many minutes away.
pub fn DraftRaid.size_to_strip(self, minutes: Size) -> Size {
  if @game.forest.prey_around(@target) == 0 { fail Refusal.no_prey }
  prey = @prey_left_by_others()
  if prey == 0 { fail Refusal.prey_taken }
  if @free_ants() == 0 { fail Refusal.too_few_ants(0) }

  sizes = @sizes_for(prey, minutes) else fail Refusal.prey_taken
  most_without_jamming(sizes.for_prey, sizes.with_extra_ants, size => {
    @game_with(size).traffic().jammed()
  })
}

// Returns the prey that the raids before this one's turn would leave it, if it sent nobody.
fn DraftRaid.prey_left_by_others(self) -> Int {
  var ground = copy @game.forest
  for haul in @game_with(0).expected_hauls() {
    if haul.target < @target { _ = ground.hunt(haul.target, haul.food) }
  }

  ground.prey_around(@target)
}

// The raid's own scent speeds up the raids before it, so it may find less prey than it was sized
// for. It's then sized again for what it found. Returns none if it would find nothing.
fn DraftRaid.sizes_for(self, expected_prey: Int, minutes: Size) -> Sizes? {
  var prey = expected_prey
  while prey > 0 {
    for_prey = min(forage.ants_to_clear(prey, minutes, @game.daylight), @free_ants())
    haul = @reinforce(for_prey, prey)
    if haul.prey_found() >= prey { return Sizes { for_prey, with_extra_ants: haul.sent } }
    prey = haul.prey_found()
  }

  none
}

// Tries a raid of these ants, and adds more for the prey that rivals, detours or rounding make it
// leave. Returns its last haul, and stops early if it finds less than the prey it was sized for.
fn DraftRaid.reinforce(self, ants: Size, prey: Int) -> Haul {
  require ants > 0

  var haul = @haul_with(ants)
  while haul.prey_found() >= prey and can_use_more_ants(haul) and haul.sent < @free_ants() {
    more = forage.ants_to_clear(haul.prey_left, haul.last_minutes, @game.daylight)
    haul = @haul_with(min(haul.sent + more, @free_ants()))
  }

  haul
}

// A raid that already jams gets no more ants, even if they would add to no jam.
fn can_use_more_ants(haul: Haul) -> Bool { haul.prey_left > 0 and haul.stuck_at.is_empty() }

fn DraftRaid.haul_with(self, ants: Size) -> Haul {
  hauls = @game_with(ants).expected_hauls()
  hauls.first_where(haul => haul.target == @target) else panic("each raid has a haul")
}

// Returns the largest size with which no more ants jam than with `fewest`. It has to try each in
// turn, since a larger raid can jam less.
fn most_without_jamming(fewest: Size, most: Size, jammed_with: pure fn(Size) -> Int) -> Size {
  require fewest <= most
  claim fewest <= result <= most
  claim jammed_with(result) <= jammed_with(fewest)
  claim every larger in result + 1..=most { jammed_with(larger) > jammed_with(fewest) }

  if most == fewest { return most }
  allowed = jammed_with(fewest)
  var ants = most
  while jammed_with(ants) > allowed { ants -= 1 }
  ants
}
