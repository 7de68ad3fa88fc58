// Sizes a raid for the night's meal.
import parallel
import ./forage { Haul }

const batch_size = 128  // This many numbers are tried at once, on all cores.

// What comes of all of a day's raids.
pub data Outcome { food: Size, jammed: Int }

pub fn outcome_of(hauls: [Haul]) -> Outcome {
  Outcome {
    food: forage.total_food(hauls),
    jammed: hauls.sum(haul => haul.stuck_at.values().sum()),
  }
}

// Returns the fewest ants that give `enough` food without adding to the jams, or else the fewest
// that give the most. That's 0 if no number adds any.
//
// It has to try each number in turn. One more ant can divide the waves differently and turn a trail
// aside, so both the food and the jams can fall as well as rise.
pub fn best_size(free: Size, enough: Size, outcome_with: pure fn(Size) -> Outcome) -> Size {
  claim result <= free and outcome_with(result).jammed <= outcome_with(0).jammed
  claim every ants in 0..=free {
    if outcome_with(ants).jammed <= outcome_with(0).jammed {
      is_no_better(ants, outcome_with(ants).food, result, outcome_with(result).food, enough)
    }
  }

  without = outcome_with(0)
  var tried: Size = 0, best: Size = 0, most_food = without.food
  while tried < free and most_food < enough {
    invariant best <= tried <= free and most_food == outcome_with(best).food
    invariant outcome_with(best).jammed <= without.jammed
    invariant every ants in 0..=tried {
      if outcome_with(ants).jammed <= without.jammed {
        is_no_better(ants, outcome_with(ants).food, best, most_food, enough)
      }
    }

    first = tried + 1
    batch = parallel.filled_by(min(batch_size, free - tried), i => outcome_with(first + i))
    for done, outcome in batch {
      invariant tried + 1 == first + done
      invariant best <= tried <= free and most_food == outcome_with(best).food
      invariant outcome_with(best).jammed <= without.jammed

      tried += 1
      if most_food < enough and outcome.jammed <= without.jammed and outcome.food > most_food {
        best = tried
        most_food = outcome.food
      }
    }
  }

  best
}

// These ants give less of the meal than the chosen ones do, or else as much and are no fewer.
pub spec fn is_no_better(ants: Int, food: Int, chosen: Int, its_food: Int, meal: Int) -> Bool {
  min(food, meal) < min(its_food, meal)
    or (min(food, meal) == min(its_food, meal) and ants >= chosen)
}
