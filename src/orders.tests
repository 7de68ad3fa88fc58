// Draws orders at random, for tests in several files.
import random { Rng }
import ./game { Game }
import ./grid { cell_name, cells_within }

// Orders raids so close together that they share prey, and often a trail and its narrow places.
pub fn crowded_orders(game: Game, edit rng: Rng) -> List<Text> {
  from_home = game.ways()
  nearby = cells_within(rng.below(10), game.home).filter(cell => from_home.reaches(cell))
  targets = cells_within(2, rng.choice(nearby) else panic("home is reached"))
  List.filled_by(8, _ => {
    order = "raid {cell_name(targets[rng.below(targets.size)])}"
    match rng.below(12) {
      0 => "{order} all"
      1 | 2 => "{order} 0"
      3..=7 => "{order} {rng.below(2000)}"
      else => order
    }
  })
}
