// Puts the state of the game into words.
import ./forest { Structure, structure_for }
import ./game { Game, Refusal }
import ./grid { Cell, cell_name }
import ./roads
import ./withdrawal { Walk }

// Shows how the jobs add up to the colony.
pub fn census(game: Game) -> Text {
  var parts = List<Text>()
  for structure in Structure.all {
    sites = game.colony.crews().filter(cell => structure_at(game, cell) == structure)
    builders = sites.sum(cell => game.colony.ants(:crew(cell)))
    if builders > 0 { parts.push("{builders.with_commas()} in {structure.name}s") }
  }

  parts.push("{game.colony.resting.with_commas()} resting")
  "{ants(game.colony.size)} = {parts.join(" + ")}"
}

pub fn crew(game: Game, cell: Cell) -> Text {
  size = game.colony.ants(:crew(cell))
  needed = game.forest.crew_needed(cell)
  state = if size < needed {
    "It needs {needed.with_commas()}, so it doesn't hold."
  } else if roads.passage(game.forest, cell, size)?.width is some(width) {
    "It takes {width.with_commas()} raiders a day."
  } else {
    "It holds."
  }

  "The {site(game, cell)} has {ants(size)}. {state}"
}

// `game` is the game before the crews let go.
pub fn walks(game: Game, order: [Walk]) -> List<Text> {
  order.map(walk => {
    walkers = ants(game.colony.ants(:crew(walk.from)))
    "The {site(game, walk.from)} comes apart, and {walkers} come home."
  })
}

pub fn refusal(reason: Refusal) -> Text {
  match reason {
    :too_few_ants(available) =>
      "Not enough ants are free for that. You have {available.with_commas()}."
    :wrong_ground(:bridge) => "A bridge goes on a stream (~)."
    :wrong_ground(:ramp) => "A ramp goes on a log (=) or on roots (%)."
    :wrong_ground(:wall) => "A wall goes on a nest of rivals (X)."
    :no_way_there => "The ants have no way to get there."
    :nobody_there => "No ants have a job there."
  }
}

fn structure_at(game: Game, cell: Cell) -> Structure {
  structure_for(game.forest.tiles[cell].terrain) else panic("crews are only where they can build")
}

fn site(game: Game, cell: Cell) -> Text { "{structure_at(game, cell).name} at {cell_name(cell)}" }

fn ants(count: Int) -> Text {
  if count == 1 { "1 ant" } else { "{count.with_commas()} ants" }
}
