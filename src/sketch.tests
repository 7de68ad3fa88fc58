// Small hand-drawn forests for tests, and games that are set in them.
import ./forest { Forest, Tile, structure_for }
import ./game { Amount, Game }
import ./grid { Cell, cell_count, columns, parse_cell }

// Draws from A1, a character to a square. Everything outside the drawing is solid trunk.
pub fn sketch(lines: [Str]) -> Forest {
  var forest = Forest { tiles: [Tile { terrain: :trunk }; cell_count] }
  for row, line in lines {
    for column, mark in line.bytes { forest.tiles[row * columns + column] = tile_of(mark) }
  }

  forest
}

table tile_of(mark: u8) -> Tile {
  '.'  => Tile {}
  '*'  => Tile { richness: 280, prey: 280 }
  '~'  => Tile { terrain: :stream, crew_needed: 400 }
  '='  => Tile { terrain: :log, crew_needed: 200 }
  '+'  => Tile { terrain: :vine }
  'X'  => Tile { terrain: :rivals, crew_needed: 300 }
  else => Tile { terrain: :trunk }
}

pub fn at(name: Str) -> Cell { parse_cell(name) else panic("a test named no square") }

// Home is at A1, and each of the squares in `built` has a crew of the usual size.
pub fn game_in(lines: [Str], built: Str = "", take rainy_days: List<Size> = []) -> Game {
  var game = Game.starting_in(sketch(lines), at("A1"), rainy_days)
  for name in built.words() { build_on(edit game, at(name)) }

  game
}

// Builds whatever goes on that square.
pub fn build_on(edit game: Game, cell: Cell, amount: Amount = :usual) {
  structure = structure_for(game.forest.tiles[cell].terrain) else panic("nothing goes there")
  _ = game.build(structure, cell, amount)
}
