// Small hand-drawn forests for tests.
import ./forest { Forest, Tile }
import ./grid { Cell, cell_count, columns, parse_cell }

// Draws from A1, a character to a square. Everything outside the drawing is solid trunk.
pub fn sketch(lines: [Str]) -> Forest {
  var forest = Forest { tiles: [Tile { terrain: :trunk }; cell_count] }
  for row, line in lines {
    for column, mark in line.bytes { forest.tiles[row * columns + column] = tile_of(mark) }
  }

  forest
}

table tile_of(mark: u8) -> Tile {
  '.'  => Tile {}
  '*'  => Tile { richness: 280, prey: 280 }
  '~'  => Tile { terrain: :stream, crew_needed: 400 }
  '='  => Tile { terrain: :log, crew_needed: 200 }
  '+'  => Tile { terrain: :vine }
  'X'  => Tile { terrain: :rivals, crew_needed: 300 }
  else => Tile { terrain: :trunk }
}

pub fn at(name: Str) -> Cell { parse_cell(name) else panic("a test named no square") }
