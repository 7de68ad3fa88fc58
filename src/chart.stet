// Draws the forest floor, three characters to a square.
import ./forest { Forest, structure_for }
import ./game { Game }
import ./grid { Cell, column_letter, columns, rows }

pub const legend = """
  (@) home    . : * prey, thin to thick    ~4~ stream, needs 400 ants to bridge
  === log     %%% roots    -+- vine    ### trunk    !X! rivals
  [B] bridge  [R] ramp    [W] wall ([b] [r] [w] too few ants)   >R< raid  o trail
  """

pub fn map(game: Game) -> Text {
  load = game.traffic().load
  framed(cell => {
    square = ground(game.forest, cell)
    colony_mark(game, cell) else if load[cell] > 0 { "{square[..1]}o{square[2..]}" } else { square }
  })
}

pub const scent_legend = "Scent runs from 1, faint, to 5, a busy trail of yesterday's."

pub fn scent(game: Game) -> Text {
  framed(cell => {
    tile = game.forest.tiles[cell]
    if cell == game.home { return "(@)" }
    if tile.scent >= 10 { return "({tile.scent / 10})" }
    match tile.terrain {
      :litter => "   "
      :stream => "~~~"
      else => ground(game.forest, cell)
    }
  })
}

fn colony_mark(game: Game, cell: Cell) -> Text? {
  if cell == game.home { return "(@)" }
  if game.colony.ants(:raid(cell)) > 0 { return ">R<" }
  crew = game.colony.ants(:crew(cell))
  if crew == 0 { return none }

  structure = try structure_for(game.forest.tiles[cell].terrain)
  initial = structure.name[..1]
  if game.forest.crew_is_short(cell, crew) { "[{initial}]" } else { "[{initial.upper_ascii()}]" }
}

fn framed(square: fn(Cell) -> Text) -> Text {
  var letters = "  "
  for column in 0..columns { letters.add("  {column_letter(column)}") }

  var lines: List<Text> = [letters]
  for row in 0..rows {
    var line = "{row + 1} ".pad_start(3)
    for column in 0..columns { line.add(square(row * columns + column)) }
    lines.push("{line} {row + 1}")
  }

  lines.push(letters)
  lines.join("\n")
}

fn ground(forest: Forest, cell: Cell) -> Text {
  tile = forest.tiles[cell]
  match tile.terrain {
    :litter => prey_mark(tile.prey)
    :roots => "%%%"
    :log => "==="
    :vine => "-+-"
    :stream => "~{forest.crew_needed(cell).ceil_div(100)}~"[..3]
    :trunk => "###"
    :rivals => "!X!"
  }
}

table prey_mark(prey: Int) -> Str {
  0..=19  => "   "
  20..=59 => " . "
  60..=99 => " : "
  else    => " * "
}
