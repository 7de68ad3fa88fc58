// Draws the forest floor, three characters to a square.
import ./forest { Forest, Tile }
import ./grid { Cell, column_letter, columns, rows }

pub fn map(forest: Forest, home: Cell) -> Text {
  framed(cell => if cell == home { "(@)" } else { ground(forest.tiles[cell]) })
}

fn framed(square: fn(Cell) -> Text) -> Text {
  var letters = "  "
  for column in 0..columns { letters.add("  {column_letter(column)}") }

  var lines: List<Text> = [letters]
  for row in 0..rows {
    var line = "{row + 1} ".pad_start(3)
    for column in 0..columns { line.add(square(row * columns + column)) }
    lines.push("{line} {row + 1}")
  }

  lines.push(letters)
  lines.join("\n")
}

fn ground(tile: Tile) -> Text {
  match tile.terrain {
    :litter => prey_mark(tile.prey)
    :roots => "%%%"
    :log => "==="
    :vine => "-+-"
    :stream => "~{tile.crew_needed / 100}~"
    :trunk => "###"
    :rivals => "!X!"
  }
}

table prey_mark(prey: Int) -> Str {
  0..=19  => "   "
  20..=59 => " . "
  60..=99 => " : "
  else    => " * "
}
