import ./colony { Colony }
import ./grid { cell_name }
import ./sketch { at, sketch }

// Bridges every stream in the drawing, and returns the order in which they come apart.
fn order_of(lines: [Str], home: Str) -> Text {
  forest = sketch(lines)
  var colony = Colony.new(10_000)
  for cell, tile in forest.tiles {
    if tile.terrain is :stream { colony.assign(:crew(cell), 400) }
  }

  walks = rear_first(ways.quickest(at(home), forest, colony), colony.crews())
  walks.map(walk => cell_name(walk.from)).join(" ")
}

test "the rear is whichever end is farther from the new home" {
  expect order_of([".~.~~."], "F1") == "B1 D1 E1"
  expect order_of([".~.~~."], "A1") == "E1 D1 B1"
}

test "distance is by the walk, so a bridge that only looks near still goes first" {
  expect order_of([".#~", ".#.", ".#.", ".~."], "A1") == "C1 B4"
}

test "bridges that are equally far don't wait for each other" {
  expect order_of(["~~.~~"], "C1") == "A1 E1 B1 D1"
}

expect order_of(["."], "A1") == ""
