import ./sketch { at, sketch }

test "a bridge holds from the ant that completes it, and more ants widen it" {
  forest = sketch([".~."])
  expect passage(forest, at("B1"), 399) is none
  expect passage(forest, at("B1"), 400) == Passage { minutes: 10, width: 2400 }
  expect passage(forest, at("B1"), 500) == Passage { minutes: 10, width: 3000 }
}

test "a ramp makes a log quicker and wider" {
  forest = sketch([".=."])
  expect passage(forest, at("B1"), 199) == Passage { minutes: 50, width: 1000 }
  expect passage(forest, at("B1"), 200) == Passage { minutes: 10, width: 2200 }
}

expect passage(sketch(["X#"]), each(0, 1), 5000) is none
