import ./sketch { at, sketch }

test "a bridge holds from the ant that completes it, and more ants widen it" {
  forest = sketch([".~."])
  expect passage(forest, at("B1"), 399) is none
  expect passage(forest, at("B1"), 400) == Passage { minutes: 10, width: 2400 }
  expect passage(forest, at("B1"), 500) == Passage { minutes: 10, width: 3000 }
}

test "a ramp makes a log quicker and wider" {
  forest = sketch([".=."])
  expect passage(forest, at("B1"), 199) == Passage { minutes: 50, width: 1000 }
  expect passage(forest, at("B1"), 200) == Passage { minutes: 10, width: 2200 }
}

expect passage(sketch(["X#"]), each(0, 1), 5000) is none

test "in rain a bridge needs half as many ants again, and a ramp or a wall no more" {
  forest = Forest { ..sketch(["~=X"]), is_raining: true }
  expect passage(forest, at("A1"), 599) is none and passage(forest, at("A1"), 600) is not none
  expect forest.crew_needed(at("B1")) == 200 and forest.crew_needed(at("C1")) == 300
}
