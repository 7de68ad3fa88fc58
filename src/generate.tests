import random

fn forest_of(seed: u64) -> Forest {
  var rng = random.new(seed)
  forest_from(edit rng)
}

test "a seed always grows the same forest, and the next seed another" (seed: u32) {
  expect forest_of(seed) == forest_of(seed)
  expect forest_of(seed) != forest_of(u64(seed) + 1)
}

test "the colony starts on open ground with prey around it" (seed: u64) {
  expect forest_of(seed).prey_around(first_home) >= 150
}

test "only open ground has prey, and nothing can be built for free" (seed: u64) {
  for tile in forest_of(seed).tiles {
    expect (tile.prey > 0) == (tile.terrain is :litter)
    expect (tile.crew_needed > 0) == (tile.terrain is :stream | :log | :roots | :rivals)
  }
}
