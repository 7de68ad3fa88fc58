import ./sketch { at, sketch }

test "a swarm strips two steps of open ground, and nothing over a stream" {
  var forest = sketch(["****", "~", "*"])
  expect forest.hunt(at("A1"), 300) == 300
  expect forest.hunt(at("A1"), 9999) == 3 * 280 - 300
  expect forest.tiles[at("D1")].prey == 280 and forest.tiles[at("A3")].prey == 280
}

test "stripped ground takes four weeks to recover, however rich it is" (first_day: u8) {
  var forest = sketch(["."])
  richness = each(30, 55, 280)
  forest.tiles[0].richness = richness
  for night in 0..28 {
    expect forest.tiles[0].prey < richness
    forest.pass_night(Int(first_day) + night, [0; cell_count])
  }

  expect forest.tiles[0].prey == richness
  forest.pass_night(0, [0; cell_count])
  expect forest.tiles[0].prey == richness
}

test "half of a trail's scent fades each night" {
  var forest = sketch(["."])
  forest.pass_night(1, [5000; cell_count])
  expect forest.tiles[0].scent == 50
  forest.pass_night(2, [0; cell_count])
  expect forest.tiles[0].scent == 25
}
