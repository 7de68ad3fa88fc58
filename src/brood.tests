test "a third of what's left over spoils each night" {
  var brood = Brood.new(10_000)
  night = brood.pass_night(700, 3000, 10_000)
  expect night.eaten == 400 and night.spoiled == 100 and brood.larder == 200
}

test "hunger and cold kill in proportion to what's lacking" {
  var brood = Brood.new(10_000)
  night = brood.pass_night(200, 1500, 10_000)
  expect night.starved == 500 and night.chilled == 200 and brood.larvae == 3300
}

test "a brood hatches on its twelfth night, and a larger one is laid" {
  var brood = Brood.new(10_000)
  for _ in 0..11 { expect brood.pass_night(1000, 3000, 10_000).hatched is none }
  expect brood.pass_night(1000, 3000, 10_000).hatched == 4000
  expect brood.larvae == 5600 and brood.age == 0
}

test "the forecast sees the appetite outgrow a steady haul" {
  // Of 440 a day, 26 is kept from the first night, and the third, fourth and fifth are hungry.
  expect Brood.new(10_000).nights_until_move(440, 10_000, 36) == 5
  expect Brood.new(10_000).nights_until_move(440, 10_000, 4) is none
  expect Brood.new(10_000).nights_until_move(0, 10_000, 36) == 3
  expect Brood.new(10_000).nights_until_move(5000, 10_000, 35) is none
}

type Food = Int where 0 <= it <= 3000
data Day { food: Food, shelter: u16, deaths: u8 }

test "whatever happens next, no move comes sooner than the one foretold for no food" (
  age: u8,
  larder: u16,
  hungry_nights: u8,
  days: [Day; 20],
) {
  var workers: Size = 10_000
  var brood = Brood { larvae: 4000, age: age % 12, larder, hungry_nights: hungry_nights % 3 }
  soonest = brood.nights_until_move(0, workers, 36) else panic("no larder lasts a season")
  for day in days.first_items(soonest) {
    expect not brood.forces_move()
    workers -= day.deaths
    workers += brood.pass_night(day.food, day.shelter, workers).hatched else 0
  }
}

// The proof of this rule leaves out a colony that's too small to lay a brood.
test "no move comes sooner than foretold in a colony of under three ants" {
  var workers: Size = each(0..fewest_to_lay)
  var brood = Brood { larvae: each(0..6), age: each(0, 9, 10, 11), larder: each(0..4) }
  soonest = brood.nights_until_move(0, workers, 36) else 36
  (fed_nights, shelter) = (each(0..4), each(0, 10))
  for night in 0..soonest {
    expect not brood.forces_move()
    workers += brood.pass_night(if night < fed_nights { 1 } else { 0 }, shelter, workers).hatched
      else 0
  }
}
