// The two searches, on made-up numbers. Real raids are sized in feeding.tests and stripping.tests.

// Each pair is the food and the jammed ants with that many raiders, from 0 up.
fn best_of(outcomes: [(Size, Int)], enough: Size) -> Size {
  best_size(outcomes.size - 1, enough, ants => {
    Outcome { food: outcomes[ants].0, jammed: outcomes[ants].1 }
  })
}

test "feed's search goes on past a number that jams, or that brings less" {
  outcomes: List<(Size, Int)> = [(2, 5), (9, 6), (4, 5), (1, 0), (6, 4), (6, 0), (5, 0)]
  expect best_of(outcomes, each(3, 4)) == 2
  expect best_of(outcomes, each(5, 6, 7, 9)) == 4
  expect best_of(outcomes[..2], 3) == 0
}

test "feed's search finds the only good number, even if it's the last" {
  good = each(1..=600)
  expect best_size(600, each(1, 2), ants => {
    Outcome { food: if ants == good { 1 } else { 0 }, jammed: 0 }
  }) == good
}

test "the search for extra ants takes the largest size that adds to no jam" {
  jams = [0, 5, 6, 5, 7]
  (most, best) = each((1, 1), (2, 1), (3, 3), (4, 3))
  expect most_without_jamming(1, most, ants => jams[ants]) == best
}
