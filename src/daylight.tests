// Raids on a day that a move has shortened.
import ./game { Amount, Game, add_workers }
import ./sketch { at, game_in }
import ./transcript { check_transcript }

fn food_at_home(edit game: Game) -> Int {
  game.raid(game.home, :exactly(600))
  game.end_day().food
}

// A raid on the home square makes a trip an hour, and 30 trips carry one prey.
test "raids after a move get only the daylight that's left, and the next day's get it all" {
  var game = game_in(["......***"])
  _ = game.move(at("G1"))
  expect game.daylight == 9 * 60
  expect food_at_home(edit game) == 600 * 9 / 30
  expect food_at_home(edit game) == 600 * 12 / 30
}

test "a march that takes all day leaves no time to raid" {
  var game = game_in([".=..*"])
  add_workers(edit game, 20_000)
  _ = game.move(at("E1"))
  expect game.raid(at("E1"), :usual) fails :no_daylight
  expect game.end_day().food == 0
}

// A march over the vine leaves 280 minutes, which is just one trip to a square 110 minutes away.
fn game_at_dusk(minutes_late: Size) -> Game {
  var game = game_in([".+..............*~*"])
  add_workers(edit game, 40 * minutes_late)
  _ = game.move(at("F1"))
  expect game.daylight == 280 - minutes_late
  game
}

test "a trip that exactly fits the daylight is enough" {
  var game = game_at_dusk(minutes_late: 0)
  game.raid(at("Q1"), :exactly(300))
  expect game.end_day().food == 10
}

test "a trip that's a minute too long is refused, after the way there and before the ants" {
  var game = game_at_dusk(minutes_late: 1)
  game.shelter(each(Amount.usual, :all))
  amount = each(Amount.usual, :all, :exactly(1), :exactly(99_999))
  expect game.raid(at("S1"), amount) fails :no_way_there
  expect game.raid(at("Q1"), amount) fails :too_little_daylight
  expect game.feed(at("Q1")) fails :too_little_daylight
  expect game.raid(at("Q1"), :exactly(0)) succeeds
}

test "a raid that's too far for the daylight is refused, unless it has no ants" {
  check_transcript(
    """
      > move e10
      The shelter unlinks, and the column carries the brood by L9 K9 J9 J10 I10 H10
      G10 F10 E10.
      Every ant has reached E10, with 150 minutes of daylight left.
      10,000 ants = 3,000 sheltering + 7,000 resting

      > raid q10 1200
      There isn't enough daylight for that raid.

      > raid q10
      There isn't enough daylight for that raid.

      > feed q10
      There isn't enough daylight for that raid.

      > raid q10 0
      Nobody will raid Q10.
      10,000 ants = 3,000 sheltering + 7,000 resting

      > raid e10 100
      100 ants will raid E10, 0 minutes away, for 1,379 prey.
      10,000 ants = 3,000 sheltering + 100 raiding + 6,900 resting

      > tonight
      --- If day 1 ended now ---
      Raid  Ants  Minutes  Food  Died
      E10    100        0     8     1
      Food brought home: 8. The brood got 8 of the 400 it needed.
      Larvae lost to hunger: 980.
      Hungry nights here: 1 of 3. The brood will force a move:
        on day 4 at today's haul, or on day 4 if no more food comes.
      """,
    seed: 3,
  )
}

test "after a release, only the raiders whose trip still fits bring food" {
  check_transcript("""
    > move t5
    The shelter unlinks, and the column carries the brood by M8 M7 M6 M5 N5 O5 P5
    Q5 R5 S5 T5.
    Every ant has reached T5, with 205 minutes of daylight left.
    10,000 ants = 3,000 sheltering + 7,000 resting

    > bridge q4
    The bridge at Q4 has 600 ants. It takes 3,600 raiders a day.
    10,000 ants = 3,000 sheltering + 600 in bridges + 6,400 resting

    > raid n3 600
    There isn't enough daylight for that raid.

    > raid o3 600
    600 ants will raid O3, 70 minutes away, for 1,116 prey.
      Rivals from T6 will kill 60 ants, unless they're walled in.
    10,000 ants = 3,000 sheltering + 600 in bridges + 600 raiding + 5,800 resting

    > release q4
    The bridge at Q4 comes apart, and 600 ants walk home.
    600 ants will raid O3, 90 minutes away, for 1,116 prey.
      Rivals from T6 will kill 60 ants, unless they're walled in.
    10,000 ants = 3,000 sheltering + 600 raiding + 6,400 resting

    > tonight
    --- If day 1 ended now ---
    Raid  Ants  Minutes  Food  Died
    O3     600       81     0    65  attacked from T6
    Food brought home: 0. The brood got 0 of the 400 it needed.
    Larvae lost to hunger: 1,000.
    Hungry nights here: 1 of 3. The brood will force a move:
      on day 4 at today's haul, or on day 4 if no more food comes.

    > bridge q4
    The bridge at Q4 has 600 ants. It takes 3,600 raiders a day.
    600 ants will raid O3, 70 minutes away, for 1,116 prey.
      Rivals from T6 will kill 60 ants, unless they're walled in.
    10,000 ants = 3,000 sheltering + 600 in bridges + 600 raiding + 5,800 resting

    > raid o3 1200
    1,200 ants will raid O3, 70 minutes away, for 1,116 prey.
      Rivals from T6 will kill 120 ants, unless they're walled in.
    10,000 ants = 3,000 sheltering + 600 in bridges + 1,200 raiding + 5,200 resting

    > release q4
    The bridge at Q4 comes apart, and 600 ants walk home.
    1,200 ants will raid O3, 90 minutes away, for 1,116 prey.
      Rivals from T6 will kill 120 ants, unless they're walled in.
    10,000 ants = 3,000 sheltering + 1,200 raiding + 5,800 resting

    > tonight
    --- If day 1 ended now ---
    Raid   Ants  Minutes  Food  Died
    O3    1,200       72     6   130  attacked from T6
    Food brought home: 6. The brood got 6 of the 400 it needed.
    Larvae lost to hunger: 985.
    Hungry nights here: 1 of 3. The brood will force a move:
      on day 4 at today's haul, or on day 4 if no more food comes.

    > raid o3 0
    Nobody will raid O3.
    10,000 ants = 3,000 sheltering + 7,000 resting
    """)
}
