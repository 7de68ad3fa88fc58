import ./game { Game }
import ./grid { cell_name }
import ./session { Session }
import ./sketch { at, build_on, game_in }
import ./transcript { check_transcript }

// Releases the idle crews, and names them in the order that they leave.
fn Game.released(edit self) -> Text { @release_idle().map(walk => cell_name(walk.from)).join(" ") }

test "a wall of any size keeps each bridge on its only way home, but no ramp" {
  var game = game_in([".~=~.X", "~###~"], built: "B1 C1 D1 A2 E2")
  build_on(edit game, at("F1"), :exactly(each(1, 300)))
  expect game.released() == "E2 C1 A2"
  expect game.colony.crews() == [at("B1"), at("D1"), at("F1")]
  expect game.release_idle() fails :nothing_idle
}

test "a wall with a slower way home keeps no bridge" {
  var game = game_in([".~.X", ".+."], built: "B1 D1")
  expect game.released() == "B1"
}

test "a nest with no wall keeps no bridge" {
  var game = game_in([".~.X"], built: "B1")
  expect game.released() == "B1"
}

test "of two bridges to a wall, the nearer stays" {
  var game = game_in([".~.X", ".~."], built: "B1 B2 D1")
  expect game.released() == "B2"
  expect game.release_idle() fails :nothing_idle
}

test "of two bridges to a wall that are as near, the first in reading order leaves" {
  var game = game_in([".~", "~X"], built: "B1 A2 B2")
  expect game.released() == "B1"
}

test "a wall makes do with a bridge that raiders use" {
  var game = game_in([".~.X", ".#=", ".~*"], built: "B1 B3 D1")
  game.raid(at("C3"), :exactly(60))
  expect game.released() == "B1"
}

test "a bridge that's too thin for today's rain is idle" {
  var game = game_in([".~*", ".+."], built: "B1", rainy_days: [2])
  game.raid(at("C1"), :exactly(60))
  expect game.release_idle() fails :nothing_idle

  _ = game.end_day()
  game.raid(at("C1"), :exactly(60))
  expect game.released() == "B1"
}

test "a bridge stays on the day of its raid, and is idle on the next" {
  check_transcript("""
    > bridge h9
    The bridge at H9 has 400 ants. It takes 2,400 raiders a day.
    10,000 ants = 3,000 sheltering + 400 in bridges + 6,600 resting

    > feed f9
    2,400 ants will raid F9, 70 minutes away, for 551 prey.
    The brood will still be 70 food short.
    10,000 ants = 3,000 sheltering + 400 in bridges + 2,400 raiding + 4,200 resting

    > feed m9
    175 ants will raid M9, 0 minutes away, for 1,337 prey.
    The brood will be fed tonight.
    10,000 ants = 3,000 sheltering + 400 in bridges + 2,575 raiding + 4,025 resting

    > release idle
    No bridge or ramp is idle.

    > go
    --- Evening of day 1 ---
    Raid   Ants  Minutes  Food  Died
    F9    2,400       42   330    24
    M9      175        0    70     1
    Food brought home: 400. The brood ate its fill of 400, and 0 spoiled.
    Hungry nights here: 0 of 3. The brood will force a move:
      on day 5 at today's haul, or on day 5 if no more food comes.

    --- Day 2 of 36, at M9 ---
    4,000 larvae hatch on day 12. They need 440 food tonight, and 0 is stored.
    9,975 ants = 3,000 sheltering + 400 in bridges + 6,575 resting

    > feed m9
    1,100 ants will raid M9, 0 minutes away, for 1,271 prey.
    The brood will be fed tonight.
    9,975 ants = 3,000 sheltering + 400 in bridges + 1,100 raiding + 5,475 resting

    > feed m8
    The brood will be fed without that raid.

    > release idle
    The bridge at H9 comes apart, and 400 ants walk home.
    9,975 ants = 3,000 sheltering + 1,100 raiding + 5,875 resting

    > jobs
    The shelter has 3,000 ants, and the brood will be warm.
    1,100 ants will raid M9, 0 minutes away, for 1,271 prey.
    9,975 ants = 3,000 sheltering + 1,100 raiding + 5,875 resting
    """)
}

test "one ant on a detour keeps a bridge" {
  check_transcript("""
    > bridge h9
    The bridge at H9 has 400 ants. It takes 2,400 raiders a day.
    10,000 ants = 3,000 sheltering + 400 in bridges + 6,600 resting

    > bridge h8
    The bridge at H8 has 300 ants. It takes 1,800 raiders a day.
    10,000 ants = 3,000 sheltering + 700 in bridges + 6,300 resting

    > raid f9 2401
    2,401 ants will raid F9, 70 minutes away, for 551 prey.
    10,000 ants = 3,000 sheltering + 700 in bridges + 2,401 raiding + 3,899 resting

    > release idle
    No bridge or ramp is idle.

    > raid f9 2400
    2,400 ants will raid F9, 70 minutes away, for 551 prey.
    10,000 ants = 3,000 sheltering + 700 in bridges + 2,400 raiding + 3,900 resting

    > tonight
    --- If day 1 ended now ---
    Raid   Ants  Minutes  Food  Died
    F9    2,400       42   330    24
    Food brought home: 330. The brood got 330 of the 400 it needed.
    Larvae lost to hunger: 175.
    Hungry nights here: 1 of 3. The brood will force a move:
      on day 4 at today's haul, or on day 4 if no more food comes.

    > release idle
    The bridge at H8 comes apart, and 300 ants walk home.
    10,000 ants = 3,000 sheltering + 400 in bridges + 2,400 raiding + 4,200 resting

    > go
    --- Evening of day 1 ---
    Raid   Ants  Minutes  Food  Died
    F9    2,400       42   330    24
    Food brought home: 330. The brood got 330 of the 400 it needed.
    Larvae lost to hunger: 175.
    Hungry nights here: 1 of 3. The brood will force a move:
      on day 4 at today's haul, or on day 4 if no more food comes.

    --- Day 2 of 36, at M9 ---
    3,825 larvae hatch on day 12. They need 421 food tonight, and 0 is stored.
    9,976 ants = 2,868 sheltering + 400 in bridges + 6,708 resting
    """)
}

test "with no raids every bridge and ramp is idle, and the longest walk comes first" {
  check_transcript("""
    > bridge h10
    The bridge at H10 has 300 ants. It takes 1,800 raiders a day.
    10,000 ants = 3,000 sheltering + 300 in bridges + 6,700 resting

    > bridge h9
    The bridge at H9 has 400 ants. It takes 2,400 raiders a day.
    10,000 ants = 3,000 sheltering + 700 in bridges + 6,300 resting

    > bridge h8
    The bridge at H8 has 300 ants. It takes 1,800 raiders a day.
    10,000 ants = 3,000 sheltering + 1,000 in bridges + 6,000 resting

    > bridge j12
    The bridge at J12 has 600 ants. It takes 3,600 raiders a day.
    10,000 ants = 3,000 sheltering + 1,600 in bridges + 5,400 resting

    > ramp k13
    The ramp at K13 has 200 ants. It takes 2,200 raiders a day.
    10,000 ants = 3,000 sheltering + 1,600 in bridges + 200 in ramps + 5,200
    resting

    > ramp k8
    The ramp at K8 has 200 ants. It takes 2,200 raiders a day.
    10,000 ants = 3,000 sheltering + 1,600 in bridges + 400 in ramps + 5,000
    resting

    > RELEASE Idle
    The ramp at K13 comes apart, and 200 ants walk home.
    The bridge at H8 comes apart, and 300 ants walk home.
    The bridge at H10 comes apart, and 300 ants walk home.
    The bridge at J12 comes apart, and 600 ants walk home.
    The bridge at H9 comes apart, and 400 ants walk home.
    The ramp at K8 comes apart, and 200 ants walk home.
    10,000 ants = 3,000 sheltering + 7,000 resting

    > release idle
    No bridge or ramp is idle.
    """)
}

test "a crew that's too small is idle, even if raiders climb over it" {
  check_transcript("""
    > bridge j12
    The bridge at J12 has 600 ants. It takes 3,600 raiders a day.
    10,000 ants = 3,000 sheltering + 600 in bridges + 6,400 resting

    > ramp j13 100
    The ramp at J13 has 100 ants. It needs 200, so it doesn't hold.
    10,000 ants = 3,000 sheltering + 600 in bridges + 100 in ramps + 6,300 resting

    > bridge h9 1
    The bridge at H9 has 1 ant. It needs 400, so it doesn't hold.
    10,000 ants = 3,000 sheltering + 601 in bridges + 100 in ramps + 6,299 resting

    > raid j14 300
    300 ants will raid J14, 120 minutes away, for 191 prey.
    10,000 ants = 3,000 sheltering + 601 in bridges + 100 in ramps + 300 raiding +
    5,999 resting

    > release idle
    The ramp at J13 comes apart, and 100 ants walk home.
    The bridge at H9 comes apart, and 1 ant walks home.
    10,000 ants = 3,000 sheltering + 600 in bridges + 300 raiding + 6,100 resting

    > jobs
    The shelter has 3,000 ants, and the brood will be warm.
    The bridge at J12 has 600 ants. It takes 3,600 raiders a day.
    300 ants will raid J14, 120 minutes away, for 191 prey.
    10,000 ants = 3,000 sheltering + 600 in bridges + 300 raiding + 6,100 resting
    """)
}

test "a bridge beyond a jam stays for the raiders who won't reach it" {
  check_transcript("""
    > shelter 0
    The shelter has 0 ants but needs 3,000, so some larvae will die of cold.
    10,000 ants = 0 sheltering + 10,000 resting

    > raid s10 7200
    7,200 ants will raid S10, 110 minutes away, for 367 prey.
      6,000 ants will jam at R11.
    10,000 ants = 0 sheltering + 7,200 raiding + 2,800 resting

    > bridge w12
    The bridge at W12 has 700 ants. It takes 4,200 raiders a day.
    10,000 ants = 0 sheltering + 700 in bridges + 7,200 raiding + 2,100 resting

    > bridge h9
    The bridge at H9 has 400 ants. It takes 2,400 raiders a day.
    10,000 ants = 0 sheltering + 1,100 in bridges + 7,200 raiding + 1,700 resting

    > raid w13 600
    600 ants will raid W13, 157 minutes away, for 363 prey.
      600 ants will jam at R11.
    10,000 ants = 0 sheltering + 1,100 in bridges + 7,800 raiding + 1,100 resting

    > release idle
    The bridge at H9 comes apart, and 400 ants walk home.
    10,000 ants = 0 sheltering + 700 in bridges + 7,800 raiding + 1,500 resting

    > jobs
    The shelter has 0 ants but needs 3,000, so some larvae will die of cold.
    The bridge at W12 has 700 ants. It takes 4,200 raiders a day.
    7,200 ants will raid S10, 110 minutes away, for 367 prey.
      6,000 ants will jam at R11.
    600 ants will raid W13, 157 minutes away, for 363 prey.
      600 ants will jam at R11.
    10,000 ants = 0 sheltering + 700 in bridges + 7,800 raiding + 1,500 resting
    """)
}

test "release idle leaves the walls, the shelter and the raids" {
  check_transcript("""
    > wall t6
    The wall at T6 has 400 ants. It holds.
    10,000 ants = 3,000 sheltering + 400 in walls + 6,600 resting

    > ramp k8
    The ramp at K8 has 200 ants. It takes 2,200 raiders a day.
    10,000 ants = 3,000 sheltering + 200 in ramps + 400 in walls + 6,400 resting

    > raid m9 500
    500 ants will raid M9, 0 minutes away, for 1,337 prey.
    10,000 ants = 3,000 sheltering + 200 in ramps + 400 in walls + 500 raiding +
    5,900 resting

    > release idle
    The ramp at K8 comes apart, and 200 ants walk home.
    10,000 ants = 3,000 sheltering + 400 in walls + 500 raiding + 6,100 resting

    > release idle
    No bridge or ramp is idle.

    > jobs
    The shelter has 3,000 ants, and the brood will be warm.
    The wall at T6 has 400 ants. It holds.
    500 ants will raid M9, 0 minutes away, for 1,337 prey.
    10,000 ants = 3,000 sheltering + 400 in walls + 500 raiding + 6,100 resting
    """)
}

test "release idle can be tried, and takes no more words" {
  check_transcript("""
    > release idle
    No bridge or ramp is idle.

    > bridge h9 7000
    The bridge at H9 has 7,000 ants. It takes 42,000 raiders a day.
    10,000 ants = 3,000 sheltering + 7,000 in bridges + 0 resting

    > release idle 5
    That order has too many words. Type help to see how it goes.

    > try release idle; feed m9
    --- Just trying ---
    The bridge at H9 comes apart, and 7,000 ants walk home.
    10,000 ants = 3,000 sheltering + 7,000 resting
    1,000 ants will raid M9, 0 minutes away, for 1,337 prey.
    The brood will be fed tonight.
    10,000 ants = 3,000 sheltering + 1,000 raiding + 6,000 resting
    --- If day 1 ended now ---
    Raid   Ants  Minutes  Food  Died
    M9    1,000        0   400    10
    Food brought home: 400. The brood ate its fill of 400, and 0 spoiled.
    Hungry nights here: 0 of 3. The brood will force a move:
      on day 5 at today's haul, or on day 5 if no more food comes.
    That would bring 400 food, against 0 now. Nothing has changed.

    > jobs
    The shelter has 3,000 ants, and the brood will be warm.
    The bridge at H9 has 7,000 ants. It takes 42,000 raiders a day.
    10,000 ants = 3,000 sheltering + 7,000 in bridges + 0 resting
    """)
}

test "release idle works on a day when the brood forces a move" {
  check_transcript("""
    > bridge h9
    The bridge at H9 has 400 ants. It takes 2,400 raiders a day.
    10,000 ants = 3,000 sheltering + 400 in bridges + 6,600 resting

    > go
    --- Evening of day 1 ---
    Food brought home: 0. The brood got 0 of the 400 it needed.
    Larvae lost to hunger: 1,000.
    Hungry nights here: 1 of 3. The brood will force a move:
      on day 4 at today's haul, or on day 4 if no more food comes.

    --- Day 2 of 36, at M9 ---
    3,000 larvae hatch on day 12. They need 330 food tonight, and 0 is stored.
    10,000 ants = 2,250 sheltering + 400 in bridges + 7,350 resting

    > go
    --- Evening of day 2 ---
    Food brought home: 0. The brood got 0 of the 330 it needed.
    Larvae lost to hunger: 750.
    Hungry nights here: 2 of 3. The brood will force a move:
      on day 4 at today's haul, or on day 4 if no more food comes.

    --- Day 3 of 36, at M9 ---
    2,250 larvae hatch on day 12. They need 270 food tonight, and 0 is stored.
    10,000 ants = 1,687 sheltering + 400 in bridges + 7,913 resting

    > go
    --- Evening of day 3 ---
    Food brought home: 0. The brood got 0 of the 270 it needed.
    Larvae lost to hunger: 562.
    Hungry nights here: 3. The brood forces a move tomorrow.

    --- Day 4 of 36, at M9 ---
    1,688 larvae hatch on day 12. They need 220 food tonight, and 0 is stored.
    10,000 ants = 1,266 sheltering + 400 in bridges + 8,334 resting
    The hungry brood allows no raids until the colony moves. Type move for sites,
    or go to let the ants spend the day finding their own.

    > release idle
    The bridge at H9 comes apart, and 400 ants walk home.
    10,000 ants = 1,266 sheltering + 8,734 resting

    > jobs
    The shelter has 1,266 ants, and the brood will be warm.
    10,000 ants = 1,266 sheltering + 8,734 resting
    """)
}

test "a wall keeps its only way home, until the wall is released" {
  var session = Session.new(Game.new(26))
  for order in ["bridge o12", "wall q15"] { _ = session.reply(order) }
  before = session
  expect session.reply("release idle") == ["No bridge or ramp is idle."]
  expect session == before

  expect session.reply("release q15")[0].starts_with("The wall at Q15 comes apart")
  expect session.reply("release idle")[0].starts_with("The bridge at O12 comes apart")
}
