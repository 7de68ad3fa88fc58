import ./sketch { game_in }
import ./transcript { check_transcript, say }

test "a bridge is reported, drawn and given up" {
  var session = Session.new(game_in([".~.~*"]))
  expect say(edit session, "bridge b1").contains("has 400 ants. It takes 2,400 raiders a day.")
  expect say(edit session, "bridge d1 399").contains("It needs 400, so it doesn't hold.")
  expect say(edit session, "map").contains(" 1 (@)[B]   [b] * ###")
  expect session.reply("release b1")[..2] == [
    "The bridge at D1 comes apart, and 399 ants walk home.",
    "The bridge at B1 comes apart, and 400 ants walk home.",
  ]
}

test "a mistake is explained, and a blank line is ignored" {
  var session = Session.new(game_in([".~.~*"]))
  expect say(edit session, "bridge d1") == "The ants have no way to get there."
  expect say(edit session, "bridge") == "Name a square from A1 to X16, such as K7."
  expect session.reply("").is_empty()
}

test "a jam is foretold, counted in the evening, and leaves its scent" {
  var session = Session.new(game_in([".+..*"]))
  expect say(edit session, "raid e1 3000").contains("1,800 ants will jam at B1.")
  expect say(edit session, "jobs")
    .contains("3,000 ants will raid E1, 60 minutes away, for 280 prey.")
  expect say(edit session, "map").contains(" 1 (@)-o- o  o >R<###")
  expect session.reply("go")[..7] == [
    "--- Evening of day 1 ---",
    "Raid   Ants  Minutes  Food  Died",
    "E1    3,000       47   168    30  1,800 jammed at B1",
    "Food brought home: 168. The brood got 168 of the 400 it needed.",
    "Larvae lost to hunger: 580.",
    "Hungry nights here: 1 of 3. The brood will force a move:",
    "  on day 4 at today's haul, or on day 4 if no more food comes.",
  ]
  expect say(edit session, "scent").contains(" 1 (@)(3)(3)(3)   ###")
}

test "the game is over after the last evening" {
  var session = Session.new(game_in(["."]))
  for _ in 0..35 { say(edit session, "go") }
  expect not session.is_over()
  expect say(edit session, "go").contains("short of the 20,000")
  expect session.is_over()
}

test "a move is told in the order that it happens" {
  var session = Session.new(game_in([".~.~*"]))
  expect say(edit session, "move") == "There's no site within reach. Build a way out first."
  say(edit session, "bridge b1")
  say(edit session, "bridge d1")
  expect say(edit session, "move").ends_with("E1            280              285")
  expect session.reply("move e1") == [
    "The shelter unlinks, and the column carries the brood by B1 C1 D1 E1.",
    "The bridge at B1 comes apart, and 400 ants walk home.",
    "The bridge at D1 comes apart, and 400 ants walk home.",
    "Every ant has reached E1, with 435 minutes of daylight left.",
    "10,000 ants = 3,000 sheltering + 7,000 resting",
  ]
}

test "a forced move is announced, and told if the ants make it themselves" {
  var session = Session.new(game_in(["....*"]))
  for _ in 0..2 { say(edit session, "go") }
  expect say(edit session, "go").contains("The brood forces a move tomorrow.")
  expect say(edit session, "go").starts_with("The shelter unlinks")
}

test "rain is announced a day ahead, and so is what it does" {
  var session = Session.new(game_in([".~.~*"], rainy_days: [2]))
  expect session.opening().has("It will rain tomorrow.")
  say(edit session, "bridge b1")
  say(edit session, "bridge d1")
  lines = session.reply("go")
  expect lines.has("The bridge at D1 comes apart, and 400 ants walk home.")
  expect lines.has("The bridge at B1 has 400 ants. It needs 600, so it doesn't hold.")
  expect say(edit session, "map").contains(" 1 (@)[b]   ~6~ * ")
}

test "the opening gives the goal, and the rules can be asked for" {
  var session = Session.new(game_in(["."]))
  expect session.opening().join(" ").contains("end day 36 with 20,000 ants")
  expect say(edit session, "rules").starts_with("THE SEASON")
}

test "the opening's advice and the help name the orders that plan a meal" {
  var session = Session.new(Game.new(1))
  expect session.opening()
    .has("Try scout, then feed M9, then tonight, then go. Type help or rules for more.")
  expect say(edit session, "help").contains("\n  {each("feed K7", "tonight", "try")} ")
}

test "the help lists release idle" {
  var session = Session.new(game_in(["."]))
  expect say(edit session, "help").contains("\n  release idle  Call home ")
}

test "a thin wall is said to leak, and a lone ant is one ant" {
  var session = Session.new(game_in([".X"]))
  expect session.reply("wall b1 1")[0]
    == "The wall at B1 has 1 ant. It needs 300, so some rivals get out."
  expect session.reply("release b1")[0] == "The wall at B1 comes apart, and 1 ant walks home."
}

test "a colony that has to move is told why it didn't" {
  var session = Session.new(game_in(["..~.*"]))
  for _ in 0..3 { expect say(edit session, "go").starts_with("--- Evening") }
  expect session.reply("go")[0] == "There's no site within reach. Build a way out first."
}

test "a refused order is answered with its reason, and changes nothing" {
  (order, reason) = each(
    ("raid a5", "There's no prey around there."),
    ("raid b1", "That has to be open ground."),
    ("raid e1", "The ants have no way to get there."),
    ("raid c1 6601", "Not enough ants are free for that. You have 6,600."),
    ("bridge b1 7000", "Not enough ants are free for that. You have 6,900."),
    ("shelter 9501", "Not enough ants are free for that. You have 9,500."),
    ("wall b1", "A wall goes on a nest of rivals (X)."),
    ("release a2", "No ants have a job there."),
    ("move c1", "A new home has to be at least 4 steps away."),
    ("go on", "That order has too many words. Type help to see how it goes."),
  )
  var session = Session.new(game_in([".~*~*", ".", ".", ".", "."]))
  say(edit session, "bridge b1")
  say(edit session, "raid c1 100")
  before = session.game
  expect say(edit session, order) == reason
  expect session.game == before
}

test "everyone who's called back is named, whatever order did it" {
  order = each("bridge b1 399", "release b1", "move e1")
  var session = Session.new(game_in([".~.~*"]))
  for line in ["bridge b1", "bridge d1", "raid a1 100", "raid e1 100"] { say(edit session, line) }
  lines = session.reply(order)
  expect lines.has("The bridge at D1 comes apart, and 400 ants walk home.")
  expect lines.has("The raid on E1 is called off.")
  expect lines.has("The raid on A1 is called off.") == (order == "move e1")
}

test "a forced move tells of its crews, from the rear" {
  var session = Session.new(game_in([".~.~*"]))
  for line in ["bridge b1", "bridge d1", "go", "go", "go"] { say(edit session, line) }
  expect session.reply("go")[..4] == [
    "The shelter unlinks, and the column carries the brood by B1 C1 D1 E1.",
    "The bridge at B1 comes apart, and 400 ants walk home.",
    "The bridge at D1 comes apart, and 400 ants walk home.",
    "--- Evening of day 4 ---",
  ]
}

test "a shelter that's one ant short is said to be cold" {
  var session = Session.new(game_in(["."]))
  expect say(edit session, "shelter 2999").starts_with("The shelter has 2,999 ants but needs 3,000")
  expect say(edit session, "shelter 3000").contains("the brood will be warm")
}

test "the morning warns of a shelter that crews have left short" {
  var session = Session.new(Game.new(1))
  for line in ["shelter 0", "bridge h9 9000"] { say(edit session, line) }
  expect session.reply("go").last_items(2) == [
    "10,000 ants = 1,000 sheltering + 9,000 in bridges + 0 resting",
    "The shelter has 1,000 ants but needs 1,950, so some larvae will die of cold.",
  ]
}

test "a short shelter is told before the weather, and only if an ant is missing" {
  (crew, next_line) = each(
    (8050, "It will rain tomorrow."),
    (8051, "The shelter has 1,949 ants but needs 1,950, so some larvae will die of cold."),
  )
  var session = Session.new(game_in([".~"], rainy_days: [3]))
  for line in ["shelter 0", "bridge b1 {crew}"] { say(edit session, line) }
  expect say(edit session, "go").contains(" + 0 resting\n{next_line}")
}

test "the day in README.md plays as it's shown there" {
  check_transcript("""
    > scout
    On the roads that you have:
    Raid   Prey  Minutes  Ants to strip  Room for
    M9    1,337        0          3,343       any
    J10   1,013       40          5,910       any
    N3    1,148       70          9,567       any
    P10     783       40          4,568       any
    L6      465       40          2,713       any
    If you build:
    Raid   Prey  Minutes  Ants to strip  Room for
    F5    1,197      110         13,965     1,800  bridge H8, wall E5
    S7      979       80          8,975     4,200  bridge Q7, wall T6
    C10   1,083      110         12,635     2,400  bridge H9
    D7    1,007      110         11,749     1,800  bridge H8, wall E5
    U5    1,001      140         14,181     1,200  ramp O5, wall T6

    > bridge h9
    The bridge at H9 has 400 ants. It takes 2,400 raiders a day.
    10,000 ants = 3,000 sheltering + 400 in bridges + 6,600 resting

    > feed f9
    2,400 ants will raid F9, 70 minutes away, for 551 prey.
    The brood will still be 70 food short.
    10,000 ants = 3,000 sheltering + 400 in bridges + 2,400 raiding + 4,200 resting

    > feed m9
    175 ants will raid M9, 0 minutes away, for 1,337 prey.
    The brood will be fed tonight.
    10,000 ants = 3,000 sheltering + 400 in bridges + 2,575 raiding + 4,025 resting

    > go
    --- Evening of day 1 ---
    Raid   Ants  Minutes  Food  Died
    F9    2,400       42   330    24
    M9      175        0    70     1
    Food brought home: 400. The brood ate its fill of 400, and 0 spoiled.
    Hungry nights here: 0 of 3. The brood will force a move:
      on day 5 at today's haul, or on day 5 if no more food comes.

    --- Day 2 of 36, at M9 ---
    4,000 larvae hatch on day 12. They need 440 food tonight, and 0 is stored.
    9,975 ants = 3,000 sheltering + 400 in bridges + 6,575 resting
    """)
}
