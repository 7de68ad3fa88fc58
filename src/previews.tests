// `tonight` and `try`, which show what would happen and change nothing.
import random { Rng }
import ./game { Game }
import ./grid { cell_count, cell_name }
import ./session { Session }
import ./sketch { game_in }
import ./transcript { check_transcript, say }

// Ends the day, and returns its evening in the form that `tonight` should have given it.
fn Session.evening_of(edit self, day: Int) -> List<Text> {
  lines = @reply("go")
  blank = lines.find("") else panic("a blank line follows the evening")
  ["--- If day {day} ended now ---"]
    + lines[..blank].filter(line => line != "--- Evening of day {day} ---")
}

test "tonight shows the evening that go then gives, whatever happens in it" {
  (ground, event) = each(
    ("....*", "The shelter unlinks"),
    ("..~.*", "There's no site within reach"),
    (".~.~*", "The streams are rising"),
    (".", "The brood hatches"),
  )
  var session = Session.new(game_in([ground], rainy_days: [2]))
  var season = List<Text>()
  for line in ["bridge b1", "bridge d1"] { say(edit session, line) }
  for day in 1..=36 {
    before = session
    shown = session.reply("tonight")
    expect session == before
    expect shown == session.evening_of(day)
    season.append(shown)
  }

  expect season.any(line => line.starts_with(event))
}

test "a move and a bridge are tried, and neither is kept" {
  check_transcript("""
    > raid m9 500
    500 ants will raid M9, 0 minutes away, for 1,337 prey.
    10,000 ants = 3,000 sheltering + 500 raiding + 6,500 resting

    > try move k11; feed k11
    --- Just trying ---
    The raid on M9 is called off.
    The shelter unlinks, and the column carries the brood by L9 K9 K10 K11.
    Every ant has reached K11, with 560 minutes of daylight left.
    10,000 ants = 3,000 sheltering + 7,000 resting
    1,286 ants will raid K11, 0 minutes away, for 725 prey.
    The brood will be fed tonight.
    10,000 ants = 3,000 sheltering + 1,286 raiding + 5,714 resting
    --- If day 1 ended now ---
    Raid   Ants  Minutes  Food  Died
    K11   1,286        0   400    12
    Food brought home: 400. The brood ate its fill of 400, and 0 spoiled.
    Hungry nights here: 0 of 3. The brood will force a move:
      on day 5 at today's haul, or on day 5 if no more food comes.
    That would bring 400 food, against 200 now. Nothing has changed.

    > try bridge h9 600; feed f9
    --- Just trying ---
    The bridge at H9 has 600 ants. It takes 3,600 raiders a day.
    10,000 ants = 3,000 sheltering + 600 in bridges + 500 raiding + 5,900 resting
    1,545 ants will raid F9, 70 minutes away, for 551 prey.
    The brood will be fed tonight.
    10,000 ants = 3,000 sheltering + 600 in bridges + 2,045 raiding + 4,355 resting
    --- If day 1 ended now ---
    Raid   Ants  Minutes  Food  Died
    F9    1,545       56   200    15
    M9      500        0   200     5
    Food brought home: 400. The brood ate its fill of 400, and 0 spoiled.
    Hungry nights here: 0 of 3. The brood will force a move:
      on day 5 at today's haul, or on day 5 if no more food comes.
    That would bring 400 food, against 200 now. Nothing has changed.

    > jobs
    The shelter has 3,000 ants, and the brood will be warm.
    500 ants will raid M9, 0 minutes away, for 1,337 prey.
    10,000 ants = 3,000 sheltering + 500 raiding + 6,500 resting

    > move p5
    The raid on M9 is called off.
    The shelter unlinks, and the column carries the brood by M8 M7 M6 M5 M4 N4 O4
    P4 P5.
    Every ant has reached P5, with 510 minutes of daylight left.
    10,000 ants = 3,000 sheltering + 7,000 resting
    """)
}

test "try needs orders that it can play, and goes on past a mistake" {
  check_transcript("""
    > try
    Give the orders to try, such as try move K7; feed K7.

    > try raid m9; go
    You can try any order but go, quit and try.

    > try feed h9;; dance; shelter 1000; feed m9;
    --- Just trying ---
    That has to be open ground.
    That isn't an order. Type help to see them all.
    The shelter has 1,000 ants but needs 3,000, so some larvae will die of cold.
    10,000 ants = 1,000 sheltering + 9,000 resting
    1,000 ants will raid M9, 0 minutes away, for 1,337 prey.
    The brood will be fed tonight.
    10,000 ants = 1,000 sheltering + 1,000 raiding + 8,000 resting
    --- If day 1 ended now ---
    Raid   Ants  Minutes  Food  Died
    M9    1,000        0   400    10
    Food brought home: 400. The brood ate its fill of 400, and 0 spoiled.
    Larvae lost to cold: 266.
    Hungry nights here: 0 of 3. The brood will force a move:
      on day 5 at today's haul, or on day 5 if no more food comes.
    That would bring 400 food, against 0 now. Nothing has changed.

    > jobs
    The shelter has 3,000 ants, and the brood will be warm.
    10,000 ants = 3,000 sheltering + 7,000 resting

    > shelter all
    The shelter has 10,000 ants, and the brood will be warm.
    10,000 ants = 10,000 sheltering + 0 resting

    > feed m9
    Not enough ants are free for that. You have 0.
    """)
}

test "a forced march is foreseen, and a better move is tried" {
  check_transcript("""
    > go
    --- Evening of day 1 ---
    Food brought home: 0. The brood got 0 of the 400 it needed.
    Larvae lost to hunger: 1,000.
    Hungry nights here: 1 of 3. The brood will force a move:
      on day 4 at today's haul, or on day 4 if no more food comes.

    --- Day 2 of 36, at M9 ---
    3,000 larvae hatch on day 12. They need 330 food tonight, and 0 is stored.
    10,000 ants = 2,250 sheltering + 7,750 resting

    > go
    --- Evening of day 2 ---
    Food brought home: 0. The brood got 0 of the 330 it needed.
    Larvae lost to hunger: 750.
    Hungry nights here: 2 of 3. The brood will force a move:
      on day 4 at today's haul, or on day 4 if no more food comes.

    --- Day 3 of 36, at M9 ---
    2,250 larvae hatch on day 12. They need 270 food tonight, and 0 is stored.
    10,000 ants = 1,687 sheltering + 8,313 resting

    > go
    --- Evening of day 3 ---
    Food brought home: 0. The brood got 0 of the 270 it needed.
    Larvae lost to hunger: 562.
    Hungry nights here: 3. The brood forces a move tomorrow.

    --- Day 4 of 36, at M9 ---
    1,688 larvae hatch on day 12. They need 220 food tonight, and 0 is stored.
    10,000 ants = 1,266 sheltering + 8,734 resting
    The hungry brood allows no raids until the colony moves. Type move for sites,
    or go to let the ants spend the day finding their own.

    > feed m9
    The hungry brood allows no raids until the colony moves. Type move for sites,
    or go to let the ants spend the day finding their own.

    > tonight
    --- If day 4 ended now ---
    The shelter unlinks, and the column carries the brood by M8 M7 M6 M5 N5 O5 P5
    Q5 R5 S5 T5.
    Food brought home: 0. The brood got 0 of the 220 it needed.
    Larvae lost to hunger: 422.
    Hungry nights here: 1 of 3. The brood will force a move:
      on day 7 at today's haul, or on day 7 if no more food comes.

    > try move k11; feed k11
    --- Just trying ---
    The shelter unlinks, and the column carries the brood by L9 K9 K10 K11.
    Every ant has reached K11, with 560 minutes of daylight left.
    10,000 ants = 1,266 sheltering + 8,734 resting
    708 ants will raid K11, 0 minutes away, for 725 prey.
    The brood will be fed tonight.
    10,000 ants = 1,266 sheltering + 708 raiding + 8,026 resting
    --- If day 4 ended now ---
    Raid  Ants  Minutes  Food  Died
    K11    708        0   220     7
    Food brought home: 220. The brood ate its fill of 220, and 0 spoiled.
    Hungry nights here: 0 of 3. The brood will force a move:
      on day 8 at today's haul, or on day 8 if no more food comes.
    That would bring 220 food, against 0 now. Nothing has changed.

    > go
    The shelter unlinks, and the column carries the brood by M8 M7 M6 M5 N5 O5 P5
    Q5 R5 S5 T5.
    --- Evening of day 4 ---
    Food brought home: 0. The brood got 0 of the 220 it needed.
    Larvae lost to hunger: 422.
    Hungry nights here: 1 of 3. The brood will force a move:
      on day 7 at today's haul, or on day 7 if no more food comes.

    --- Day 5 of 36, at T5 ---
    1,266 larvae hatch on day 12. They need 178 food tonight, and 0 is stored.
    10,000 ants = 949 sheltering + 9,051 resting
    It will rain tomorrow.
    """)
}

test "try compares the food that's brought home, however much is eaten or stored" {
  var session = Session.new(Game.new(1))
  say(edit session, "raid m9")
  expect session.reply("try raid m8").last()
    == "That would bring 1,620 food, against 1,337 now. Nothing has changed."
  say(edit session, "go")
  expect session.reply("try jobs").last()
    == "That would bring 0 food, against 0 now. Nothing has changed."
}

fn random_order(edit rng: Rng) -> Text {
  square = cell_name(rng.below(cell_count))
  match rng.below(12) {
    0..=3 => "raid {square} {rng.below(3000)}"
    4 | 5 => "move {square}"
    6 | 7 => "bridge {square}"
    8 => "shelter {rng.below(3000)}"
    else =>
      ["scout", "jobs", "map", "scent", "move", "tonight", "help", "rules", "dance"][rng.below(9)]
  }
}

test "try changes nothing, and shows what the same orders and go then give" {
  set_time_limit(120s)
  seed = u64(each(0..8))
  var session = Session.new(Game.new(seed)), rng = random.new(seed)
  for day in 1..=36 {
    var orders = List<Text>()
    for _ in 0..=rng.below(8) { orders.push(random_order(edit rng)) }

    before = session
    shown = session.reply("try {orders.join(";")}")
    expect session == before and not shown.has("")

    var played: List<Text> = ["--- Just trying ---"]
    for order in orders { played.append(session.reply(order)) }
    expect shown[..shown.size - 1] == played + session.evening_of(day)
  }
}
