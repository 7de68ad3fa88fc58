// Plans the night's meal as a player does, and holds the game to what it showed.
import random { Rng }
import ./game { Game }
import ./grid { cell_count, cell_name }
import ./session { Session }
import ./sketch { game_in }
import ./transcript { check_transcript, say }

// Ends the day, and returns its evening in the form that `tonight` should have given it.
fn Session.evening_of(edit self, day: Int) -> List<Text> {
  lines = @reply("go")
  blank = lines.find("") else panic("a blank line follows the evening")
  ["--- If day {day} ended now ---"]
    + lines[..blank].filter(line => line != "--- Evening of day {day} ---")
}

test "tonight shows the evening that go then gives, whatever happens in it" {
  (ground, event) = each(
    ("....*", "The shelter unlinks"),
    ("..~.*", "There's no site within reach"),
    (".~.~*", "The streams are rising"),
    (".", "The brood hatches"),
  )
  var session = Session.new(game_in([ground], rainy_days: [2]))
  var season = List<Text>()
  for line in ["bridge b1", "bridge d1"] { say(edit session, line) }
  for day in 1..=36 {
    before = session
    shown = session.reply("tonight")
    expect session == before
    expect shown == session.evening_of(day)
    season.append(shown)
  }

  expect season.any(line => line.starts_with(event))
}

test "a hungry night is foreseen, and feed sends just enough to prevent it" {
  check_transcript("""
    > tonight
    --- If day 1 ended now ---
    Food brought home: 0. The brood got 0 of the 400 it needed.
    Larvae lost to hunger: 1,000.
    Hungry nights here: 1 of 3. The brood will force a move:
      on day 4 at today's haul, or on day 4 if no more food comes.

    > feed m9
    1,000 ants will raid M9, 0 minutes away, for 1,337 prey.
    The brood will be fed tonight.
    10,000 ants = 3,000 sheltering + 1,000 raiding + 6,000 resting

    > tonight
    --- If day 1 ended now ---
    Raid   Ants  Minutes  Food  Died
    M9    1,000        0   400    10
    Food brought home: 400. The brood ate its fill of 400, and 0 spoiled.
    Hungry nights here: 0 of 3. The brood will force a move:
      on day 5 at today's haul, or on day 5 if no more food comes.

    > go
    --- Evening of day 1 ---
    Raid   Ants  Minutes  Food  Died
    M9    1,000        0   400    10
    Food brought home: 400. The brood ate its fill of 400, and 0 spoiled.
    Hungry nights here: 0 of 3. The brood will force a move:
      on day 5 at today's haul, or on day 5 if no more food comes.

    --- Day 2 of 36, at M9 ---
    4,000 larvae hatch on day 12. They need 440 food tonight, and 0 is stored.
    9,990 ants = 3,000 sheltering + 6,990 resting
    """)
}

test "feed replaces a raid, and counts the other raids and the stored food" {
  check_transcript("""
    > raid m9
    3,343 ants will raid M9, 0 minutes away, for 1,337 prey.
    10,000 ants = 3,000 sheltering + 3,343 raiding + 3,657 resting

    > feed m8
    The brood will be fed without that raid.

    > feed m9
    1,000 ants will raid M9, 0 minutes away, for 1,337 prey.
    The brood will be fed tonight.
    10,000 ants = 3,000 sheltering + 1,000 raiding + 6,000 resting

    > raid m9 1500
    1,500 ants will raid M9, 0 minutes away, for 1,337 prey.
    10,000 ants = 3,000 sheltering + 1,500 raiding + 5,500 resting

    > go
    --- Evening of day 1 ---
    Raid   Ants  Minutes  Food  Died
    M9    1,500        0   600    15
    Food brought home: 600. The brood ate its fill of 400, and 67 spoiled.
    Hungry nights here: 0 of 3. The brood will force a move:
      on day 11 at today's haul, or on day 5 if no more food comes.

    --- Day 2 of 36, at M9 ---
    4,000 larvae hatch on day 12. They need 440 food tonight, and 133 is stored.
    9,985 ants = 3,000 sheltering + 6,985 resting

    > feed m10
    1,011 ants will raid M10, 10 minutes away, for 673 prey.
    The brood will be fed tonight.
    9,985 ants = 3,000 sheltering + 1,011 raiding + 5,974 resting

    > go
    --- Evening of day 2 ---
    Raid   Ants  Minutes  Food  Died
    M10   1,011        9   307    10
    Food brought home: 307. The brood ate its fill of 440, and 0 spoiled.
    Hungry nights here: 0 of 3. The brood will force a move:
      on day 6 at today's haul, or on day 6 if no more food comes.

    --- Day 3 of 36, at M9 ---
    4,000 larvae hatch on day 12. They need 480 food tonight, and 0 is stored.
    9,975 ants = 3,000 sheltering + 6,975 resting
    """)
}

test "feed fills a bridge and no more, and a second raid makes up the rest" {
  check_transcript("""
    > bridge h9
    The bridge at H9 has 400 ants. It takes 2,400 raiders a day.
    10,000 ants = 3,000 sheltering + 400 in bridges + 6,600 resting

    > feed f9
    2,400 ants will raid F9, 70 minutes away, for 551 prey.
    The brood will still be 70 food short.
    10,000 ants = 3,000 sheltering + 400 in bridges + 2,400 raiding + 4,200 resting

    > feed m9
    175 ants will raid M9, 0 minutes away, for 1,337 prey.
    The brood will be fed tonight.
    10,000 ants = 3,000 sheltering + 400 in bridges + 2,575 raiding + 4,025 resting

    > tonight
    --- If day 1 ended now ---
    Raid   Ants  Minutes  Food  Died
    F9    2,400       42   330    24
    M9      175        0    70     1
    Food brought home: 400. The brood ate its fill of 400, and 0 spoiled.
    Hungry nights here: 0 of 3. The brood will force a move:
      on day 5 at today's haul, or on day 5 if no more food comes.
    """)
}

test "feed is refused where it would only jam, or isn't needed" {
  check_transcript("""
    > feed s11
    1,200 ants will raid S11, 100 minutes away, for 201 prey.
    The brood will still be 283 food short.
    10,000 ants = 3,000 sheltering + 1,200 raiding + 5,800 resting

    > feed s10
    A raid there would only jam, or add no food.

    > feed h9
    That has to be open ground.

    > feed m9 500
    That order has too many words. Type help to see how it goes.

    > raid n3 all
    5,800 ants will raid N3, 70 minutes away, for 1,148 prey.
    1,200 ants will raid S11, 99 minutes away, for 201 prey.
    10,000 ants = 3,000 sheltering + 7,000 raiding + 0 resting

    > feed m9
    The brood will be fed without that raid.

    > tonight
    --- If day 1 ended now ---
    Raid   Ants  Minutes  Food  Died
    N3    5,800       42   874    58
    S11   1,200       78   120    12
    Food brought home: 994. The brood ate its fill of 400, and 198 spoiled.
    Hungry nights here: 0 of 3. The brood will force a move:
      on day 31 at today's haul, or on day 5 if no more food comes.
    """)
}

test "feed strips thin ground with the fewest ants, and tonight warns of the rain" {
  check_transcript("""
    > raid m9
    3,343 ants will raid M9, 0 minutes away, for 1,337 prey.
    10,000 ants = 3,000 sheltering + 3,343 raiding + 3,657 resting

    > go
    --- Evening of day 1 ---
    Raid   Ants  Minutes   Food  Died
    M9    3,343        0  1,337    33  stripped
    Food brought home: 1,337. The brood ate its fill of 400, and 313 spoiled.
    Hungry nights here: 0 of 3. The brood will force a move:
      not this season at today's haul, or on day 6 if no more food comes.

    --- Day 2 of 36, at M9 ---
    4,000 larvae hatch on day 12. They need 440 food tonight, and 624 is stored.
    9,967 ants = 3,000 sheltering + 6,967 resting

    > go
    --- Evening of day 2 ---
    Food brought home: 0. The brood ate its fill of 440, and 62 spoiled.
    Hungry nights here: 0 of 3. The brood will force a move:
      on day 6 at today's haul, or on day 6 if no more food comes.

    --- Day 3 of 36, at M9 ---
    4,000 larvae hatch on day 12. They need 480 food tonight, and 122 is stored.
    9,967 ants = 3,000 sheltering + 6,967 resting

    > feed j10
    1,941 ants will raid J10, 40 minutes away, for 817 prey.
    The brood will be fed tonight.
    9,967 ants = 3,000 sheltering + 1,941 raiding + 5,026 resting

    > go
    --- Evening of day 3 ---
    Raid   Ants  Minutes  Food  Died
    J10   1,941       28   358    19
    Food brought home: 358. The brood ate its fill of 480, and 0 spoiled.
    Hungry nights here: 0 of 3. The brood will force a move:
      on day 7 at today's haul, or on day 7 if no more food comes.

    --- Day 4 of 36, at M9 ---
    4,000 larvae hatch on day 12. They need 520 food tonight, and 0 is stored.
    9,948 ants = 3,000 sheltering + 6,948 resting

    > feed m10
    1,072 ants will raid M10, 9 minutes away, for 340 prey.
    The brood will still be 180 food short.
    9,948 ants = 3,000 sheltering + 1,072 raiding + 5,876 resting

    > go
    --- Evening of day 4 ---
    Raid   Ants  Minutes  Food  Died
    M10   1,072        7   340    10  stripped
    Food brought home: 340. The brood got 340 of the 520 it needed.
    Larvae lost to hunger: 346.
    Hungry nights here: 1 of 3. The brood will force a move:
      on day 7 at today's haul, or on day 7 if no more food comes.

    --- Day 5 of 36, at M9 ---
    3,654 larvae hatch on day 12. They need 512 food tonight, and 0 is stored.
    9,938 ants = 2,740 sheltering + 7,198 resting
    It will rain tomorrow.

    > bridge j12
    The bridge at J12 has 600 ants. It takes 3,600 raiders a day.
    9,938 ants = 2,740 sheltering + 600 in bridges + 6,598 resting

    > ramp k13
    The ramp at K13 has 200 ants. It takes 2,200 raiders a day.
    9,938 ants = 2,740 sheltering + 600 in bridges + 200 in ramps + 6,398 resting

    > tonight
    --- If day 5 ended now ---
    Food brought home: 0. The brood got 0 of the 512 it needed.
    Larvae lost to hunger: 913.
    The streams are rising, and the outlying crews leave while they can.
    The ramp at K13 comes apart, and 200 ants walk home.
    Hungry nights here: 2 of 3. The brood will force a move:
      on day 7 at today's haul, or on day 7 if no more food comes.

    > jobs
    The shelter has 2,740 ants, and the brood will be warm.
    The bridge at J12 has 600 ants. It takes 3,600 raiders a day.
    The ramp at K13 has 200 ants. It takes 2,200 raiders a day.
    9,938 ants = 2,740 sheltering + 600 in bridges + 200 in ramps + 6,398 resting

    > go
    --- Evening of day 5 ---
    Food brought home: 0. The brood got 0 of the 512 it needed.
    Larvae lost to hunger: 913.
    The streams are rising, and the outlying crews leave while they can.
    The ramp at K13 comes apart, and 200 ants walk home.
    Hungry nights here: 2 of 3. The brood will force a move:
      on day 7 at today's haul, or on day 7 if no more food comes.

    --- Day 6 of 36, at M9 ---
    2,741 larvae hatch on day 12. They need 412 food tonight, and 0 is stored.
    9,938 ants = 2,055 sheltering + 600 in bridges + 7,283 resting
    Rain has washed the scent away, and bridges need half as many ants again.
    The bridge at J12 has 600 ants. It needs 900, so it doesn't hold.
    """)
}

test "a move and a bridge are tried, and neither is kept" {
  check_transcript("""
    > raid m9 500
    500 ants will raid M9, 0 minutes away, for 1,337 prey.
    10,000 ants = 3,000 sheltering + 500 raiding + 6,500 resting

    > try move k11; feed k11
    --- Just trying ---
    The raid on M9 is called off.
    The shelter unlinks, and the column carries the brood by L9 K9 K10 K11.
    Every ant has reached K11, with 560 minutes of daylight left.
    10,000 ants = 3,000 sheltering + 7,000 resting
    1,286 ants will raid K11, 0 minutes away, for 725 prey.
    The brood will be fed tonight.
    10,000 ants = 3,000 sheltering + 1,286 raiding + 5,714 resting
    --- If day 1 ended now ---
    Raid   Ants  Minutes  Food  Died
    K11   1,286        0   400    12
    Food brought home: 400. The brood ate its fill of 400, and 0 spoiled.
    Hungry nights here: 0 of 3. The brood will force a move:
      on day 5 at today's haul, or on day 5 if no more food comes.
    That would bring 400 food, against 200 now. Nothing has changed.

    > try bridge h9 600; feed f9
    --- Just trying ---
    The bridge at H9 has 600 ants. It takes 3,600 raiders a day.
    10,000 ants = 3,000 sheltering + 600 in bridges + 500 raiding + 5,900 resting
    1,545 ants will raid F9, 70 minutes away, for 551 prey.
    The brood will be fed tonight.
    10,000 ants = 3,000 sheltering + 600 in bridges + 2,045 raiding + 4,355 resting
    --- If day 1 ended now ---
    Raid   Ants  Minutes  Food  Died
    F9    1,545       56   200    15
    M9      500        0   200     5
    Food brought home: 400. The brood ate its fill of 400, and 0 spoiled.
    Hungry nights here: 0 of 3. The brood will force a move:
      on day 5 at today's haul, or on day 5 if no more food comes.
    That would bring 400 food, against 200 now. Nothing has changed.

    > jobs
    The shelter has 3,000 ants, and the brood will be warm.
    500 ants will raid M9, 0 minutes away, for 1,337 prey.
    10,000 ants = 3,000 sheltering + 500 raiding + 6,500 resting

    > move p5
    The raid on M9 is called off.
    The shelter unlinks, and the column carries the brood by M8 M7 M6 M5 M4 N4 O4
    P4 P5.
    Every ant has reached P5, with 510 minutes of daylight left.
    10,000 ants = 3,000 sheltering + 7,000 resting
    """)
}

test "try needs orders that it can play, and goes on past a mistake" {
  check_transcript("""
    > try
    Give the orders to try, such as try move K7; feed K7.

    > try raid m9; go
    You can try any order but go, quit and try.

    > try feed h9;; dance; shelter 1000; feed m9;
    --- Just trying ---
    That has to be open ground.
    That isn't an order. Type help to see them all.
    The shelter has 1,000 ants but needs 3,000, so some larvae will die of cold.
    10,000 ants = 1,000 sheltering + 9,000 resting
    1,000 ants will raid M9, 0 minutes away, for 1,337 prey.
    The brood will be fed tonight.
    10,000 ants = 1,000 sheltering + 1,000 raiding + 8,000 resting
    --- If day 1 ended now ---
    Raid   Ants  Minutes  Food  Died
    M9    1,000        0   400    10
    Food brought home: 400. The brood ate its fill of 400, and 0 spoiled.
    Larvae lost to cold: 266.
    Hungry nights here: 0 of 3. The brood will force a move:
      on day 5 at today's haul, or on day 5 if no more food comes.
    That would bring 400 food, against 0 now. Nothing has changed.

    > jobs
    The shelter has 3,000 ants, and the brood will be warm.
    10,000 ants = 3,000 sheltering + 7,000 resting

    > shelter all
    The shelter has 10,000 ants, and the brood will be warm.
    10,000 ants = 10,000 sheltering + 0 resting

    > feed m9
    Not enough ants are free for that. You have 0.
    """)
}

test "a forced march is foreseen, and a better move is tried" {
  check_transcript("""
    > go
    --- Evening of day 1 ---
    Food brought home: 0. The brood got 0 of the 400 it needed.
    Larvae lost to hunger: 1,000.
    Hungry nights here: 1 of 3. The brood will force a move:
      on day 4 at today's haul, or on day 4 if no more food comes.

    --- Day 2 of 36, at M9 ---
    3,000 larvae hatch on day 12. They need 330 food tonight, and 0 is stored.
    10,000 ants = 2,250 sheltering + 7,750 resting

    > go
    --- Evening of day 2 ---
    Food brought home: 0. The brood got 0 of the 330 it needed.
    Larvae lost to hunger: 750.
    Hungry nights here: 2 of 3. The brood will force a move:
      on day 4 at today's haul, or on day 4 if no more food comes.

    --- Day 3 of 36, at M9 ---
    2,250 larvae hatch on day 12. They need 270 food tonight, and 0 is stored.
    10,000 ants = 1,687 sheltering + 8,313 resting

    > go
    --- Evening of day 3 ---
    Food brought home: 0. The brood got 0 of the 270 it needed.
    Larvae lost to hunger: 562.
    Hungry nights here: 3. The brood forces a move tomorrow.

    --- Day 4 of 36, at M9 ---
    1,688 larvae hatch on day 12. They need 220 food tonight, and 0 is stored.
    10,000 ants = 1,266 sheltering + 8,734 resting
    The hungry brood allows no raids until the colony moves. Type move for sites,
    or go to let the ants spend the day finding their own.

    > feed m9
    The hungry brood allows no raids until the colony moves. Type move for sites,
    or go to let the ants spend the day finding their own.

    > tonight
    --- If day 4 ended now ---
    The shelter unlinks, and the column carries the brood by M8 M7 M6 M5 N5 O5 P5
    Q5 R5 S5 T5.
    Food brought home: 0. The brood got 0 of the 220 it needed.
    Larvae lost to hunger: 422.
    Hungry nights here: 1 of 3. The brood will force a move:
      on day 7 at today's haul, or on day 7 if no more food comes.

    > try move k11; feed k11
    --- Just trying ---
    The shelter unlinks, and the column carries the brood by L9 K9 K10 K11.
    Every ant has reached K11, with 560 minutes of daylight left.
    10,000 ants = 1,266 sheltering + 8,734 resting
    708 ants will raid K11, 0 minutes away, for 725 prey.
    The brood will be fed tonight.
    10,000 ants = 1,266 sheltering + 708 raiding + 8,026 resting
    --- If day 4 ended now ---
    Raid  Ants  Minutes  Food  Died
    K11    708        0   220     7
    Food brought home: 220. The brood ate its fill of 220, and 0 spoiled.
    Hungry nights here: 0 of 3. The brood will force a move:
      on day 8 at today's haul, or on day 8 if no more food comes.
    That would bring 220 food, against 0 now. Nothing has changed.

    > go
    The shelter unlinks, and the column carries the brood by M8 M7 M6 M5 N5 O5 P5
    Q5 R5 S5 T5.
    --- Evening of day 4 ---
    Food brought home: 0. The brood got 0 of the 220 it needed.
    Larvae lost to hunger: 422.
    Hungry nights here: 1 of 3. The brood will force a move:
      on day 7 at today's haul, or on day 7 if no more food comes.

    --- Day 5 of 36, at T5 ---
    1,266 larvae hatch on day 12. They need 178 food tonight, and 0 is stored.
    10,000 ants = 949 sheltering + 9,051 resting
    It will rain tomorrow.
    """)
}

test "try compares the food that's brought home, however much is eaten or stored" {
  var session = Session.new(Game.new(1))
  say(edit session, "raid m9")
  expect session.reply("try raid m8").last()
    == "That would bring 1,620 food, against 1,337 now. Nothing has changed."
  say(edit session, "go")
  expect session.reply("try jobs").last()
    == "That would bring 0 food, against 0 now. Nothing has changed."
}

fn random_order(edit rng: Rng) -> Text {
  square = cell_name(rng.below(cell_count))
  match rng.below(12) {
    0..=3 => "raid {square} {rng.below(3000)}"
    4 | 5 => "move {square}"
    6 | 7 => "bridge {square}"
    8 => "shelter {rng.below(3000)}"
    else =>
      ["scout", "jobs", "map", "scent", "move", "tonight", "help", "rules", "dance"][rng.below(9)]
  }
}

test "try changes nothing, and shows what the same orders and go then give" {
  set_time_limit(120s)
  seed = u64(each(0..8))
  var session = Session.new(Game.new(seed)), rng = random.new(seed)
  for day in 1..=36 {
    var orders = List<Text>()
    for _ in 0..=rng.below(8) { orders.push(random_order(edit rng)) }

    before = session
    shown = session.reply("try {orders.join(";")}")
    expect session == before and not shown.has("")

    var played: List<Text> = ["--- Just trying ---"]
    for order in orders { played.append(session.reply(order)) }
    expect shown[..shown.size - 1] == played + session.evening_of(day)
  }
}
