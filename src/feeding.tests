// `feed`, which sizes a raid for the night's meal.
import random { Rng }
import ./forage
import ./game { Game, add_workers }
import ./grid { Cell, cell_count, cells_within }
import ./sketch { at, game_in }
import ./transcript { check_transcript }

test "a hungry night is foreseen, and feed sends just enough to prevent it" {
  check_transcript("""
    > tonight
    --- If day 1 ended now ---
    Food brought home: 0. The brood got 0 of the 400 it needed.
    Larvae lost to hunger: 1,000.
    Hungry nights here: 1 of 3. The brood will force a move:
      on day 4 at today's haul, or on day 4 if no more food comes.

    > feed m9
    1,000 ants will raid M9, 0 minutes away, for 1,337 prey.
    The brood will be fed tonight.
    10,000 ants = 3,000 sheltering + 1,000 raiding + 6,000 resting

    > tonight
    --- If day 1 ended now ---
    Raid   Ants  Minutes  Food  Died
    M9    1,000        0   400    10
    Food brought home: 400. The brood ate its fill of 400, and 0 spoiled.
    Hungry nights here: 0 of 3. The brood will force a move:
      on day 5 at today's haul, or on day 5 if no more food comes.

    > go
    --- Evening of day 1 ---
    Raid   Ants  Minutes  Food  Died
    M9    1,000        0   400    10
    Food brought home: 400. The brood ate its fill of 400, and 0 spoiled.
    Hungry nights here: 0 of 3. The brood will force a move:
      on day 5 at today's haul, or on day 5 if no more food comes.

    --- Day 2 of 36, at M9 ---
    4,000 larvae hatch on day 12. They need 440 food tonight, and 0 is stored.
    9,990 ants = 3,000 sheltering + 6,990 resting
    """)
}

test "feed replaces a raid, and counts the other raids and the stored food" {
  check_transcript("""
    > raid m9
    3,343 ants will raid M9, 0 minutes away, for 1,337 prey.
    10,000 ants = 3,000 sheltering + 3,343 raiding + 3,657 resting

    > feed m8
    The brood will be fed without that raid.

    > feed m9
    1,000 ants will raid M9, 0 minutes away, for 1,337 prey.
    The brood will be fed tonight.
    10,000 ants = 3,000 sheltering + 1,000 raiding + 6,000 resting

    > raid m9 1500
    1,500 ants will raid M9, 0 minutes away, for 1,337 prey.
    10,000 ants = 3,000 sheltering + 1,500 raiding + 5,500 resting

    > go
    --- Evening of day 1 ---
    Raid   Ants  Minutes  Food  Died
    M9    1,500        0   600    15
    Food brought home: 600. The brood ate its fill of 400, and 67 spoiled.
    Hungry nights here: 0 of 3. The brood will force a move:
      on day 11 at today's haul, or on day 5 if no more food comes.

    --- Day 2 of 36, at M9 ---
    4,000 larvae hatch on day 12. They need 440 food tonight, and 133 is stored.
    9,985 ants = 3,000 sheltering + 6,985 resting

    > feed m10
    1,011 ants will raid M10, 10 minutes away, for 673 prey.
    The brood will be fed tonight.
    9,985 ants = 3,000 sheltering + 1,011 raiding + 5,974 resting

    > go
    --- Evening of day 2 ---
    Raid   Ants  Minutes  Food  Died
    M10   1,011        9   307    10
    Food brought home: 307. The brood ate its fill of 440, and 0 spoiled.
    Hungry nights here: 0 of 3. The brood will force a move:
      on day 6 at today's haul, or on day 6 if no more food comes.

    --- Day 3 of 36, at M9 ---
    4,000 larvae hatch on day 12. They need 480 food tonight, and 0 is stored.
    9,975 ants = 3,000 sheltering + 6,975 resting
    """)
}

test "feed fills a bridge and no more, and a second raid makes up the rest" {
  check_transcript("""
    > bridge h9
    The bridge at H9 has 400 ants. It takes 2,400 raiders a day.
    10,000 ants = 3,000 sheltering + 400 in bridges + 6,600 resting

    > feed f9
    2,400 ants will raid F9, 70 minutes away, for 551 prey.
    The brood will still be 70 food short.
    10,000 ants = 3,000 sheltering + 400 in bridges + 2,400 raiding + 4,200 resting

    > feed m9
    175 ants will raid M9, 0 minutes away, for 1,337 prey.
    The brood will be fed tonight.
    10,000 ants = 3,000 sheltering + 400 in bridges + 2,575 raiding + 4,025 resting

    > tonight
    --- If day 1 ended now ---
    Raid   Ants  Minutes  Food  Died
    F9    2,400       42   330    24
    M9      175        0    70     1
    Food brought home: 400. The brood ate its fill of 400, and 0 spoiled.
    Hungry nights here: 0 of 3. The brood will force a move:
      on day 5 at today's haul, or on day 5 if no more food comes.
    """)
}

test "feed strips thin ground with the fewest ants, and tonight warns of the rain" {
  check_transcript("""
    > raid m9
    3,343 ants will raid M9, 0 minutes away, for 1,337 prey.
    10,000 ants = 3,000 sheltering + 3,343 raiding + 3,657 resting

    > go
    --- Evening of day 1 ---
    Raid   Ants  Minutes   Food  Died
    M9    3,343        0  1,337    33  stripped
    Food brought home: 1,337. The brood ate its fill of 400, and 313 spoiled.
    Hungry nights here: 0 of 3. The brood will force a move:
      not this season at today's haul, or on day 6 if no more food comes.

    --- Day 2 of 36, at M9 ---
    4,000 larvae hatch on day 12. They need 440 food tonight, and 624 is stored.
    9,967 ants = 3,000 sheltering + 6,967 resting

    > go
    --- Evening of day 2 ---
    Food brought home: 0. The brood ate its fill of 440, and 62 spoiled.
    Hungry nights here: 0 of 3. The brood will force a move:
      on day 6 at today's haul, or on day 6 if no more food comes.

    --- Day 3 of 36, at M9 ---
    4,000 larvae hatch on day 12. They need 480 food tonight, and 122 is stored.
    9,967 ants = 3,000 sheltering + 6,967 resting

    > feed j10
    1,941 ants will raid J10, 40 minutes away, for 817 prey.
    The brood will be fed tonight.
    9,967 ants = 3,000 sheltering + 1,941 raiding + 5,026 resting

    > go
    --- Evening of day 3 ---
    Raid   Ants  Minutes  Food  Died
    J10   1,941       28   358    19
    Food brought home: 358. The brood ate its fill of 480, and 0 spoiled.
    Hungry nights here: 0 of 3. The brood will force a move:
      on day 7 at today's haul, or on day 7 if no more food comes.

    --- Day 4 of 36, at M9 ---
    4,000 larvae hatch on day 12. They need 520 food tonight, and 0 is stored.
    9,948 ants = 3,000 sheltering + 6,948 resting

    > feed m10
    1,072 ants will raid M10, 9 minutes away, for 340 prey.
    The brood will still be 180 food short.
    9,948 ants = 3,000 sheltering + 1,072 raiding + 5,876 resting

    > go
    --- Evening of day 4 ---
    Raid   Ants  Minutes  Food  Died
    M10   1,072        7   340    10  stripped
    Food brought home: 340. The brood got 340 of the 520 it needed.
    Larvae lost to hunger: 346.
    Hungry nights here: 1 of 3. The brood will force a move:
      on day 7 at today's haul, or on day 7 if no more food comes.

    --- Day 5 of 36, at M9 ---
    3,654 larvae hatch on day 12. They need 512 food tonight, and 0 is stored.
    9,938 ants = 2,740 sheltering + 7,198 resting
    It will rain tomorrow.

    > bridge j12
    The bridge at J12 has 600 ants. It takes 3,600 raiders a day.
    9,938 ants = 2,740 sheltering + 600 in bridges + 6,598 resting

    > ramp k13
    The ramp at K13 has 200 ants. It takes 2,200 raiders a day.
    9,938 ants = 2,740 sheltering + 600 in bridges + 200 in ramps + 6,398 resting

    > tonight
    --- If day 5 ended now ---
    Food brought home: 0. The brood got 0 of the 512 it needed.
    Larvae lost to hunger: 913.
    The streams are rising, and the outlying crews leave while they can.
    The ramp at K13 comes apart, and 200 ants walk home.
    Hungry nights here: 2 of 3. The brood will force a move:
      on day 7 at today's haul, or on day 7 if no more food comes.

    > jobs
    The shelter has 2,740 ants, and the brood will be warm.
    The bridge at J12 has 600 ants. It takes 3,600 raiders a day.
    The ramp at K13 has 200 ants. It takes 2,200 raiders a day.
    9,938 ants = 2,740 sheltering + 600 in bridges + 200 in ramps + 6,398 resting

    > go
    --- Evening of day 5 ---
    Food brought home: 0. The brood got 0 of the 512 it needed.
    Larvae lost to hunger: 913.
    The streams are rising, and the outlying crews leave while they can.
    The ramp at K13 comes apart, and 200 ants walk home.
    Hungry nights here: 2 of 3. The brood will force a move:
      on day 7 at today's haul, or on day 7 if no more food comes.

    --- Day 6 of 36, at M9 ---
    2,741 larvae hatch on day 12. They need 412 food tonight, and 0 is stored.
    9,938 ants = 2,055 sheltering + 600 in bridges + 7,283 resting
    Rain has washed the scent away, and bridges need half as many ants again.
    The bridge at J12 has 600 ants. It needs 900, so it doesn't hold.
    """)
}

test "feed is refused where it would only jam, or isn't needed" {
  check_transcript("""
    > feed s11
    1,200 ants will raid S11, 100 minutes away, for 201 prey.
    The brood will still be 283 food short.
    10,000 ants = 3,000 sheltering + 1,200 raiding + 5,800 resting

    > feed s10
    A raid there would only jam, or add no food.

    > feed h9
    That has to be open ground.

    > feed m9 500
    That order has too many words. Type help to see how it goes.

    > raid n3 all
    5,800 ants will raid N3, 70 minutes away, for 1,148 prey.
    1,200 ants will raid S11, 99 minutes away, for 201 prey.
    10,000 ants = 3,000 sheltering + 7,000 raiding + 0 resting

    > feed m9
    The brood will be fed without that raid.

    > tonight
    --- If day 1 ended now ---
    Raid   Ants  Minutes  Food  Died
    N3    5,800       42   874    58
    S11   1,200       78   120    12
    Food brought home: 994. The brood ate its fill of 400, and 198 spoiled.
    Hungry nights here: 0 of 3. The brood will force a move:
      on day 31 at today's haul, or on day 5 if no more food comes.
    """)
}

test "feed is refused as a raid is, and then for its own reasons in order" {
  var game = game_in(["**~*", ".", ".", ".", "."])
  expect game.feed(at("A5")) fails :adds_no_food
  game.raid(at("A1"), :all)
  expect game.feed(at("C1")) fails :not_open_ground
  expect game.feed(at("D1")) fails :no_way_there
  expect game.feed(at("A5")) fails :already_fed

  game.raid(at("A1"), :exactly(999))
  game.shelter(:all)
  expect game.feed(at("A5")) fails :too_few_ants(0)
  expect game.feed(at("A1")) == 1 and game.colony.ants(:raid(at("A1"))) == 998
}

test "a forced move or a lack of daylight is feed's first reason" {
  var game = game_in([".=..*"])
  add_workers(edit game, 20_000)
  for _ in 0..3 { _ = game.end_day() }
  expect game.feed(at("B1")) fails :must_move
  _ = game.move(at("E1"))
  expect game.feed(at("B1")) fails :no_daylight
}

test "feed isn't put off by a jam that's there without it" {
  var game = game_in(["*+..*", "*"])
  game.raid(at("E1"), :exactly(3000))
  expect game.feed(at("A1")) == 0 and game.colony.ants(:raid(at("E1"))) == 3000
  expect game.end_day().food == 400
}

// A slow model of `feed`, from its rule in NOTES.md. It orders each raid, and really ends the day.
data Trial { ants: Size, food: Size, jammed: Int, short: Int }

fn trial(take game: Game, target: Cell, ants: Size) -> Trial {
  game.raid(target, :exactly(ants))
  evening = game.end_day()
  jammed = evening.hauls.sum(haul => haul.stuck_at.values().sum())
  Trial { ants, food: evening.food, jammed, short: evening.night.appetite - evening.night.eaten }
}

fn check_feed(take game: Game, target: Cell) {
  if game.ways().costs[target] is some(minutes) and 2 * minutes + 60 > game.daylight {
    expect game.feed(target) fails :too_little_daylight
    return
  }

  free = game.colony.resting + game.colony.ants(:raid(target))
  trials = List.filled_by(free + 1, ants => trial(game, target, ants))
  considered = trials.filter(each => each.jammed <= trials[0].jammed)
  most = considered.map(each => each.food).max()
  best = considered.first_where(each => each.short == 0)
    else considered.first_where(each => each.food == most)
    else panic("no raid at all is always considered")

  if trials[0].short == 0 {
    expect game.feed(target) fails :already_fed
  } else if free == 0 {
    expect game.feed(target) fails :too_few_ants(0)
  } else if best.ants == 0 {
    expect game.feed(target) fails :adds_no_food
  } else {
    var ordered = copy game
    ordered.raid(target, :exactly(best.ants))
    expect game.feed(target) == best.short
    expect game == ordered
  }
}

// Returns the square that it could raid, of those around `center`.
fn raid_near(edit game: Game, edit rng: Rng, center: Cell, ants: Size) -> Cell? {
  target = try rng.choice(cells_within(2, center))
  game.raid(target, :exactly(ants)) catch _ { return none }
  target
}

test "feed agrees with a slow model among raids that share its prey and its way" {
  set_time_limit(120s)
  seed = u64(each(0..100))
  var game = Game.new(seed), rng = random.new(seed)
  game.raid(game.home, :exactly(900 + rng.below(800)))
  _ = game.end_day()

  center = rng.below(cell_count)
  for _ in 0..rng.below(3) { _ = raid_near(edit game, edit rng, center, rng.below(1400)) }
  target = raid_near(edit game, edit rng, center, rng.below(2) * 50) else return

  // A raid at home brings most of the meal, so that few ants need be free and the model is quick.
  rest_of_meal = forage.ants_to_clear(game.brood.shortfall(game.expected_food()), 0, game.daylight)
  game.raid(game.home, :exactly(max(rest_of_meal + 10 - rng.below(100), 0)))
  game.shelter(:exactly(game.colony.ants(:shelter) + game.colony.resting - 100 * rng.below(6)))
  check_feed(game, target)
}

test "feed finds the best size where one more ant would bring less" {
  set_time_limit(120s)
  var game = Game.new(379)
  game.raid(at("W7"), :exactly(1031))
  expect trial(game, at("V5"), 161).food < trial(game, at("V5"), 160).food
  expect game.feed(at("V5")) == 329 and game.colony.ants(:raid(at("V5"))) == 160
}

test "feed finds a size that adds to no jam, beyond smaller ones that do" {
  set_time_limit(120s)
  var game = Game.new(264)
  game.raid(at("S2"), :exactly(1400))
  expect trial(game, at("R5"), 500).jammed > trial(game, at("R5"), 0).jammed
  expect game.feed(at("R5")) == 264 and game.colony.ants(:raid(at("R5"))) == 1000
}

// F6 jams in two places without the new raid, and in one with it.
test "feed counts every jam of a raid that jams in two places" {
  set_time_limit(120s)
  var game = Game.new(5125)
  game.shelter(:exactly(0))
  game.raid(at("H4"), :exactly(1036))
  game.raid(at("F6"), :exactly(6191))
  expect game.expected_hauls()[1].stuck_at.size == 2
  expect game.feed(at("H5")) == 0 and game.colony.ants(:raid(at("H5"))) == 1208
}
