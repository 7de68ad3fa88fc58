// A raid with no number, which is sized to strip its patch: first for its prey, and then with any
// extra ants.
import random
import ./forage
import ./game { Game, first_size }
import ./grid { Cell, cell_count, cell_name }
import ./orders { crowded_orders }
import ./readers { Promise, number_in, read_promises, rows_in }
import ./session { Session }
import ./sketch { at, game_in, sketch }
import ./transcript { check_transcript, say }

test "a raid with no number strips its patch, and its survivors rest at night" {
  var game = game_in([".....*"])
  game.raid(at("F1"), :usual)
  expect game.colony.ants(:raid(at("F1"))) == 1867
  expect game.end_day().food == 280
  expect game.colony.resting + game.colony.ants(:shelter) == first_size - 18
}

test "a raid with no number after a move is large enough for the shorter day" {
  var game = game_in(["......*"])
  _ = game.move(at("G1"))
  game.raid(at("G1"), :usual)
  expect game.colony.ants(:raid(at("G1"))) == 934
  expect game.end_day().food == 280
}

test "a raid that's ordered again with no number counts its own ants as free" {
  var game = game_in([".....*"])
  game.raid(at("F1"), :all)
  game.raid(at("F1"), :usual)
  expect game.colony.ants(:raid(at("F1"))) == 1867
}

test "a raid is shown, and sized for, the prey that an earlier one leaves" {
  var session = Session.new(Game.new(1))
  expect session.reply("raid m9")[0] == "3,343 ants will raid M9, 0 minutes away, for 1,337 prey."
  expect session.reply("raid m8") == [
    "3,590 ants will raid M8, 10 minutes away, for 1,077 prey.",
    "3,343 ants will raid M9, 0 minutes away, for 543 prey.",
    "10,000 ants = 3,000 sheltering + 6,933 raiding + 67 resting",
  ]
  expect session.reply("raid m9") == [
    "1,358 ants will raid M9, 0 minutes away, for 543 prey.",
    "10,000 ants = 3,000 sheltering + 4,948 raiding + 2,052 resting",
  ]
  expect session.reply("go")[2..4] == [
    "M8    3,590        6  1,077    35  stripped",
    "M9    1,358        0    543    14  stripped",
  ]
}

test "a raid's size allows for what its own scent helps an earlier raid to take" {
  var session = Session.new(Game.new(11))
  say(edit session, "raid l11 1481")
  expect say(edit session, "raid m12 1").contains("for 454 prey")
  say(edit session, "raid m12 {each("0", "1", "all")}")
  reply = say(edit session, "raid m12")
  expect reply.starts_with("2,115 ants will raid M12") and reply.contains("for 423 prey")
}

test "a raid that would find nothing left is refused, unless it's given a number or all" {
  var session = Session.new(Game.new(1))
  expect session.reply("raid l10")[0]
    == "5,142 ants will raid L10, 20 minutes away, for 1,234 prey."
  refusal = "Today's other raids will take all the prey around there."
  expect say(edit session, "raid m11") == refusal
  expect session.reply("raid m11 50") == [
    "50 ants will raid M11, 19 minutes away, for 0 prey.",
    "10,000 ants = 3,000 sheltering + 5,192 raiding + 1,808 resting",
  ]
  expect say(edit session, "raid m11") == refusal
    and session.game.colony.ants(:raid(at("M11"))) == 50
  expect say(edit session, "raid m11 all").starts_with("1,858 ants will raid M11")

  // That's still the reason if no ants are free.
  for line in ["release m11", "raid l10 all"] { say(edit session, line) }
  expect say(edit session, "raid m11") == refusal
}

test "a raid with no number never goes out for nothing, however little is left for it" {
  var game = game_in([".....*"])
  game.raid(at("E1"), :exactly(each(1400..1600)))
  game.raid(at("F1"), :usual) catch :prey_taken { return }

  last = game.end_day().hauls[1]
  expect last.food > 0 and last.prey_left == 0
}

test "a raid with no number has prey to find, and no more ants than that prey calls for" {
  set_time_limit(120s)
  seed = u64(each(0..200))
  game = Game.new(seed)
  var session = Session.new(game), rng = random.new(seed)
  for order in crowded_orders(game, edit rng) {
    [promise, ..] = read_promises(say(edit session, order)) else continue
    if order.words().count() == 2 { check_usual_size(game, session, promise) }
  }
}

// It may have more ants than a plain walk takes only if that many would leave some prey.
fn check_usual_size(game: Game, take session: Session, promise: Promise) {
  minutes = game.ways().costs[promise.target] else panic("it's being raided")
  plain = forage.ants_to_clear(promise.prey, minutes, game.daylight)
  expect promise.prey > 0
  if promise.ants <= plain { return }

  name = cell_name(promise.target)
  [smaller, ..] =
    read_promises(say(edit session, "raid {name} {plain}")) else panic("it's accepted")
  expect rows_in(say(edit session, "go"))
    .any(row => row[0] == name and number_in(row[3]) < smaller.prey)
}

test "a raid with no number makes up for the ants that rivals kill" {
  var game = game_in(["***", "X"])
  game.raid(at("A1"), :usual)
  expect game.end_day().food == 3 * 280
}

test "a raid with no number gets extra ants only for the prey that it would leave" {
  var session = Session.new(Game.new(2))
  expect say(edit session, "move j8")
    .contains("M8 L8 K8 J8.\nEvery ant has reached J8, with 560 minutes")
  expect session.reply("raid j8") == [
    "3,785 ants will raid J8, 0 minutes away, for 1,059 prey.",
    "  Rivals from H8 will kill 379 ants, unless they're walled in.",
    "10,000 ants = 3,000 sheltering + 3,785 raiding + 3,215 resting",
  ]
}

test "a raid with no number may get extra ants whose detour outlasts the daylight" {
  var session = Session.new(Game.new(38))
  say(edit session, "move u8")
  expect session.reply("raid x8")[0] == "7,000 ants will raid X8, 70 minutes away, for 135 prey."
  expect say(edit session, "tonight").contains("Food brought home: 116.")
}

test "a raid with no number gets no extra ants for a jam" {
  var session = Session.new(Game.new(1))
  expect session.reply("raid s11") == [
    "2,178 ants will raid S11, 100 minutes away, for 201 prey.",
    "  978 ants will jam at R11.",
    "10,000 ants = 3,000 sheltering + 2,178 raiding + 4,822 resting",
  ]
}

// A raid of 3,650 would add to no jam here, so it's only the raid's own jam that holds it back.
test "a raid with no number gets no extra ants once it jams, even if they would add to no jam" {
  var session = Session.new(Game.new(42))
  say(edit session, "raid c6 1429")
  expect session.reply("raid e7")[..2]
    == ["2,613 ants will raid E7, 157 minutes away, for 165 prey.", "  2,089 ants will jam at F7."]
}

test "a raid with no number gets no extra ants if its prey's size just fills the ways" {
  var session = Session.new(Game.new(19))
  say(edit session, "bridge j9")
  expect say(edit session, "raid h9").starts_with("2,400 ants will raid H9")
  expect say(edit session, "go").contains("Food brought home: 321.")
}

test "a raid with no number stops short of a jam, and one with a number doesn't" {
  check_transcript(
    """
      > raid q9
      5,000 ants will raid Q9, 80 minutes away, for 544 prey.
        Rivals from Q7 will kill 500 ants, unless they're walled in.
      10,000 ants = 3,000 sheltering + 5,000 raiding + 2,000 resting

      > tonight
      --- If day 1 ended now ---
      Raid   Ants  Minutes  Food  Died
      Q9    5,000      115   440   545  attacked from Q7
      Food brought home: 440. The brood ate its fill of 400, and 14 spoiled.
      Hungry nights here: 0 of 3. The brood will force a move:
        on day 6 at today's haul, or on day 5 if no more food comes.

      > raid q9 6268
      6,268 ants will raid Q9, 80 minutes away, for 544 prey.
        1,268 ants will jam at O9.
        Rivals from Q7 will kill 500 ants, unless they're walled in.
      10,000 ants = 3,000 sheltering + 6,268 raiding + 732 resting
      """,
    seed: 51,
  )
}

// No raid in these two forests is held back for the last of these reasons, so none is excused for
// it here.
test "a raid with no number leaves prey only if it jams, runs out of ants or would add to a jam" {
  set_time_limit(120s)
  var game = Game.new(each(2, 5))
  target = each(0..cell_count)
  if each(false, true) {
    _ = game.move(target) catch _ { return }
  }

  game.raid(target, :usual) catch _ { return }

  prey = game.forest.prey_around(target)
  is_held_back = game.colony.resting == 0 or game.traffic().columns.any(wave => wave.stuck > 0)
  expect is_held_back or game.end_day().food == prey
}

test "a raid's extra ants are in proportion to the prey that it would leave, and none join a jam" {
  set_time_limit(120s)
  var game = Game.new(each(1, 2, 5))
  target = each(0..cell_count)
  minutes = game.ways().costs[target] else return
  plain = forage.ants_to_clear(game.forest.prey_around(target), minutes, game.daylight)
  game.raid(target, :exactly(plain)) catch _ { return }

  [haul] = game.expected_hauls() else panic("there's one raid")
  game.raid(target, :usual)
  extra = game.colony.ants(:raid(target)) - plain
  if haul.stuck_at.is_empty() {
    // Some of the extra ants are killed or go around too, and so need others.
    expect 0 <= extra <= 2 * forage.ants_to_clear(haul.prey_left, haul.last_minutes, game.daylight)
  } else {
    expect extra == 0
  }
}

fn stuck_with(take game: Game, target: Cell, ants: Size) -> Int {
  game.raid(target, :exactly(ants))
  game.end_day().hauls.sum(haul => haul.stuck_at.values().sum())
}

// Rivals or a detour leave prey for extra ants, and another raid may need the same narrow places.
test "a raid's extra ants add to no jam, and stop only where they would or aren't needed" {
  set_time_limit(120s)
  var rng = random.new(u64(each(0..150)))
  var forest = sketch([
    [".+...", ".=..."][rng.below(2)],
    ["##.X.", ".+.X.", ".=.#."][rng.below(3)],
    "####.",
    "####.",
  ])
  (target, other) = [(at("E1"), at("E4")), (at("E4"), at("E1"))][rng.below(2)]
  prey = 50 + rng.below(250)
  forest.tiles[target].prey = prey

  var game = Game.starting_in(forest, at("A1"))
  game.raid(other, :exactly(rng.below(2) * rng.below(1200)))
  plain = forage.ants_to_clear(prey, game.ways().cost(target), game.daylight)
  game.raid(target, :usual)
  sent = game.colony.ants(:raid(target))
  allowed = stuck_with(game, target, plain)
  expect sent >= plain and stuck_with(game, target, sent) <= allowed

  haul = game.expected_hauls().first_where(each => each.target == target) else panic("it was sent")
  expect haul.prey_left == 0 or stuck_with(game, target, sent + 1) > allowed
}
