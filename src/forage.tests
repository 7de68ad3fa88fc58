import ./game { Game }
import ./session { Session }
import ./sketch { at, game_in }
import ./transcript { say }

test "a raid that carries off exactly all of its prey has stripped it" {
  var session = Session.new(Game.new(1))
  expect say(edit session, "raid m9").contains("for 1,337 prey")
  expect session.reply("go")[2] == "M9    3,343        0  1,337    33  stripped"
}

test "each hundredth raider of the day dies, in its own raid's row" {
  var session = Session.new(Game.new(1))
  for target in each(["m8", "m9", "m10"], ["m10", "m9", "m8"]) {
    say(edit session, "raid {target} 99")
  }

  lines = session.reply("go")
  expect lines[1..5] == [
    "Raid  Ants  Minutes  Food  Died",
    "M8      99       10    29     0",
    "M9      99        0    39     1",
    "M10     99       10    29     1",
  ]
  expect lines.has("9,998 ants = 2,432 sheltering + 7,566 resting")
}

test "the count toward the hundredth raider starts again each day" {
  var game = game_in(["*"])
  for _ in 0..3 {
    game.raid(at("A1"), :exactly(199))
    expect game.end_day().hauls[0].dead == 1
  }
}
