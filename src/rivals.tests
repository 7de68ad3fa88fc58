import ./game { Game }
import ./session { Session }
import ./sketch { at, game_in }
import ./transcript { say }

fn deaths_with(wall: Size, raiders: Size = 3000) -> Int {
  var game = game_in([".....*", "##X"])
  _ = game.build(:wall, at("C2"), :exactly(wall))
  game.raid(at("F1"), :exactly(raiders))
  game.end_day().hauls[0].dead
}

test "rivals kill a tenth of the raiders that pass, less what a wall stops" {
  expect deaths_with(0) == 300 + 27
  expect deaths_with(150) == 150 + 28
  expect deaths_with(300) == 30
}

type Raiders = Int where 1 <= it <= 6000
type Wall = Int where 0 <= it <= 300

test "a raid of any size loses exactly the rivals' share, rounded up once" (
  raiders: Raiders,
  wall: Wall,
) {
  killed = (raiders * (300 - wall)).ceil_div(300 * 10)
  expect deaths_with(wall, raiders) == killed + (raiders - killed) / 100
}

test "rivals don't wipe out a small raid" {
  var game = Game.new(1)
  game.raid(at("F5"), :exactly(6))
  expect game.end_day().hauls[0].dead == 1
}

test "rivals don't attack over a stream" {
  var game = game_in(["...*", "~~~~", ".X.."])
  game.raid(at("D1"), :exactly(3000))
  expect game.end_day().hauls[0].dead == 30
}

test "a raid that passes two nests suffers only the worse attack, whichever comes first" {
  (walled, loose) = each(("C2", "I2"), ("I2", "C2"))
  var game = game_in(["...........*", "##X#####X"])
  _ = game.build(:wall, at(walled), :exactly(200))
  _ = game.build(:wall, at(loose), :exactly(100))
  game.raid(at("L1"), :exactly(1800))
  [haul] = game.end_day().hauls else panic("there's one raid")
  expect haul.killed_by.keys() == [at(loose)]
  expect haul.dead == 120 + 16
}

test "the raiders that rivals kill carry nothing home" {
  var game = game_in(["***", "X"])
  game.raid(game.home, :exactly(600))
  expect game.end_day().food == 540 * 12 / 30
}

test "an attack is foretold until the nest is walled in" {
  var session = Session.new(game_in(["...*", "#X"]))
  expect say(edit session, "raid d1 3000").contains("Rivals from B2 will kill 300 ants")
  expect say(edit session, "wall b2").starts_with("The wall at B2 has 300 ants. It holds.")
  expect not say(edit session, "jobs").contains("Rivals")
  say(edit session, "release b2")
  expect say(edit session, "go").contains("attacked from B2")
}

test "a raid that's attacked on two ways is told what each nest does" {
  var session = Session.new(game_in([".+...*", ".##X#.", ".####.", "......", "###X"]))
  reply = say(edit session, "raid f1 1800")
  expect reply.contains("Rivals from D2 will kill 120 ants")
  expect reply.contains("Rivals from D5 will kill 60 ants")
  expect say(edit session, "go").contains("attacked from D2 and D5")
}
