// These tests read the reports as a player does, and hold the game to what they say.
import ./game { Game }
import ./session { Session }
import ./sketch { at, sketch }

fn Session.say(edit self, line: Str) -> ignorable Text { @reply(line).join("\n") }

fn number_in(text: Str) -> Int {
  text.replace(",", "").to_int() else panic("it's not a number")
}

// Reads a line such as "10,000 ants = 3,000 sheltering + 7,000 resting".
fn read_census(reply: Str) -> (Int, List<(Int, Text)>) {
  from_the_end = reply.lines().reversed()
  start = from_the_end.find_where(line => line.contains(" ants = ")) else panic("it has no census")
  line = from_the_end[..=start].reversed().join(" ")  // A long one is wrapped.
  (total, some(parts)) = line.cut_text(" ants = ") else panic("it was found above")
  shares = parts.split_text(" + ").map(part => {
    (count, some(job)) = part.cut(' ') else panic("a share has no job")
    (number_in(count), "{job}")
  })

  (number_in(total), shares)
}

type Squad = Int where 0 <= it <= 1000

fn check_census(bridges: [Squad; 2], ramps: [Squad; 2], walls: [Squad; 2], raids: [Squad; 2]) {
  var session = Session.new(Game.starting_in(sketch(["*.....*", "~~==XX"]), at("A1")))
  session.say("shelter 1500")
  for i in 0..2 {
    session.say("bridge {["A2", "B2"][i]} {bridges[i]}")
    session.say("ramp {["C2", "D2"][i]} {ramps[i]}")
    session.say("wall {["E2", "F2"][i]} {walls[i]}")
    session.say("raid {["A1", "G1"][i]} {raids[i]}")
  }

  ordered: List<(Int, Text)> = [
    (1500, "sheltering"),
    (bridges.sum(), "in bridges"),
    (ramps.sum(), "in ramps"),
    (walls.sum(), "in walls"),
    (raids.sum(), "raiding"),
  ]
  (total, shares) = read_census(session.say("jobs"))
  expect total == 10_000 and shares.sum(share => share.0) == total
  expect shares[..shares.size - 1] == ordered.filter(share => share.0 > 0)
  expect shares[shares.size - 1].1 == "resting"
}

test "the printed jobs are the ones that were ordered, and add up to the colony" (
  bridges: [Squad; 2],
  ramps: [Squad; 2],
  walls: [Squad; 2],
  raids: [Squad; 2],
) {
  check_census(bridges, ramps, walls, raids)
}

test "a job is printed from its first ant" {
  check_census([each(0, 1), 0], [0, each(0, 1)], [each(0, 1), 0], [0, each(0, 1)])
}

test "a raid can take the whole colony" {
  var session = Session.new(Game.starting_in(sketch(["*"]), at("A1")))
  session.say("shelter 0")
  expect session.say("raid a1 all")
    .ends_with("\n10,000 ants = 0 sheltering + 10,000 raiding + 0 resting")
}
