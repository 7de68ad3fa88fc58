// These tests read the reports as a player does, and hold the game to what they say.
import random { Rng }
import ./forest { Forest, Tile }
import ./orders { crowded_orders }
import ./readers {
  ants_walking_home, count_of, larvae_in, number_after, number_in, read_census, read_losses,
  read_promises, read_warning, rows_in,
}
import ./rivals
import ./session { Session }
import ./sketch { at, game_in }
import ./transcript { say }

type Squad = Int where 0 <= it <= 1000

fn check_census(bridges: [Squad; 2], ramps: [Squad; 2], walls: [Squad; 2], raids: [Squad; 2]) {
  var session = Session.new(game_in(["*.....*", "~~==XX"]))
  say(edit session, "shelter 1500")
  for i in 0..2 {
    say(edit session, "bridge {["A2", "B2"][i]} {bridges[i]}")
    say(edit session, "ramp {["C2", "D2"][i]} {ramps[i]}")
    say(edit session, "wall {["E2", "F2"][i]} {walls[i]}")
    say(edit session, "raid {["A1", "G1"][i]} {raids[i]}")
  }

  ordered: List<(Int, Text)> = [
    (1500, "sheltering"),
    (bridges.sum(), "in bridges"),
    (ramps.sum(), "in ramps"),
    (walls.sum(), "in walls"),
    (raids.sum(), "raiding"),
  ]
  (total, shares) = read_census(say(edit session, "jobs"))
  expect total == 10_000 and shares.sum(share => share.0) == total
  expect shares[..shares.size - 1] == ordered.filter(share => share.0 > 0)
  expect shares[shares.size - 1].1 == "resting"
}

test "the printed jobs are the ones that were ordered, and add up to the colony" (
  bridges: [Squad; 2],
  ramps: [Squad; 2],
  walls: [Squad; 2],
  raids: [Squad; 2],
) {
  check_census(bridges, ramps, walls, raids)
}

test "a job is printed from its first ant" {
  check_census([each(0, 1), 0], [0, each(0, 1)], [each(0, 1), 0], [0, each(0, 1)])
}

test "a raid can take the whole colony" {
  var session = Session.new(game_in(["*"]))
  say(edit session, "shelter 0")
  expect say(edit session, "raid a1 all")
    .ends_with("\n10,000 ants = 0 sheltering + 10,000 raiding + 0 resting")
}

// The ground at home lasts for weeks here, so the same raid brings the same haul every day.
fn session_of_plenty() -> Session {
  forest = Forest { tiles: [Tile { richness: 1000, prey: 1000 }; cell_count] }
  Session.new(Game.starting_in(forest, at("C3")))
}

fn Session.spend_day(edit self, raiders: Int, target: Str = "c3") -> ignorable Text {
  say(edit self, "raid {target} {raiders}")
  say(edit self, "go")
}

// Plays on with this raid each day, and returns the first day on which the brood refuses it.
fn day_of_move(take session: Session, today: Int, raiders: Int) -> Int? {
  for day in today..=36 {
    if say(edit session, "raid c3 {raiders}").starts_with("The hungry brood allows no raids") {
      return day
    }

    say(edit session, "go")
  }

  none
}

test "the warning gives the day for today's haul, and then the day for no food" {
  var session = session_of_plenty()
  expect session.spend_day(1200).contains(
    "Hungry nights here: 0 of 3. The brood will force a move:\n"
      + "  on day 8 at today's haul, or on day 5 if no more food comes."
  )
  expect session.spend_day(5000)
    .contains("  not this season at today's haul, or on day 7 if no more food comes.")
}

// These hauls all fall short before the brood hatches. After that, the day for today's haul is
// only an estimate, since it can't know how many raiders will die before the next eggs are laid.
test "the move comes on the very day that's printed for today's haul" {
  raiders = 100 * each(0..=15)
  var session = session_of_plenty()
  warning = read_warning(session.spend_day(raiders))
  expect warning.at_this_haul is not none
  expect day_of_move(session, 2, raiders) == warning.at_this_haul
}

type Raiders = Int where 0 <= it <= 6000

test "the move comes on the very day that's printed for no more food" (days: [Raiders; 14]) {
  var session = session_of_plenty()
  for days_past, raiders in days {
    evening = session.spend_day(raiders)
    if evening.contains("The brood forces a move tomorrow.") {
      expect day_of_move(session, days_past + 2, 0) == days_past + 2
      return
    }

    expect day_of_move(session, days_past + 2, 0) == read_warning(evening).with_no_food
  }
}

test "a move is foretold up to the season's last day, and not beyond it" {
  var session = session_of_plenty(), foretold = List<Int?>()
  for day in 1..36 {
    warning = read_warning(session.spend_day(3500 + 60 * day, ["c3", "h3", "c8"][day % 3]))
    expect day_of_move(session, day + 1, 0) == warning.with_no_food
    foretold.push(warning.with_no_food)
  }

  expect foretold.has(36) and foretold.has(none)
}

// Follows a few of the scouts' leads, and now and then moves or thins the shelter.
fn give_orders(edit session: Session, edit rng: Rng) {
  if rng.below(5) == 0 and rng.choice(rows_in(say(edit session, "move"))) is some(site) {
    builders = count_of("in ", say(edit session, "jobs"))
    reply = say(edit session, "move {site[0]}")
    expect ants_walking_home(reply) == builders and count_of("in ", reply) == 0
  }

  if rng.below(4) == 0 { say(edit session, "shelter {rng.below(3000)}") }
  for _ in 0..rng.below(5) {
    lead = rng.choice(rows_in(say(edit session, "scout"))) else return
    for at in 5..lead.size by 2 { say(edit session, "{lead[at]} {lead[at + 1]}") }

    say(edit session, "raid {lead[0]}")
  }
}

test "a player can balance the books from one morning's report to the next" {
  set_time_limit(120s)
  seed = u64(each(0..8))
  var session = Session.new(Game.new(seed)), rng = random.new(seed)
  var morning = session.opening().join("\n")
  for day in 1..36 {
    give_orders(edit session, edit rng)
    jobs = say(edit session, "jobs")
    reply = say(edit session, "go")
    check_food(morning, reply)
    check_ants(jobs, reply)
    check_larvae(day, morning, reply)
    morning = reply
  }
}

fn check_food(morning: Str, reply: Str) {
  food = number_after("Food brought home: ", reply)
  expect food == rows_in(reply).sum(row => number_in(row[3]))

  needed = number_after("They need ", morning)
  eaten = number_after("The brood got ", reply) + number_after("ate its fill of ", reply)
  spoiled = number_after("ate its fill of {eaten.with_commas()}, and ", reply)
  had = number_after("food tonight, and ", morning) + food
  expect eaten == min(had, needed)
  expect reply.contains("of the {needed.with_commas()} it needed") == (had < needed)
  expect number_after("food tonight, and ", reply) == had - eaten - spoiled
}

fn check_ants(jobs: Str, reply: Str) {
  hauls = rows_in(reply)
  expect hauls.sum(row => number_in(row[1])) == count_of("raiding", jobs)

  (total, shares) = read_census(reply)
  dead = hauls.sum(row => number_in(row[4]))
  expect total == read_census(jobs).0 - dead + number_after("the colony gains ", reply)
  expect total == shares.sum(share => share.0)
  expect count_of("in ", reply) == count_of("in ", jobs) - ants_walking_home(reply)
}

fn check_larvae(day: Int, morning: Str, reply: Str) {
  lost = number_after("lost to hunger: ", reply) + number_after("lost to cold: ", reply)
  living = larvae_in(morning) - lost
  expect reply.contains("The brood hatches") == (number_after("hatch on day ", morning) == day)
  if reply.contains("The brood hatches") {
    expect number_after("the colony gains ", reply) == living
    expect larvae_in(reply) == read_census(reply).0 * 2 / 5
  } else {
    expect larvae_in(reply) == living
  }
}

test "each jam and each nest is foretold with its own ants, and named in the evening" {
  set_time_limit(120s)
  var game = Game.new(each(1, 8))
  target = each(0..cell_count)
  game.raid(target, :all) catch _ { return }
  check_losses(game, target)
}

test "both jams are foretold and named, when other raids draw a raid onto a second way" {
  var game = Game.new(5125)
  game.shelter(:exactly(0))
  game.raid(at("H4"), :exactly(1036))
  game.raid(at("F6"), :exactly(6191))
  expect Set.of(game.traffic().columns.filter_map(column => column.jam)).size == 2
  check_losses(game, at("F6"))
}

fn check_losses(game: Game, target: Cell) {
  waves = game.traffic().columns.filter(column => column.target == target)
  var stuck = Map<Cell, Int>(), killed = Map<Cell, Int>()
  for i, ambush in rivals.ambushes(game.forest, game.walls(), waves) {
    if waves[i].jam is some(jam) { stuck.get_or_insert(jam, 0) += waves[i].stuck }
    if ambush.nest is some(nest) and ambush.killed > 0 {
      killed.get_or_insert(nest, 0) += ambush.killed
    }
  }

  var session = Session.new(game)
  reply = say(edit session, "raid {cell_name(target)} {game.colony.ants(:raid(target))}")
  expect read_losses("will jam at", reply) == stuck
  expect read_losses("Rivals from", reply) == killed

  evening = say(edit session, "go").words().list().join(" ")
  for jam, count in stuck {
    expect evening.contains("{count.with_commas()} jammed at {cell_name(jam)}")
  }

  nests = killed.keys().map(nest => cell_name(nest)).join(" and ")
  expect killed.is_empty() or evening.contains("attacked from {nests}")
}

test "every number in a table is under its heading, however long the row's notes are" {
  var session = Session.new(Game.new(u64(each(0..60))))
  leads = say(edit session, "scout")
  check_columns(leads, ["Prey", "Minutes", "Ants to strip", "Room for"])

  farthest = rows_in(leads).max_by(row => number_in(row[2])) else panic("there's a lead")
  check_columns(session.spend_day(7000, farthest[0]), ["Ants", "Minutes", "Food", "Died"])
}

fn check_columns(reply: Str, headings: [Str]) {
  var top = ""
  for line in reply.lines() {
    if line.starts_with("Raid ") { top = line }
    [row] = rows_in(line) else continue
    for column, heading in headings {
      end = top.cut_text(heading).0.size + heading.size
      expect line[..end].ends_with(" {row[column + 1]}")
    }
  }
}

test "the evening says stripped exactly when a raid brought all of the prey" {
  var session = Session.new(game_in(["*.."]))
  evening = session.spend_day(each(1..=1300), each("a1", "c1"))
  expect evening.contains("stripped") == (number_after("Food brought home: ", evening) == 280)
}

test "each raid is shown the prey at its turn, and brings it all only if it strips it" {
  seed = u64(each(0..200))
  game = Game.new(seed)
  var session = Session.new(game), rng = random.new(seed), ground = copy game.forest
  for order in crowded_orders(game, edit rng) { say(edit session, order) }

  promises = read_promises(say(edit session, "jobs"))
  rows = rows_in(say(edit session, "go"))
  expect rows.size == promises.size
  for turn, promise in promises {
    food = number_in(rows[turn][3])
    expect promise.prey == ground.prey_around(promise.target)
    expect food <= promise.prey and rows[turn].has("stripped") == (food == promise.prey)
    _ = ground.hunt(promise.target, food)
  }
}
