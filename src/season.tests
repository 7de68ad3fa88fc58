// Plays whole seasons at random, and checks the rules in NOTES.md after every order.
import random { Rng }
import ./forage { Haul }
import ./forest { Tile, structure_for }
import ./game { Amount, Game, last_day }
import ./grid { Cell, cell_count, cells_where, steps_between }
import ./march { March }
import ./withdrawal { Walk }

test "the rules hold through a season of random orders" {
  set_time_limit(120s)
  seed = u64(each(0..60))
  var game = Game.new(seed), rng = random.new(seed), earliest_move: Size = 0
  if each(false, true) { game = without_vines(game) }
  while game.ending() is none {
    for _ in 0..rng.below(10) {
      before = game
      give_order(edit game, edit rng) catch _ { expect game == before }
      expect game.colony.size == before.colony.size
      check_jobs(game)
    }

    check_traffic(game)
    pass_day(edit game)
    check_jobs(game)

    // Every earlier evening's warning still stands.
    if game.ending() is none and game.brood.forces_move() { expect game.day >= earliest_move }
    earliest_move = max(earliest_move, game.forced_move_day(0) else (last_day + 1))
  }
}

test "release idle takes just the idle crews, changes no raid, and leaves none for a second time" {
  set_time_limit(120s)
  seed = u64(each(0..30))
  var game = Game.new(seed), rng = random.new(seed)
  if each(false, true) { game = without_vines(game) }
  for _ in 0..12 {
    for _ in 0..rng.below(6) {
      open_trail(edit game, edit rng) catch _ {}
    }

    for _ in 0..rng.below(6) {
      give_order(edit game, edit rng) catch _ {}
    }

    before = game
    walks = game.release_idle() catch :nothing_idle { [] }
    expect walks.map(walk => walk.from) == idle_crews(before)
    check_withdrawal(before, game, walks)
    check_jobs(game)
    expect game.traffic() == before.traffic()
    expect (copy game).end_day().hauls == (copy before).end_day().hauls

    once = game
    expect game.release_idle() fails :nothing_idle
    expect game == once
    pass_day(edit game)
  }
}

// Builds on and beside the way to a square or a nest, and then raids there, so that the raid has
// ways to choose from and rivals to pass.
fn open_trail(edit game: Game, edit rng: Rng) {
  reached = walkable_from(game.home, game, game.colony.crews())
  nests = reached.filter(cell => game.forest.tiles[cell].terrain is :rivals)
  end = rng.choice(if rng.below(3) == 0 { nests } else { reached }) else return
  trail = [end] + game.ways().trail(end)
  for cell in reached.filter(near => trail.any(step => steps_between(near, step) <= 1)) {
    structure = structure_for(game.forest.tiles[cell].terrain) else continue
    amount: Amount = if rng.below(4) == 0 { :exactly(100 * rng.between(1, 4)) } else { :usual }
    if structure is :wall or rng.below(3) == 0 { _ = game.build(structure, cell, amount) }
  }

  target = trail.first_where(cell => game.forest.tiles[cell].terrain is :litter)
    else panic("home is open ground")
  game.raid(target, :exactly(rng.below(min(game.colony.resting, 3000) + 1)))
}

// Lists the idle crews by the rules in NOTES.md, in the order that they leave.
fn idle_crews(game: Game) -> List<Cell> {
  crews = game.colony.crews()
  walls = crews.filter(cell => game.forest.tiles[cell].terrain is :rivals)
  trodden = game.traffic().columns.flat_map(column => column.trail)
  from_home = game.ways()
  var leaving = List<Cell>()
  for cell in crews.sorted_by(crew => (-from_home.cost(crew), crew)) {
    holds = game.colony.ants(:crew(cell)) >= game.forest.crew_needed(cell)
    if walls.has(cell) or (holds and trodden.has(cell)) { continue }
    standing = crews.filter(other => other != cell and not leaving.has(other))
    if walls.all(wall => walkable_from(wall, game, standing).has(game.home)) { leaving.push(cell) }
  }

  leaving
}

// With no natural crossings, the loss of a bridge often cuts other crews off.
fn without_vines(game: Game) -> Game {
  var forest = copy game.forest
  for edit tile in forest.tiles {
    if tile.terrain is :vine { tile = Tile { terrain: :stream, crew_needed: 200 } }
  }

  Game.starting_in(forest, game.home, game.rainy_days)
}

// Half of the orders build, mostly on streams, so that crews come to depend on each other.
fn give_order(edit game: Game, edit rng: Rng) {
  before = game
  reached = walkable_from(game.home, game, game.colony.crews())
  anywhere = rng.choice(reached) else panic("home is reached")
  amount: Amount = match rng.below(12) {
    0 => :all
    1..=4 => :exactly(100 * rng.below(10))
    else => :usual
  }

  match rng.below(20) {
    0 => check_march(before, game.move(anywhere), anywhere)
    1 => game.shelter(amount)
    2 | 3 => {
      walks = game.release(rng.choice(before.colony.crews()) else anywhere)
      check_withdrawal(before, game, walks)
    }
    4..=9 => game.raid(anywhere, amount)
    else => {
      streams = reached.filter(cell => before.forest.tiles[cell].terrain is :stream)
      cell = if rng.below(3) == 0 { anywhere } else { rng.choice(streams) else anywhere }
      structure = structure_for(before.forest.tiles[cell].terrain) else :wall
      walks = game.build(structure, cell, amount)
      check_withdrawal(before, game, walks)
    }
  }
}

fn pass_day(edit game: Game) {
  before = game
  evening = game.end_day()
  if evening.forced_march is some(journey) {
    check_march(before, journey, game.home)
  } else {
    check_withdrawal(before, game, evening.evacuated)
  }

  check_hauls(before, evening.hauls)
  expect game.colony.raids().is_empty()
  expect evening.hauls.map(haul => haul.sent)
    == before.colony.raids().map(target => before.colony.ants(:raid(target)))
  expect evening.hauls.all(haul => haul.food <= before.forest.prey_around(haul.target))
  expect before.brood.larder + evening.hauls.sum(haul => haul.food)
    == evening.night.eaten + evening.night.spoiled + game.brood.larder
}

// Works out each raid's food and deaths from its waves, by the rules that the player is given.
fn check_hauls(game: Game, hauls: [Haul]) {
  columns = game.traffic().columns
  var ground = copy game.forest, counted = 0
  for haul in hauls {
    var trips = 0, killed = 0, attacked = [0; cell_count]
    for wave in columns.filter(column => column.target == haul.target) {
      var lost = 0
      if worst_nest(game, [wave.target] + wave.trail) is some(nest) {
        earlier = attacked[nest]
        attacked[nest] += wave.through
        lost = toll(game, nest, attacked[nest]) - toll(game, nest, earlier)
      }

      killed += lost
      trip = 2 * wave.minutes + 60
      if trip <= game.daylight { trips += (wave.through - lost) * game.daylight / trip }
    }

    var dead = killed
    for _ in killed..haul.sent {
      counted += 1
      if counted % 100 == 0 { dead += 1 }
    }

    expect haul.dead == dead
    expect haul.food == min(trips / 30, ground.prey_around(haul.target))
    _ = ground.hunt(haul.target, haul.food)
  }
}

fn worst_nest(game: Game, squares: [Cell]) -> Cell? {
  open_ground = cells_where(cell => game.forest.tiles[cell].terrain is :litter)
  var passed = List<Cell>()
  for nest in cells_where(cell => game.forest.tiles[cell].terrain is :rivals) {
    doorsteps = open_ground.filter(cell => steps_between(cell, nest) == 1)
    is_passed = squares.any(cell => {
      open_ground.has(cell) and doorsteps.any(doorstep => steps_between(cell, doorstep) <= 1)
    })

    if is_passed { passed.push(nest) }
  }

  passed.min_by(nest => -toll(game, nest, 1_000_000_000))
}

fn toll(game: Game, nest: Cell, raiders: Int) -> Int {
  whole = Int(game.forest.tiles[nest].crew_needed)
  gap = max(whole - game.colony.ants(:crew(nest)), 0)
  (raiders * gap).ceil_div(10 * whole)
}

// The jobs add up, and every ant with a job has a way between it and home.
fn check_jobs(game: Game) {
  reached = walkable_from(game.home, game, game.colony.crews())
  away = reached.sum(cell => game.colony.ants(:crew(cell)) + game.colony.ants(:raid(cell)))
  expect game.colony.size == game.colony.resting + game.colony.ants(:shelter) + away
}

fn check_traffic(game: Game) {
  columns = game.traffic().columns
  for cell in cells_where(cell => game.forest.tiles[cell].terrain is not :litter) {
    crossing = columns.filter(column => column.trail.has(cell))
    expect crossing.is_empty() or room(game, cell) > 0
    expect crossing.sum(column => column.through) <= room(game, cell)
  }
}

fn check_march(before: Game, journey: March, site: Cell) {
  expect journey.column.from == before.home
  expect left_standing(before, [journey.column] + journey.crews, site).is_empty()
}

// No crew vanishes without walking home.
fn check_withdrawal(before: Game, after: Game, walks: [Walk]) {
  stayed = before.colony.crews().filter(cell => after.colony.ants(:crew(cell)) > 0)
  expect left_standing(before, walks, before.home) == stayed
}

// Lets each crew go in turn, checks that it can still get home, and returns the crews that remain.
fn left_standing(game: Game, walks: [Walk], home: Cell) -> List<Cell> {
  var standing = game.colony.crews()
  for walk in walks {
    standing.retain(cell => cell != walk.from)
    expect walkable_from(walk.from, game, standing).has(home)
  }

  standing
}

// Floods outward from `start`, over dry ground and the bridges in `standing` that hold. It returns
// the squares where it was stopped too, since a crew can work there.
fn walkable_from(start: Cell, game: Game, standing: [Cell]) -> List<Cell> {
  var is_reached = [false; cell_count], waiting: List<Cell> = [start]
  is_reached[start] = true
  while waiting.pop() is some(from) {
    for to in [from - 24, from - 1, from + 1, from + 24] {
      if not 0 <= to < cell_count or (to / 24 != from / 24 and to % 24 != from % 24) { continue }
      if is_reached[to] { continue }
      is_reached[to] = true
      is_open = match game.forest.tiles[to].terrain {
        :stream => standing.has(to) and room(game, to) > 0
        :trunk | :rivals => false
        :litter | :roots | :log | :vine => true
      }

      if is_open { waiting.push(to) }
    }
  }

  cells_where(cell => is_reached[cell])
}

// Returns how many raiders may cross a square that isn't open ground, by the numbers in NOTES.md
// and rules.txt.
fn room(game: Game, cell: Cell) -> Int {
  crew = game.colony.ants(:crew(cell))
  dry = Int(game.forest.tiles[cell].crew_needed)
  built = if crew >= dry { 6 * crew } else { 0 }
  match game.forest.tiles[cell].terrain {
    :stream => if game.forest.is_raining and 2 * crew < 3 * dry { 0 } else { built }
    :roots => 1500 + built
    :log => 1000 + built
    :vine => 1200
    else => 0
  }
}
