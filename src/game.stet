// The state of a game, and the orders that change it.
part proofs/game

import random
import ./brood { Brood, Night }
import ./colony { Colony, Job }
import ./forage { Haul }
import ./forest { Forest, Structure, structure_for }
import ./generate
import ./grid { Cell }
import ./idle
import ./march { BadSite, March }
import ./rivals { Walls }
import ./roads { is_open }
import ./sizing { DraftRaid }
import ./traffic { Column, Load, Traffic }
import ./ways { Ways, has_way }
import ./withdrawal { Walk, bring_home, stays_unless_cut_off, strands_nobody, walk_home }

pub const first_size = 10_000
pub const size_to_divide = 20_000
pub const last_day = 3 * brood.nights_to_grow

pub type Game {
  pub readonly forest: Forest,
  pub readonly colony: Colony,
  pub readonly brood: Brood,
  pub readonly home: Cell,
  pub readonly rainy_days: List<Size>,
  pub readonly day: Size = 1,
  pub readonly daylight: Size = forage.day_minutes,  // The minutes that are left for raiding.
}
  // Every crew and every raid always has a way home.
  claim strands_nobody(@forest, @colony, @home)
  // Crews are only where something can be built.
  claim every cell: Cell {
    @colony.ants(:crew(cell)) == 0 or structure_for(@forest.tiles[cell].terrain) is not none
  }
  // A colony that has to move still has the whole day to do it in.
  claim @daylight == forage.day_minutes or not @brood.forces_move()
  // Whatever the player does, a day that was free of a forced move stays so.
  claim every method {
    every day in @day..=last_day {
      if (old self).can_stay_on(day) { @can_stay_on(day) }
    }
  }

pub data Evening {
  day: Size,
  forced_march: March?,
  hauls: List<Haul>,
  food: Size,
  night: Night,
  evacuated: List<Walk>,             // The crews that came home before rain could cut them off.
  columns: ProofOnly<List<Column>>,  // The waves of raiders that went out.
  dusk: ProofOnly<Forest>,           // The ground after the raids, before the night's recovery.
}

pub type Ending = divided | too_small

// How many ants an order asks for. What's usual depends on the job.
pub type Amount = usual | all | exactly(Size)

pub type Refusal =
  | too_few_ants(available: Int)
  | wrong_ground(Structure)
  | not_open_ground
  | no_prey
  | prey_taken
  | already_fed
  | adds_no_food
  | no_way_there
  | nobody_there
  | nothing_idle
  | must_move
  | has_moved
  | no_daylight
  | too_little_daylight
  | bad_site(BadSite)

pub fn Game.new(seed: u64) -> Game {
  var rng = random.new(seed)
  forest = generate.forest_from(edit rng)
  Game.starting_in(forest, generate.first_home, generate.rainy_days(edit rng, last_day))
}

pub fn Game.starting_in(forest: Forest, home: Cell, take rainy_days: List<Size> = []) -> Game {
  proved require forest.tiles[home].terrain is :litter

  var game = Game {
    forest,
    colony: Colony.new(first_size),
    brood: Brood.new(first_size),
    home,
    rainy_days,
  }

  game.form_shelter()
  game
}

pub fn Game.ending(self) -> Ending? {
  if @day <= last_day {
    none
  } else if @colony.size >= size_to_divide {
    :divided
  } else {
    :too_small
  }
}

// Returns the day on which the brood will force a move, if this much food comes home every day.
// Returns none if the season would end first.
pub fn Game.forced_move_day(self, food: Size) -> Size? {
  // With no food, it's the earliest day on which the brood could.
  claim if food == 0 and @colony.size >= brood.fewest_to_lay {
    every day in @day..(result else (last_day + 1)) { @can_stay_on(day) }
  }

  if @day > last_day { return none }
  @day + try @brood.nights_until_move(food, @colony.size, last_day - @day)
}

// The brood won't force a move on this day, or before it.
pub spec fn Game.can_stay_on(self, day: Int) -> Bool {
  claim if result and day >= @day { not @brood.forces_move() }

  @brood.holds_out(@colony.size, day - @day)
}

pub fn Game.ways(self) -> Ways { ways.quickest(@home, @forest, @colony) }
pub fn Game.traffic(self) -> Traffic { traffic.flow(@forest, @colony, @home) }
pub fn Game.walls(self) -> Walls { rivals.walls_of(@forest, @colony) }

// Returns what the raids would bring if the day ended now.
pub fn Game.expected_hauls(self) -> List<Haul> { @hauls_from(@traffic()) }

pub fn Game.hauls_from(self, flow: Traffic) -> List<Haul> {
  var ground = copy @forest
  forage.gather(edit ground, @colony.raids(), @walls(), flow.columns, @daylight)
}

pub fn Game.expected_food(self) -> Size { forage.total_food(@expected_hauls()) }

// Returns how many ants a job could have: its own, and the resting ones.
pub fn Game.available(self, job: Job) -> Size { @colony.resting + @colony.ants(job) }

// Returns a copy of the game in which this raid has so many ants, so that a size can be tried out.
pub fn Game.with_raid(self, target: Cell, ants: Size) -> Game {
  proved require has_way(@forest, @colony, target, @home)
  claim identical(result, Game { ..self, colony: result.colony })
  claim result.colony.size == @colony.size
  claim is_obeyed(:raid(target), :exactly(ants), @colony, result.colony)

  var trial = copy self
  trial.colony.assign(:raid(target), ants) catch _ { panic("those ants are free") }
  proof ways.ways_outlast(@forest, @colony, @forest, trial.colony)
  trial
}

// Sets the size of one of today's raids. The usual size is enough to strip its patch of what the
// raids before it will leave, or else as many ants as are free.
pub fn Game.raid(edit self, target: Cell, amount: Amount) {
  claim if fails { identical(self, old self) }
  claim @colony.size == old @colony.size
  claim if succeeds { is_obeyed(:raid(target), amount, old @colony, @colony) }
  claim if (old @brood).forces_move() { fails }

  minutes = @minutes_to_raid(target)
  if amount != :exactly(0) { @check_trip(minutes) }
  free = @available(:raid(target))
  if amount is :all and free == 0 { fail Refusal.too_few_ants(0) }
  ants = match amount {
    :usual => DraftRaid(self, target).size_to_strip(minutes)
    :all => free
    :exactly(asked) => asked
  }

  assign(edit @colony, :raid(target), ants)
  proof ways.ways_outlast(@forest, old @colony, @forest, @colony)
}

// Orders a raid that's sized for tonight's meal, in place of any that's there. Returns how much
// food the brood will still be short of.
pub fn Game.feed(edit self, target: Cell) -> Size {
  claim if fails { identical(self, old self) }
  claim @colony.size == old @colony.size
  claim is_obeyed(:raid(target), :usual, old @colony, @colony)
  claim if (old @brood).forces_move() { fails }

  @check_trip(@minutes_to_raid(target))
  @raid(target, :exactly(DraftRaid(self, target).size_to_feed()))
  @brood.shortfall(@expected_food())
}

// Returns the plain walking time to a raid's target, and fails if no raid may be ordered there.
fn Game.minutes_to_raid(self, target: Cell) -> Size {
  claim if succeeds {
    has_way(@forest, @colony, target, @home) and not @brood.forces_move()
  }

  if @brood.forces_move() { fail Refusal.must_move }
  if @daylight == 0 { fail Refusal.no_daylight }
  if @forest.tiles[target].terrain is not :litter { fail Refusal.not_open_ground }
  from_home = @ways()
  if not from_home.reaches(target) { fail Refusal.no_way_there }
  from_home.cost(target)
}

// Fails unless there's the daylight for one trip to a target that's so many minutes away.
fn Game.check_trip(self, minutes: Size) {
  if not forage.trip_fits(minutes, @daylight) { fail Refusal.too_little_daylight }
}

// The job has any number of ants that the order named, and no other job has changed.
spec fn is_obeyed(job: Job, amount: Amount, before: Colony, after: Colony) -> Bool {
  (every other: Job { other == job or after.ants(other) == before.ants(other) }) and match amount {
    :usual => true
    :all => after.ants(job) == before.ants(job) + before.resting
    :exactly(asked) => after.ants(job) == asked
  }
}

// Sets the size of a crew. If that closes a bridge, the crews beyond it come home first, and it
// returns their walks.
pub fn Game.build(edit self, structure: Structure, cell: Cell, amount: Amount) -> List<Walk> {
  claim never panics except [roads.too_wide]
  claim terminates
  claim if fails { identical(self, old self) }
  claim @colony.size == old @colony.size

  // The crew gets the ants that were asked for, and any other job ends only if that cuts it off.
  claim if succeeds and amount is :exactly(asked) { @colony.ants(:crew(cell)) == asked }
  claim if succeeds {
    every job: Job {
      job == :crew(cell) or stays_unless_cut_off(job, @forest, old @colony, @colony, @home)
    }
  }

  claim if succeeds { walk_home(result, old @forest, old @colony, @colony, @home) }

  if structure_for(@forest.tiles[cell].terrain) != structure {
    fail Refusal.wrong_ground(structure)
  }

  before = @ways()
  if not before.reaches(cell) { fail Refusal.no_way_there }
  ants = @count(:crew(cell), amount, usual: @forest.crew_needed(cell))

  crews = @colony.crews()
  assign(edit @colony, :crew(cell), ants)
  proof ways.keeps_its_way(before, @forest, @colony, cell)
  bring_home(edit @colony, @forest, before, crews)
}

// Sets the size of the shelter for the coming night.
pub fn Game.shelter(edit self, amount: Amount) {
  claim if fails { identical(self, old self) }
  claim @colony.size == old @colony.size
  claim if succeeds { is_obeyed(:shelter, amount, old @colony, @colony) }

  ants = @count(:shelter, amount, usual: @brood.shelter_needed())
  assign(edit @colony, :shelter, ants)
}

// Calls off a raid, or calls a crew home after any that depend on it.
pub fn Game.release(edit self, cell: Cell) -> List<Walk> {
  claim never panics except [roads.too_wide]
  claim terminates
  claim if fails { identical(self, old self) }
  claim @colony.size == old @colony.size

  // That job ends, and any other ends only if that cuts it off.
  spec released = if (old @colony).ants(:raid(cell)) > 0 { Job.raid(cell) } else { Job.crew(cell) }
  claim fails == ((old @colony).ants(released) == 0)
  claim @colony.ants(released) == 0
  claim every job: Job {
    job == released or stays_unless_cut_off(job, @forest, old @colony, @colony, @home)
  }

  claim if succeeds { walk_home(result, old @forest, old @colony, @colony, @home) }

  if @colony.ants(:raid(cell)) > 0 {
    @colony.dismiss(:raid(cell))
    proof ways.ways_outlast(@forest, old @colony, @forest, @colony)
    return []
  }

  if @colony.ants(:crew(cell)) == 0 { fail Refusal.nobody_there }
  before = @ways()
  crews = @colony.crews()
  @colony.dismiss(:crew(cell))
  bring_home(edit @colony, @forest, before, crews)
}

// Calls home every idle bridge and ramp.
pub fn Game.release_idle(edit self) -> List<Walk> {
  claim if fails { identical(self, old self) }
  claim @colony.size == old @colony.size

  // Just the idle crews leave, and nothing else changes.
  claim identical(self, Game { ..old self, colony: @colony })
  claim if (old self).traffic() returns flow {
    idle.only_spares_leave(@forest, old @colony, @colony, flow.columns)
      and idle.none_is_idle(@forest, @colony, @home, flow.columns)
      and fails == idle.none_is_idle(@forest, old @colony, @home, flow.columns)
  }

  claim if succeeds {
    result.size > 0 and walk_home(result, old @forest, old @colony, @colony, @home)
  }

  before = @ways()
  crews = @colony.crews()
  flow = @traffic()
  if not idle.dismiss(edit @colony, @forest, @home, flow.columns) { fail Refusal.nothing_idle }
  proof idle.cuts_nobody_off(@forest, old @colony, @colony, @home, flow.columns)
  spec dismissed = @colony
  walks = bring_home(edit @colony, @forest, before, crews)
  prove every job: Job { @colony.ants(job) == dismissed.ants(job) }
  proof idle.lifelines_last(@forest, dismissed, @colony, @home)
  walks
}

// Moves the colony, which takes part of the day. Nothing that it has built is left standing.
pub fn Game.move(edit self, site: Cell) -> March {
  claim never panics except [roads.too_wide]
  claim terminates
  claim if fails { identical(self, old self) } else { @home == site and not @brood.forces_move() }
  claim @colony.size == old @colony.size

  // No ant is still in a crew or on a raid afterward, and the brood and every crew have walked to
  // the new home.
  claim if succeeds { is_gathered(@colony) }
  claim if succeeds {
    march.brings_everyone(result, old @forest, old @colony, old @home, site)
  }

  // It took the quickest way that the brood could be carried.
  claim if succeeds {
    march.is_quickest(result, old @forest, old @colony, old @home, site)
  }

  // The march uses up daylight, and the brood and its food come through it whole.
  claim if succeeds {
    0 < result.minutes and @daylight == old @daylight - result.minutes
  }

  claim @brood.larvae == old @brood.larvae and @brood.larder == old @brood.larder

  if @daylight < forage.day_minutes { fail Refusal.has_moved }
  if march.objection(@forest, @ways(), site) is some(reason) { fail Refusal.bad_site(reason) }
  proof march.is_in_reach(@ways(), @forest, @colony, site)
  journey = march.plan(@forest, @colony, @home, site)

  @colony.recall_all()
  @form_shelter()
  @brood.settle()
  proof brood.is_no_worse(@brood, @colony.size, old @brood, old @colony.size)
  @home = site
  @daylight -= journey.minutes
  journey
}

spec fn is_gathered(colony: Colony) -> Bool {
  every cell: Cell {
    colony.ants(:crew(cell)) == 0 and colony.ants(:raid(cell)) == 0
  }
}

// If the player won't move a brood that forces it, the colony spends the day moving by itself.
// Returns none if it needn't move, or has nowhere to go.
fn Game.move_if_forced(edit self) -> March? {
  claim never panics except [roads.too_wide]
  claim terminates
  claim @colony.size == old @colony.size and @brood.larder == old @brood.larder
  claim if result is some(journey) {
    (old @brood).forces_move()
      and march.brings_everyone(journey, old @forest, old @colony, old @home, @home)
      and march.is_quickest(journey, old @forest, old @colony, old @home, @home)
      and is_gathered(@colony)
  } else {
    identical(self, old self)
  }

  claim @forest == old @forest

  if not @brood.forces_move() { return none }
  site = try march.sites(@forest, @ways()).first()
  @move(site) catch _ {
    panic("the site is good, and a brood that has moved today is settled")
  }
}

// Runs the day's raids, and lets the night pass. Raiders come home, and crews stay where they are.
pub fn Game.end_day(edit self) -> Evening {
  // The colony changes by just the births and deaths that are reported.
  claim @colony.size
    == old @colony.size - result.hauls.sum(haul => haul.dead) + (result.night.hatched else 0)
  claim forage.lose_each_hundredth(result.hauls)

  // The food that's reported is what the raids brought, and all of it is eaten, spoils or is kept.
  claim result.food == result.hauls.sum(haul => haul.food)
  claim old @brood.larder + result.food == result.night.eaten + result.night.spoiled + @brood.larder

  // The raids bring just what was foretold for them.
  claim if (old self).expected_hauls() returns foretold {
    if result.forced_march is none { identical(result.hauls, foretold) }
  }

  // The food came from the ground, which then has just one night's recovery.
  claim result.dusk.has_lost(result.food, old @forest)
  claim @forest.has_regrown_from(result.dusk, old @day)

  // It was carried by the raiders who got through, over bridges that held, in the light that was
  // left. A day that's spent on a forced move has no raids.
  claim if result.forced_march is none {
    traffic.keeps_the_rules(result.columns, old @forest, old @colony, old @home)
      and traffic.jam_only_if_they_must(result.columns, old @forest, old @colony, old @home)
      and result.hauls.map(haul => haul.target) == (old @colony).raids()
      and forage.are_carried_by(result.hauls, result.columns, old @daylight)
  } else {
    result.hauls.is_empty()
  }

  // A forced move goes just as any other does, and nothing else changes the home.
  claim if result.forced_march is some(journey) {
    (old @brood).forces_move()
      and march.brings_everyone(journey, old @forest, old @colony, old @home, @home)
      and march.is_quickest(journey, old @forest, old @colony, old @home, @home)
      and is_gathered(@colony)
      and result.evacuated.is_empty()
  } else {
    @home == old @home
  }

  // Otherwise a crew leaves only if the rain cuts it off, and it walks home before the water rises.
  claim if result.forced_march is none {
    walk_home(result.evacuated, old @forest, old @colony, @colony, @home) and every cell: Cell {
      stays_unless_cut_off(:crew(cell), @forest, old @colony, @colony, @home)
    }
  }

  // Every raider is home by night, and the next day has all of its light.
  claim every cell: Cell { @colony.ants(:raid(cell)) == 0 }
  claim @day == old @day + 1 and @daylight == forage.day_minutes

  forced_march = @move_if_forced()
  spec settled = @colony
  flow = @traffic()
  hauls = @run_raids(flow)
  prove if forced_march is not none and hauls.size > 0 { settled.raids().has(hauls[0].target) }
  food = forage.total_food(hauls)
  spec dusk = @forest
  evacuated = @weather_the_night(flow.load)
  prove if forced_march is not none and evacuated.size > 0 {
    evacuated.any(walk => walk.from == evacuated[0].from)
  }

  night = @tend_brood(food)
  Evening {
    day: @day - 1,
    forced_march,
    hauls,
    food,
    night,
    evacuated,
    columns: proof_only(flow.columns),
    dusk: proof_only(dusk),
  }
}

fn Game.run_raids(edit self, flow: Traffic) -> List<Haul> {
  claim @colony.size == old @colony.size - result.sum(haul => haul.dead)
  claim @forest.has_lost(result.sum(haul => haul.food), old @forest)
  claim result.map(haul => haul.target) == (old @colony).raids()
  claim forage.are_carried_by(result, flow.columns, @daylight)
  claim forage.lose_each_hundredth(result)
  claim if (old self).expected_hauls() returns foretold {
    if identical(flow, (old self).traffic()) { identical(result, foretold) }
  }

  claim every cell: Cell {
    @colony.ants(:raid(cell)) == 0
      and @colony.ants(:crew(cell)) == (old @colony).ants(:crew(cell))
      and is_open(@forest, @colony, cell) == is_open(old @forest, old @colony, cell)
  }

  hauls = forage.gather(edit @forest, @colony.raids(), @walls(), flow.columns, @daylight)
  for done, haul in hauls {
    invariant every cell: Cell { @colony.ants(:crew(cell)) == (old @colony).ants(:crew(cell)) }
    invariant every cell: Cell {
      @colony.ants(:raid(cell)) == 0 or hauls[done..].any(later => later.target == cell)
    }

    @colony.dismiss(:raid(haul.target), dead: haul.dead)
  }

  proof ways.ways_outlast(old @forest, old @colony, @forest, @colony)
  proof brood.is_no_worse(@brood, @colony.size, @brood, old @colony.size)
  hauls
}

// Returns the walks of the crews that rain would cut off.
fn Game.weather_the_night(edit self, load: Load) -> List<Walk> {
  claim @colony.size == old @colony.size
  claim @forest.has_regrown_from(old @forest, @day)
  claim every cell: Cell {
    @colony.ants(:crew(cell)) <= (old @colony).ants(:crew(cell))
      and @colony.ants(:raid(cell)) <= (old @colony).ants(:raid(cell))
  }

  claim walk_home(result, old @forest, old @colony, @colony, @home)
  claim every job: Job {
    stays_unless_cut_off(job, @forest, old @colony, @colony, @home)
  }

  before = @ways()
  crews = @colony.crews()
  @forest.pass_night(@day, load, brings_rain: @rainy_days.has(Size(@day + 1)))
  bring_home(edit @colony, @forest, before, crews)
}

// Feeds the brood through the night, and begins the next day.
fn Game.tend_brood(edit self, food: Size) -> Night {
  claim @colony.size == old @colony.size + (result.hatched else 0)
  claim old @brood.larder + food == result.eaten + result.spoiled + @brood.larder
  claim @day == old @day + 1 and @daylight == forage.day_minutes
  claim every cell: Cell {
    @colony.ants(:crew(cell)) == (old @colony).ants(:crew(cell))
      and @colony.ants(:raid(cell)) == (old @colony).ants(:raid(cell))
      and has_way(@forest, @colony, cell, @home) == has_way(@forest, old @colony, cell, @home)
  }

  night = @brood.pass_night(food, @colony.ants(:shelter), @colony.size)
  if night.hatched is some(workers) { @colony.hatch(workers) }
  proof ways.ways_outlast(@forest, old @colony, @forest, @colony)

  @day += 1
  @daylight = forage.day_minutes
  @form_shelter()
  proof ways.ways_outlast(@forest, old @colony, @forest, @colony)
  proof ways.ways_outlast(@forest, @colony, @forest, old @colony)
  night
}

// Each dawn the shelter takes the ants that the brood needs, or else all that are free.
fn Game.form_shelter(edit self) {
  ants = min(@brood.shelter_needed(), @available(:shelter))
  @colony.assign(:shelter, ants) catch _ { panic("those ants are free") }
  proof ways.ways_outlast(@forest, old @colony, @forest, @colony)
}

fn Game.count(self, job: Job, amount: Amount, usual: Size) -> Size {
  match amount {
    :usual => usual
    :all => @available(job)
    :exactly(ants) => ants
  }
}

fn assign(edit colony: Colony, job: Job, ants: Size) {
  colony.assign(job, ants) catch e { fail Refusal.too_few_ants(e.available) }
}
