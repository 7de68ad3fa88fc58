import ./sketch { at, game_in }

fn Game.bridge(edit self, name: Str, amount: Amount = :usual) -> ignorable List<Cell> {
  @build(:bridge, at(name), amount).map(walk => walk.from)
}

// Adds resting ants. Other files' tests can't reach the colony to do that.
pub fn add_workers(edit game: Game, workers: Size) { game.colony.hatch(workers) }

test "a bridge takes its ants from the resting ones" {
  var game = game_in([".~."])
  resting = game.colony.resting
  game.bridge("B1")
  expect game.colony.resting == resting - 400
  expect game.ways().reaches(at("C1"))
}

test "building is refused on the wrong ground, out of reach or without the ants" {
  var game = game_in([".~=~"])
  expect game.build(:ramp, at("B1"), :usual) fails :wrong_ground(:ramp)
  expect game.bridge("D1") fails :no_way_there
  expect game.bridge("B1", :exactly(first_size + 1)) fails :too_few_ants(_)
  expect game.release(at("B1")) fails :nobody_there
}

test "giving up a bridge brings home the crews beyond it first, and leaves the others" {
  var game = game_in([".~.~.~.", "~"])
  for name in ["A2", "B1", "D1", "F1"] { game.bridge(name) }
  expect game.release(at("B1")).map(walk => walk.from) == [at("F1"), at("D1"), at("B1")]
  expect game.colony.crews() == [at("A2")]
}

test "so does thinning a bridge until it no longer holds" {
  var game = game_in([".~.~."])
  for name in ["B1", "D1"] { game.bridge(name) }
  expect game.bridge("B1", :exactly(399)) == [at("D1")]
  expect game.colony.crews() == [at("B1")]
}

test "a crew with another way home stays" {
  var game = game_in([".~.~.", ".+."])
  for name in ["B1", "D1"] { game.bridge(name) }
  expect game.release(at("B1")).size == 1
  expect game.colony.crews() == [at("D1")]
}

test "a raid needs open ground, a way there and some ants" {
  var game = game_in(["*~*", ".", ".", ".", "."])
  expect game.raid(at("B1"), :usual) fails :not_open_ground
  expect game.raid(at("C1"), :usual) fails :no_way_there
  expect game.raid(at("A5"), :usual) fails :no_prey
  game.raid(at("A5"), :all)
  expect game.raid(at("A1"), :usual) fails :too_few_ants(0)
}

test "a raid is called off when its bridge is given up" {
  var game = game_in([".~*"])
  game.bridge("B1")
  game.raid(at("C1"), :usual)
  _ = game.release(at("B1"))
  expect game.end_day().hauls.is_empty()
}

fn food_with(ground: Str, structure: Structure, crew: Amount) -> Int {
  var game = game_in([ground, "#####**"])
  _ = game.build(structure, at("B1"), crew)
  game.raid(at("F1"), :all)
  game.end_day().food
}

test "a ramp pays for itself, but a huge one leaves too few to carry" {
  bare = food_with(".=..****", :ramp, :exactly(0))
  expect food_with(".=..****", :ramp, :exactly(700)) > 3 * bare
  expect food_with(".=..****", :ramp, :exactly(game_in(["."]).colony.resting - 200)) < bare
}

test "a thinned shelter frees ants and chills the brood, and forms again at dawn" {
  var game = game_in(["."])
  expect game.colony.resting == 7000
  game.shelter(:exactly(0))
  expect game.colony.resting == 10_000
  expect game.end_day().night.chilled == 400
  expect game.colony.ants(:shelter) == game.brood.shelter_needed()
}

test "a colony that never raids is too small when the season ends" {
  var game = game_in(["."])
  expect game.forced_move_day(0) == 4
  for _ in 0..36 {
    expect game.ending() is none
    _ = game.end_day()
  }

  expect game.ending() == :too_small
}

test "the colony divides from its 20,000th ant" {
  var game = game_in(["."])
  game.day = 37
  game.colony.hatch(9999)
  expect game.ending() == :too_small
  game.colony.hatch(1)
  expect game.ending() == :divided
}

test "a move folds the bridges from the rear, and takes part of the day" {
  var game = game_in([".~.~.", "~", "~"])
  for name in ["B1", "D1", "A2", "A3"] { game.bridge(name) }
  game.raid(at("C1"), :exactly(100))
  journey = game.move(at("E1"))
  expect journey.crews.map(walk => walk.from) == [at("A3"), at("A2"), at("B1"), at("D1")]
  expect game.colony.resting == 7000 and game.colony.ants(:shelter) == 3000
  expect game.daylight == 720 - (120 + 40 + 125)
  expect game.move(at("A1")) fails :has_moved
}

test "a site has to be open ground, neither too near nor too far, with a way there" {
  var game = game_in([".....===.~."])
  expect game.move(at("F1")) fails :bad_site(:not_open_ground)
  expect game.move(at("D1")) fails :bad_site(:too_near)
  expect game.move(at("I1")) fails :bad_site(:too_far)
  game.bridge("J1", :exactly(399))
  expect game.move(at("K1")) fails :bad_site(:no_way_there)
}

test "three hungry nights force a move, which the colony makes by itself if it has to" {
  var game = game_in(["..........*"])
  for _ in 0..3 { expect game.end_day().forced_march is none }
  expect game.raid(at("K1"), :usual) fails :must_move
  expect game.end_day().forced_march is not none
  expect game.home == at("G1") and game.brood.hungry_nights == 1
}

test "a colony that's penned in can bridge its way out" {
  var game = game_in(["..~.*"])
  for _ in 0..5 { expect game.end_day().forced_march is none }
  game.bridge("C1")
  _ = game.move(at("E1"))
  game.raid(at("E1"), :usual)
}

test "rain closes a thin bridge, and the crews beyond it come home first" {
  var game = game_in([".~.~.~*"], rainy_days: [2])
  game.bridge("B1", :exactly(600))
  for name in ["D1", "F1"] { game.bridge(name) }
  game.raid(at("G1"), :usual)
  expect game.end_day().evacuated.map(walk => walk.from) == [at("F1")]
  expect game.forest.tiles.all(tile => tile.scent == 0)
  expect game.ways().reaches(at("C1")) and not game.ways().reaches(at("E1"))

  _ = game.end_day()
  expect game.ways().reaches(at("E1"))
}

fn deaths_with(wall: Size, raiders: Size = 3000) -> Int {
  var game = game_in([".....*", "##X"])
  _ = game.build(:wall, at("C2"), :exactly(wall))
  game.raid(at("F1"), :exactly(raiders))
  game.end_day().hauls[0].dead
}

test "rivals kill a tenth of the raiders that pass, less what a wall stops" {
  expect deaths_with(0) == 300 + 27
  expect deaths_with(150) == 150 + 28
  expect deaths_with(300) == 30
}

type Raiders = Int where 1 <= it <= 6000
type Wall = Int where 0 <= it <= 300

test "a raid of any size loses the rivals' share, to within one ant" (
  raiders: Raiders,
  wall: Wall,
) {
  killed = (raiders * (300 - wall)).ceil_div(300 * 10)
  expect deaths_with(wall, raiders) == killed + (raiders - killed) / 100
}

test "the count toward the hundredth raider starts again each day" {
  var game = game_in(["*"])
  for _ in 0..3 {
    game.raid(at("A1"), :exactly(199))
    expect game.end_day().hauls[0].dead == 1
  }
}

test "rivals don't wipe out a small raid" {
  var game = Game.new(1)
  game.raid(at("F5"), :exactly(6))
  expect game.end_day().hauls[0].dead == 1
}

test "rivals don't attack over a stream" {
  var game = game_in(["...*", "~~~~", ".X.."])
  game.raid(at("D1"), :exactly(3000))
  expect game.end_day().hauls[0].dead == 30
}

test "a raid that passes two nests suffers only the worse attack, whichever comes first" {
  (walled, loose) = each(("C2", "I2"), ("I2", "C2"))
  var game = game_in(["...........*", "##X#####X"])
  _ = game.build(:wall, at(walled), :exactly(200))
  _ = game.build(:wall, at(loose), :exactly(100))
  game.raid(at("L1"), :exactly(1800))
  [haul] = game.end_day().hauls else panic("there's one raid")
  expect haul.killed_by.keys() == [at(loose)]
  expect haul.dead == 120 + 16
}

test "the raiders that rivals kill carry nothing home" {
  var game = game_in(["***", "X"])
  game.raid(game.home, :exactly(600))
  expect game.end_day().food == 540 * 12 / 30
}

test "a site may be exactly 150 minutes away" {
  var game = game_in(["................."])
  expect game.move(at("Q1")) fails :bad_site(:too_far)
  expect game.move(at("P1")).minutes == 120 + 150
}

test "a march is slowed by the narrowest place on its way" {
  var game = game_in([each(".+=..", ".=+..")])
  expect game.move(at("E1")).minutes == 120 + 100 + 10_000 * 30 / 1000
}

// The wait at the vine is 250 minutes. These ways around take 150 and 160.
test "a march goes around a narrow place by a walk of up to 150 minutes, and no longer" {
  var near = game_in([".+....", ".####.", ".####.", ".####.", ".####.", "......"])
  expect near.move(at("F1")).minutes == 120 + 150

  var far = game_in([".+....", ".####.", ".####.", ".####.", ".####.", ".####.", "......"])
  expect far.move(at("F2")).minutes == 120 + 80 + 250
}

// Straight over the vine is a walk of 60 minutes, by the bridge 80, and over open ground 120.
fn game_with_three_ways(crew: Size) -> Game {
  var game = game_in([".+..*", ".###.", ".~...", ".###.", "....."])
  game.bridge("B3", :exactly(crew))
  game
}

test "the quickest way may be neither the shortest nor the widest, and a tie goes to the shorter" {
  (crew, crossing, minutes) = each((1200, "B5", 120), (1250, "B3", 80 + 40), (2000, "B3", 80 + 25))
  var game = game_with_three_ways(crew)
  journey = game.move(at("E1"))
  expect journey.column.trail.has(at(crossing)) and journey.minutes == 120 + minutes
}

test "of two marches that would both outlast the day, the column takes the quicker" {
  var game = game_in([".=...", ".###.", ".+..."])
  game.colony.hatch(20_000)
  expect game.move(at("E1")).column.trail.has(at("B3")) and game.daylight == 0
}

test "a forced move goes around too, while its crews take their shortest walks" {
  var game = game_in([".+......*", ".=##.", ".###.", "....."])
  _ = game.build(:ramp, at("B2"), :exactly(1))
  for _ in 0..3 { _ = game.end_day() }
  var ordered = copy game
  journey = game.end_day().forced_march else panic("the brood is hungry")
  expect journey == ordered.move(at("E1")) and journey.minutes == 120 + 100
  expect journey.crews[0].trail == [at("B1"), at("C1"), at("D1"), at("E1")]
}
