// Puts the game into words. Every reply that tells of the game is put together here.
//
// `before` and `after` are the game on either side of an order, and `game` is the game as it is.
import unicode
import ./brood { Night, hungry_nights_to_move, nights_to_grow }
import ./chart
import ./colony
import ./forage { Haul }
import ./forest { Structure, structure_for }
import ./game { Ending, Evening, Game, Refusal, last_day, size_to_divide }
import ./grid { Cell, cell_count, cell_name }
import ./march { March }
import ./roads
import ./scout { Lead }
import ./withdrawal { Walk }

const penned_in = "There's no site within reach. Build a way out first."

pub fn opening(game: Game) -> List<Text> { map(game) + ["", goal(), ""] + morning(game) }
pub fn map(game: Game) -> List<Text> { [chart.map(game), chart.legend] }
pub fn scent(game: Game) -> List<Text> { [chart.scent(game), chart.scent_legend] }

fn goal() -> Text {
  "You lead an army ant colony, whose home and roads are made of its own workers. Keep the brood"
    + " fed, and end day {last_day} with {ants(size_to_divide)}, so that the colony can divide."
    + "\nTry scout, then feed M9, then tonight, then go. Type help or rules for more."
}

// Shows how the jobs add up to the colony.
fn census(game: Game) -> Text {
  parts = shares(game).map(share => "{share.ants.with_commas()} {share.doing}")
  "{ants(game.colony.size)} = {parts.join(" + ")}"
}

data Share { ants: Size, doing: Text }

// The shelter and the resting ants are listed even if there are none.
fn shares(game: Game) -> List<Share> {
  claim result.sum(share => share.ants) == game.colony.size

  var builders = List.filled(Structure.all.size, Size(0)), raiders: Size = 0
  for cell in 0..cell_count {
    invariant builders.sum() + raiders == colony.afield(game.colony.jobs, cell)

    crew = game.colony.ants(:crew(cell))
    if crew > 0 { builders[Int(structure_at(game, cell))] += crew }
    raiders += game.colony.ants(:raid(cell))
  }

  afield = Structure.all.map(kind => Share { ants: builders[Int(kind)], doing: "in {kind.name}s" })
    + [Share { ants: raiders, doing: "raiding" }]
  [Share { ants: game.colony.ants(:shelter), doing: "sheltering" }]
    + afield.filter(share => share.ants > 0)
    + [Share { ants: game.colony.resting, doing: "resting" }]
}

fn morning(game: Game) -> List<Text> {
  young = game.brood
  due = game.day + nights_to_grow - young.age - 1
  var lines: List<Text> = [
    "--- Day {game.day} of {last_day}, at {cell_name(game.home)} ---",
    "{young.larvae.with_commas()} larvae hatch on day {due}."
      + " They need {young.appetite().with_commas()} food tonight,"
      + " and {young.larder.with_commas()} is stored.",
    census(game),
  ]
  if game.colony.ants(:shelter) < young.shelter_needed() { lines.push(shelter(game)) }
  if game.forest.is_raining {
    lines.push("Rain has washed the scent away, and bridges need half as many ants again.")
  }

  if game.rainy_days.has(Size(game.day + 1)) { lines.push("It will rain tomorrow.") }
  for cell in game.colony.crews() {
    if game.forest.crew_is_short(cell, game.colony.ants(:crew(cell))) {
      lines.push(crew(game, cell))
    }
  }

  if young.forces_move() { lines.push(refusal(:must_move)) }
  lines
}

fn shelter(game: Game) -> Text {
  size = game.colony.ants(:shelter)
  needed = game.brood.shelter_needed()
  if size >= needed {
    return "The shelter has {ants(size)}, and the brood will be warm."
  }

  "The shelter has {ants(size)} but needs {needed.with_commas()}, so some larvae will die of cold."
}

pub fn jobs(game: Game) -> List<Text> {
  [shelter(game)]
    + game.colony.crews().map(cell => crew(game, cell))
    + game.expected_hauls().map(haul => outlook(haul))
    + [census(game)]
}

// An order that changed the jobs, with what came of it that the game doesn't keep.
pub type Deed =
  | raid(Cell)
  | feed(Cell, shortfall: Size)
  | build(Cell, List<Walk>)
  | release(List<Walk>)
  | release_idle(List<Walk>)
  | shelter
  | move(March)

// Tells what an order has done, and ends with the line of jobs.
pub fn deed(done: Deed, before: Game, after: Game) -> List<Text> {
  lines: List<Text> = match done {
    :raid(_) | :feed(_, _) => news(done, before, after)
    :build(cell, walks) =>
      ended_jobs(walks, before, after) + [crew(after, cell)] + news(done, before, after)
    :release(walks) => ended_jobs(walks, before, after) + news(done, before, after)
    :release_idle(walks) => walks_home(walks, before)
    :shelter => [shelter(after)]
    :move(moved) => called_off(before, after) + journey(moved, before) + [arrival(after)]
  }

  lines + [census(after)]
}

// Tells what an order has done to the day's raids, and to the night's meal. `feed` always speaks of
// the meal, and any other order only if it has cost the brood its fill.
fn news(done: Deed, before: Game, after: Game) -> List<Text> {
  ordered_raid: Cell? = if done is :raid(target) | :feed(target, _) { target } else { none }
  (was, now) = (before.expected_hauls(), after.expected_hauls())
  var lines = changed_raids(was, now, ordered_raid)
  lacked = before.brood.shortfall(forage.total_food(was))
  lacking = after.brood.shortfall(forage.total_food(now))
  if done is :feed(_, shortfall) {
    lines.push(prospect(shortfall))
  } else if lacked == 0 and lacking > 0 {
    lines.push("The brood will now be {lacking.with_commas()} food short.")
  }

  lines
}

// Gives the raid that was ordered, if any, and then each other raid whose lines have changed.
fn changed_raids(was: [Haul], now: [Haul], ordered_raid: Cell?) -> List<Text> {
  shown = Map.of(was, haul => (haul.target, outlook(haul)))
  others = now.filter_map(haul => {
    text = outlook(haul)
    if haul.target != ordered_raid and shown.get(haul.target) != text { text } else { none }
  })

  target = ordered_raid else return others
  own = now.first_where(haul => haul.target == target).map(haul => outlook(haul))
  [own else "Nobody will raid {cell_name(target)}."] + others
}

fn prospect(shortfall: Size) -> Text {
  if shortfall == 0 { return "The brood will be fed tonight." }
  "The brood will still be {shortfall.with_commas()} food short."
}

fn outlook(haul: Haul) -> Text {
  prey = haul.prey_found()
  var text = "{ants(haul.sent)} will raid {cell_name(haul.target)}"
    + ", {haul.first_minutes} minutes away, for {prey.with_commas()} prey."
  for jam, stuck in haul.stuck_at { text.add("\n  {ants(stuck)} will jam at {cell_name(jam)}.") }
  for nest, killed in haul.killed_by {
    text.add(
      "\n  Rivals from {cell_name(nest)} will kill {ants(killed)}, unless they're walled in."
    )
  }

  text
}

pub fn scouting(game: Game) -> List<Text> {
  [
    "On the roads that you have:",
    lead_table(game, scout.raids(game)),
    "If you build:",
    lead_table(game, scout.shortcuts(game)),
  ]
}

fn lead_table(game: Game, leads: [Lead]) -> Text {
  if leads.is_empty() { return "The scouts found nothing." }

  var rows: List<List<Text>> = [["Raid", "Prey", "Minutes", "Ants to strip", "Room for"]]
  for lead in leads {
    numbers = [lead.prey, lead.minutes, lead.raiders].map(number => number.with_commas())
    room = lead.narrowest.map(width => width.with_commas()) else "any"
    works =
      (lead.works + lead.nests).map(cell => "{structure_at(game, cell).name} {cell_name(cell)}")
    rows.push([cell_name(lead.target)] + numbers + [room, works.join(", ")])
  }

  unicode.format_table(rows, [:left, :right, :right, :right, :right]).trim_end()
}

pub fn sites(game: Game) -> Text {
  from_home = game.ways()
  best = march.suggested_sites(game.forest, from_home)
  if best.is_empty() { return penned_in }

  var rows: List<List<Text>> = [["Site", "Prey nearby", "Minutes to move"]]
  for site in best {
    proof march.is_in_reach(from_home, game.forest, game.colony, site)
    minutes = march.plan(game.forest, game.colony, game.home, site).minutes
    rows.push([cell_name(site), march.prey_in_range(game.forest, site).with_commas(), "{minutes}"])
  }

  unicode.format_table(rows, [:left, :right, :right]).trim_end()
}

fn journey(moved: March, before: Game) -> List<Text> {
  route = moved.column.trail.map(cell => cell_name(cell)).join(" ")
  ["The shelter unlinks, and the column carries the brood by {route}."]
    + walks_home(moved.crews, before)
}

fn arrival(after: Game) -> Text {
  "Every ant has reached {cell_name(after.home)}, with {after.daylight} minutes of daylight left."
}

// Tells of the evening, and then of the next morning or the season's end.
pub fn end_of_day(evening: Evening, before: Game, after: Game) -> List<Text> {
  next = if after.ending() is some(outcome) { ending(outcome, after) } else { morning(after) }
  forced_move(evening, before)
    + ["--- Evening of day {evening.day} ---"]
    + nightfall(evening, before, after)
    + [""]
    + next
}

// Ends the day in a copy of the game, and tells how it went.
pub fn tonight(game: Game) -> List<Text> {
  var tomorrow = copy game
  evening = tomorrow.end_day()
  ["--- If day {evening.day} ended now ---"]
    + forced_move(evening, game)
    + nightfall(evening, game, tomorrow)
}

// Tells what came of trying some orders. `tried` is the copy of the game that gave these replies.
pub fn trial(take replies: List<Text>, tried: Game, game: Game) -> List<Text> {
  comparison = "That would bring {tried.expected_food().with_commas()} food,"
    + " against {game.expected_food().with_commas()} now. Nothing has changed."
  ["--- Just trying ---"] + replies + tonight(tried) + [comparison]
}

fn forced_move(evening: Evening, before: Game) -> List<Text> {
  if evening.forced_march is some(moved) { return journey(moved, before) }
  if before.brood.forces_move() { [penned_in] } else { [] }
}

fn nightfall(evening: Evening, before: Game, after: Game) -> List<Text> {
  var lines = List<Text>()
  if not evening.hauls.is_empty() { lines.push(haul_table(evening.hauls)) }
  lines.push("Food brought home: {evening.food.with_commas()}. {meal(evening.night)}")
  if evening.night.chilled > 0 {
    lines.push("Larvae lost to cold: {evening.night.chilled.with_commas()}.")
  }

  if evening.night.hatched is some(workers) {
    lines.push("The brood hatches, and the colony gains {ants(workers)}.")
  }

  if not evening.evacuated.is_empty() {
    lines.push("The streams are rising, and the outlying crews leave while they can.")
    lines.append(walks_home(evening.evacuated, before))
  }

  if after.ending() is none { lines.push(forecast(after, evening.food)) }
  lines
}

fn meal(night: Night) -> Text {
  eaten = night.eaten.with_commas()
  if night.eaten < night.appetite {
    return "The brood got {eaten} of the {night.appetite.with_commas()} it needed."
      + "\nLarvae lost to hunger: {night.starved.with_commas()}."
  }

  "The brood ate its fill of {eaten}, and {night.spoiled.with_commas()} spoiled."
}

fn forecast(after: Game, food: Size) -> Text {
  count = "Hungry nights here: {after.brood.hungry_nights}"
  if after.brood.forces_move() { return "{count}. The brood forces a move tomorrow." }

  likely = move_day(after.forced_move_day(food))
  soonest = move_day(after.forced_move_day(0))
  "{count} of {hungry_nights_to_move}. The brood will force a move:"
    + "\n  {likely} at today's haul, or {soonest} if no more food comes."
}

fn move_day(day: Size?) -> Text {
  if day is some(number) { "on day {number}" } else { "not this season" }
}

pub fn ending(outcome: Ending, game: Game) -> List<Text> {
  size = ants(game.colony.size)
  verdict = match outcome {
    :divided =>
      "With {size}, the colony divides. A young queen leads half of it away into the forest."
        + " You win."
    :too_small =>
      "With {size}, the colony is short of the {size_to_divide.with_commas()} that it needs to"
        + " divide. No young queen leaves this year."
  }

  ["--- The season ends ---", verdict]
}

fn haul_table(hauls: [Haul]) -> Text {
  var rows: List<List<Text>> = [["Raid", "Ants", "Minutes", "Food", "Died"]]
  for haul in hauls {
    var notes =
      haul.stuck_at.map((jam, stuck) => "{stuck.with_commas()} jammed at {cell_name(jam)}")
    nests = haul.killed_by.map((nest, _) => cell_name(nest))
    if not nests.is_empty() { notes.push("attacked from {nests.join(" and ")}") }
    if haul.prey_left == 0 { notes.push("stripped") }
    numbers =
      [haul.sent, haul.last_minutes, haul.food, haul.dead].map(number => number.with_commas())
    rows.push([cell_name(haul.target)] + numbers + [notes.join(", ")])
  }

  unicode.format_table(rows, [:left, :right, :right, :right, :right]).trim_end()
}

fn crew(game: Game, cell: Cell) -> Text {
  size = game.colony.ants(:crew(cell))
  state = if game.forest.crew_is_short(cell, size) {
    harm = if structure_at(game, cell) is :wall { "some rivals get out" } else { "it doesn't hold" }
    "It needs {game.forest.crew_needed(cell).with_commas()}, so {harm}."
  } else if roads.passage(game.forest, cell, size)?.width is some(width) {
    "It takes {width.with_commas()} raiders a day."
  } else {
    "It holds."
  }

  "The {crew_name(game, cell)} has {ants(size)}. {state}"
}

fn ended_jobs(walks: [Walk], before: Game, after: Game) -> List<Text> {
  walks_home(walks, before) + called_off(before, after)
}

fn walks_home(walks: [Walk], before: Game) -> List<Text> {
  walks.map(walk => {
    size = before.colony.ants(:crew(walk.from))
    verb = if size == 1 { "walks" } else { "walk" }
    "The {crew_name(before, walk.from)} comes apart, and {ants(size)} {verb} home."
  })
}

// Names the raids that an order has cut off.
fn called_off(before: Game, after: Game) -> List<Text> {
  dropped = before.colony.raids().filter(cell => after.colony.ants(:raid(cell)) == 0)
  dropped.map(cell => "The raid on {cell_name(cell)} is called off.")
}

pub fn refusal(reason: Refusal) -> Text {
  match reason {
    :too_few_ants(available) =>
      "Not enough ants are free for that. You have {available.with_commas()}."
    :wrong_ground(:bridge) => "A bridge goes on a stream (~)."
    :wrong_ground(:ramp) => "A ramp goes on a log (=) or on roots (%)."
    :wrong_ground(:wall) => "A wall goes on a nest of rivals (X)."
    :not_open_ground | :bad_site(:not_open_ground) => "That has to be open ground."
    :no_prey => "There's no prey around there."
    :prey_taken => "Today's other raids will take all the prey around there."
    :already_fed => "The brood will be fed without that raid."
    :adds_no_food => "A raid there would only jam, or add no food."
    :no_way_there | :bad_site(:no_way_there) => "The ants have no way to get there."
    :must_move => "The hungry brood allows no raids until the colony moves. Type move for sites,"
      + " or go to let the ants spend the day finding their own."
    :has_moved => "The colony has already moved today."
    :no_daylight => "The march took all day, so it's too late to raid."
    :too_little_daylight => "There isn't enough daylight for that raid."
    :bad_site(:too_near) => "A new home has to be at least {march.fewest_steps} steps away."
    :bad_site(:too_far) => "The brood can't be carried for more than {march.most_minutes} minutes."
    :nobody_there => "No ants have a job there."
    :nothing_idle => "No bridge or ramp is idle."
  }
}

fn structure_at(game: Game, cell: Cell) -> Structure {
  structure_for(game.forest.tiles[cell].terrain) else panic("crews are only where they can build")
}

fn crew_name(game: Game, cell: Cell) -> Text {
  "{structure_at(game, cell).name} at {cell_name(cell)}"
}

fn ants(count: Int) -> Text {
  if count == 1 { "1 ant" } else { "{count.with_commas()} ants" }
}
