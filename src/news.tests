// What an order's reply tells of the other raids, and of the night's meal.
import random { Rng }
import ./game { Game }
import ./grid { Cell, cell_name, parse_cell }
import ./orders { crowded_orders }
import ./readers { Promise, number_after, read_promises, rows_in }
import ./session { Session }
import ./transcript { check_transcript, say }

test "a release tells what it does to the other raids, and to the meal" {
  check_transcript("""
    > bridge h9
    The bridge at H9 has 400 ants. It takes 2,400 raiders a day.
    10,000 ants = 3,000 sheltering + 400 in bridges + 6,600 resting

    > feed f9
    2,400 ants will raid F9, 70 minutes away, for 551 prey.
    The brood will still be 70 food short.
    10,000 ants = 3,000 sheltering + 400 in bridges + 2,400 raiding + 4,200 resting

    > feed m9
    175 ants will raid M9, 0 minutes away, for 1,337 prey.
    The brood will be fed tonight.
    10,000 ants = 3,000 sheltering + 400 in bridges + 2,575 raiding + 4,025 resting

    > try release h9
    --- Just trying ---
    The bridge at H9 comes apart, and 400 ants walk home.
    2,400 ants will raid F9, 250 minutes away, for 551 prey.
      1,400 ants will jam at J5.
      Rivals from E5 will kill 100 ants, unless they're walled in.
    The brood will now be 290 food short.
    10,000 ants = 3,000 sheltering + 2,575 raiding + 4,425 resting
    --- If day 1 ended now ---
    Raid   Ants  Minutes  Food  Died
    F9    2,400      254    40   123  1,400 jammed at J5, attacked from E5
    M9      175        0    70     1
    Food brought home: 110. The brood got 110 of the 400 it needed.
    Larvae lost to hunger: 725.
    Hungry nights here: 1 of 3. The brood will force a move:
      on day 4 at today's haul, or on day 4 if no more food comes.
    That would bring 110 food, against 400 now. Nothing has changed.

    > release m9
    The raid on M9 is called off.
    The brood will now be 70 food short.
    10,000 ants = 3,000 sheltering + 400 in bridges + 2,400 raiding + 4,200 resting
    """)
}

test "a raid, a wall or a bridge repeats the raids whose jams or rivals it changes" {
  check_transcript("""
    > bridge h9
    The bridge at H9 has 400 ants. It takes 2,400 raiders a day.
    10,000 ants = 3,000 sheltering + 400 in bridges + 6,600 resting

    > raid f9 2400
    2,400 ants will raid F9, 70 minutes away, for 551 prey.
    10,000 ants = 3,000 sheltering + 400 in bridges + 2,400 raiding + 4,200 resting

    > feed m9
    175 ants will raid M9, 0 minutes away, for 1,337 prey.
    The brood will be fed tonight.
    10,000 ants = 3,000 sheltering + 400 in bridges + 2,575 raiding + 4,025 resting

    > raid b10 2400
    2,400 ants will raid B10, 120 minutes away, for 1,005 prey.
      1,200 ants will jam at H9.
      Rivals from A11 will kill 120 ants, unless they're walled in.
    2,400 ants will raid F9, 70 minutes away, for 551 prey.
      1,200 ants will jam at H9.
    The brood will now be 73 food short.
    10,000 ants = 3,000 sheltering + 400 in bridges + 4,975 raiding + 1,625 resting

    > wall a11
    The wall at A11 has 400 ants. It holds.
    2,400 ants will raid B10, 120 minutes away, for 1,005 prey.
      1,200 ants will jam at H9.
    10,000 ants = 3,000 sheltering + 400 in bridges + 400 in walls + 4,975 raiding
    + 1,225 resting

    > bridge h9 800
    The bridge at H9 has 800 ants. It takes 4,800 raiders a day.
    2,400 ants will raid F9, 70 minutes away, for 551 prey.
    2,400 ants will raid B10, 120 minutes away, for 1,005 prey.
    10,000 ants = 3,000 sheltering + 800 in bridges + 400 in walls + 4,975 raiding
    + 825 resting

    > bridge h9 400
    The bridge at H9 has 400 ants. It takes 2,400 raiders a day.
    2,400 ants will raid F9, 70 minutes away, for 551 prey.
      1,200 ants will jam at H9.
    2,400 ants will raid B10, 120 minutes away, for 1,005 prey.
      1,200 ants will jam at H9.
    The brood will now be 62 food short.
    10,000 ants = 3,000 sheltering + 400 in bridges + 400 in walls + 4,975 raiding
    + 1,225 resting

    > raid b10 0
    Nobody will raid B10.
    2,400 ants will raid F9, 70 minutes away, for 551 prey.
    10,000 ants = 3,000 sheltering + 400 in bridges + 400 in walls + 2,575 raiding
    + 3,625 resting
    """)
}

test "after any order, the last lines shown for each raid are true, and a lost meal is told" {
  set_time_limit(120s)
  seed = u64(each(0..30))
  var session = Session.new(Game.new(seed)), rng = random.new(seed)
  for _ in 0..4 {
    orders = fickle_orders(edit session, edit rng)
    check_replies(edit session, orders)
    say(edit session, "go")
  }
}

test "among raids that share their prey, the last lines shown for each are true" {
  set_time_limit(120s)
  seed = u64(each(0..100))
  game = Game.new(seed)
  var session = Session.new(game), rng = random.new(seed)
  check_replies(edit session, crowded_orders(game, edit rng))
}

// Follows two of the scouts' leads, and then changes its mind about the jobs on their ways.
fn fickle_orders(edit session: Session, edit rng: Rng) -> List<Text> {
  leads = rows_in(say(edit session, "scout"))
  var jobs = List<(Text, Text)>(), orders = List<Text>()
  for _ in 0..2 {
    lead = rng.choice(leads) else return []
    for at in 5..lead.size by 2 { jobs.push((lead[at], lead[at + 1])) }
    jobs.push(("raid", lead[0]))
  }

  for (verb, square) in jobs {
    orders.push(if verb == "raid" { "raid {square} {rng.below(3000)}" } else { "{verb} {square}" })
  }

  for _ in 0..6 {
    (verb, square) = jobs[rng.below(jobs.size)]
    orders.push(match rng.below(24) {
      0 => "feed {square}"
      1 => "move {square}"
      2 | 3 => "shelter {rng.below(3000)}"
      4 | 5 => "release idle"
      6..=11 => "release {square}"
      12..=15 => "{verb} {square}"
      else => "{verb} {square} {100 * rng.below(10)}"
    })
  }

  orders
}

fn Session.food_lacking(edit self) -> Int {
  evening = say(edit self, "tonight")
  got = number_after("The brood got ", evening)
  number_after("The brood got {got.with_commas()} of the ", evening) - got
}

// Gives a day's orders, and remembers the last lines that each raid was shown with.
fn check_replies(edit session: Session, orders: [Text]) {
  var shown = Map<Cell, Text>(), lacked = session.food_lacking()
  for order in orders {
    reply = say(edit session, order)
    jobs = say(edit session, "jobs")
    raids = read_promises(jobs)
    lacking = session.food_lacking()
    if reply.contains(" ants = ") {  // It was accepted.
      changed = raids.filter(raid => shown.get(raid.target) != raid.text)
      check_news(order, reply, jobs, changed, lacked, lacking)
    }

    for promise in read_promises(reply) { shown[promise.target] = promise.text }
    for raid in raids { expect shown.get(raid.target) == raid.text }
    lacked = lacking
  }
}

// A reply has its own raid, the others that changed and any word on the brood, just before the line
// of jobs. It has no other raid or warning.
fn check_news(order: Str, reply: Str, jobs: Str, changed: [Promise], lacked: Int, lacking: Int) {
  raids = read_promises(jobs)
  words = order.words().list()
  own = if words[0] is "raid" | "feed" { parse_cell(words[1]) } else { none }
  told = raids.filter(raid => raid.target == own) + changed.filter(raid => raid.target != own)
  expect read_promises(reply) == told

  var news = told.map(raid => raid.text)
  if own is some(target) and raids.all(raid => raid.target != target) {
    news.insert(0, "Nobody will raid {cell_name(target)}.")
  }

  is_warned = words[0] is not "feed" | "move" and lacked == 0 and lacking > 0
  if is_warned {
    news.push("The brood will now be {lacking.with_commas()} food short.")
  }

  if words[0] == "feed" {
    fate = if lacking == 0 {
      "be fed tonight"
    } else {
      "still be {lacking.with_commas()} food short"
    }

    news.push("The brood will {fate}.")
  }

  expect reply.contains("will now be") == is_warned

  lines = jobs.lines()
  census_at = lines.find_where(line => line.contains(" ants = ")) else panic("it has no census")
  ending = (news + [lines[census_at..].join("\n")]).join("\n")
  expect if own is none { reply.ends_with(ending) } else { reply == ending }
}
