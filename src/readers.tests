// Helpers that read the game's replies as a player does.
import ./grid { Cell, parse_cell }

pub fn number_in(text: Str) -> Int {
  text.replace(",", "").to_int() else panic("it's not a number")
}

// Reads the number that follows some words, or 0 if the words aren't there.
pub fn number_after(words: Str, reply: Str) -> Int {
  unwrapped = reply.replace("\n", " ")
  (_, some(rest)) = unwrapped.cut_text(words) else return 0
  number_in((rest.words().first() else panic("no number follows")).trim_suffix("."))
}

// Returns the words in each row of a table, whose rows begin with a square.
pub fn rows_in(reply: Str) -> List<List<Text>> {
  unwrapped = reply.replace("\n ", " ")  // A long row goes on in an indented line.
  rows = unwrapped.lines().map(line => line.words().map(word => "{word.trim_suffix(",")}"))
  rows.filter(row => row.size >= 3 and parse_cell(row[0]) is not none and row[1][0].is_digit())
}

// Reads a line such as "10,000 ants = 3,000 sheltering + 7,000 resting".
pub fn read_census(reply: Str) -> (Int, List<(Int, Text)>) {
  from_the_end = reply.lines().reversed()
  start = from_the_end.find_where(line => line.contains(" ants = ")) else panic("it has no census")
  line = from_the_end[..=start].reversed().join(" ")  // A long one is wrapped.
  (total, some(parts)) = line.cut_text(" ants = ") else panic("it was found above")
  shares = parts.split_text(" + ").map(part => {
    (count, some(job)) = part.cut(' ') else panic("a share has no job")
    (number_in(count), "{job}")
  })

  (number_in(total), shares)
}

pub fn count_of(job: Str, reply: Str) -> Int {
  read_census(reply).1.sum(share => if share.1.starts_with(job) { share.0 } else { 0 })
}

pub fn ants_walking_home(reply: Str) -> Int {
  reply.lines().sum(line => number_after(" comes apart, and ", line))
}

pub fn larvae_in(morning: Str) -> Int {
  line = morning.lines().first_where(line => line.contains(" larvae hatch")) else panic("no larvae")
  number_in(line.cut(' ').0)
}

// The two days in an evening's warning. A day that's "not this season" is none.
pub data Warning { at_this_haul: Int?, with_no_food: Int? }

pub fn read_warning(reply: Str) -> Warning {
  (_, some(warning)) = reply.cut_text("will force a move:\n  ") else panic("it has no warning")
  (likely, some(rest)) = warning.cut_text(" at today's haul, or ") else panic("a day is missing")
  (soonest, some(_)) = rest.cut_text(" if no more food comes.") else panic("a day is missing")
  Warning { at_this_haul: read_day(likely), with_no_food: read_day(soonest) }
}

fn read_day(words: Str) -> Int? {
  if words == "not this season" { return none }
  number_in(words.strip_prefix("on day ") else panic("it's not a day"))
}

// What a reply says of one raid. Its text includes the lines on jams and rivals.
pub data Promise { target: Cell, ants: Int, prey: Int, text: Text }

pub fn read_promises(reply: Str) -> List<Promise> {
  var promises = List<Promise>()
  for line in reply.lines() {
    if line.starts_with("  ") { promises[promises.size - 1].text.add("\n{line}") }
    [count, _, "will", "raid", square, ..] = line.words().list() else continue
    target = parse_cell(square.trim_suffix(",")) else panic("it names no square")
    promises.push(Promise {
      target,
      ants: number_in(count),
      prey: number_after(" for ", line),
      text: line,
    })
  }

  promises
}

// Reads the square and the number of ants from each line that has these words.
pub fn read_losses(words: Str, reply: Str) -> Map<Cell, Int> {
  Map.of(reply.lines().filter(line => line.contains(words)), line => {
    square = line.words().filter_map(word => parse_cell(word.trim_suffix("."))).first()
    count = line.words().first_where(word => word[0].is_digit())
    (square else panic("it names no square"), number_in(count else panic("it has no number")))
  })
}
