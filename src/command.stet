// Reads what the player types.
import ./forest { Structure }
import ./game { Amount }
import ./grid { Cell, parse_cell }

pub type Command =
  | raid(Cell, Amount)
  | feed(Cell)
  | build(Structure, Cell, Amount)
  | shelter(Amount)
  | release(Cell)
  | release_idle
  | move(Cell)
  | sites
  | tonight
  | trial(List<Text>)  // Each line is read in its turn, so that a mistake stops only that one.
  | go
  | scout
  | jobs
  | map
  | scent
  | rules
  | help
  | quit

pub table Misread | message: Str {
  unknown         | "That isn't an order. Type help to see them all."
  no_cell         | "Name a square from A1 to X16, such as K7."
  bad_amount      | "Give a number of ants, such as 500, or the word all."
  extra_words     | "That order has too many words. Type help to see how it goes."
  nothing_to_try  | "Give the orders to try, such as try move K7; feed K7."
  cannot_try      | "You can try any order but go, quit and try."
}

// Returns none for a blank line.
pub fn parse(line: Str) -> Command? {
  lowered = line.lower_ascii()
  words = lowered.words().list()
  verb = try words.first()
  rest = words[1..]
  if Structure.from_name(verb) is some(structure) {
    return :build(structure, first_cell(rest), only_amount(rest[1..]))
  }

  match verb {
    "raid" => :raid(first_cell(rest), only_amount(rest[1..]))
    "feed" => :feed(only_cell(rest))
    "shelter" => :shelter(only_amount(rest))
    "release" => if rest is ["idle"] { :release_idle } else { :release(only_cell(rest)) }
    "move" => if rest.is_empty() { :sites } else { :move(only_cell(rest)) }
    "tonight" => alone(:tonight, rest)
    "try" => :trial(lines_to_try(rest.join(" ")))
    "go" => alone(:go, rest)
    "scout" => alone(:scout, rest)
    "jobs" => alone(:jobs, rest)
    "map" => alone(:map, rest)
    "scent" => alone(:scent, rest)
    "rules" => alone(:rules, rest)
    "help" | "?" => alone(:help, rest)
    "quit" => alone(:quit, rest)
    else => fail Misread.unknown
  }
}

fn lines_to_try(text: Str) -> List<Text> {
  var lines = List<Text>()
  for line in text.split(';') {
    verb = line.words().first() else continue
    if verb is "go" | "quit" | "try" { fail Misread.cannot_try }
    lines.push(line.trim())
  }

  if lines.is_empty() { fail Misread.nothing_to_try }
  lines
}

fn alone(command: Command, rest: [Str]) -> Command {
  if not rest.is_empty() { fail Misread.extra_words }
  command
}

fn first_cell(words: [Str]) -> Cell {
  word = words.first() else fail Misread.no_cell
  parse_cell(word) else fail Misread.no_cell
}

fn only_cell(words: [Str]) -> Cell {
  if words.size > 1 { fail Misread.extra_words }
  first_cell(words)
}

fn only_amount(words: [Str]) -> Amount {
  if words.size > 1 { fail Misread.extra_words }
  word = words.first() else return :usual
  if word == "all" { return :all }

  // Reports print their numbers with commas, so they may be typed that way.
  number = word.replace(",", "").parse_digits(10) else fail Misread.bad_amount
  :exactly(Size.of(number) else fail Misread.bad_amount)
}

expect parse(" \t") is none
expect parse("Bridge b1") == :build(:bridge, 1, :usual)
expect parse("  ramp  A2 1,200 ") == :build(:ramp, 24, :exactly(1200))
expect parse("bridge b1 all") == :build(:bridge, 1, :all)
expect parse("dance") fails :unknown
expect parse(each("bridge", "raid", "feed")) fails :no_cell
expect parse("release z9") fails :no_cell
expect parse("bridge b1 -5") fails :bad_amount
expect parse("bridge b1 99999999999999999999") fails :bad_amount
expect parse("map b1") fails :extra_words
expect parse(each("feed b1 all", "tonight 2")) fails :extra_words
expect parse(" Release  IDLE ") == :release_idle
expect parse("release {each("idle 5", "idle idle", "b1 idle")}") fails :extra_words
expect parse(each("release", "release idler", "bridge idle")) fails :no_cell
expect parse("TRY ;Move K7;; \t;gone;") == :trial(["move k7", "gone"])
expect parse(each("try", "try ; ;")) fails :nothing_to_try
expect parse("try map;{each("GO", " Quit ", "go on", "try map")}; jobs") fails :cannot_try
