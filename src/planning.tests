// Plans the night's meal as a player does, and holds the game to what it showed.
import ./game { Game }
import ./session { Session }
import ./sketch { at, sketch }

fn Session.say(edit self, line: Str) -> ignorable Text { @reply(line).join("\n") }

// Ends the day, and returns its evening in the form that `tonight` should have given it.
fn Session.evening_of(edit self, day: Int) -> List<Text> {
  lines = @reply("go")
  blank = lines.find("") else panic("a blank line follows the evening")
  ["--- If day {day} ended now ---"]
    + lines[..blank].filter(line => line != "--- Evening of day {day} ---")
}

test "tonight shows the evening that go then gives, whatever happens in it" {
  (ground, event) = each(
    ("....*", "The shelter unlinks"),
    ("..~.*", "There's no site within reach"),
    (".~.~*", "The streams are rising"),
    (".", "The brood hatches"),
  )
  var session = Session.new(Game.starting_in(sketch([ground]), at("A1"), rainy_days: [2]))
  var season = List<Text>()
  for line in ["bridge b1", "bridge d1"] { session.say(line) }
  for day in 1..=36 {
    before = session
    shown = session.reply("tonight")
    expect session == before
    expect shown == session.evening_of(day)
    season.append(shown)
  }

  expect season.any(line => line.starts_with(event))
}
