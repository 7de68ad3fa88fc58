// A conversation with the player: each line that's typed gets some lines in reply.
import unicode/wrapping
import ./command { Command, Misread }
import ./game { Game, Refusal }
import ./report

const help: [u8] = embed "help.txt"
const rules: [u8] = embed "rules.txt"
const line_width = 79

pub type Session { game: Game, has_quit: Bool = false }

pub fn Session.new(take game: Game) -> Session { Session { game } }

pub fn Session.is_over(self) -> Bool { @has_quit or @game.ending() is not none }

pub fn Session.opening(self) -> List<Text> { fitted(report.opening(@game)) }

pub fn Session.reply(edit self, line: Str) -> List<Text> {
  // A line that isn't understood, or an order that's refused, changes nothing.
  claim identical(self, old self) or Session.obey returned _

  paragraphs = {
    order = command.parse(line) else return []
    @obey(order)
  } catch e {
    match e {
      Misread(mistake) => [mistake.message]
      Refusal(reason) => [report.refusal(reason)]
    }
  }

  fitted(paragraphs)
}

fn Session.obey(edit self, order: Command) -> List<Text> {
  claim if fails { identical(self, old self) }
  claim if order is :tonight | :trial(_) { identical(self, old self) }

  before = @game
  match order {
    :raid(target, amount) => {
      @game.raid(target, amount)
      report.deed(:raid(target), before, @game)
    }
    :feed(target) => {
      shortfall = @game.feed(target)
      report.deed(:feed(target, shortfall), before, @game)
    }
    :build(structure, cell, amount) => {
      walks = @game.build(structure, cell, amount)
      report.deed(:build(cell, walks), before, @game)
    }
    :shelter(amount) => {
      @game.shelter(amount)
      report.deed(:shelter, before, @game)
    }
    :release(cell) => {
      walks = @game.release(cell)
      report.deed(:release(walks), before, @game)
    }
    :release_idle => {
      walks = @game.release_idle()
      report.deed(:release_idle(walks), before, @game)
    }
    :move(site) => {
      journey = @game.move(site)
      report.deed(:move(journey), before, @game)
    }
    :go => {
      evening = @game.end_day()
      report.end_of_day(evening, before, @game)
    }
    :sites => [report.sites(@game)]
    :tonight => report.tonight(@game)
    :trial(lines) => @trial(lines)
    :scout => report.scouting(@game)
    :jobs => report.jobs(@game)
    :scent => report.scent(@game)
    :map => report.map(@game)
    :rules => [rules.utf8_lossy().trim_end()]
    :help => [help.utf8_lossy().trim_end()]
    :quit => {
      @has_quit = true
      ["You leave the colony to the forest."]
    }
  }
}

// Gives these orders to a copy of the session, which is then thrown away.
fn Session.trial(self, lines: [Text]) -> List<Text> {
  var tried = copy self, replies = List<Text>()
  for line in lines { replies.append(tried.reply(line)) }

  report.trial(replies, tried.game, @game)
}

// Splits paragraphs into lines, and wraps those that are too long for a terminal.
fn fitted(paragraphs: [Text]) -> List<Text> {
  var lines = List<Text>()
  for paragraph in paragraphs {
    for line in paragraph.split('\n') {
      if line.size <= line_width { lines.push(line) } else { lines.append(wrapped(line)) }
    }
  }

  lines
}

// A row of a table is wrapped within its last column. Columns are at least two spaces apart.
fn wrapped(line: Str) -> List<Text> {
  last_column = line.split_text("  ").last() else panic("a split has at least one part")
  indent = line.size - last_column.size
  var rows = wrapping.at_spaces(last_column, F64(line_width - indent), text => F64(text.size))
  for i in 0..rows.size {
    rows[i].insert(0, if i == 0 { line[..indent] } else { " ".repeat(indent) })
  }

  rows
}
