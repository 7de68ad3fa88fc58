// A conversation with the player: each line that's typed gets some lines in reply.
import unicode/wrapping
import ./chart
import ./command { Command, Misread }
import ./game { Game, Refusal }
import ./report

const help: [u8] = embed "help.txt"
const rules: [u8] = embed "rules.txt"
const line_width = 79

pub type Session { game: Game, has_quit: Bool = false }

pub fn Session.new(take game: Game) -> Session { Session { game } }

pub fn Session.is_over(self) -> Bool { @has_quit or @game.ending() is not none }

pub fn Session.opening(self) -> List<Text> {
  fitted([chart.map(@game), chart.legend, "", report.goal(), ""] + report.morning(@game))
}

pub fn Session.reply(edit self, line: Str) -> List<Text> {
  // A line that isn't understood, or an order that's refused, changes nothing.
  claim identical(self, old self) or Session.obey returned _

  paragraphs = {
    order = command.parse(line) else return []
    @obey(order)
  } catch e {
    match e {
      Misread(mistake) => [mistake.message]
      Refusal(reason) => [report.refusal(reason)]
    }
  }

  fitted(paragraphs)
}

fn Session.obey(edit self, order: Command) -> List<Text> {
  claim if fails { identical(self, old self) }
  claim if order is :tonight | :trial(_) { identical(self, old self) }

  before = @game
  match order {
    :raid(target, amount) => {
      @game.raid(target, amount)
      report.changes(before, @game, target) + [report.census(@game)]
    }
    :feed(target) => {
      shortfall = @game.feed(target)
      report.feed(before, @game, target, shortfall) + [report.census(@game)]
    }
    :build(structure, cell, amount) => {
      walks = @game.build(structure, cell, amount)
      report.walks(before, walks)
        + report.called_off(before, @game)
        + [report.crew(@game, cell)]
        + report.changes(before, @game)
        + [report.census(@game)]
    }
    :shelter(amount) => {
      @game.shelter(amount)
      [report.shelter(@game), report.census(@game)]
    }
    :release(cell) => {
      walks = @game.release(cell)
      report.walks(before, walks)
        + report.called_off(before, @game)
        + report.changes(before, @game)
        + [report.census(@game)]
    }
    :release_idle => {
      walks = @game.release_idle()
      report.walks(before, walks) + [report.census(@game)]
    }
    :move(site) => {
      journey = @game.move(site)
      report.called_off(before, @game)
        + report.journey(before, journey)
        + [report.arrival(@game), report.census(@game)]
    }
    :sites => [report.sites(@game)]
    :tonight => report.tonight(@game)
    :trial(lines) => @trial(lines)
    :go => {
      evening = @game.end_day()
      next = if @game.ending() is some(ending) {
        report.ending(ending, @game)
      } else {
        report.morning(@game)
      }

      report.evening(evening, before, @game) + [""] + next
    }
    :scout => report.scouting(@game)
    :jobs => report.jobs(@game)
    :scent => [chart.scent(@game), chart.scent_legend]
    :map => [chart.map(@game), chart.legend]
    :rules => [rules.utf8_lossy().trim_end()]
    :help => [help.utf8_lossy().trim_end()]
    :quit => {
      @has_quit = true
      ["You leave the colony to the forest."]
    }
  }
}

// Gives these orders to a copy of the session, which is then thrown away.
fn Session.trial(self, lines: [Text]) -> List<Text> {
  var tried = copy self, replies: List<Text> = ["--- Just trying ---"]
  for line in lines { replies.append(tried.reply(line)) }

  replies + report.tonight(tried.game) + [report.comparison(tried.game, @game)]
}

// Splits paragraphs into lines, and wraps those that are too long for a terminal.
fn fitted(paragraphs: [Text]) -> List<Text> {
  var lines = List<Text>()
  for paragraph in paragraphs {
    for line in paragraph.split('\n') {
      if line.size <= line_width { lines.push(line) } else { lines.append(wrapped(line)) }
    }
  }

  lines
}

// A row of a table is wrapped within its last column. Columns are at least two spaces apart.
fn wrapped(line: Str) -> List<Text> {
  last_column = line.split_text("  ").last() else panic("a split has at least one part")
  indent = line.size - last_column.size
  var rows = wrapping.at_spaces(last_column, F64(line_width - indent), text => F64(text.size))
  for i in 0..rows.size {
    rows[i].insert(0, if i == 0 { line[..indent] } else { " ".repeat(indent) })
  }

  rows
}
