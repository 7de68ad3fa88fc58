// Helpers that talk to a session, and hold it to its exact words.
import ./game { Game }
import ./session { Session }

pub fn say(edit session: Session, line: Str) -> ignorable Text { session.reply(line).join("\n") }

// Each order is marked by ">", and followed by the whole of its reply.
pub fn check_transcript(transcript: Str, seed: u64 = 1) {
  var session = Session.new(Game.new(seed))
  for exchange in transcript.split_text("\n\n> ") {
    (order, some(reply)) = exchange.cut('\n') else panic("an order has no reply")
    expect say(edit session, order.trim_prefix("> ")) == reply
  }
}
