// Holds a session to its exact words.
import ./game { Game }
import ./session { Session }

// Each order is marked by ">", and followed by the whole of its reply.
pub fn check_transcript(transcript: Str, seed: u64 = 1) {
  var session = Session.new(Game.new(seed))
  for exchange in transcript.split_text("\n\n> ") {
    (order, some(reply)) = exchange.cut('\n') else panic("an order has no reply")
    expect session.reply(order.trim_prefix("> ")).join("\n") == reply
  }
}
