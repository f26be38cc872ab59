// What the log keeps of each ruling and each missed turn.
import json { Json }
import ./game { Move }
import ./setup { Setup }

// Anyone can send a huge message, so the log keeps only this much of its subject and its text.
const excerpt_bytes = 8192

// A rejection keeps the words that its sender was given.
pub type Verdict = accepted(Move) | rejected(reason: Text)

// One message that named a game and the ruling on it, or a missed turn, which has no message.
// `version` is the board's after that ruling.
pub data Entry {
  key: Text?,
  judged_at: Moment,
  sender: Text?,
  subject: Text,
  text: Text,
  verdict: Verdict,
  version: Size,
  has_standard_key: Bool = false,  // identity.stet explains the kinds of key.
}

pub Entry is Json

pub fn Entry.move(self) -> Move? {
  if @verdict is :accepted(move) { move } else { none }
}

pub fn Entry.is_from_player(self, setup: Setup) -> Bool {
  @sender is some(address) and setup.seat_of(address) is not none
}

pub spec fn moves_in(log: [Entry]) -> [Move] { log.filter_map(entry => entry.move()) }

pub fn excerpt(text: Str) -> Text {
  if text.size <= excerpt_bytes { text } else { "{text.first_bytes(excerpt_bytes)}…" }
}
