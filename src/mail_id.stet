// Names the referee's own mails, so that an answer to one can be recognized. A player may answer
// any mail that was ever sent, so these names must never change.
import codec
import sha256
import ./setup { Setup }

// A reply is named by the key of its letter, and other mail by the turn that its form is for.
pub type MailId = reply(key: Text) | reminder(turn: Text) | notice(turn: Text)

// The time tells this game from an earlier one with the same name.
pub fn turn_id(game: Str, version: Size, started_at: Moment) -> Text {
  codec.hex(sha256.sha256("{game} {version} {started_at}")[..16])
}

// What the mail's Message-ID has before its @.
pub fn MailId.local_part(self) -> Text {
  match self {
    :reply(key) => "reply-{key}"
    :reminder(turn) => "reminder-{turn}"
    :notice(turn) => "notice-{turn}"
  }
}

// Returns none unless the Message-ID is one that this referee could have written.
pub fn MailId.parse(message_id: Str, setup: Setup) -> MailId? {
  (local_part, domain) = message_id.cut('@')
  if not (try domain).equals_no_case_ascii(id_domain(setup.referee.address)) { return none }
  (kind, some(name)) = local_part.cut('-') else return none
  match kind {
    "reply" => MailId.reply(name)
    "reminder" => MailId.reminder(name)
    "notice" => MailId.notice(name)
    else => none
  }
}

// What smtp puts after the @ of a Message-ID, for mail from this address.
fn id_domain(address: Str) -> Str {
  if address.cut('@').1 is some(domain) and domain.is_ascii() { domain } else { "localhost" }
}
