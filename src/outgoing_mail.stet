// Writes the reply to a letter, a reminder or a notice, ready to be added to the outgoing mailbox.
import json { Json }
import printf
import smtp
import extra/mbox
import ./letter { Letter }
import ./log_entry { Entry }
import ./mail_id { MailId, turn_id }
import ./referee { Referee }
import ./request { subject_tag }
import ./wording

// The longest ID that smtp can cite in a header.
const max_id_bytes = 898

// A reply, a reminder or a notice. `text` is as a mailbox holds it.
pub data OutgoingMail { text: Text }

pub OutgoingMail is Json

// Call this straight after `judge` has returned the entry, since it describes the game as it is.
pub fn OutgoingMail.reply(referee: Referee, letter: Letter, entry: Entry) -> OutgoingMail {
  own = referee.setup.referee.mailbox()

  // If there's nobody to write back to, the host gets the reply.
  to = if letter.sender is some(address) { smtp.Mailbox { name: "", address } } else { own }
  mail = smtp.Mail {
    sender: own,
    to: [to],
    cc: copied_players(referee, entry),
    subject: subject_for(entry.subject, referee.setup.name),
    text: body(referee, entry),
    headers: thread_headers(letter),
  }

  finish(mail, entry.judged_at, :reply(letter.identity.key))
}

// Returns none unless a reminder is owed. However often it's composed, it has one Message-ID.
pub fn OutgoingMail.reminder(referee: Referee) -> OutgoingMail? {
  timer = try referee.clock.timer
  :owed(now) = timer.reminder else return none
  seat = referee.game.current().turn else panic("a finished game has no timer")
  mail = smtp.Mail {
    sender: referee.setup.referee.mailbox(),
    to: [referee.setup.players[seat].mailbox()],
    subject: "{subject_tag(referee.setup.name)} Reminder: it's your turn",
    text: "Reminder: it's your turn.\n\n{wording.report(referee)}",
  }

  finish(
    mail,
    now,
    :reminder(turn_id(referee.setup.name, referee.game.version(), timer.started_at)),
  )
}

// Call this straight after `call_miss` has returned the entry.
pub fn OutgoingMail.notice(referee: Referee, entry: Entry) -> OutgoingMail {
  account = wording.account_of_move(referee, entry.version - 1)
  mail = smtp.Mail {
    sender: referee.setup.referee.mailbox(),
    to: referee.setup.players.map(player => player.mailbox()),
    subject: "{subject_tag(referee.setup.name)} {account}",
    text: "{account}.\n\n{wording.report(referee)}",
  }

  finish(
    mail,
    entry.judged_at,
    :notice(turn_id(referee.setup.name, entry.version, entry.judged_at)),
  )
}

fn finish(take mail: smtp.Mail, now: Moment, id: MailId) -> OutgoingMail {
  // Even mail that answers nothing has this mark, since it's the one that no referee answers.
  mail.headers.push(smtp.Header { name: "Auto-Submitted", value: "auto-replied" })
  mail.text = without_controls(mail.text)

  var written = "", stored = List<u8>()
  mail.write(now, id.local_part(), edit written) catch e {
    panic("a mail's fields are all cleaned, but {e}")
  }

  message = mbox.Message {
    bytes: written.replace("\r\n", "\n").into_bytes(),
    sender: mail.sender.address.as_str(),
    received_at: now,
  }

  mbox.write(message, edit stored)
  OutgoingMail { text: stored.into_text() else panic("a mail is written from text") }
}

// A reason may repeat a sender's words, and the mail may be read in a terminal.
fn without_controls(text: Str) -> Text {
  var safe = ""
  for c in text.chars {
    safe.push_char(if c.is_unsafe_to_print() and c is not '\n' | '\t' { '\u{fffd}' } else { c })
  }

  safe
}

// The other players need the new board too.
fn copied_players(referee: Referee, entry: Entry) -> List<smtp.Mailbox> {
  :accepted(move) = entry.verdict else return []
  var others = referee.setup.players.map(player => player.mailbox())
  _ = others.remove(move.seat)
  others
}

// With the tag, a player who answers the reply names the game even without a Game line.
fn subject_for(original: Str, game: Str) -> Text {
  var subject = printf.replace_control_chars(original.replace("\t", " "))
  if subject.lower_ascii().starts_with("re:") { subject = subject[3..].trim() }
  tag = subject_tag(game)
  if subject.lower_ascii().contains(tag) { "Re: {subject}" } else { "Re: {tag} {subject}".trim() }
}

fn body(referee: Referee, entry: Entry) -> Text {
  match entry.verdict {
    :accepted(move) =>
      "Accepted: {wording.account_of_move(referee, move.version)}.\n\n{wording.report(referee)}"
    :rejected(reason) if entry.is_from_player(referee.setup) =>
      "Rejected: {reason}\n\n{wording.prompt(referee)}"
    :rejected(reason) => "Rejected: {reason}\n"
  }
}

fn thread_headers(letter: Letter) -> List<smtp.Header> {
  var headers = List<smtp.Header>(), thread = letter.references.filter(id => can_cite(id))
  if letter.message_id is some(id) and can_cite(id) {
    headers.push(smtp.Header { name: "In-Reply-To", value: "<{id}>" })
    thread.push(id)
  }

  if not thread.is_empty() {
    headers.push(smtp.Header { name: "References", value: thread.map(id => "<{id}>").join(" ") })
  }

  headers
}

fn can_cite(id: Str) -> Bool {
  id.size <= max_id_bytes and id.bytes.all(c => c is '!'..='~') and not id.contains("=?")
}
