// What makes two messages the same, however the mailbox has been rewritten.
//
// The key that a message gets must never change. A saved game knows the messages that it has
// answered only by their keys, so one that got a new key would be answered again. The key is also
// in the Message-ID of its reply, by which an answer to that reply is known.
//
// So besides this file, all of these must go on giving a key what they give it today:
// - the sender, the Message-ID and the subject, as letter.stet reads them
// - `standard_spelling`, in address.stet
// - `text_of` with the reading `for_keys`, and so body_parts.stet and html_text.stet. To change how
//   moves are read, add a choice to `Reading`, and leave it off here.
//
// Saved games may also hold two older kinds of key:
// - An entry without `has_standard_key` has a key that was made from its sender as it was spelled,
//   in lower case. `JudgedKeys` still recognizes those.
// - The very first release turned HTML into text in another way. The keys that it gave to HTML mail
//   with no Message-ID aren't recognized, as NOTES.md says.
import codec
import sha256
import extra/mime
import ./address { standard_spelling }
import ./body_text { Reading, text_of }
import ./log_entry { Entry }

const for_keys = Reading { blockquotes: :left_out, unwraps: false }

pub type Identity {
  pub readonly key: Text,
  sender: Text,  // in its standard spelling, or empty if there's none
  mark: Text,    // what tells this message from the sender's others
}

pub fn Identity.of(
  root: mime.Part,
  sender: Str?,
  message_id: Str?,
  subject: Str,
  received_at: Moment?,
) -> Identity {
  mark: Text = if message_id is some(id) {
    id
  } else {
    arrival = received_at.map(moment => "{moment}") else ""
    "{arrival}\n{root.headers.get_text("date") else ""}\n{subject}\n{text_of(root, for_keys)}"
  }

  standard = standard_spelling(sender else "")
  Identity { key: key_of(standard, mark), sender: standard, mark }
}

// The sender is part of the key, so that nobody can use up another's Message-ID.
fn key_of(sender: Str, mark: Str) -> Text { codec.hex(sha256.sha256("{sender}\n{mark}")[..16]) }

// The key that an entry without `has_standard_key` has for this message, if its sender was spelled
// like this. Returns none if that's somebody else.
fn Identity.key_as_spelled(self, spelling: Str) -> Text? {
  if standard_spelling(spelling) != @sender { return none }
  key_of(spelling.lower_ascii(), @mark)
}

// The keys of the messages that have been ruled on.
pub type JudgedKeys {
  pub readonly keys: Set<Text>,
  // those that their messages wouldn't get today
  pub readonly by_old_spelling: Map<Text, Set<Text>>,
}
  // Only a message that has a ruling is passed over as an old copy.
  claim every _, old_keys in @by_old_spelling {
    every key in old_keys { @keys.has(key) }
  }

pub fn JudgedKeys.new() -> JudgedKeys { JudgedKeys { keys: Set(), by_old_spelling: Map() } }

pub fn JudgedKeys.add(edit self, entry: Entry) {
  claim every key: Text { @keys.has(key) == ((old @keys).has(key) or entry.key == key) }
  claim if entry.has_standard_key { identical(@by_old_spelling, old @by_old_spelling) }

  key = entry.key else return
  @keys.add(key)
  if old_spelling(entry) is some(spelling) {
    @by_old_spelling.get_or_insert(spelling, Set()).add(key)
  }
}

// The sender as this entry's key has it, unless the message would get the same key today.
fn old_spelling(entry: Entry) -> Text? {
  sender = try entry.sender
  if entry.has_standard_key or sender.lower_ascii() == standard_spelling(sender) { return none }
  sender
}

// Whether this message, or any copy of it, has been ruled on.
pub fn JudgedKeys.has(self, message: Identity) -> Bool {
  @keys.has(message.key) or @has_old_copy(message)
}

pub fn JudgedKeys.has_old_copy(self, message: Identity) -> Bool {
  @by_old_spelling.any(
    (spelling, keys) => message.key_as_spelled(spelling) is some(key) and keys.has(key)
  )
}
