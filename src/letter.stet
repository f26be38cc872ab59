// Reads an email: who it's from, what it answers, and its text.
import codec
import sha256
import smtp
import extra/mbox
import extra/mime
import ./address { standard_spelling }
import ./body_parts { BodyPart, body_parts }
import ./flowed { unwrapped }
import ./html_text { Blockquotes, without_markup }

pub data Letter {
  key: Text,       // the same for every copy of one message, however the mailbox is rewritten
  identity: Text,  // what the key is made from, besides the sender
  sender: smtp.Address?,
  message_id: Text?,
  in_reply_to: List<Text>,
  references: List<Text>,
  subject: Text,
  text: Text,
  html_version: Text,  // as text, but empty unless it has a blockquote
  is_automatic_reply: Bool,
}

pub fn Letter.read(message: mbox.Message) -> Letter {
  // A malformed message is read as far as it can be, so that it still gets its reply.
  (root, _) = mime.parse(message.bytes, mime.Limits {})
  headers = root.headers
  sender = sender_of(headers)
  message_id: Text? = ids_in(headers, "message-id").first()
  in_reply_to = ids_in(headers, "in-reply-to")
  references = ids_in(headers, "references")
  subject = headers.get_text("subject") else ""

  identity: Text = if message_id is some(id) {
    id
  } else {
    arrival = message.received_at.map(moment => "{moment}") else ""
    "{arrival}\n{headers.get_text("date") else ""}\n{subject}\n{text_of(root, :for_key)}"
  }

  Letter {
    key: key_of(standard_spelling(sender?.as_str() else ""), identity),
    identity,
    sender,
    message_id,
    references: if references.is_empty() { in_reply_to } else { references },
    in_reply_to,
    subject,
    text: text_of(root, :as_shown),
    html_version: html_version(root),
    is_automatic_reply: is_automatic_reply(headers),
  }
}

// The sender is part of the key, so that nobody can use up another's Message-ID.
fn key_of(sender: Str, identity: Str) -> Text {
  codec.hex(sha256.sha256("{sender}\n{identity}")[..16])
}

// The key that earlier releases gave a copy of this message if its sender was spelled like this.
// Returns none if that's somebody else.
pub fn Letter.old_key(self, spelling: Str) -> Text? {
  if standard_spelling(spelling) != standard_spelling((try @sender).as_str()) { return none }
  key_of(spelling.lower_ascii(), @identity)
}

// A message with several authors has no sender, since mail programs disagree about who that is.
fn sender_of(headers: mime.Headers) -> smtp.Address? {
  [field] = headers.get_all("from") else return none
  mailboxes = mime.parse_mailboxes_strict(field) catch _ { return none }
  [mailbox] = mailboxes else return none
  smtp.Address.parse_international(mailbox.address)
}

fn ids_in(headers: mime.Headers, field: Str) -> List<Text> {
  mime.parse_message_ids(headers.get(field) else []).filter(id => not id.is_empty())
}

// A bounce, an out-of-office note or a referee's own reply (RFC 3834).
fn is_automatic_reply(headers: mime.Headers) -> Bool {
  (headers.get("auto-submitted") else []).lower_ascii().starts_with("auto-replied")
    or headers.get_text("return-path") == "<>"
    or headers.content_type() == "multipart/report"
}

// Saved games have keys that were made from text with no blockquotes, and with its lines as they
// were sent. Those must still match.
table Reading | blockquotes: Blockquotes | unwraps: Bool {
  as_shown    | :marked                  | true
  for_key     | :left_out                | false
}

fn text_of(root: mime.Part, reading: Reading) -> Text {
  // A message that declares parts and has none is all text.
  if root.is_multipart and root.parts.is_empty() { return tidied(root.text_lossy()) }
  plain = version_of(body_parts(root, "text/plain"), reading)
  if plain.is_blank() { version_of(body_parts(root, "text/html"), reading) } else { plain }
}

// This is only needed to tell what a plain version quotes, and HTML is slow to read.
fn html_version(root: mime.Part) -> Text {
  if not root.is_multipart { return "" }
  parts = body_parts(root, "text/html")
  if parts.any(part => has_blockquote(part)) { version_of(parts, :as_shown) } else { "" }
}

fn has_blockquote(part: BodyPart) -> Bool {
  is_html(part) and part.pieces.any(piece => piece.lower_ascii().contains("<blockquote"))
}

fn is_html(part: BodyPart) -> Bool { part.headers.content_type() == "text/html" }

fn version_of(parts: [BodyPart], reading: Reading) -> Text {
  parts.flat_map(part => plain_pieces(part, reading)).join("\n")
}

// Some phones send only HTML.
fn plain_pieces(part: BodyPart, reading: Reading) -> List<Text> {
  if is_html(part) {
    part.pieces.map(page => tidied(without_markup(page, reading.blockquotes)))
  } else if reading.unwraps {
    unwrapped(part.pieces, part.headers).map(piece => tidied(piece))
  } else {
    part.pieces.map(piece => tidied(piece))
  }
}

fn tidied(text: Str) -> Text { text.lines().join("\n").trim_end() }
