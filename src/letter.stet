// Reads an email: who it's from, what it answers, and its text.
import codec
import sha256
import smtp
import extra/mbox
import extra/mime
import ./address { standard_spelling }
import ./body_text { Reading, for_moves, text_of, text_with_blockquotes }

pub data Letter {
  key: Text,       // the same for every copy of one message, however the mailbox is rewritten
  identity: Text,  // what the key is made from, besides the sender
  sender: smtp.Address?,
  message_id: Text?,
  in_reply_to: List<Text>,
  references: List<Text>,
  subject: Text,
  text: Text,
  text_with_blockquotes: Text?,  // from the HTML version of a multipart message, if that has any
  is_automatic_reply: Bool,
}

pub fn Letter.read(message: mbox.Message) -> Letter {
  // A malformed message is read as far as it can be, so that it still gets its reply.
  (root, _) = mime.parse(message.bytes, mime.Limits {})
  headers = root.headers
  sender = sender_of(headers)
  message_id: Text? = ids_in(headers, "message-id").first()
  in_reply_to = ids_in(headers, "in-reply-to")
  references = ids_in(headers, "references")
  subject = headers.get_text("subject") else ""

  identity: Text = if message_id is some(id) {
    id
  } else {
    arrival = message.received_at.map(moment => "{moment}") else ""
    "{arrival}\n{headers.get_text("date") else ""}\n{subject}\n{text_of(root, for_key)}"
  }

  Letter {
    key: key_of(standard_spelling(sender?.as_str() else ""), identity),
    identity,
    sender,
    message_id,
    references: if references.is_empty() { in_reply_to } else { references },
    in_reply_to,
    subject,
    text: text_of(root, for_moves),
    text_with_blockquotes: text_with_blockquotes(root),
    is_automatic_reply: is_automatic_reply(headers),
  }
}

// Saved games have keys that were made from text with no blockquotes, and with its lines as they
// were sent. Those must still match.
const for_key = Reading { blockquotes: :left_out, unwraps: false }

// The sender is part of the key, so that nobody can use up another's Message-ID.
fn key_of(sender: Str, identity: Str) -> Text {
  codec.hex(sha256.sha256("{sender}\n{identity}")[..16])
}

// The key that earlier releases gave a copy of this message if its sender was spelled like this.
// Returns none if that's somebody else.
pub fn Letter.old_key(self, spelling: Str) -> Text? {
  if standard_spelling(spelling) != standard_spelling((try @sender).as_str()) { return none }
  key_of(spelling.lower_ascii(), @identity)
}

// A message with several authors has no sender, since mail programs disagree about who that is.
fn sender_of(headers: mime.Headers) -> smtp.Address? {
  [field] = headers.get_all("from") else return none
  mailboxes = mime.parse_mailboxes_strict(field) catch _ { return none }
  [mailbox] = mailboxes else return none
  smtp.Address.parse_international(mailbox.address)
}

fn ids_in(headers: mime.Headers, field: Str) -> List<Text> {
  mime.parse_message_ids(headers.get(field) else []).filter(id => not id.is_empty())
}

// A bounce, an out-of-office note or a referee's own reply (RFC 3834).
fn is_automatic_reply(headers: mime.Headers) -> Bool {
  (headers.get("auto-submitted") else []).lower_ascii().starts_with("auto-replied")
    or headers.get_text("return-path") == "<>"
    or headers.content_type() == "multipart/report"
}
