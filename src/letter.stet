// Reads an email: who it's from, what it answers, and its text. Keys are made from what's read
// here, so read identity.stet before changing it.
import smtp
import extra/mbox
import extra/mime
import ./body_text { for_moves, text_of, text_with_blockquotes }
import ./identity { Identity }

pub data Letter {
  identity: Identity,
  sender: smtp.Address?,
  message_id: Text?,
  in_reply_to: List<Text>,
  references: List<Text>,
  subject: Text,
  text: Text,
  text_with_blockquotes: Text?,  // from the HTML version of a multipart message, if that has any
  is_automatic_reply: Bool,
}

pub fn Letter.read(message: mbox.Message) -> Letter {
  // A malformed message is read as far as it can be, so that it still gets its reply.
  (root, _) = mime.parse(message.bytes, mime.Limits {})
  headers = root.headers
  sender = sender_of(headers)
  message_id: Text? = ids_in(headers, "message-id").first()
  in_reply_to = ids_in(headers, "in-reply-to")
  references = ids_in(headers, "references")
  subject = headers.get_text("subject") else ""

  Letter {
    identity: Identity.of(root, sender?.as_str(), message_id, subject, message.received_at),
    sender,
    message_id,
    references: if references.is_empty() { in_reply_to } else { references },
    in_reply_to,
    subject,
    text: text_of(root, for_moves),
    text_with_blockquotes: text_with_blockquotes(root),
    is_automatic_reply: is_automatic_reply(headers),
  }
}

// A message with several authors has no sender, since mail programs disagree about who that is.
fn sender_of(headers: mime.Headers) -> smtp.Address? {
  [field] = headers.get_all("from") else return none
  mailboxes = mime.parse_mailboxes_strict(field) catch _ { return none }
  [mailbox] = mailboxes else return none
  smtp.Address.parse_international(mailbox.address)
}

fn ids_in(headers: mime.Headers, field: Str) -> List<Text> {
  mime.parse_message_ids(headers.get(field) else []).filter(id => not id.is_empty())
}

// A bounce, an out-of-office note or a referee's own reply (RFC 3834).
fn is_automatic_reply(headers: mime.Headers) -> Bool {
  (headers.get("auto-submitted") else []).lower_ascii().starts_with("auto-replied")
    or headers.get_text("return-path") == "<>"
    or headers.content_type() == "multipart/report"
}
