// Reads an email: who it's from, what it answers, and its text.
import codec
import sha256
import smtp
import extra/mbox
import extra/mime
import ./html_text { Blockquotes, without_markup }

pub data Letter {
  key: Text,  // the same for every copy of one message, however the mailbox is rewritten
  sender: smtp.Address?,
  message_id: Text?,
  in_reply_to: List<Text>,
  references: List<Text>,
  subject: Text,
  text: Text,
  html_version: Text,  // as text, but empty unless it has a blockquote
  is_automatic_reply: Bool,
}

pub fn Letter.read(message: mbox.Message) -> Letter {
  // A malformed message is read as far as it can be, so that it still gets its reply.
  (root, _) = mime.parse(message.bytes, mime.Limits {})
  headers = root.headers
  sender = sender_of(headers)
  message_id: Text? = ids_in(headers, "message-id").first()
  in_reply_to = ids_in(headers, "in-reply-to")
  references = ids_in(headers, "references")
  subject = headers.get_text("subject") else ""

  // The sender is part of the key, so that nobody can use up another's Message-ID.
  var identity: List<Text> = [sender?.as_str().lower_ascii() else ""]
  if message_id is some(id) {
    identity.push(id)
  } else {
    arrival = message.received_at.map(moment => "{moment}") else ""

    // Saved games have keys that were made without blockquotes, and those must still match.
    identity.extend([arrival, headers.get_text("date") else "", subject, text_of(root, :left_out)])
  }

  Letter {
    key: codec.hex(sha256.sha256(identity.join("\n"))[..16]),
    sender,
    message_id,
    references: if references.is_empty() { in_reply_to } else { references },
    in_reply_to,
    subject,
    text: text_of(root, :marked),
    html_version: html_version(root),
    is_automatic_reply: is_automatic_reply(headers),
  }
}

// A message with several authors has no sender, since mail programs disagree about who that is.
fn sender_of(headers: mime.Headers) -> smtp.Address? {
  [field] = headers.get_all("from") else return none
  mailboxes = mime.parse_mailboxes_strict(field) catch _ { return none }
  [mailbox] = mailboxes else return none
  smtp.Address.parse_international(mailbox.address)
}

fn ids_in(headers: mime.Headers, field: Str) -> List<Text> {
  mime.parse_message_ids(headers.get(field) else []).filter(id => not id.is_empty())
}

// A bounce, an out-of-office note or a referee's own reply (RFC 3834).
fn is_automatic_reply(headers: mime.Headers) -> Bool {
  (headers.get("auto-submitted") else []).lower_ascii().starts_with("auto-replied")
    or headers.get_text("return-path") == "<>"
    or headers.content_type() == "multipart/report"
}

fn text_of(root: mime.Part, blockquotes: Blockquotes) -> Text {
  // A message that declares parts and has none is all text.
  if root.is_multipart and root.parts.is_empty() { return plain_text(root, blockquotes) }
  plain = version_of(root, "text/plain", blockquotes)
  if plain.is_blank() { version_of(root, "text/html", blockquotes) } else { plain }
}

// This is only needed to tell what a plain version quotes, and HTML is slow to read.
fn html_version(root: mime.Part) -> Text {
  has_blockquote = root.is_multipart
    and root.body_parts("text/html")
      .any(part => is_html(part) and part.text_lossy().lower_ascii().contains("<blockquote"))
  if has_blockquote { version_of(root, "text/html", :marked) } else { "" }
}

fn is_html(part: mime.Part) -> Bool { part.headers.content_type() == "text/html" }

fn version_of(root: mime.Part, preferred_type: Str, blockquotes: Blockquotes) -> Text {
  root.body_parts(preferred_type).map(part => plain_text(part, blockquotes)).join("\n")
}

// Some phones send only HTML.
fn plain_text(part: mime.Part, blockquotes: Blockquotes) -> Text {
  text = part.text_lossy()
  plain = if is_html(part) { without_markup(text, blockquotes) } else { text }
  plain.lines().join("\n").trim_end()
}
