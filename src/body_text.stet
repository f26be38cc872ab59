// Turns a message's body into plain text. Keys are made from this text, so read identity.stet
// before changing it.
import extra/mime
import ./body_parts { BodyPart, body_parts }
import ./flowed { unwrapped }
import ./html_text { Blockquotes, without_markup }

pub data Reading { blockquotes: Blockquotes, unwraps: Bool }

pub const for_moves = Reading { blockquotes: :marked, unwraps: true }

pub fn text_of(root: mime.Part, reading: Reading) -> Text {
  // A message that declares parts and has none is all text.
  if root.is_multipart and root.parts.is_empty() { return tidied(root.text_lossy()) }
  plain = version_of(body_parts(root, "text/plain"), reading)
  if plain.is_blank() { version_of(body_parts(root, "text/html"), reading) } else { plain }
}

// The text of a multipart message's HTML version, if that has a blockquote. It's only needed to
// tell what the plain version quotes, and HTML is slow to read.
pub fn text_with_blockquotes(root: mime.Part) -> Text? {
  if not root.is_multipart { return none }
  parts = body_parts(root, "text/html")
  if parts.any(part => has_blockquote(part)) { version_of(parts, for_moves) } else { none }
}

fn has_blockquote(part: BodyPart) -> Bool {
  is_html(part) and part.pieces.any(piece => piece.lower_ascii().contains("<blockquote"))
}

fn is_html(part: BodyPart) -> Bool { part.headers.content_type() == "text/html" }

fn version_of(parts: [BodyPart], reading: Reading) -> Text {
  parts.flat_map(part => plain_pieces(part, reading)).join("\n")
}

// Some phones send only HTML.
fn plain_pieces(part: BodyPart, reading: Reading) -> List<Text> {
  if is_html(part) {
    part.pieces.map(page => tidied(without_markup(page, reading.blockquotes)))
  } else if reading.unwraps {
    unwrapped(part.pieces, part.headers).map(piece => tidied(piece))
  } else {
    part.pieces.map(piece => tidied(piece))
  }
}

fn tidied(text: Str) -> Text { text.lines().join("\n").trim_end() }
