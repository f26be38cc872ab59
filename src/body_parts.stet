// Finds the parts that hold a message's own text, at a cost in proportion to the message's size.
//
// mime splits plain text at each uuencoded file, and gives every piece its own copy of the header.
// A long header above many files would cost their product. So mime chooses the parts with their own
// headers and no files, and then splits each under a short header.
//
// Keys are made from this text, so read identity.stet before changing it.
import extra/mime { Part }

// More than the name of any charset has.
const max_charset_bytes = 64

// The pieces are the text between any uuencoded files.
pub data BodyPart { headers: mime.Headers, pieces: List<Text> }

// Has the same text as `root.body_parts(preferred_type)`.
pub fn body_parts(root: Part, preferred_type: Str) -> List<BodyPart> {
  var outline = copy root
  leave_out_files(edit outline)
  outline.body_parts(preferred_type).map(chosen => {
    body = root.body[chosen.body_start - root.body_start..chosen.end - root.body_start]
    part = Part { ..chosen, body }
    pieces: List<Text> = if may_have_files(part) { pieces_of(part) } else { [part.text_lossy()] }
    BodyPart { headers: part.headers, pieces }
  })
}

// A part that has nothing but files stays as it is, since it mustn't be chosen for its text.
fn leave_out_files(edit part: Part) {
  for edit inner in part.parts { leave_out_files(edit inner) }
  if may_have_files(part) and not pieces_of(part).is_empty() { part.body = "text" }
}

fn may_have_files(part: Part) -> Bool {
  part.headers.content_type() == "text/plain"
    and part.headers.transfer_encoding() is :identity
    and part.body.contains("begin ")
}

fn pieces_of(part: Part) -> List<Text> {
  charset = part.headers.param_lossy("content-type", "charset") else ""

  // RFC 2231's form can hold any value.
  value = charset.trim().first_bytes(max_charset_bytes).percent_encode()
  headers = mime.Headers.parse("Content-Type: text/plain; charset*=''{value}\n\n")
  Part { ..part, headers }.body_parts("text/plain").map(piece => piece.text_lossy())
}
