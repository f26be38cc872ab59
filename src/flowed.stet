// Joins the lines that a mail program wrapped in format=flowed text (RFC 3676), as a reader does.
import extra/mime

const signature_line = "-- "

// Returns a part's pieces as they are, unless its header says that it's flowed.
pub fn unwrapped(pieces: [Text], headers: mime.Headers) -> List<Text> {
  if not has_parameter(headers, "format", "flowed") { return copy pieces }
  deletes_space = has_parameter(headers, "delsp", "yes")
  pieces.map(piece => joined(piece, deletes_space))
}

fn has_parameter(headers: mime.Headers, name: Str, value: Str) -> Bool {
  headers.param_lossy("content-type", name) is some(given) and given.equals_no_case_ascii(value)
}

// A line that ends in a space goes on in the next, if that's quoted as deeply.
fn joined(text: Str, deletes_space: Bool) -> Text {
  var shown = "", open_marks: Str? = none
  for at, line in text.lines() {
    marks = line[..line.skip(0, ">")]
    words = line[marks.size..].trim_prefix(" ")
    if open_marks != marks or words == signature_line {
      if at > 0 { shown.add("\n") }
      if not marks.is_empty() { shown.add("{marks} ") }
    }

    is_wrapped = words.ends_with(" ") and words != signature_line
    shown.add(if is_wrapped and deletes_space { words.trim_suffix(" ") } else { words })
    open_marks = if is_wrapped { marks } else { none }
  }

  shown
}
