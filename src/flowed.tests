import ./phrases { accepted_f6, no_cell }
import ./samples { letter_of, reply_to_bob }

const flowed = "text/plain; format=flowed"

test "the end of a sentence isn't played because a mail program wrapped it" {
  sentence = "You're so far ahead that I may as well just send \nClaim: resign"
  expect reply_to_bob(sentence, flowed) == no_cell
  expect reply_to_bob("Claim: f6\n-- \nBob", flowed) == accepted_f6
  expect reply_to_bob("Here goes \nClaim: f6 \nBob") == accepted_f6
}

table Word | text: Str {
  plain    | "send"
  label    | "Claim:"
  accented | "zoë"
  mark     | ">"
  from     | "From"
  dashes   | "--x"
}

// What a reader shows as one line. The sender may wrap it before any word but the first.
data Paragraph { depth: Depth, first: Word, rest: List<(Bool, Word)>, ending: Ending }
type Depth = Int where 0 <= it <= 2

// A careless sender leaves a space at the end, where the next line can't be joined to it.
type Ending = hard | before_signature | before_other_depth

// Writes a line as RFC 3676 says.
fn flowed_line(depth: Depth, words: Str) -> Text {
  stuffing = if words.starts_with(">") or words.starts_with("From ") { " " } else { "" }
  "{">".repeat(depth)}{stuffing}{words}\n"
}

fn shown_line(depth: Depth, words: Str) -> Text { "{">".repeat(depth)} {words}".trim() }

test "flowed text is read as it was written, wherever it was wrapped" (
  paragraphs: List<Paragraph>,
) {
  (parameters, deleted) = each(("format=flowed", ""), (`Format="Flowed"; DelSp=Yes`, " "))
  var sent = "", shown = List<Text>()
  for Paragraph { depth, first, rest, ending } in paragraphs {
    var line: Text = first.text
    for (is_wrapped, word) in rest {
      if is_wrapped {
        sent.add(flowed_line(depth, "{replace(edit line, "")} {deleted}"))
      }

      line.add(if is_wrapped { word.text } else { " {word.text}" })
    }

    sent.add(flowed_line(depth, if ending is :hard { line } else { "{line} " }))
    shown.push(shown_line(depth, first.text + rest.map(((_, word)) => " {word.text}").join("")))
    if ending is not :hard {
      (next_depth, words) = if ending is :before_signature {
        (depth, "-- ")
      } else {
        ((depth + 1) % 3, "hi")
      }

      sent.add(flowed_line(next_depth, words))
      shown.push(shown_line(next_depth, words))
    }
  }

  part = "Content-Type: text/plain; {parameters}\n\n{sent.replace("\n", each("\n", "\r\n"))}"
  raw = each(part, "Content-Type: multipart/mixed; boundary=b\n\n--b\n{part}\n--b--\n")
  expect letter_of(raw).text.lines().map(line => line.trim_end()).join("\n") == shown.join("\n")

  fixed = letter_of(raw.replace(parameters, each("format=fixed", "delsp=yes"))).text
  expect fixed == sent.trim_end()
}
