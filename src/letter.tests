fn letter_of(raw: Str) -> Letter { Letter.read(mbox.Message { bytes: copy raw.bytes }) }

test "the sender, the thread and the text are read" {
  letter = letter_of("""
    From: =?utf-8?Q?Ann=C3=A9?= <ann@example.org>
    Subject: =?utf-8?Q?caf=C3=A9?=
    Message-ID: <3@x>
    References: <1@x>
     <2@x>
    Content-Transfer-Encoding: base64

    b25lDQp0d28NCg==
    """)
  expect letter.sender?.as_str() == "ann@example.org" and letter.subject == "café"
  expect letter.message_id == "3@x" and letter.references == ["1@x", "2@x"]
  expect letter.text == "one\ntwo" and not letter.is_automatic_reply
  expect letter_of("In-Reply-To: <2@x>\n\n").references == ["2@x"]
}

test "plain text is preferred to HTML" {
  letter = letter_of("""
    Content-Type: multipart/alternative; boundary=b

    --b

    plain
    --b
    Content-Type: text/html

    <p>rich</p>
    --b--
    """)
  expect letter.text == "plain"
}

test "HTML by itself is read without its markup, and with its quotations marked" {
  page = "<style>p</style>a <b>&amp;</b> b<br>c<blockquote><style>p</style>old</blockquote>"
  expect letter_of("Content-Type: text/html\n\n{page}").text == "a & b\nc\n> old"

  nested = "a<blockquote>old<br><blockquote>older</blockquote>old</blockquote>b"
  expect letter_of("Content-Type: text/html\n\n{nested}").text == "a\n> old\n> older\n> old\nb"

  picture = "a<blockquote><img src=board.png></blockquote>b"
  expect letter_of("Content-Type: text/html\n\n{picture}").text == "a\n>\nb"
}

test "an unclear From field gives no sender" {
  from = each(
    "",
    "From: ann\n",
    "From: <a@x.org\n",
    "From: a@x.org, b@x.org\n",
    "From: a@x.org\nFrom: b@x.org\n",
  )
  expect letter_of("{from}Subject: hello\n\n").sender is none
}

test "a message keeps its key when a mail program marks it as read" {
  header = each("From: a@x.org\nMessage-ID: <1@x>\n", "From: a@x.org\n")
  expect letter_of("{header}\nhello\n").key == letter_of("{header}Status: RO\n\nhello\r\n\r\n").key
}

// Saved games hold keys like these. A message whose key changed would be answered again.
test "a message has the key that earlier releases gave it" {
  (plain, rich) = ("From: a@x.org\n", "From: a@x.org\nContent-Type: text/html\n")
  nested = "<blockquote>old<br><blockquote>older</blockquote></blockquote>"
  expect [
    "{plain}Message-ID: <1@x>\n\nGame: harbour",
    "{plain}\nAnn wrote:\n> old\n\nGame: harbour",
    "{rich}\n<p>Game: harbour</p>Ann wrote:{nested}Bob",
    "{rich}\n<blockquote>old</blockquote>",
    "{plain}Content-Type: text/plain; format=flowed\n\nGame: \n harbour",
    "{rich}\n<div hidden>Game: harbour</div><main>one</main><aside>line</aside>",
    "{plain}Date: today\nSubject: go\n\nGame: harbour",
  ].map(raw => letter_of(raw).key)
    == [
      "b34906e6cdd1e8f9915c8500223371d1",
      "f964fefe1fcf08d5c54ce21bb86701f7",
      "bd5a170f56658cb01b35bb3268efda17",
      "68be95606bf8f868fab67bab5f84153d",
      "ae1cbf36f7261b50e6e78c847df171f8",
      "f5531896d495b7178176c03a853f7c28",
      "5b9fdcdad6423976aa2a064e4a2ba8d3",
    ]
}

test "different messages have different keys" {
  keys = [
    "From: a@x.org\nMessage-ID: <1@x>\n\nhello",
    "From: b@x.org\nMessage-ID: <1@x>\n\nhello",
    "From: a@x.org\nMessage-ID: <2@x>\n\nhello",
    "From: a@x.org\nMessage-ID: <>\n\nhello",
    "From: a@x.org\nMessage-ID: <>\n\ngoodbye",
    "From: a@x.org\nDate: today\n\nhello",
    "From: a@x.org\nSubject: today\n\nhello",
  ].map(raw => letter_of(raw).key)
  expect Set.of(keys).size == keys.size
}

test "the case of the sender's address doesn't make a new message" {
  expect letter_of("From: Ann@X.org\nMessage-ID: <1@x>\n\n").key
    == letter_of("From: ann@x.org\nMessage-ID: <1@x>\n\n").key
}

test "a later arrival is a new message only if it has no Message-ID" {
  id = each("", "Message-ID: <1@x>\n")
  keys = [0, 1000].map(
    ms => Letter.read(mbox.Message {
      bytes: copy "From: a@x.org\n{id}\nhello".bytes,
      received_at: Moment.from_ms(ms),
    }).key
  )
  expect (keys[0] != keys[1]) == id.is_empty()
}

test "bounces and automatic replies are recognized" {
  header = each("Auto-Submitted: Auto-Replied", "Return-Path: <>", "Content-Type: multipart/report")
  expect letter_of("{header}\n\n").is_automatic_reply
  expect not letter_of("Auto-Submitted: auto-generated\n\n").is_automatic_reply
}

test "any bytes can be read" (bytes: List<u8>) { _ = Letter.read(mbox.Message { bytes }) }

// Ways in which mail programs put a line of text into HTML.
table Layout | before: Str                       | after: Str {
  line_break | ""                                | "<br>"
  rule       | ""                                | "<hr>"
  division   | "<div>"                           | "</div>"
  nested     | "<div><div><b>"                   | "</b></div></div>"
  ended      | "<div>"                           | "<br></div>"
  paragraph  | "<p class=MsoNormal>"             | "</p>"
  heading    | "<h2>"                            | "</h2>"
  item       | "<ul><li>"                        | "</ul>"
  row        | "<table><tr><td>"                 | "</td></tr></table>"
  verbatim   | "<pre>"                           | "</pre>"
  pasted     | `<span style="white-space: pre">` | "\n</span>"
}

// A browser shows any of these as one space between words, and as nothing between lines.
table Gap | text: Str {
  space   | " "
  wrapped | "\n"
  indent  | " \r\n\t "
}

test "each usual way to lay out HTML gives the lines that were meant" (
  lines: List<(Layout, Gap, u8)>,
) {
  var page = ""
  for (layout, gap, number) in lines {
    space = match layout {
      :verbatim | :pasted => " "
      :row => "</td><td>"
      else => gap.text
    }

    page.add("{gap.text}{layout.before}line{space}{number}{layout.after}")
  }

  shown = lines.map(((_, _, number)) => "line {number}")
  expect letter_of("Content-Type: text/html\n\n{page}").text == shown.join("\n")

  quoted = letter_of("Content-Type: text/html\n\n<blockquote>{page}</blockquote>mine").text
  expect quoted.lines().filter(line => line != ">").join("\n")
    == (shown.map(line => "> {line}") + ["mine"]).join("\n")
}

test "the words are found whichever of a message's parts has them" {
  plain = "--b\nContent-Type: text/plain\n\n{each("", " \n", "hello")}\n"
  rich = "--b\nContent-Type: text/html\n\n<p>{each("", "hello")}</p>\n"
  parts = each(plain, rich, plain + rich, rich + plain)

  // Some senders declare parts and then write none, or never close them.
  body = each(parts + "--b--\n", parts, "hello\n")
  kind = each("alternative", "mixed")
  letter = letter_of("Content-Type: multipart/{kind}; boundary=b\n\n{body}")
  expect letter.text.contains("hello") == body.contains("hello")
}

table Word | text: Str {
  plain    | "send"
  label    | "Claim:"
  accented | "zoë"
  mark     | ">"
  from     | "From"
  dashes   | "--x"
}

// What a reader shows as one line. The sender may wrap it before any word but the first.
data Paragraph { depth: Depth, first: Word, rest: List<(Bool, Word)>, ending: Ending }
type Depth = Int where 0 <= it <= 2

// A careless sender leaves a space at the end, where the next line can't be joined to it.
type Ending = hard | before_signature | before_other_depth

// Writes a line as RFC 3676 says.
fn flowed_line(depth: Depth, words: Str) -> Text {
  stuffing = if words.starts_with(">") or words.starts_with("From ") { " " } else { "" }
  "{">".repeat(depth)}{stuffing}{words}\n"
}

fn shown_line(depth: Depth, words: Str) -> Text { "{">".repeat(depth)} {words}".trim() }

test "flowed text is read as it was written, wherever it was wrapped" (
  paragraphs: List<Paragraph>,
) {
  (parameters, deleted) = each(("format=flowed", ""), (`Format="Flowed"; DelSp=Yes`, " "))
  var sent = "", shown = List<Text>()
  for Paragraph { depth, first, rest, ending } in paragraphs {
    var line: Text = first.text
    for (is_wrapped, word) in rest {
      if is_wrapped {
        sent.add(flowed_line(depth, "{replace(edit line, "")} {deleted}"))
      }

      line.add(if is_wrapped { word.text } else { " {word.text}" })
    }

    sent.add(flowed_line(depth, if ending is :hard { line } else { "{line} " }))
    shown.push(shown_line(depth, first.text + rest.map(((_, word)) => " {word.text}").join("")))
    if ending is not :hard {
      (next_depth, words) = if ending is :before_signature {
        (depth, "-- ")
      } else {
        ((depth + 1) % 3, "hi")
      }

      sent.add(flowed_line(next_depth, words))
      shown.push(shown_line(next_depth, words))
    }
  }

  part = "Content-Type: text/plain; {parameters}\n\n{sent.replace("\n", each("\n", "\r\n"))}"
  raw = each(part, "Content-Type: multipart/mixed; boundary=b\n\n--b\n{part}\n--b--\n")
  expect letter_of(raw).text.lines().map(line => line.trim_end()).join("\n") == shown.join("\n")

  fixed = letter_of(raw.replace(parameters, each("format=fixed", "delsp=yes"))).text
  expect fixed == sent.trim_end()
}
