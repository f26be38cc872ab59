import ./samples { letter_of }

test "the sender, the thread and the text are read" {
  letter = letter_of("""
    From: =?utf-8?Q?Ann=C3=A9?= <ann@example.org>
    Subject: =?utf-8?Q?caf=C3=A9?=
    Message-ID: <3@x>
    References: <1@x>
     <2@x>
    Content-Transfer-Encoding: base64

    b25lDQp0d28NCg==
    """)
  expect letter.sender?.as_str() == "ann@example.org" and letter.subject == "café"
  expect letter.message_id == "3@x" and letter.references == ["1@x", "2@x"]
  expect letter.text == "one\ntwo" and not letter.is_automatic_reply
  expect letter_of("In-Reply-To: <2@x>\n\n").references == ["2@x"]
}

test "plain text is preferred to HTML" {
  letter = letter_of("""
    Content-Type: multipart/alternative; boundary=b

    --b

    plain
    --b
    Content-Type: text/html

    <p>rich</p>
    --b--
    """)
  expect letter.text == "plain"
}

test "HTML by itself is read without its markup, and with its quotations marked" {
  page = "<style>p</style>a <b>&amp;</b> b<br>c<blockquote><style>p</style>old</blockquote>"
  expect letter_of("Content-Type: text/html\n\n{page}").text == "a & b\nc\n> old"

  nested = "a<blockquote>old<br><blockquote>older</blockquote>old</blockquote>b"
  expect letter_of("Content-Type: text/html\n\n{nested}").text == "a\n> old\n> older\n> old\nb"

  picture = "a<blockquote><img src=board.png></blockquote>b"
  expect letter_of("Content-Type: text/html\n\n{picture}").text == "a\n>\nb"
}

test "an unclear From field gives no sender" {
  from = each(
    "",
    "From: ann\n",
    "From: <a@x.org\n",
    "From: a@x.org, b@x.org\n",
    "From: a@x.org\nFrom: b@x.org\n",
  )
  expect letter_of("{from}Subject: hello\n\n").sender is none
}

test "bounces and automatic replies are recognized" {
  header = each("Auto-Submitted: Auto-Replied", "Return-Path: <>", "Content-Type: multipart/report")
  expect letter_of("{header}\n\n").is_automatic_reply
  expect not letter_of("Auto-Submitted: auto-generated\n\n").is_automatic_reply
}

test "any bytes can be read" (bytes: List<u8>) { _ = Letter.read(mbox.Message { bytes }) }

// Ways in which mail programs put a line of text into HTML.
table Layout | before: Str                       | after: Str {
  line_break | ""                                | "<br>"
  rule       | ""                                | "<hr>"
  division   | "<div>"                           | "</div>"
  nested     | "<div><div><b>"                   | "</b></div></div>"
  ended      | "<div>"                           | "<br></div>"
  paragraph  | "<p class=MsoNormal>"             | "</p>"
  heading    | "<h2>"                            | "</h2>"
  item       | "<ul><li>"                        | "</ul>"
  row        | "<table><tr><td>"                 | "</td></tr></table>"
  verbatim   | "<pre>"                           | "</pre>"
  pasted     | `<span style="white-space: pre">` | "\n</span>"
}

// A browser shows any of these as one space between words, and as nothing between lines.
table Gap | text: Str {
  space   | " "
  wrapped | "\n"
  indent  | " \r\n\t "
}

test "each usual way to lay out HTML gives the lines that were meant" (
  lines: List<(Layout, Gap, u8)>,
) {
  var page = ""
  for (layout, gap, number) in lines {
    space = match layout {
      :verbatim | :pasted => " "
      :row => "</td><td>"
      else => gap.text
    }

    page.add("{gap.text}{layout.before}line{space}{number}{layout.after}")
  }

  shown = lines.map(((_, _, number)) => "line {number}")
  expect letter_of("Content-Type: text/html\n\n{page}").text == shown.join("\n")

  quoted = letter_of("Content-Type: text/html\n\n<blockquote>{page}</blockquote>mine").text
  expect quoted.lines().filter(line => line != ">").join("\n")
    == (shown.map(line => "> {line}") + ["mine"]).join("\n")
}

test "the words are found whichever of a message's parts has them" {
  plain = "--b\nContent-Type: text/plain\n\n{each("", " \n", "hello")}\n"
  rich = "--b\nContent-Type: text/html\n\n<p>{each("", "hello")}</p>\n"
  parts = each(plain, rich, plain + rich, rich + plain)

  // Some senders declare parts and then write none, or never close them.
  body = each(parts + "--b--\n", parts, "hello\n")
  kind = each("alternative", "mixed")
  letter = letter_of("Content-Type: multipart/{kind}; boundary=b\n\n{body}")
  expect letter.text.contains("hello") == body.contains("hello")
}
