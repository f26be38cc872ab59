// What becomes of a message that quotes another.
import ./phrases { accepted_f6, no_version, only_quoted }
import ./samples { after_b2, first_line, letter_of, move_text, reply_if_owed, reply_to_bob }

const wrote = "On Thursday, 7 January 2027 at 12:00:00 GMT, Ann <ann@example.org> wrote:"

const tagged = "Subject: Re: [harbour] move\n"
const rich = "Content-Type: text/html\n"

// The first line of the reply to Bob's message, once Ann has claimed b2 on a board of 7 by 7.
fn ruling_on(text: Str, header: Str = "") -> Text? {
  var (played, _) = after_b2()
  reply = try reply_if_owed(edit played, letter_of("From: bob@example.org\n{header}\n{text}"))
  ruling = first_line(reply)

  // Ann hears of it, and the game moves on, only if it's accepted.
  is_accepted = ruling.starts_with("Accepted")
  expect reply.contains("\nTo: bob@example.org\n") and reply.contains("\nCc:") == is_accepted
  expect played.game.version() == if is_accepted { 2 } else { 1 }
  ruling
}

const accepted_g6 = "Accepted: Bob claimed g6."

test "a tip that's quoted without any mark isn't played" {
  tip = "No way!\n\n{wrote}\n\nYou should play this:\n{move_text(1, "f6")}"
  expect ruling_on(tip, each("", tagged)) == only_quoted
}

test "a move above an unmarked quotation is played" {
  expect ruling_on("{move_text(1, "g6")}\n\n{wrote}\n\n{move_text(0, "b2")}") == accepted_g6
}

test "a move below a marked quotation is played" {
  subject = each("", tagged)
  plain = "{wrote}\n> Game: harbour\n> Version: 0\n> Claim: b2\n\nVersion: 1\nClaim: g6"
  expect ruling_on(plain, subject) == accepted_g6

  quoted = "<blockquote>Game: harbour<br>Version: 0<br>Claim: b2</blockquote>"
  expect ruling_on("{wrote}{quoted}<br>Version: 1<br>Claim: g6", rich + subject) == accepted_g6
}

test "a blockquote with no words in it still ends the quotation" {
  page = "{wrote}<blockquote><img src=board.png></blockquote>{move_text(1, "g6")}"
  expect ruling_on(page.replace("\n", "<br>"), rich) == accepted_g6
}

test "a marked line can end in wrote: too" {
  expect ruling_on("> {wrote}\n\n> Your turn\n\n{move_text(1, "g6")}") == accepted_g6
  expect ruling_on("> {wrote}\n\n{move_text(1, "g6")}", tagged) == only_quoted
}

test "a move between a greeting and a signature is played" {
  expect ruling_on("Nice try!\n\n{move_text(1, "f6")}\n\nBob") == accepted_f6
}

test "a forwarded move is answered if it names this game" {
  forward = """
    Sent this to the wrong address.

    ---------- Forwarded message ---------
    From: Bob <bob@example.org>
    Date: Thu, 7 Jan 2027
    Subject: my move

    {move_text(1, "f6")}
    """
  expect ruling_on(forward) == only_quoted
  expect ruling_on(forward.replace("harbour", "lagoon")) is none
}

test "a form that's filled in inside the quotation gets its own reason" {
  form = "{wrote}\n> Game: harbour\n> Version: 1\n> Claim:"
  expect ruling_on("{form} f6", tagged) == only_quoted
  expect ruling_on("{form} (a cell, such as b2)", tagged) == no_version
}

fn reply_to_both(plain: Str, page: Str) -> Text {
  reply_to_bob(
    "--b\nContent-Type: text/plain\n\n{plain}\n--b\nContent-Type: text/html\n\n{page}\n--b--",
    "multipart/alternative; boundary=b",
  )
}

test "a Claim line in a blockquote isn't played, though the plain version doesn't mark it" {
  expect reply_to_both(
    "Ann told me to send\n\nClaim: resign\n\nNo way!",
    "<p>Ann told me to send</p><blockquote>Claim: resign</blockquote><p>No way!</p>",
  ) == only_quoted

  expect reply_to_both("Claim: f6", "<p>Claim: f6</p>") == accepted_f6
  expect reply_to_both(
    "Claim: f6\n\nClaim: b2",
    "<p>Claim: f6</p><blockquote>Claim: b2</blockquote>",
  ) == accepted_f6
}

test "a line that's outside the blockquote too is played, and one that's only in it is quoted" {
  again = "<p>Claim: F6</p><blockquote>Claim: f6</blockquote>"
  expect reply_to_both("Claim: f6\n\nClaim: f6", again) == accepted_f6
  expect reply_to_both("Claim: f6", "<blockquote>Claim: f61</blockquote>") == accepted_f6
  expect reply_to_both("No way!", "No way!<BLOCKQUOTE>Claim: f6</BLOCKQUOTE>") == only_quoted

  // Neither a line that only starts the same, nor one that's quoted in another way, vouches for it.
  signed = "Claim: f6<blockquote>Version: 7</blockquote>Version: 7.2"
  expect reply_to_both("Claim: f6\nVersion: 7\nVersion: 7.2", signed) == accepted_f6
  twice = "<blockquote>Claim: resign</blockquote>Ann wrote:<br>Claim: resign"
  expect reply_to_both("Claim: resign\nAnn wrote:\nClaim: resign", twice) == only_quoted
}

// What a line may say, whoever wrote it. The moves to f6 and g6 are both fair.
table Line    | text: Str {
  this_game   | "Game: Harbour"
  other_game  | "Game: lagoon"
  version     | "Version: 1"
  old_version | "Version: 0"
  f6          | "Claim: f6"
  g6          | "claim: G6"
  form        | "Claim: (a cell, such as b2)"
  chat        | "I wrote: it's your turn"
}

table Mark | text: Str {
  spaced   | "> "
  tight    | ">"
  nested   | "> >> "
  indented | "\u{a0} > "
}

table Gap | text: Str {
  nothing | ""
  blank   | "\n"
  spaces  | " \n\u{a0}\n\n"
  trailer | "\u{a0}\t\n"
}

// A marked quotation may have a "wrote:" line above it, and then another at its own end.
type Introduction = unannounced | announced(Gap) | announced_twice(Gap)
type Passage = unmarked(Line) | marked(Introduction, Mark, first: Line, rest: List<Line>)

// What makes all the rest of a message a quotation.
type Heading = attribution(Gap, first: Line) | header

// The sender's own words are the unmarked passages above any heading.
data Message { above: List<Passage>, below: (Heading, List<Passage>)?, is_html: Bool }

fn Message.own(self) -> List<Line> {
  @above.filter_map(passage => if passage is :unmarked(line) { line } else { none })
}

fn Message.quoted(self) -> List<Line> {
  marked =
    @above.filter(passage => passage is :marked(_, _, _, _)).flat_map(passage => passage.lines())
  (heading, passages) = @below else return marked
  first: List<Line> = if heading is :attribution(_, line) { [line] } else { [] }
  marked + first + passages.flat_map(passage => passage.lines())
}

fn Passage.lines(self) -> List<Line> {
  match self {
    :unmarked(line) => [line]
    :marked(_, _, first, rest) => [first] + rest
  }
}

fn Message.ruling(self, header: Str) -> Text? {
  var text = @spell(@above)
  if @below is some((heading, passages)) {
    text.add(match heading {
      :attribution(gap, first) => "{attribution(gap)}{first.text}\n"
      :header => "From: Ann\nSent: Thursday\n\n"
    })

    text.add(@spell(passages))
  }

  if @is_html {
    ruling_on(text.replace("\n", "<br>"), rich + header)
  } else {
    ruling_on(text, header)
  }
}

fn attribution(gap: Gap) -> Text { "Ann wrote:{gap.text}\n" }

fn Message.spell(self, passages: [Passage]) -> Text {
  var text = ""
  for passage in passages {
    match passage {
      :unmarked(line) => text.add("{line.text}\n")
      :marked(introduction, mark, _, _) => {
        if introduction is :announced(gap) | :announced_twice(gap) { text.add(attribution(gap)) }
        var lines: List<Text> = passage.lines().map(line => line.text)
        if introduction is :announced_twice(_) { lines.push("Bob wrote:") }
        text.add(
          if @is_html and mark is :spaced {
            "<blockquote>{lines.join("\n")}</blockquote>"
          } else {
            lines.map(line => "{mark.text}{line}\n").join("")
          }
        )
      }
    }
  }

  text
}

test "whatever a message quotes, it plays just what its own words would" (message: Message) {
  // Most drawn lines make no move, so each draw is tried with a whole move, or half of one, too.
  added: List<Line> = each([], [:version], [:g6], [:version, :g6])
  sent = Message { ..message, above: message.above + added.map(line => Passage.unmarked(line)) }
  alone = ruling_on(sent.own().map(line => line.text).join("\n"), tagged) else panic("it's tagged")
  ruling = sent.ruling(tagged) else panic("it's tagged")
  expect ruling.starts_with(if alone.starts_with("Accepted") { alone } else { "Rejected" })
}

test "a message that names the game anywhere is answered, and is told if its move is only quoted" (
  message: Message,
) {
  (own, quoted, subject) = (message.own(), message.quoted(), each("", tagged))
  ruling = message.ruling(subject)
  names_this_game = subject == tagged or own.has(:this_game) or quoted.has(:this_game)
  expect (ruling is not none) == (names_this_game or own.has(:other_game))

  if ruling is none { return }
  if has_claim(quoted) and not has_claim(own) and not own.has(:other_game) {
    expect ruling == only_quoted
  } else {
    expect ruling == ruling_on(own.map(line => line.text).join("\n"), tagged)
  }
}

fn has_claim(lines: [Line]) -> Bool { lines.has(:f6) or lines.has(:g6) }

// What a plain version may make of a line that's in a blockquote.
table Rendering | before: Str | colon: Str  | after: Str {
  same          | ""          | ": "        | ""
  indented      | "    "      | ": "        | ""
  respaced      | "\u{200b}"  | " :\u{a0} " | " "
  starred       | ""          | ": *"       | "*"
  marked        | "> "        | ": "        | ""
  left_out      | ""          | " "         | ""
}

// How the blockquote has that line. The plain version may have wrapped a longer one around it.
table Blockquote | before: Str                       | colon: Str    | after: Str {
  alone          | ""                                | ": "          | ""
  bold           | "<blockquote><b>"                 | ":</b>&nbsp;" | "</blockquote>"
  sentence       | "<p>Note: you might as well send" | ":\n"         | " if you dare</p>"
  broken         | ""                                | ":<br>"       | ""
}

type MoveLine = Line where it is not :this_game | :other_game | :chat
type Paragraph = own(MoveLine) | quoted(MoveLine, Blockquote, Rendering)

test "whatever the plain version makes of a blockquote, a message plays just what its own words would" (
  paragraphs: List<Paragraph>,
) {
  added: List<MoveLine> = each([], [:version], [:g6], [:version, :g6])
  var own = List<Line>(), plain = "Hello\n", page = "<p>Hello</p>"
  for paragraph in paragraphs + added.map(line => Paragraph.own(line)) {
    match paragraph {
      :own(line) => {
        own.push(line)
        plain.add("{line.text}\n")
        page.add("<p>{line.text}</p>")
      }
      :quoted(line, form, rendering) => {
        plain.add("{rendering.before}{line.text.replace(": ", rendering.colon)}{rendering.after}\n")
        words = line.text.upper_ascii().replace(": ", form.colon)
        page.add("<blockquote>{form.before} {words}{form.after}</blockquote>")
      }
    }
  }

  alone = ruling_on(own.map(line => line.text).join("\n"), tagged) else panic("it's tagged")
  ruling = ruling_on(
    "--b\n\n{plain}--b\n{rich}\n{page}\n--b--\n",
    "{tagged}Content-Type: multipart/alternative; boundary=b\n",
  ) else panic("it's tagged")
  expect ruling.starts_with(if alone.starts_with("Accepted") { alone } else { "Rejected" })
}
