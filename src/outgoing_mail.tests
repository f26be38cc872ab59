import ./phrases { offer }
import ./samples {
  answer_to, as_sent, email, harbour, letter_of, move_text, noon, read_back, referee_after,
  reply_if_owed, reply_to, send_notice, send_reminder, timed, with_cy,
}
import ./setup { Person, Setup }

fn reply_after_b2(raw: Str) -> Text {
  var played = referee_after("b2")
  reply_to(edit played, raw)
}

test "an accepted move is answered with the new board, which the other players get too" {
  reply = reply_after_b2(email(7, "bob", move_text(1, "d4")))
  expect reply.contains("\nTo: bob@example.org\n")
    and reply.contains("\nCc: Ann <ann@example.org>\n")
  expect read_back(reply).text == """
    Accepted: Bob claimed d4.

       a b c d e
     1 X . . . .
     2 . X . . .
     3 . . . . .
     4 . . . O .
     5 . . . . O

    X Ann: 2
    O Bob: 2

    Version 2. Ann to move, by mailing these lines to referee@example.org:

    Game: harbour
    Version: 2
    Claim: (a cell, such as b2)

    Or answer this mail with just the Claim line.
    """
}

test "a rejection goes only to its sender, and tells a stranger nothing more" {
  reply = reply_after_b2(email(7, "ann", move_text(1, "c3")))
  expect reply.contains("\nTo: ann@example.org\n") and not reply.contains("Cc:")
  expect read_back(reply).text.starts_with("Rejected: It's Bob's turn.\n\nVersion 1. Bob to move")
  expect read_back(reply_after_b2(email(7, "eve", move_text(1, "c3")))).text
    == "Rejected: eve@example.org isn't playing in this game."
}

test "a reply joins the move's thread, and is marked as automatic" {
  reply = reply_after_b2("References: <5@x> <6@x>\n" + email(7, "bob", move_text(1, "d4")))
  expect reply.contains("\nIn-Reply-To: <7@example.org>\n")
  expect read_back(reply).references == ["5@x", "6@x", "7@example.org"]
  expect read_back(reply).subject == "Re: [harbour] my move" and read_back(reply).is_automatic_reply
  expect subject_for("RE: [Harbour] go", "harbour") == "Re: [Harbour] go"
}

test "the host gets the reply to a message that has no sender" {
  expect reply_after_b2("\n{move_text(1, "d4")}").contains("\nTo: Referee <referee@example.org>\n")
}

test "a subject can't add a header" {
  reply = reply_after_b2(
    "Subject: =?utf-8?Q?a=0D=0ABcc:_eve@x.org?=\n" + email(7, "bob", move_text(1, "d4"))
  )
  expect not reply.contains("\nBcc:")
}

test "an ID of any length gets a reply" {
  id = "a".repeat(each(max_id_bytes, max_id_bytes + 1) - 2) + "@x"
  reply = reply_after_b2("Message-ID: <{id}>\n" + email(7, "bob", move_text(1, "d4")))
  expect reply.contains(id) == (id.size <= max_id_bytes)
}

test "any address that the referee may have can send a reply" {
  address = each("zoë@müller.de", "a..b@[192.0.2.1]", "r@localhost")
  var played = Referee.new(Setup { ..harbour(), referee: Person { name: "Zoë, \"Z\"", address } })
  reply = reply_to(edit played, email(1, "ann", move_text(0, "b2")))
  expect read_back(reply).text.starts_with("Accepted")
}

test "whatever a letter holds, its reply is one message" (
  ids: List<Text>,
  subject: Text,
  game: Text,
) {
  var played = referee_after("")
  plain = letter_of(email(1, "ann", ""))
  received = Letter {
    ..plain,
    message_id: ids.first(),
    references: ids,
    subject,
    text: "Game: x{game}",
  }

  reply = reply_if_owed(edit played, received) else panic("it names a game")
  expect read_back(reply).text.starts_with("Rejected")
}

// Bits of a header that mail libraries treat specially. Random text seldom has them.
table Piece    | text: Str {
  word         | "ann"
  long_word    | "abcdefghijklmnopqrstuvwxyzabcdefghijklmnopqrstuvwxyzabcdefghij"
  accent       | "ë"
  dot          | "."
  space        | " "
  fold         | "\n\t"
  quote        | "\""
  open         | "<"
  close        | ">"
  at           | "@"
  ip_address   | "[192.0.2.1]"
  encoded      | "=?utf-8?Q?a=0D=0A=00?="
  open_encoded | "=?"
  control      | "\r\0\x7f"
  separator    | "\u{85}\u{2028}\u{202e}"
  answer       | "Re:"
}

type Field = List<Piece> where it.size <= 6

fn spell(field: Field) -> Text { field.map(piece => piece.text).join("") }

// Composing a reply panics if smtp refuses it, and that message would then stop every run.
test "whatever its headers hold, a message that names a game gets one reply" (
  user: Field,
  domain: Field,
  id: Field,
  subject: Field,
  is_huge: Bool,
) {
  times = if is_huge { 200 } else { 1 }
  reply = reply_after_b2("""
    From: a{spell(user)}@{spell(domain)}x
    Message-ID: <{spell(id).repeat(times)}@x>
    References: {"<{spell(id)}@x>".repeat(times)}
    Subject: {spell(subject).repeat(times)}

    Game: x{spell(subject).repeat(times)}
    """)
  expect read_back(reply).text.starts_with("Rejected") and read_back(reply).is_automatic_reply
}

test "whatever a move's subject is, an answer to its reply names the game" (
  subject: Field,
  is_tagged: Bool,
  is_huge: Bool,
) {
  var played = referee_after("")
  words = spell(subject).repeat(if is_huge { 200 } else { 1 })
  title = if is_tagged { "{words}[harbour]{words}" } else { words }
  copied = reply_to(edit played, "From: ann@example.org\nSubject: {title}\n\n{move_text(0, "b2")}")
  _ = played.judge(letter_of(answer_to(copied, 1, "bob", "Claim: d4")), noon)
  expect played.game.version() == 2
}

fn reply_to_claim(edit played: Referee, who: Str, cell: Str) -> Text {
  reply_to(edit played, email(played.log.size, who, move_text(played.game.version(), cell)))
}

test "a player resigns in their turn, and the others are told" {
  var played = referee_after("b2 f6", Setup { ..harbour(), side: 7 })
  expect read_back(reply_to_claim(edit played, "bob", "resign")).text
    .starts_with("Rejected: It's Ann's turn.")

  reply = reply_to_claim(edit played, "ann", "Resign")
  expect reply.contains("\nCc: Bob <bob@example.org>\n")
  expect read_back(reply).text.starts_with("Accepted: Ann resigned.\n")
  expect read_back(reply).text
    .ends_with("\nX Ann: 2 (out)\nO Bob: 2\n\nVersion 3. Game over: Bob wins.")
  expect reply_to_claim(edit played, "ann", "c3").contains("Rejected: The game is over.")
}

test "a game goes on without a player who is out, and may end with a cell free" {
  var played = referee_after("b1 d5 d1 c1 c5 d2 a2 b5 d3 b2 a5 e3 c2 e4 resign", with_cy(harbour()))
  expect read_back(reply_to_claim(edit played, "cy", each("e2", "anywhere"))).text
    .starts_with("Rejected: You are out of this game.\n\nVersion 15. Ann to move")

  for n, cell in ["a3", "d4", "b3", "c4", "c3", "b4"] {
    expect reply_to_claim(edit played, ["ann", "bob"][n % 2], cell).contains("Accepted")
  }

  reply = reply_to_claim(edit played, "ann", "a4")
  expect reply.contains("Cc: Bob <bob@example.org>") and reply.contains("Cy <cy@example.org>")
  expect reply.contains("\n 2 X X X # .\n")
  expect read_back(reply).text
    .ends_with("\nX Ann: 10\nO Bob: 9\n# Cy: 5 (out)\n\nVersion 22. Game over: Ann wins.")
}

test "each reply that has the form gives the deadline" {
  var played = referee_after("b2", timed("3d"))
  expect read_back(reply_to_claim(edit played, each("ann", "bob"), "e1")).text
    .ends_with("such as b2)\n\n{offer}\n\nBob's deadline is 2027-01-10 12:00:00 UTC.")
  expect not reply_to_claim(edit played, "eve", "e1").contains("deadline")
  expect reply_to_claim(edit played, "bob", "d4")
    .contains("\nAnn's deadline is 2027-01-10 12:00:00 UTC.\n")
  expect not reply_to_claim(edit played, "ann", "resign").contains("deadline")
}

test "a reminder goes to the player alone, with the board, the scores and the form" {
  var played = referee_after("b2", timed("2d"))
  expect OutgoingMail.reminder(played) is none
  first = send_reminder(edit played, noon + 30h)
  expect first.contains("\nTo: Bob <bob@example.org>\n") and not first.contains("Cc:")
  expect read_back(first).text == "Reminder: it's your turn.\n\n{wording.report(played).trim_end()}"
  expect first.contains("Bob's deadline is 2027-01-09 18:00:00 UTC.")
  expect read_back(first).is_automatic_reply

  second = send_reminder(edit played, noon + 31h)
  expect second.contains("19:00:00 UTC.")
    and read_back(second).identity.key == read_back(first).identity.key
}

test "a notice goes to all the players, with the next one's form and deadline" {
  var played = referee_after("", timed("4s"))
  notice = send_notice(edit played)
  expect notice.contains("\nTo: Ann <ann@example.org>,")
    and notice.contains("Bob <bob@example.org>")
  expect read_back(notice).text == "Ann missed a turn.\n\n{wording.report(played).trim_end()}"
  expect notice.contains("\nX Ann: 1\nO Bob: 1\n\nVersion 1. Bob to move")
  expect notice.contains("Bob's deadline is 2027-01-07 12:00:08 UTC.")
  expect read_back(notice).is_automatic_reply

  expect read_back(send_notice(edit played)).identity.key != read_back(notice).identity.key
  last = read_back(send_notice(edit played)).text
  expect last.starts_with("Ann missed a second turn and is out.\n")
  expect last.ends_with("\nX Ann: 1 (out)\nO Bob: 1\n\nVersion 3. Game over: Bob wins.")
}

test "a reminder or a notice can be answered with a move" {
  var played = referee_after("", timed("4s"))
  notice = send_notice(edit played)
  reminder = send_reminder(edit played)
  sent = read_back(each(notice, reminder))
  quoted = each("", "Referee wrote:\n> {sent.text.replace("\n", "\n> ")}", sent.text)
  raw = "From: bob@example.org\nSubject: Re: {sent.subject}\n\nVersion: 1\nClaim: d4\n\n{quoted}"
  _ = played.judge(letter_of(raw), noon)
  expect played.game.version() == 2
}

// Composing one panics if smtp refuses it, and the game would then never get past that turn.
test "whatever a game and its players are called, a reminder and a notice can be written" (
  name: Field,
  is_huge: Bool,
) {
  times = if is_huge { 200 } else { 1 }
  plain = timed("4s")
  ann = Person.parse("\"{spell(name).repeat(times)}\" <zoë@müller.de>") else plain.players[0]
  var played =
    Referee.new(Setup { ..plain, name: "harbour".repeat(times), players: [ann, plain.players[1]] })
  played.start_clock(none, noon)
  expect read_back(send_reminder(edit played)).text.starts_with("Reminder")
  expect read_back(send_notice(edit played)).text.contains("missed a turn.")
}

test "a reply doesn't pass on the control characters in a Game line" {
  reply = reply_after_b2(email(7, "bob", "Game: a\x1b[2J\x07\x00b\nVersion: 1\nClaim: d4"))
  text = read_back(reply).text
  expect text.starts_with("Rejected: There's no game called \"a")
  expect not text.chars.any(c => c is '\x1b' | '\x07' | '\0')
}

test "wherever a sender puts any control character, the reply has only line ends and tabs" {
  places = ["ad", "example", "my", "<7", "harbour", "Version: 1", "d4"]
  raw = email(7, each("bob", "adam"), move_text(1, "d4")).replace("my move", "my [harbour]")
  for code in 0..0xa0 {
    if 0x20 <= code < 0x7f { continue }
    for place in places {
      var played = referee_after("b2")
      received = letter_of(raw.replace(place, "{place}{Char(u8(code))}x"))
      reply = reply_if_owed(edit played, received) else continue
      (headers, text) = as_sent(reply)
      shown = "{headers.get_text("subject") else ""}{text.replace("\r\n", "\n")}"
      expect "{reply}{shown}".chars.all(c => c is '\n' | '\t' | ' '..='~' or Int(c) >= 0xa0)
    }
  }
}

test "a tab in a Game line comes back as it was" {
  expect read_back(reply_after_b2(email(7, "eve", "Game: a\tb\x07"))).text
    == "Rejected: There's no game called \"a\tb\u{fffd}\" here."
}
