// A game and its mail, for the other tests.
import random
import extra/mbox
import extra/mime
import ./board { Board, Cell, PlayerCount, Side }
import ./game { Position }
import ./letter { Letter }
import ./log_entry { Entry }
import ./referee { Referee }
import ./outgoing_mail { OutgoingMail }
import ./setup { Person, Setup }
import ./time_limit { TimeLimit }

pub const noon = Moment.from_ms(1_799_323_200_000)

// A whole game on the sample's board, which Ann wins by walling Bob in.
pub const whole_game = "b2 d5 c3 e4 c4 d4 c5 e3 d3 e2 d2 e1 d1 b1 c1 a2 a3 b3 a4 b4 a5 b5"

pub fn harbour() -> Setup {
  Setup {
    name: "harbour",
    side: 5,
    referee: Person { name: "Referee", address: "referee@example.org" },
    players: [
      Person { name: "Ann", address: "ann@example.org" },
      Person { name: "Bob", address: "bob@example.org" },
    ],
  }
}

pub fn seven_wide() -> Setup { Setup { ..harbour(), side: 7 } }

pub fn move_text(version: Int, cell: Str) -> Text {
  "Game: harbour\nVersion: {version}\nClaim: {cell}"
}

// `who` is the part of the sender's address before the @.
pub fn email(id: Int, who: Str, text: Str) -> Text {
  "From: {who}@example.org\nMessage-ID: <{id}@example.org>\nSubject: my move\n\n{text}\n"
}

pub fn letter_of(raw: Str) -> Letter { Letter.read(mbox.Message { bytes: copy raw.bytes }) }

pub fn timed(limit: Str) -> Setup {
  Setup { ..harbour(), time_limit: TimeLimit.read(limit) else panic("{limit} isn't a limit") }
}

pub fn with_cy(game: Setup) -> Setup {
  Setup { ..game, players: game.players + [Person { name: "Cy", address: "cy@example.org" }] }
}

// Reminds whoever has the turn, and calls it missed at their deadline.
fn let_time_run_out(edit played: Referee) -> Entry {
  played.start_clock(played.clock.timer, noon)
  played.mark_reminder_sent(noon)
  now = played.clock.deadline() else panic("the turn has no deadline")
  expect played.clock.is_overdue(now)
  played.call_miss(now)
}

// Mails each of these moves from whoever has the turn, but lets their time run out for "miss".
pub fn referee_after(cells: Str, game: Setup = harbour()) -> Referee {
  var played = Referee.new(game)
  for version, cell in cells.words().list() {
    who = played.setup.players[played.game.current().turn else panic("the game is over")].name
    if cell == "miss" {
      _ = let_time_run_out(edit played)
    } else {
      _ = played.judge(letter_of(email(version, who, move_text(version, cell))), noon)
    }

    expect played.game.version() == version + 1
  }

  played
}

// Up to `count` random moves, most of which are rejected, for whoever has the turn.
pub fn random_referee(side: Side, player_count: PlayerCount, count: Size, seed: u32) -> Referee {
  names = ["ann", "bob", "cy", "di"]
  players = List.filled_by(player_count, seat => Person {
    name: names[seat],
    address: "{names[seat]}@example.org",
  })

  var played = Referee.new(Setup { ..harbour(), side, players }), rng = random.new(seed)
  for id in 0..count {
    turn = played.game.current().turn else break
    cell = Cell { column: rng.below(side), row: rng.below(side) }
    _ = played.judge(
      letter_of(email(id, names[turn], move_text(played.game.version(), cell.name()))),
      noon,
    )
  }

  played
}

// The board's cells, row by row, after replaying the moves in the log's first `count` entries.
pub fn replayed_marks(played: Referee, count: Size) -> Text {
  var replay = Board.new(played.setup.side, played.setup.players.size)
  for entry in played.log[..count] {
    if entry.verdict is :accepted(move) and move.action is :claims(cell) {
      replay = replay.after_claim(cell, move.seat)
    }
  }

  replay.owners.map(owner => ["X", "O", "#", "%", "."][owner else 4]).join("")
}

// A cell that whoever has the turn may claim.
pub fn free_cell(played: Referee) -> Cell? {
  Position { board, turn, .. } = played.game.current()
  seat = try turn
  List
    .filled_by(board.side * board.side, n => Cell { column: n % board.side, row: n / board.side })
    .first_where(cell => board.owner(cell) is none and board.touches(cell, seat))
}

// Rules on the letter, and returns any reply. Like all of the referee's mail in these tests, that's
// as a mailbox holds it.
pub fn reply_if_owed(edit played: Referee, received: Letter) -> Text? {
  entry = try played.judge(received, noon)
  OutgoingMail.reply(played, received, entry).text
}

pub fn reply_to(edit played: Referee, raw: Str) -> Text {
  reply_if_owed(edit played, letter_of(raw)) else panic("it's owed a reply")
}

// A new game in which Ann has claimed b2 with all three lines, and the reply to that.
pub fn after_b2(game: Setup = seven_wide()) -> (Referee, Text) {
  var played = Referee.new(game)
  reply = reply_to(edit played, email(0, "ann", move_text(0, "b2")))
  (played, reply)
}

// The first line of the reply when Bob answers his copy with a body of this type.
pub fn reply_to_bob(body: Str, content_type: Str = "text/plain") -> Text {
  var (played, copied) = after_b2()
  first_line(
    reply_to(edit played, "Content-Type: {content_type}\n{answer_to(copied, 1, "bob", body)}")
  )
}

pub fn send_reminder(edit played: Referee, now: Moment = noon) -> Text {
  played.owe_reminder(now)
  OutgoingMail.reminder(played)?.text else panic("it's owed")
}

pub fn send_notice(edit played: Referee) -> Text {
  entry = let_time_run_out(edit played)
  OutgoingMail.notice(played, entry).text
}

// The message as a mailbox holds it, below a separator line.
pub fn stored(raw: Str) -> Text { "From someone@example.org Thu Jan  7 12:00:00 2027\n{raw}\n" }

pub fn messages_in(mailbox: Str) -> List<mbox.Message> {
  mbox.parse(mailbox) catch _ { panic("it isn't a mailbox: {mailbox}") }
}

fn only_message(mail: Str) -> mbox.Message {
  [message] = messages_in(mail) else panic("it isn't one message: {mail}")
  message
}

pub fn read_back(mail: Str) -> Letter { Letter.read(only_message(mail)) }

pub fn first_line(mail: Str) -> Text { read_back(mail).text.cut('\n').0 }

// The mail's header and body just as they were sent, which reading it as a letter would tidy.
pub fn as_sent(mail: Str) -> (mime.Headers, Text) {
  message = only_message(mail)
  (root, _) = mime.parse(message.bytes, mime.Limits {})
  (root.headers, root.text_lossy())
}

// What a mail program sends when `who` presses Reply on the mail.
pub fn answer_to(mail: Str, id: Int, who: Str, text: Str) -> Text {
  (headers, _) = as_sent(mail)
  """
    From: {who}@example.org
    Message-ID: <{id}@example.org>
    In-Reply-To: {(headers.get("message-id") else []).utf8_lossy()}
    Subject: {(headers.get("subject") else []).utf8_lossy()}

    {text}

    """
}

// For each mail in the mailbox, the Message-ID that it answers and its first line.
pub fn answers_in(mailbox: Str) -> List<Text> {
  messages_in(mailbox).map(message => {
    reply = Letter.read(message)
    "{(reply.references.last() else "").cut('@').0} {reply.text.cut('\n').0}"
  })
}
