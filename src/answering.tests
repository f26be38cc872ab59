// What becomes of a message that answers one of the referee's mails.
import extra/mime
import ./board { Cell }
import ./referee { Referee }
import ./reply { Reply }
import ./samples {
  answer_to, email, harbour, let_time_run_out, letter_of, move_text, noon, timed, with_cy,
}
import ./setup { Person, Setup }

fn seven_wide() -> Setup { Setup { ..harbour(), side: 7 } }

// Rules on the message, and returns the reply.
fn Referee.receive(edit self, raw: Str) -> Text {
  received = letter_of(raw)
  entry = @judge(received, noon) else panic("it's owed a reply")
  Reply.compose(self, received, entry).text
}

fn Referee.answer(edit self, mail: Str, who: Str, text: Str) -> Text {
  @receive(answer_to(mail, @log.size, who, text))
}

// A new game in which Ann has claimed b2 with all three lines, and the reply to that.
fn after_b2(game: Setup = seven_wide()) -> (Referee, Text) {
  var played = Referee.new(game)
  reply = played.receive(email(0, "ann", move_text(0, "b2")))
  (played, reply)
}

fn text_of(mail: Str) -> Text { letter_of(mail.cut('\n').1 else "").text }

fn first_line(mail: Str) -> Text { text_of(mail).cut('\n').0 }

const accepted_f6 = "Accepted: Bob claimed f6."

const offer = "Or answer this mail with just the Claim line."

const no_version =
  `Rejected: The move names no board version. It needs a line such as "Version: 3".`

const no_cell =
  `Rejected: The move names no cell. It needs a line such as "Claim: c4", with nothing else on it.`

test "the Claim line is enough, whatever is quoted below it" {
  var (played, copied) = after_b2()
  (wrote, whole) = ("On Thursday, the referee wrote:", text_of(copied))
  below = each("", "{wrote}\n{whole}", "{wrote}\n> {whole.replace("\n", "\n> ")}")
  reply = played.answer(copied, "bob", "Claim: f6\n{below}")
  expect first_line(reply) == accepted_f6 and reply.contains("\nCc: Ann <ann@example.org>\n")
  expect text_of(reply).contains("Version 2. Ann to move") and text_of(reply).ends_with(offer)
}

test "a rejection can be answered, and so can the mail before it" {
  var (played, copied) = after_b2()
  rejection = played.answer(copied, "bob", "Claim: a7")
  expect first_line(rejection) == "Rejected: a7 doesn't touch your territory."
  expect first_line(played.answer(each(rejection, copied), "bob", "Claim: f6")) == accepted_f6
}

test "an answer that's out of turn, or to an old form, is rejected" {
  var (played, first) = after_b2()
  expect first_line(played.answer(first, "ann", "Claim: c3")) == "Rejected: It's Bob's turn."
  _ = played.answer(first, "bob", "Claim: f6")
  expect first_line(played.answer(first, "ann", "Claim: {each("c3", "resign")}"))
    == "Rejected: The move names version 1, but the board is at version 2."
}

test "an answer needs a Claim line of its own, and its own Version line comes first" {
  var (played, copied) = after_b2()
  expect first_line(played.answer(copied, "bob", "Nice one!")) == no_cell
  expect first_line(played.answer(copied, "bob", "> Claim: f6")).contains("is in quoted text")
  expect first_line(played.answer(copied, "bob", "Version: 7\nClaim: f6"))
    == "Rejected: The move names version 7, but the board is at version 1."

  _ = played.answer(copied, "bob", "Claim: f6")
  expect first_line(played.answer(copied, "ann", "Version: 2\nClaim: c3"))
    == "Accepted: Ann claimed c3."
}

fn id_of(mail: Str) -> Text {
  mime.parse(mail.cut('\n').1 else "", mime.Limits {}).0.headers.get_text("message-id") else ""
}

fn claim_by(who: Str, cell: Str, header: Str) -> Text {
  "From: {who}@example.org\n{header}Subject: [harbour]\n\nClaim: {cell}"
}

test "any other message still needs a Version line" {
  var (played, copied) = after_b2()
  header = each(
    "",
    "In-Reply-To: <0@example.org>\n",
    "References: {id_of(copied)}\n",
    "In-Reply-To: <0@example.org>\nReferences: {id_of(copied)}\n",
    "In-Reply-To: {id_of(copied).replace("@example.org", "@example.com")}\n",
    "In-Reply-To: {id_of(copied).replace("reply-", "reply-0")}\n",
  )
  expect first_line(played.receive(claim_by("bob", "f6", header))) == no_version
}

test "a mail that has no form gives no version" {
  var (played, copied) = after_b2()
  to_stranger = played.answer(copied, "eve", "Claim: f6")
  expect first_line(to_stranger) == "Rejected: eve@example.org isn't playing in this game."
  expect first_line(played.answer(to_stranger, "bob", "Claim: f6")) == no_version

  last = played.answer(copied, "bob", "Claim: resign")
  expect first_line(played.answer(last, "ann", "Claim: c3")) == no_version
  expect first_line(played.answer(copied, "ann", "Claim: c3")) == "Rejected: The game is over."
}

test "an answer to several mails is made against the latest form among them" {
  var (played, first) = after_b2()
  (older, newer) = (id_of(first), id_of(played.answer(first, "bob", "Claim: f6")))
  ids = each("{older} {newer}", "{newer} {older}", "<0@example.org>\n {newer} (the referee's)")
  expect first_line(played.receive(claim_by("ann", "c3", "In-Reply-To: {ids}\n")))
    == "Accepted: Ann claimed c3."
}

test "mail can be answered whatever the referee's address is" {
  address = each(
    "R@Example.ORG",
    "zoë@example.org",
    "r@müller.de",
    "r@xn--mller-kva.de",
    "a..b@[192.0.2.1]",
    "r@[IPv6:::1]",
  )
  var (played, copied) = after_b2(Setup { ..seven_wide(), referee: Person { name: "R", address } })
  expect first_line(played.answer(copied, "bob", "Claim: f6")) == accepted_f6
}

fn timed_game(started_at: Moment = noon) -> Referee {
  var played = Referee.new(Setup { ..timed("4s"), side: 7 })
  played.start_clock(none, started_at)
  played
}

fn Referee.send_reminder(edit self) -> Text {
  @note_reminder(noon, is_sent: false)
  Reply.reminder(self)?.text else panic("it's owed")
}

fn Referee.send_notice(edit self) -> Text {
  entry = let_time_run_out(edit self)
  Reply.notice(self, entry).text
}

test "a notice or a reminder can be answered with a resignation" {
  var played = timed_game()
  notice = played.send_notice()
  reminder = played.send_reminder()
  reply = played.answer(each(notice, reminder), "bob", "Claim: resign")
  expect first_line(reply) == "Accepted: Bob resigned."
  expect text_of(reply).ends_with("\nVersion 2. Game over: Ann wins.") and not reply.contains(offer)
}

test "an answer to the reminder of a turn that was missed is too late, even in a later turn" {
  var played = timed_game()
  _ = played.receive(email(0, "ann", move_text(0, "b2")))
  reminder = played.send_reminder()
  notice = played.send_notice()
  if each(true, false) { _ = played.answer(notice, "ann", "Claim: c3") }
  expect first_line(played.answer(reminder, "bob", "Claim: f6"))
    == "Rejected: Your time for version 1 ran out."
}

test "the notice that ends a game gives no version" {
  var played = timed_game()
  for _ in 0..2 { _ = played.send_notice() }
  last = played.send_notice()
  expect first_line(played.answer(last, "bob", "Claim: f6")) == no_version
}

test "the first reminder can be answered, but not once its turn has been missed" {
  var played = timed_game()
  (reminder, is_late) = (played.send_reminder(), each(true, false))
  if is_late { _ = played.send_notice() }
  expect first_line(played.answer(reminder, "ann", "Claim: b2"))
    == if is_late {
      "Rejected: Your time for version 0 ran out."
    } else {
      "Accepted: Ann claimed b2."
    }
}

test "mail from an earlier game with the same name gives no version" {
  var earlier = timed_game(noon - 24h), played = timed_game()
  mails = [earlier.send_reminder(), earlier.send_notice(), earlier.send_reminder()]
  if each(true, false) { _ = played.send_notice() }
  expect first_line(played.answer(mails[each(0..3)], each("ann", "bob"), "Claim: resign"))
    == no_version
}

// What may happen next in a game. An answer is to one of the mails so far, counting back.
type Step =
  | fair_answer
  | any_answer(back: u8, seat: u8, resigns: Bool)
  | stranger
  | remind
  | miss
  | restart

type Steps = List<Step> where it.size <= 25

fn fair_claim(played: Referee) -> Text {
  position = played.game.current()
  cell = List
    .filled_by(25, n => Cell { column: n % 5, row: n / 5 })
    .first_where(
      cell => position.board.owner(cell) is none
        and position.board.touches(cell, position.turn else 0)
    )
  "Claim: {cell?.name() else "a1"}"
}

test "in any game, an answer is ruled on as if it had the Version line of the mail that it answers" (
  steps: Steps,
) {
  var played = Referee.new(with_cy(timed("4s"))), mails = List<Text>()
  played.start_clock(none, noon - 1s)
  var turn_giver = played.send_reminder()
  for step in steps {
    if not mails.has(turn_giver) { mails.push(turn_giver) }
    (turn, version) = (played.game.current().turn, played.game.version())
    match step {
      :fair_answer => if turn is some(seat) {
        mails.push(played.answer(turn_giver, played.setup.players[seat].name, fair_claim(played)))
        expect played.game.version() == version + 1
      }
      :any_answer(back, seat, resigns) => {
        (mail, who) = (mails[mails.size - 1 - back % mails.size], ["ann", "bob", "cy"][seat % 3])
        text = if resigns { "Claim: resign" } else { fair_claim(played) }
        line: Text =
          text_of(mail).lines().first_where(each => each.starts_with("Version: ")) else ""
        var twin = copy played
        written_out = twin.receive(email(twin.log.size, who, "Game: harbour\n{line}\n{text}"))
        mails.push(played.answer(mail, who, text))
        expect text_of(mails[mails.size - 1]) == text_of(written_out)
      }
      :stranger => mails.push(played.answer(turn_giver, "eve", fair_claim(played)))
      :remind => if turn is not none { mails.push(played.send_reminder()) }
      :miss => if turn is not none { mails.push(played.send_notice()) }
      :restart => {
        var restored = Referee.restore(played.setup, played.log) else panic("it replays")
        restored.start_clock(played.clock.timer, noon + 1h, played.clock.first_turn_at)
        played = restored
      }
    }

    if played.game.version() > version { turn_giver = mails[mails.size - 1] }
  }

  for mail in mails {
    expect text_of(mail).contains("such as b2)\n\n{offer}") == text_of(mail).contains("\nVersion: ")
    expect text_of(mail).count(offer) == text_of(mail).count("\nVersion: ")
  }
}

// The first line of the reply when Bob answers his copy with a body of this type.
fn reply_to_bob(body: Str, content_type: Str = "text/plain") -> Text {
  var (played, copied) = after_b2()
  first_line(played.receive("Content-Type: {content_type}\n{answer_to(copied, 1, "bob", body)}"))
}

fn reply_to_both(plain: Str, page: Str) -> Text {
  reply_to_bob(
    "--b\nContent-Type: text/plain\n\n{plain}\n--b\nContent-Type: text/html\n\n{page}\n--b--",
    "multipart/alternative; boundary=b",
  )
}

const only_quoted =
  "Rejected: The only move in the message is in quoted text, so it wasn't played. "
    + "To move, write it at the top."

test "a Claim line in a blockquote isn't played, though the plain version doesn't mark it" {
  expect reply_to_both(
    "Ann told me to send\n\nClaim: resign\n\nNo way!",
    "<p>Ann told me to send</p><blockquote>Claim: resign</blockquote><p>No way!</p>",
  ) == only_quoted

  expect reply_to_both("Claim: f6", "<p>Claim: f6</p>") == accepted_f6
  expect reply_to_both(
    "Claim: f6\n\nClaim: b2",
    "<p>Claim: f6</p><blockquote>Claim: b2</blockquote>",
  ) == accepted_f6
}

test "a line that's outside the blockquote too is played, and one that's only in it is quoted" {
  again = "<p>Claim: F6</p><blockquote>Claim: f6</blockquote>"
  expect reply_to_both("Claim: f6\n\nClaim: f6", again) == accepted_f6
  expect reply_to_both("Claim: f6", "<blockquote>Claim: f61</blockquote>") == accepted_f6
  expect reply_to_both("No way!", "No way!<BLOCKQUOTE>Claim: f6</BLOCKQUOTE>") == only_quoted

  // Neither a line that only starts the same, nor one that's quoted in another way, vouches for it.
  signed = "Claim: f6<blockquote>Version: 7</blockquote>Version: 7.2"
  expect reply_to_both("Claim: f6\nVersion: 7\nVersion: 7.2", signed) == accepted_f6
  twice = "<blockquote>Claim: resign</blockquote>Ann wrote:<br>Claim: resign"
  expect reply_to_both("Claim: resign\nAnn wrote:\nClaim: resign", twice) == only_quoted
}

const flowed = "text/plain; format=flowed"

test "the end of a sentence isn't played because a mail program wrapped it" {
  sentence = "You're so far ahead that I may as well just send \nClaim: resign"
  expect reply_to_bob(sentence, flowed) == no_cell
  expect reply_to_bob("Claim: f6\n-- \nBob", flowed) == accepted_f6
  expect reply_to_bob("Here goes \nClaim: f6 \nBob") == accepted_f6
}

test "one full stop after the cell or the number is ignored, and nothing else is" {
  expect reply_to_bob("{each("", "Version: 1.\n")}Claim: f6.") == accepted_f6
  expect reply_to_bob("Version: 7.\nClaim: f6")
    == "Rejected: The move names version 7, but the board is at version 1."
  expect reply_to_bob("Claim: {each("(f6)", "f6 (take that)", "resign.")}") == no_cell
}

fn reply_with_attachment(text: Str, attachment: Str) -> Text {
  reply_to_bob("--b\n\n{text}\n--b\n{attachment}\n--b--", "multipart/mixed; boundary=b")
}

test "a move in an attachment isn't read, even in a forwarded message" {
  attachment = each(
    "Content-Type: text/plain\nContent-Disposition: attachment\n\nClaim: resign",
    "Content-Type: message/rfc822\n\n{email(2, "bob", "Claim: resign")}",
  )
  expect reply_with_attachment("See attached", attachment) == no_cell
  expect reply_with_attachment("Claim: f6", attachment) == accepted_f6
}
