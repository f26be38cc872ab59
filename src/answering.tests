// What becomes of a message that answers one of the referee's mails.
import ./phrases { accepted_f6, no_cell, no_version, offer }
import ./referee { Referee }
import ./samples {
  after_b2, answer_to, as_sent, email, first_line, free_cell, move_text, noon, read_back, reply_to,
  send_notice, send_reminder, seven_wide, timed, with_cy,
}
import ./setup { Person, Setup }

fn Referee.answer(edit self, mail: Str, who: Str, text: Str) -> Text {
  reply_to(edit self, answer_to(mail, @log.size, who, text))
}

test "the Claim line is enough, whatever is quoted below it" {
  var (played, copied) = after_b2()
  (wrote, whole) = ("On Thursday, the referee wrote:", read_back(copied).text)
  below = each("", "{wrote}\n{whole}", "{wrote}\n> {whole.replace("\n", "\n> ")}")
  reply = played.answer(copied, "bob", "Claim: f6\n{below}")
  expect first_line(reply) == accepted_f6 and reply.contains("\nCc: Ann <ann@example.org>\n")
  expect read_back(reply).text.contains("Version 2. Ann to move")
    and read_back(reply).text.ends_with(offer)
}

test "a rejection can be answered, and so can the mail before it" {
  var (played, copied) = after_b2()
  rejection = played.answer(copied, "bob", "Claim: a7")
  expect first_line(rejection) == "Rejected: a7 doesn't touch your territory."
  expect first_line(played.answer(each(rejection, copied), "bob", "Claim: f6")) == accepted_f6
}

test "an answer that's out of turn, or to an old form, is rejected" {
  var (played, first) = after_b2()
  expect first_line(played.answer(first, "ann", "Claim: c3")) == "Rejected: It's Bob's turn."
  _ = played.answer(first, "bob", "Claim: f6")
  expect first_line(played.answer(first, "ann", "Claim: {each("c3", "resign")}"))
    == "Rejected: The move names version 1, but the board is at version 2."
}

test "an answer needs a Claim line of its own, and its own Version line comes first" {
  var (played, copied) = after_b2()
  expect first_line(played.answer(copied, "bob", "Nice one!")) == no_cell
  expect first_line(played.answer(copied, "bob", "> Claim: f6")).contains("is in quoted text")
  expect first_line(played.answer(copied, "bob", "Version: 7\nClaim: f6"))
    == "Rejected: The move names version 7, but the board is at version 1."

  _ = played.answer(copied, "bob", "Claim: f6")
  expect first_line(played.answer(copied, "ann", "Version: 2\nClaim: c3"))
    == "Accepted: Ann claimed c3."
}

fn id_of(mail: Str) -> Text { as_sent(mail).0.get_text("message-id") else "" }

fn claim_by(who: Str, cell: Str, header: Str) -> Text {
  "From: {who}@example.org\n{header}Subject: [harbour]\n\nClaim: {cell}"
}

test "any other message still needs a Version line" {
  var (played, copied) = after_b2()
  header = each(
    "",
    "In-Reply-To: <0@example.org>\n",
    "References: {id_of(copied)}\n",
    "In-Reply-To: <0@example.org>\nReferences: {id_of(copied)}\n",
    "In-Reply-To: {id_of(copied).replace("@example.org", "@example.com")}\n",
    "In-Reply-To: {id_of(copied).replace("reply-", "reply-0")}\n",
  )
  expect first_line(reply_to(edit played, claim_by("bob", "f6", header))) == no_version
}

test "a mail that has no form gives no version" {
  var (played, copied) = after_b2()
  to_stranger = played.answer(copied, "eve", "Claim: f6")
  expect first_line(to_stranger) == "Rejected: eve@example.org isn't playing in this game."
  expect first_line(played.answer(to_stranger, "bob", "Claim: f6")) == no_version

  last = played.answer(copied, "bob", "Claim: resign")
  expect first_line(played.answer(last, "ann", "Claim: c3")) == no_version
  expect first_line(played.answer(copied, "ann", "Claim: c3")) == "Rejected: The game is over."
}

test "an answer to several mails is made against the latest form among them" {
  var (played, first) = after_b2()
  (older, newer) = (id_of(first), id_of(played.answer(first, "bob", "Claim: f6")))
  ids = each("{older} {newer}", "{newer} {older}", "<0@example.org>\n {newer} (the referee's)")
  expect first_line(reply_to(edit played, claim_by("ann", "c3", "In-Reply-To: {ids}\n")))
    == "Accepted: Ann claimed c3."
}

test "mail can be answered whatever the referee's address is" {
  address = each(
    "R@Example.ORG",
    "zoë@example.org",
    "r@müller.de",
    "r@xn--mller-kva.de",
    "a..b@[192.0.2.1]",
    "r@[IPv6:::1]",
  )
  var (played, copied) = after_b2(Setup { ..seven_wide(), referee: Person { name: "R", address } })
  expect first_line(played.answer(copied, "bob", "Claim: f6")) == accepted_f6
}

fn timed_game(started_at: Moment = noon) -> Referee {
  var played = Referee.new(Setup { ..timed("4s"), side: 7 })
  played.start_clock(none, started_at)
  played
}

test "a notice or a reminder can be answered with a resignation" {
  var played = timed_game()
  notice = send_notice(edit played)
  reminder = send_reminder(edit played)
  reply = played.answer(each(notice, reminder), "bob", "Claim: resign")
  expect first_line(reply) == "Accepted: Bob resigned."
  expect read_back(reply).text.ends_with("\nVersion 2. Game over: Ann wins.")
    and not reply.contains(offer)
}

test "an answer to the reminder of a turn that was missed is too late, even in a later turn" {
  var played = timed_game()
  _ = reply_to(edit played, email(0, "ann", move_text(0, "b2")))
  reminder = send_reminder(edit played)
  notice = send_notice(edit played)
  if each(true, false) { _ = played.answer(notice, "ann", "Claim: c3") }
  expect first_line(played.answer(reminder, "bob", "Claim: f6"))
    == "Rejected: Your time for version 1 ran out."
}

test "the notice that ends a game gives no version" {
  var played = timed_game()
  for _ in 0..2 { _ = send_notice(edit played) }
  last = send_notice(edit played)
  expect first_line(played.answer(last, "bob", "Claim: f6")) == no_version
}

test "the first reminder can be answered, but not once its turn has been missed" {
  var played = timed_game()
  (reminder, is_late) = (send_reminder(edit played), each(true, false))
  if is_late { _ = send_notice(edit played) }
  expect first_line(played.answer(reminder, "ann", "Claim: b2"))
    == if is_late {
      "Rejected: Your time for version 0 ran out."
    } else {
      "Accepted: Ann claimed b2."
    }
}

test "mail from an earlier game with the same name gives no version" {
  var earlier = timed_game(noon - 24h), played = timed_game()
  mails = [send_reminder(edit earlier), send_notice(edit earlier), send_reminder(edit earlier)]
  if each(true, false) { _ = send_notice(edit played) }
  expect first_line(played.answer(mails[each(0..3)], each("ann", "bob"), "Claim: resign"))
    == no_version
}

// What may happen next in a game. An answer is to one of the mails so far, counting back.
type Step =
  | fair_answer
  | any_answer(back: u8, seat: u8, resigns: Bool)
  | stranger
  | remind
  | miss
  | restart

type Steps = List<Step> where it.size <= 25

test "in any game, an answer is ruled on as if it had the Version line of the mail that it answers" (
  steps: Steps,
) {
  var played = Referee.new(with_cy(timed("4s"))), mails = List<Text>()
  played.start_clock(none, noon - 1s)
  var turn_giver = send_reminder(edit played)
  for step in steps {
    if not mails.has(turn_giver) { mails.push(turn_giver) }
    (turn, version) = (played.game.current().turn, played.game.version())
    claim_line = "Claim: {free_cell(played)?.name() else "a1"}"
    match step {
      :fair_answer => if turn is some(seat) {
        mails.push(played.answer(turn_giver, played.setup.players[seat].name, claim_line))
        expect played.game.version() == version + 1
      }
      :any_answer(back, seat, resigns) => {
        (mail, who) = (mails[mails.size - 1 - back % mails.size], ["ann", "bob", "cy"][seat % 3])
        text = if resigns { "Claim: resign" } else { claim_line }
        line: Text =
          read_back(mail).text.lines().first_where(each => each.starts_with("Version: ")) else ""
        var twin = copy played
        written_out =
          reply_to(edit twin, email(twin.log.size, who, "Game: harbour\n{line}\n{text}"))
        mails.push(played.answer(mail, who, text))
        expect read_back(mails[mails.size - 1]).text == read_back(written_out).text
      }
      :stranger => mails.push(played.answer(turn_giver, "eve", claim_line))
      :remind => if turn is not none { mails.push(send_reminder(edit played)) }
      :miss => if turn is not none { mails.push(send_notice(edit played)) }
      :restart => {
        var restored = Referee.restore(played.setup, played.log) else panic("it replays")
        restored.start_clock(played.clock.timer, noon + 1h, played.clock.first_turn_at)
        played = restored
      }
    }

    if played.game.version() > version { turn_giver = mails[mails.size - 1] }
  }

  for mail in mails {
    expect read_back(mail).text.contains("such as b2)\n\n{offer}")
      == read_back(mail).text.contains("\nVersion: ")
    expect read_back(mail).text.count(offer) == read_back(mail).text.count("\nVersion: ")
  }
}
