// What becomes of a message that quotes another.
import ./referee { Referee }
import ./reply { Reply }
import ./samples { email, harbour, letter_of, move_text, noon }
import ./setup { Setup }

const wrote = "On Thursday, 7 January 2027 at 12:00:00 GMT, Ann <ann@example.org> wrote:"

const tagged = "Subject: Re: [harbour] move\n"
const rich = "Content-Type: text/html\n"

// The first line of the reply to Bob's message, once Ann has claimed b2 on a board of 7 by 7.
fn answer_to(text: Str, header: Str = "") -> Text? {
  var played = Referee.new(Setup { ..harbour(), side: 7 })
  _ = played.judge(letter_of(email(1, "ann", move_text(0, "b2"))), noon)
  received = letter_of("From: bob@example.org\n{header}\n{text}")
  entry = try played.judge(received, noon)
  reply = Reply.compose(played, received, entry).text
  answer = letter_of(reply.cut('\n').1 else "").text.cut('\n').0

  // Ann hears of it, and the game moves on, only if it's accepted.
  is_accepted = answer.starts_with("Accepted")
  expect reply.contains("\nTo: bob@example.org\n") and reply.contains("\nCc:") == is_accepted
  expect played.game.version() == if is_accepted { 2 } else { 1 }
  answer
}

const accepted_g6 = "Accepted: Bob claimed g6."

test "a tip that's quoted without any mark isn't played" {
  tip = "No way!\n\n{wrote}\n\nYou should play this:\n{move_text(1, "f6")}"
  expect answer_to(tip, tagged)?.starts_with("Rejected") == true
}

test "a move above an unmarked quotation is played" {
  expect answer_to("{move_text(1, "g6")}\n\n{wrote}\n\n{move_text(0, "b2")}") == accepted_g6
}

test "a move below a marked quotation is played" {
  plain = "{wrote}\n> Game: harbour\n> Version: 0\n> Claim: b2\n\nVersion: 1\nClaim: g6"
  expect answer_to(plain, tagged) == accepted_g6

  quoted = "<blockquote>Game: harbour<br>Version: 0<br>Claim: b2</blockquote>"
  expect answer_to("{wrote}{quoted}<br>Version: 1<br>Claim: g6", rich + tagged) == accepted_g6
}

test "a move between a greeting and a signature is played" {
  expect answer_to("Nice try!\n\n{move_text(1, "f6")}\n\nBob") == "Accepted: Bob claimed f6."
}
