import ./samples {
  email, harbour, letter_of, move_text, noon, referee_after, timed, whole_game, with_cy,
}
import ./setup { Person }

// The reason that this message gets once Ann has claimed b2.
fn reason_for(who: Str, text: Str) -> Text {
  var referee = referee_after("b2")
  entry = referee.judge(letter_of(email(99, who, text)), noon)
  expect referee.game == referee_after("b2").game
  if entry?.verdict is some(:rejected(reason)) { reason } else { "not rejected" }
}

test "a fair move is accepted, however the address is capitalized" {
  var referee = referee_after("b2")
  entry = referee.judge(letter_of(email(1, "BOB", move_text(1, "d4"))), noon)
  expect entry?.move()?.seat == 1 and entry?.version == 2 and referee.log.size == 2
}

test "each rejection says why" {
  expect reason_for("ann", move_text(1, "c3")) == "It's Bob's turn."
  expect reason_for("bob", move_text(0, "d4"))
    == "The move names version 0, but the board is at version 1."
  expect reason_for("bob", move_text(1, "f5")) == "f5 isn't on the board."
  expect reason_for("bob", move_text(1, "b2")) == "b2 is already claimed."
  expect reason_for("bob", move_text(1, "c3")) == "c3 doesn't touch your territory."
  expect reason_for("bob", move_text(1, "here")).starts_with("The move names no cell.")
  expect reason_for("bob", "Game: harbour\nClaim: d4")
    .starts_with("The move names no board version.")
  expect reason_for("bob", move_text(1, "d4\nClaim: d5")).contains("more than one")
  expect reason_for("bob", "Game: meadow\nVersion: 1\nClaim: d4")
    == `There's no game called "meadow" here.`
  expect reason_for("eve", move_text(1, "d4")) == "eve@example.org isn't playing in this game."
}

test "a stranger, or a player of another game, is told that before anything about quoted text" {
  quoted = "> Game: harbour\n> Version: 1\n> Claim: d4"
  expect reason_for("eve", quoted) == "eve@example.org isn't playing in this game."
  expect reason_for("bob", "Game: meadow\n{quoted}") == `There's no game called "meadow" here.`
}

test "a player's name or address in the display name fools nobody" {
  var referee = referee_after("")
  _ = referee.judge(
    letter_of("From: \"ann@example.org\" <eve@example.org>\n\n{move_text(0, "b2")}"),
    noon,
  )
  _ = referee.judge(
    letter_of("From: ann@example.org, eve@example.org\n\n{move_text(0, "b2")}"),
    noon,
  )
  expect referee.log.size == 2 and referee.game.version() == 0
}

test "a move after the end is rejected" {
  var referee = referee_after(whole_game)
  entry = referee.judge(letter_of(email(99, "bob", move_text(22, "a1"))), noon)
  expect entry?.verdict == :rejected("The game is over.")
}

test "a move that came too early isn't played when its time comes" {
  var referee = referee_after("")
  early = letter_of(email(1, "bob", move_text(1, "d4")))
  expect referee.judge(early, noon) is not none
  expect referee.judge(letter_of(email(2, "ann", move_text(0, "b2"))), noon) is not none
  expect not referee.owes_reply(early) and referee.judge(early, noon) is none
  expect referee.game.version() == 1
}

test "mail that names no game is left alone" {
  var referee = referee_after("")
  chat = letter_of(email(1, "ann", "Lunch?"))
  expect not referee.owes_reply(chat) and referee.judge(chat, noon) is none and referee.log == []
}

test "a move is found at the end of a huge message, of which only the start is kept" {
  var referee = referee_after("")
  entry = referee.judge(letter_of(email(1, "ann", "é\n".repeat(9000) + move_text(0, "b2"))), noon)
  expect entry?.version == 1 and referee.log[0].text.size < 8200
}

test "a log is restored only if it replays" {
  played = referee_after("b2 d4 c3")
  expect Referee.restore(played.setup, played.log) == played

  [first, second, third] = played.log else panic("there were three moves")
  expect Referee.restore(played.setup, [first, third]) is none
  expect Referee.restore(played.setup, [first, Entry { ..second, key: first.key }]) is none
  expect Referee.restore(played.setup, [first, Entry { ..second, version: 7 }]) is none
}

test "a player whose domain has an umlaut can move, though mail spells it in ASCII" {
  ann = Person { name: "Ann", address: "ann@müller.de" }
  var referee = Referee.new(Setup { ..harbour(), players: [ann, harbour().players[1]] })
  _ = referee.judge(letter_of("From: ann@xn--mller-kva.de\n\n{move_text(0, "b2")}"), noon)
  expect referee.game.version() == 1
}

test "a turn's time starts when it's given, and neither a rejection nor a restart starts it again" {
  var referee = Referee.new(timed("4s"))
  expect referee.clock.deadline() is none
  referee.start_clock(none, noon)
  _ = referee.judge(letter_of(email(1, "ann", move_text(0, "e4"))), noon + 1s)
  expect referee.clock.deadline() == noon + 4s

  _ = referee.judge(letter_of(email(2, "ann", move_text(0, "b2"))), noon + 9500ms)
  var restored = Referee.restore(referee.setup, referee.log) else panic("it replays")
  restored.start_clock(referee.clock.timer, noon + 1h)
  expect restored.clock.deadline() == noon + 14s
}

test "a finished game has no deadline, and nor does one without a limit" {
  var referee = each(referee_after("b2 resign", timed("4s")), referee_after("b2"))
  expect referee.clock.deadline() is none
  referee.start_clock(each(none, Timer { started_at: noon }), noon)
  expect referee.clock.deadline() is none
}

test "a turn is overdue only at its deadline, and half the time after its reminder" {
  var referee = referee_after("b2", timed("4s"))
  expect not referee.clock.is_reminder_due(noon + 1999ms)
    and referee.clock.is_reminder_due(noon + 2s)
  expect not referee.clock.is_overdue(noon + 1h)
  referee.owe_reminder(noon + 10s)
  expect not referee.clock.is_overdue(noon + 1h) and not referee.clock.is_reminder_due(noon + 1h)

  // The clock may be set back meanwhile.
  (sent_at, deadline) = each((noon + 11s, noon + 13s), (noon - 1h, noon + 12s))
  referee.mark_reminder_sent(sent_at)
  expect not referee.clock.is_overdue(deadline - 1ms) and referee.clock.is_overdue(deadline)
}

test "a move against a version that its player missed is told so, unless they're out" {
  (moves, who, version, reason) = each(
    ("miss", "ann", 0, "Your time for version 0 ran out."),
    ("miss d4 d2", "ann", 0, "Your time for version 0 ran out."),
    ("miss", "bob", 0, "The move names version 0, but the board is at version 1."),
    ("miss d4 d2 miss", "ann", 3, "You are out of this game."),
    ("miss d4 resign miss", "ann", 3, "The game is over."),
  )
  var referee = referee_after(moves, with_cy(timed("4s")))
  entry = referee.judge(letter_of(email(99, who, move_text(version, "b2"))), noon)
  expect entry?.verdict == :rejected(reason)
}

test "a log with misses and resignations replays, whatever its times are" (time: Moment) {
  played = referee_after("miss d4 miss miss c3 resign", with_cy(timed("4s")))
  log = played.log.map(entry => Entry { ..entry, judged_at: time })
  expect Referee.restore(played.setup, log)?.game == played.game
}
