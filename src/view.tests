// A Session runs the view with no terminal.
import ./board { PlayerCount, Side }
import ./samples {
  email, harbour, letter_of, move_text, noon, random_referee, referee_after, replayed_marks, timed,
  whole_game,
}
import ./setup { Setup }

const up = "\x1b[A"
const right = "\x1b[C"
const left = "\x1b[D"
const home = "\x1b[H"
const end = "\x1b[F"

fn View.render(edit self, edit session: ui.Session, referee: Referee) -> Text {
  session.render((edit provider) => with ui.View = edit provider { @show(referee) }).text()
}

// Returns the text on the screen after these keys are typed.
fn screen_after(referee: Referee, keys: Str) -> Text {
  var state = View {}, session = ui.Session.new((80, 24))
  session.send_keys(keys)
  state.render(edit session, referee)
}

fn mail(edit referee: Referee, who: Str, version: Int, cell: Str) {
  _ = referee.judge(letter_of(email(referee.log.size, who, move_text(version, cell))), noon)
}

// Three moves, with a rejection after the first and another after the second.
fn with_rejections() -> Referee {
  var referee = referee_after("b2")
  mail(edit referee, "ann", 1, "c3")
  mail(edit referee, "bob", 1, "d4")
  mail(edit referee, "eve", 2, "a5")
  mail(edit referee, "ann", 2, "c3")
  referee
}

test "p pauses and resumes" {
  expect screen_after(referee_after(""), "p").contains("Paused")
  expect screen_after(referee_after(""), "pp").contains("Watching")
}

test "the screen has the board, the scores and whose turn it is" {
  screen = screen_after(referee_after("b2 d4 c3"), "")
  words = screen.words().list().join(" ")
  for part in ["Version 3: harbour", "[X]", "X Ann 3", "O Bob 2", "5 of 25", "Bob to move"] {
    expect words.contains(part)
  }
}

test "the largest board fits on a terminal of 80 by 24" {
  largest = Referee.new(Setup { ..harbour(), side: 19 })
  expect screen_after(largest, "").contains("19 {"· ".repeat(18)}O")
}

test "the log has every ruling, and keeps the latest in view" {
  screen = screen_after(with_rejections(), "")
  expect screen.contains("2 O d4       Bob") and screen.contains("! rejected eve@example.org")
  expect screen_after(referee_after(whole_game), "").contains("22 X b5")
  expect screen_after(referee_after(whole_game), "").contains("15 X c1  +1")
}

test "left and right step through the versions, and stop at each end" {
  referee = with_rejections()
  expect screen_after(referee, left).contains("Version 2 of 3")
  expect screen_after(referee, left).contains("4 of 25 claimed")
  expect screen_after(referee, left.repeat(2)).contains("Version 1 of 3")
  expect screen_after(referee, left.repeat(5)).contains("Version 0 of 3")
  expect screen_after(referee, home + right).contains("Version 1 of 3")
  expect screen_after(referee, home + each(end, right.repeat(5))) == screen_after(referee, "")
}

test "a new move is followed, unless the host is looking back" {
  var referee = referee_after("b2"), state = View {}, session = ui.Session.new((80, 24))
  _ = state.render(edit session, referee)
  mail(edit referee, "bob", 1, "d4")
  expect state.render(edit session, referee).contains("Version 2:")

  session.send_keys(up)
  _ = state.render(edit session, referee)
  mail(edit referee, "ann", 2, "c3")
  expect state.render(edit session, referee).contains("Version 1 of 3")
}

test "r shows the latest rejected message and its reason" {
  screen = screen_after(with_rejections(), "r")
  for part in [
    "message 2 of 2",
    "eve@example.org isn't playing",
    "Subject: my move",
    "Claim: a5",
    "escape close",
  ] {
    expect screen.contains(part)
  }

  expect screen_after(with_rejections(), each("rr", "r\x1b")) == screen_after(with_rejections(), "")
  expect screen_after(with_rejections(), "rp").contains("Paused")
  expect screen_after(referee_after("b2"), "r") == screen_after(referee_after("b2"), "")
}

test "every rejected message can be reached" {
  referee = with_rejections()
  to_first = each("r" + left, "r" + left + left, up + up + "r", home + "r")
  expect screen_after(referee, to_first).contains("It's Bob's turn.")
  expect screen_after(referee, to_first + right + right).contains("message 2 of 2")
}

test "a message can't send escape codes to the host's terminal" {
  var referee = referee_after("")
  mail(edit referee, "ann", 0, "\x1b[2Jb2")
  expect screen_after(referee, "r").contains("Claim: ?[2Jb2")
}

// The marks in the board's panel, row by row.
fn marks_on(screen: Str) -> List<u8> {
  rows = screen.lines()[1..21].map(line => line.split_text("│").get(1) else "")
  rows.join("").bytes.filter(byte => byte is 'X' | 'O' | '+')
}

test "the screen's board at each step is the one that those moves give" {
  cells = whole_game.words().list()
  count = each(0..=cells.size)
  replayed = referee_after(cells[..count].join(" "))
  looking_back = screen_after(referee_after(whole_game), left.repeat(cells.size - count))
  expect marks_on(looking_back) == marks_on(screen_after(replayed, ""))
  expect marks_on(looking_back).count(mark => mark == 'X') == replayed.game.scores(count)[0]
}

test "at any row of any log, each cell and score on the screen is what a replay gives" (
  side: Side,
  player_count: PlayerCount,
  seed: u32,
  rows_back: u8,
) {
  referee = random_referee(side, player_count, 100, seed)
  steps = rows_back % 8
  screen = screen_after(referee, up.repeat(steps))
  expected = replayed_marks(referee, referee.log.size - steps)

  panel = screen.lines()[1..21].map(line => line.split_text("│").get(1) else "").join("")
  cells = panel.replace("+", ".").replace("·", ".").bytes.filter(byte => "XO#%.".has(byte))
  expect cells == expected.bytes

  words = screen.words().list().join(" ")
  for seat, player in referee.setup.players {
    mark = ["X", "O", "#", "%"][seat]
    expect words.contains("{mark} {player.name} {expected.count(mark)} ")
  }
}

// Each choice draws the whole screen, which may be huge.
type Choices = List<u8> where it.size <= 30

test "no keys or clicks break a screen of any size" (columns: u8, rows: u8, choices: Choices) {
  referee = with_rejections()
  var state = View {}, session = ui.Session.new((Int(columns), Int(rows)))
  _ = state.render(edit session, referee)
  for choice in choices {
    events = session.active_events()
    session.send_event(events[choice % events.size])
    _ = state.render(edit session, referee)
    expect state.selected_row(referee) <= referee.log.size
  }
}

test "a resignation is a row in the log, and its player is out only from that version on" {
  played = referee_after("b2 d4 resign")
  referee = Referee.restore(played.setup, played.log) else panic("it replays")
  words = screen_after(referee, "").words().list().join(" ")
  for part in ["X Ann 2 (out)", "O Bob 2 │", "Game over: Bob wins", "3 X resigned Ann", "[O]"] {
    expect words.contains(part)
  }

  earlier = screen_after(referee, left)
  expect earlier.contains("Version 2 of 3") and earlier.contains("Ann to move")
  expect not earlier.contains("(out)")
}

test "the screen has the current deadline, whichever version is on view" {
  screen = screen_after(referee_after("b2", timed("3d")), each("", left))
  expect screen.contains("Bob's deadline is") and screen.contains("2027-01-10 12:00:00 UTC")
  expect not screen_after(referee_after("b2"), "").contains("deadline")
}

test "a miss is a row in the log, and Left and Right step through it" {
  referee = referee_after("miss d4 miss", timed("4s"))
  screen = screen_after(referee, "")
  expect screen.contains("1 X missed   Ann") and screen.contains("3 X missed   Ann")
  expect screen.contains("1 (out)") and not screen.contains("deadline")
  for keys in [left.repeat(2), home + right] {
    earlier = screen_after(referee, keys)
    expect earlier.contains("Version 1 of 3") and not earlier.contains("(out)")
  }
}
