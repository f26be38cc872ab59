// A Session runs the view with no terminal.
import ./samples { harbour, referee_after }
import ./setup { Setup }

// Returns the text on the screen after these keys are typed.
fn screen_after(referee: Referee, keys: Str) -> Text {
  var state = View {}, session = ui.Session.new((80, 24))
  session.send_keys(keys)
  session.render((edit provider) => with ui.View = edit provider { state.show(referee) }).text()
}

test "p pauses and resumes" {
  expect screen_after(referee_after(""), "p").contains("Paused")
  expect screen_after(referee_after(""), "pp").contains("Watching")
}

test "the screen has the board, the scores and whose turn it is" {
  screen = screen_after(referee_after("b2 d4 c3"), "")
  words = screen.words().list().join(" ")
  for part in ["Version 3: harbour", "[X]", "X Ann 3", "O Bob 2", "5 of 25", "Bob to move"] {
    expect words.contains(part)
  }
}

test "the largest board fits on a terminal of 80 by 24" {
  largest = Referee.new(Setup { ..harbour(), side: 19 })
  expect screen_after(largest, "").contains("19 {"· ".repeat(18)}O")
}
