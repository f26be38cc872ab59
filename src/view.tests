// A Session runs the view with no terminal.
import ./samples { referee_after }

// Returns the text on the screen after these keys are typed.
fn screen_after(referee: Referee, keys: Str) -> Text {
  var state = View {}, session = ui.Session.new((80, 24))
  session.send_keys(keys)
  session.render((edit provider) => with ui.View = edit provider { state.show(referee) }).text()
}

test "p pauses and resumes" {
  expect screen_after(referee_after(""), "p").contains("Paused")
  expect screen_after(referee_after(""), "pp").contains("Watching")
}
