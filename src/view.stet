// What the screen shows, and what each key does.
import extra/term_ui as ui
import extra/tui { Style }
import ./referee { Referee }
import ./wording

pub data View {
  is_paused: Bool = false,
  problem: Text? = none,  // why the last check for mail failed
}

// This runs again after every key or timer, so the state changes only inside a handler.
pub fn View.show(edit self, referee: Referee) {
  ui.panel(referee.setup.name, height: :fill, () => ui.text(wording.report(referee)))
  @status_line()
  if ui.is_pressed(:char('p'), help: if @is_paused { "resume" } else { "pause" }) {
    @is_paused = not @is_paused
  }

  if ui.is_pressed(:char('q'), help: "quit") { ui.quit() }
  ui.key_help()
}

fn View.status_line(self) {
  if @is_paused {
    ui.label("Paused. Mail waits until you resume.", style: Style { color: :yellow, reverse: true })
  } else if @problem is some(problem) {
    ui.label("Still trying: {problem}", style: Style { color: :red, bold: true })
  } else {
    ui.label("Watching for mail.", style: Style { dim: true })
  }
}
