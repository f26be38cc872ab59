// What the screen shows, and what each key does.
import extra/term_ui as ui
import extra/tui { Run, Style }
import ./board_picture
import ./referee { Referee }
import ./wording

// This leaves room for the largest board on a terminal of 80 by 24.
const sidebar_width = 36

pub data View {
  is_paused: Bool = false,
  problem: Text? = none,  // why the last check for mail failed
}

// This runs again after every key or timer, so the state changes only inside a handler.
pub fn View.show(edit self, referee: Referee) {
  version = referee.game.version()
  ui.row(height: :fill, () => {
    board_panel(referee, version)
    ui.column(width: :fixed(sidebar_width), () => score_panel(referee, version))
  })

  @status_line()
  if ui.is_pressed(:char('p'), help: if @is_paused { "resume" } else { "pause" }) {
    @is_paused = not @is_paused
  }

  if ui.is_pressed(:char('q'), help: "quit") { ui.quit() }
  ui.key_help()
}

fn board_panel(referee: Referee, version: Size) {
  latest = referee.game.moves.get(version - 1)?.cell
  ui.panel("Version {version}: {referee.setup.name}", width: :fill, () => {
    ui.canvas(
      (edit frame) => board_picture.draw(edit frame, referee.game.positions[version], latest)
    )
  })
}

fn score_panel(referee: Referee, version: Size) {
  board = referee.game.positions[version].board
  ui.panel("Scores", padding: (1, 0), () => {
    for seat, score in referee.game.scores(version) {
      ui.row(gap: 1, () => {
        ui.label(" {wording.mark(seat)} ", style: board_picture.style_of(seat))
        ui.label(referee.setup.players[seat].name, width: :fill)
        ui.label("{score}")
      })
    }

    ui.label(
      "{board.claimed_count()} of {board.owners.size} claimed",
      style: Style { dim: true },
      align: :right,
    )
    ui.text(wording.standing(referee, version), style: Style { bold: true })
  })
}

fn View.status_line(self) {
  if @is_paused {
    ui.label("Paused. Mail waits until you resume.", style: Style { color: :yellow, reverse: true })
  } else if @problem is some(problem) {
    ui.label("Still trying: {problem}", style: Style { color: :red, bold: true })
  } else {
    ui.label("Watching for mail.", style: Style { dim: true })
  }
}
