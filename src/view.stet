// What the screen shows, and what each key does.
import extra/term_ui as ui
import extra/tui { Run, Style }
import ./board_picture
import ./referee { Referee }
import ./wording

// This leaves room for the largest board on a terminal of 80 by 24.
const sidebar_width = 36

pub data View {
  // The log's first row is the start of the game, and row n is its nth entry. While this is none,
  // the last row is selected, and so the screen follows the game.
  row: Size? = none,
  is_paused: Bool = false,
  problem: Text? = none,  // why the last check for mail failed
}

fn View.selected_row(self, referee: Referee) -> Size { @row else referee.log.size }

fn View.select(edit self, referee: Referee, row: Size) {
  @row = if row == referee.log.size { none } else { row }
}

fn View.shown_version(self, referee: Referee) -> Size {
  row = @selected_row(referee)
  if row == 0 { 0 } else { referee.log[row - 1].version }
}

// Selects the move that made this version, if there is such a version.
fn View.go_to_version(edit self, referee: Referee, version: Int) {
  if version == 0 {
    @select(referee, 0)
  } else if version >= referee.game.version() {
    @row = none
  } else if referee.log.find_where(entry => entry.version == version) is some(at) {
    @select(referee, at + 1)
  }
}

// This runs again after every key or timer, so the state changes only inside a handler.
pub fn View.show(edit self, referee: Referee) {
  version = @shown_version(referee)
  ui.row(height: :fill, () => {
    board_panel(referee, version)
    ui.column(width: :fixed(sidebar_width), () => {
      score_panel(referee, version)
      @log_panel(referee)
    })
  })

  @status_line()
  if ui.is_pressed(:left, help: "back") { @go_to_version(referee, version - 1) }
  if ui.is_pressed(:right, help: "forward") { @go_to_version(referee, version + 1) }
  if ui.is_pressed(:char('p'), help: if @is_paused { "resume" } else { "pause" }) {
    @is_paused = not @is_paused
  }

  if ui.is_pressed(:char('q'), help: "quit") { ui.quit() }
  ui.key_help()
}

fn board_panel(referee: Referee, version: Size) {
  latest = referee.game.moves.get(version - 1)?.cell
  out_of = if version < referee.game.version() { " of {referee.game.version()}" } else { "" }
  ui.panel("Version {version}{out_of}: {referee.setup.name}", width: :fill, () => {
    ui.canvas(
      (edit frame) => board_picture.draw(edit frame, referee.game.positions[version], latest)
    )
  })
}

fn score_panel(referee: Referee, version: Size) {
  board = referee.game.positions[version].board
  ui.panel("Scores", padding: (1, 0), () => {
    for seat, score in referee.game.scores(version) {
      ui.row(gap: 1, () => {
        ui.label(" {wording.mark(seat)} ", style: board_picture.style_of(seat))
        ui.label(referee.setup.players[seat].name, width: :fill)
        ui.label("{score}")
      })
    }

    ui.label(
      "{board.claimed_count()} of {board.owners.size} claimed",
      style: Style { dim: true },
      align: :right,
    )
    ui.text(wording.standing(referee, version), style: Style { bold: true })
  })
}

fn View.log_panel(edit self, referee: Referee) {
  ui.panel("Log", height: :fill, () => {
    row = ui.list(
      "log",
      referee.log.size + 1,
      @selected_row(referee),
      each => log_row(referee, each),
    )
    @select(referee, row)
  })
}

fn log_row(referee: Referee, row: Size) {
  entry = referee.log.get(row - 1) else return ui.label("  0   The game began")
  match entry.verdict {
    :accepted(move) => {
      enclosed = referee.game.enclosed_by(move.version)
      gain = if enclosed > 0 { "+{enclosed}" } else { "" }
      ui.styled_text(
        [
          Run { text: "{entry.version} ".pad_start(4) },
          Run { text: wording.mark(move.seat), style: board_picture.style_of(move.seat) },
          Run {
            text: " {move.cell.name().pad_end(3)} {gain.pad_end(4)} {referee.setup.players[move.seat].name}",
          },
        ],
        wraps: false,
      )
    }
    :rejected(_) =>
      ui.label("    ! rejected {entry.sender else "(no sender)"}", style: Style { dim: true })
  }
}

fn View.status_line(self) {
  if @is_paused {
    ui.label("Paused. Mail waits until you resume.", style: Style { color: :yellow, reverse: true })
  } else if @problem is some(problem) {
    ui.label("Still trying: {problem}", style: Style { color: :red, bold: true })
  } else if @row is not none {
    ui.label(
      "Looking back, and still watching for mail. End returns to the present.",
      style: Style { color: :yellow },
    )
  } else {
    ui.label("Watching for mail.", style: Style { dim: true })
  }
}
