// What the screen shows, and what each key does.
import time
import extra/term_ui as ui
import extra/tui { Run, Style }
import ./board_picture
import ./game { Game, Move }
import ./log_entry { Entry, moves_in }
import ./referee { Referee }
import ./wording

// This leaves room for the largest board on a terminal of 80 by 24.
const sidebar_width = 36

pub data View {
  // The log's first row is the start of the game, and row n is its nth entry. While this is none,
  // the last row is selected, and so the screen follows the game.
  row: Size? = none,
  rejection: Size? = none,  // where the rejected message that's open is in the log
  is_paused: Bool = false,
  problem: Text? = none,  // why the last check for mail failed
}

fn View.selected_row(self, referee: Referee) -> Size { @row else referee.log.size }

fn View.select(edit self, referee: Referee, row: Size) {
  @row = if row == referee.log.size { none } else { row }
}

fn View.shown_version(self, referee: Referee) -> Size {
  // It's the version that the accepted moves up to the selected row give, or else the latest.
  claim result == moves_in(referee.log[..@selected_row(referee)]).size
  claim if @row is none { result == referee.game.version() }

  row = @selected_row(referee)
  if row == 0 { 0 } else { referee.log[row - 1].version }
}

// Selects the move that made this version, if there is such a version.
fn View.go_to_version(edit self, referee: Referee, version: Int) {
  if version == 0 {
    @select(referee, 0)
  } else if version >= referee.game.version() {
    @row = none
  } else if referee.log.find_where(entry => entry.version == version) is some(at) {
    @select(referee, at + 1)
  }
}

// Opens the selected rejection, or else the nearest one before it, or else the first.
fn View.open_rejection(edit self, referee: Referee) {
  @rejection = referee.log[..@selected_row(referee)].find_last_where(entry => is_rejected(entry))
    else referee.log.find_where(entry => is_rejected(entry))
}

fn is_rejected(entry: Entry) -> Bool { entry.verdict is :rejected(_) }

// This runs again after every key or timer, so the state changes only inside a handler.
pub fn View.show(edit self, referee: Referee) {
  claim before board_picture.draw(_, position, _) {
    position == referee.game.positions[(old self).shown_version(referee)]
  }

  version = @shown_version(referee)
  ui.row(height: :fill, () => {
    board_panel(referee, version)
    ui.column(width: :fixed(sidebar_width), () => {
      score_panel(referee, version)
      @log_panel(referee)
    })
  })

  @status_line()
  if ui.is_pressed(:left, help: "back") { @go_to_version(referee, version - 1) }
  if ui.is_pressed(:right, help: "forward") { @go_to_version(referee, version + 1) }
  if referee.log.any(entry => is_rejected(entry))
      and ui.is_pressed(:char('r'), help: "rejected mail") {
    @open_rejection(referee)
  }

  @pause_and_quit_keys()
  ui.key_help()
  if @rejection is some(at) { @rejection_dialog(referee.log, at) }
}

fn View.pause_and_quit_keys(edit self) {
  if ui.is_pressed(:char('p'), help: if @is_paused { "resume" } else { "pause" }) {
    @is_paused = not @is_paused
  }

  if ui.is_pressed(:char('q'), help: "quit") { ui.quit() }
}

fn board_panel(referee: Referee, version: Size) {
  latest = referee.game.moves[..version].filter_map(move => move.cell()).last()
  out_of = if version < referee.game.version() { " of {referee.game.version()}" } else { "" }
  ui.panel("Version {version}{out_of}: {referee.setup.name}", width: :fill, () => {
    ui.canvas(
      (edit frame) => board_picture.draw(edit frame, referee.game.positions[version], latest)
    )
  })
}

fn score_panel(referee: Referee, version: Size) {
  position = referee.game.positions[version]
  board = position.board
  ui.panel("Scores", padding: (1, 0), () => {
    for seat, score in referee.game.scores(version) {
      ui.row(gap: 1, () => {
        ui.label(" {wording.mark(seat)} ", style: board_picture.style_of(seat))
        ui.label(referee.setup.players[seat].name, width: :fill)
        ui.label(wording.score_text(position, seat, score))
      })
    }

    ui.label(
      "{board.claimed_count()} of {board.owners.size} claimed",
      style: Style { dim: true },
      align: :right,
    )
    ui.text(wording.standing(referee, version), style: Style { bold: true })
    if wording.deadline(referee) is some((whose, when)) {
      ui.label(whose)
      ui.label(when)
    }
  })
}

fn View.log_panel(edit self, referee: Referee) {
  ui.panel("Log", height: :fill, () => {
    row = ui.list(
      "log",
      referee.log.size + 1,
      @selected_row(referee),
      each => log_row(referee, each),
    )
    @select(referee, row)
  })
}

fn log_row(referee: Referee, row: Size) {
  entry = referee.log.get(row - 1) else return ui.label("  0   The game began")
  match entry.verdict {
    :accepted(move) => {
      name = referee.setup.players[move.seat].name
      ui.styled_text(
        [
          Run { text: "{entry.version} ".pad_start(4) },
          Run { text: wording.mark(move.seat), style: board_picture.style_of(move.seat) },
          Run { text: " {summary_of(move, referee.game).pad_end(8)} {name}" },
        ],
        wraps: false,
      )
    }
    :rejected(_) =>
      ui.label("    ! rejected {entry.sender else "(no sender)"}", style: Style { dim: true })
  }
}

fn summary_of(move: Move, game: Game) -> Text {
  match move.action {
    :claims(cell) => {
      enclosed = game.enclosed_by(move.version)
      if enclosed > 0 { "{cell.name().pad_end(3)} +{enclosed}" } else { cell.name() }
    }
    :resigns => "resigned"
    :misses => "missed"
  }
}

fn View.rejection_dialog(edit self, log: [Entry], at: Size) {
  entry = log[at]
  :rejected(reason) = entry.verdict else panic("only a rejection is opened")
  number = log[..=at].count(each => is_rejected(each))
  title = "Rejected message {number} of {log.count(each => is_rejected(each))}"
  ui.dialog("rejection {at}", title, width: :percent(90), height: :percent(80), () => {
    ui.scroll("message", () => {
      ui.text(reason, style: Style { color: :red, bold: true })
      ui.separator()
      ui.label("From:    {entry.sender else "(no sender)"}")
      ui.text("Subject: {entry.subject}")
      ui.label("Judged:  {time.format_http(entry.judged_at)}, at version {entry.version}")
      ui.separator()
      ui.text(entry.text)
    })

    if ui.is_pressed(:left, help: "earlier")
        and log[..at].find_last_where(each => is_rejected(each)) is some(earlier) {
      @rejection = earlier
    }

    if ui.is_pressed(:right, help: "later")
        and log[at + 1..].find_where(each => is_rejected(each)) is some(offset) {
      @rejection = at + 1 + offset
    }

    if ui.is_pressed(:escape, help: "close") or ui.is_pressed(:char('r')) { @rejection = none }

    // A dialog takes every key.
    @pause_and_quit_keys()
  })
}

fn View.status_line(self) {
  if @is_paused {
    ui.label("Paused. Mail waits until you resume.", style: Style { color: :yellow, reverse: true })
  } else if @problem is some(problem) {
    ui.label("Still trying: {problem}", style: Style { color: :red, bold: true })
  } else if @row is not none {
    ui.label(
      "Looking back, and still watching for mail. End returns to the present.",
      style: Style { color: :yellow },
    )
  } else {
    ui.label("Watching for mail.", style: Style { dim: true })
  }
}
