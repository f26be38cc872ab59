// Draws the board as large as its frame allows.
import extra/tui { Color, Frame, Style }
import ./board { Cell, Seat, column_letter }
import ./game { Position }
import ./wording

// The columns that the rows' numbers take.
const margin = 3

table color_of(seat: Seat) -> Color {
  0    => :red
  1    => :cyan
  2    => :green
  else => :yellow
}

pub fn style_of(seat: Seat) -> Style { Style { color: :black, background: color_of(seat) } }

// `latest` is the cell that was claimed last.
pub fn draw(edit frame: Frame, position: Position, latest: Cell?) {
  side = position.board.side
  (room_across, room_down) = ((frame.columns - margin) / side, (frame.rows - 1) / side)
  if room_across < 2 or room_down < 1 { return frame.put(0, 0, "Enlarge the window.", Style {}) }

  // A character is about twice as tall as it's wide.
  height = min(room_down, room_across / 2)
  width = min(room_across, 2 * height + 1)
  left = margin + (frame.columns - margin - width * side) / 2
  top = 1 + (frame.rows - 1 - height * side) / 2
  (to_middle, to_center) = ((height - 1) / 2, (width - 1) / 2)
  for n in 0..side {
    frame.put(left + n * width + to_center, top - 1, "{column_letter(n)}", Style { dim: true })
    frame.put(left - margin, top + n * height + to_middle, "{n + 1}".pad_start(2), Style {
      dim: true,
    })
  }

  for row in 0..side {
    for column in 0..side {
      cell = Cell { column, row }
      (glyph, style) = look_of(position, cell)
      (x, y) = (left + column * width, top + row * height)
      for line in 0..height { frame.put(x, y + line, " ".repeat(width), style) }
      if cell == latest and width >= 3 {
        frame.put(x + to_center - 1, y + to_middle, "[{glyph}]", style)
      } else {
        frame.put(x + to_center, y + to_middle, glyph, Style { ..style, underline: cell == latest })
      }
    }
  }
}

// A + is a cell that the player who has the turn may claim.
fn look_of(position: Position, cell: Cell) -> (Text, Style) {
  if position.board.owner(cell) is some(seat) { return (wording.mark(seat), style_of(seat)) }
  if position.turn is some(seat) and position.board.touches(cell, seat) {
    return ("+", Style { color: color_of(seat) })
  }

  ("·", Style { dim: true })
}
