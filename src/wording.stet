// How a game is put into words, for the mail and the screen.
import time
import ./board { Board, Cell, Seat, column_letter }
import ./game { Position }
import ./referee { Referee }
import ./request { blank_claim }

pub table mark(owner: Seat?) -> Str {
  none => "."
  0    => "X"
  1    => "O"
  2    => "#"
  else => "%"
}

pub fn drawing(board: Board) -> Text {
  var text = "  "
  for column in 0..board.side { text.add(" {column_letter(column)}") }
  for row in 0..board.side {
    text.add("\n" + "{row + 1}".pad_start(2))
    for column in 0..board.side { text.add(" {mark(board.owner(Cell { column, row }))}") }
  }

  text
}

// Whose turn it is in this version, or who has won.
pub fn standing(referee: Referee, version: Size) -> Text {
  players = referee.setup.players
  if referee.game.positions[version].turn is some(seat) { return "{players[seat].name} to move" }
  names = referee.game.leaders().map(seat => players[seat].name)
  if names is [winner] {
    "Game over: {winner} wins"
  } else {
    "Game over: {names.join(" and ")} tie"
  }
}

// The move that was accepted against this version.
pub fn account_of_move(referee: Referee, version: Size) -> Text {
  move = referee.game.moves[version]
  name = referee.setup.players[move.seat].name
  match move.action {
    :claims(cell) => {
      enclosed = referee.game.enclosed_by(version)
      gain = if enclosed > 0 { " and enclosed {enclosed.with_noun("cell", "cells")}" } else { "" }
      "{name} claimed {cell.name()}{gain}"
    }
    :resigns => "{name} resigned"
    :misses if referee.game.positions[version + 1].is_out(move.seat) =>
      "{name} missed a second turn and is out"
    :misses => "{name} missed a turn"
  }
}

pub fn score_text(position: Position, seat: Seat, score: Size) -> Text {
  if position.is_out(seat) { "{score} (out)" } else { "{score}" }
}

// The current board and the scores, followed by how to make the next move.
pub fn report(referee: Referee) -> Text { "{board_and_scores(referee)}\n{prompt(referee)}" }

fn board_and_scores(referee: Referee) -> Text {
  position = referee.game.current()
  var text = drawing(position.board) + "\n\n"
  for seat, score in referee.game.scores(referee.game.version()) {
    text.add(
      "{mark(seat)} {referee.setup.players[seat].name}: {score_text(position, seat, score)}\n"
    )
  }

  text
}

pub fn prompt(referee: Referee, can_be_answered: Bool = true) -> Text {
  version = referee.game.version()
  headline = "Version {version}. {standing(referee, version)}"
  if referee.game.current().turn is none { return "{headline}.\n" }
  var form = """
    {headline}, by mailing these lines to {referee.setup.referee.address}:

    Game: {referee.setup.name}
    Version: {version}
    Claim: {blank_claim}

    """

  if can_be_answered {
    form.add("\nOr answer this mail with just the Claim line.\n")
  }

  (whose, when) = deadline(referee) else return form
  "{form}\n{whose} {when}.\n"
}

// Such as "Ann's deadline is" and "2027-01-10 12:00:00 UTC", which take a line each on the screen.
pub fn deadline(referee: Referee) -> (Text, Text)? {
  moment = try referee.clock.deadline()
  name = referee.setup.players[try referee.game.current().turn].name
  ("{name}'s deadline is", "{time.date(moment)} {time.format(moment)[11..19]} UTC")
}

// For the host to send to the players.
pub fn invitation(referee: Referee) -> Text {
  timing = referee.setup.time_limit.map(limit => """

    The time allowed for each turn is {limit.in_words()}, and you get a reminder halfway.
    If it runs out you miss the turn, and if you miss two in a row you're out.

    """)

  """
    Take turns to claim a free cell that touches your territory by a side or a
    corner. You also take every cell, free or not, that then has no way to the
    edge by steps up, down, left and right without crossing your territory.
    When nobody has a cell to claim, whoever has the most cells wins.

    To give up, send "Claim: resign" as your move. You're then out, and can't
    win. If only one player is left, they win whatever the score.
    {timing else ""}
    {board_and_scores(referee)}
    {prompt(referee, can_be_answered: false)}
    """
}
