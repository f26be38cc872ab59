// The course of a game: whose turn it is, which moves are accepted, and every version of the board.
import ./board { Board, Cell, PlayerCount, Seat, Side, is_full_or_has_move }

// `version` is the version of the board that the move was made against.
pub data Move { seat: Seat, version: Size, cell: Cell }

pub type Foul = game_over | wrong_version | out_of_turn | off_board | taken | not_touching

// `turn` is none once the game is over.
pub data Position { board: Board, turn: Seat? }

// `positions[n]` is version n, and `moves[n]` is the move that was accepted against it.
pub type Game {
  pub readonly side: Side,
  pub readonly player_count: PlayerCount,
  pub readonly moves: List<Move>,
  pub readonly positions: List<Position>,
} where positions.size == moves.size + 1
  // Each move was made in turn, against the version that was then current, and on an allowed cell.
  claim every n, move in @moves { move.version == n and @positions[n].turn == move.seat }
  claim every n, move in @moves { @positions[n].board.allows(move.cell, move.seat) }

  // Each version is what replaying the accepted moves from the start gives.
  claim @positions[0] == opening(@side, @player_count)
  claim every n, move in @moves {
    @positions[n + 1] == @positions[n].after(move, @player_count)
  }

  // Only the players hold cells, or have the turn.
  claim every position in @positions { position.is_for(@player_count) }

  // The first seat starts, and then each move passes the turn to the next seat that has a move.
  claim @positions[0].turn == 0
  claim every n, move in @moves {
    @positions[n + 1].passes_nobody_over(move.seat, @player_count)
  }

  // The game is over exactly when the board is full, and never waits for a player who can't move.
  claim every position in @positions { position.goes_on_until_full() }

  // Each move uses up a free cell, so no game goes on for ever.
  claim @moves.size + @player_count <= @positions[@moves.size].board.claimed_count()

spec fn Position.passes_nobody_over(self, last: Seat, player_count: PlayerCount) -> Bool {
  every seat in 0..player_count {
    if @board.has_move(seat) {
      @turn is some(turn)
        and places_after(last, turn, player_count) <= places_after(last, seat, player_count)
    }
  }
}

// How far round the table the seat is from `last`, which itself comes after all the others.
spec fn places_after(last: Int, seat: Int, player_count: Int) -> Int {
  if seat > last { seat - last } else { seat - last + player_count }
}

spec fn Position.goes_on_until_full(self) -> Bool {
  (@turn is none) == @board.is_full() and if @turn is some(seat) { @board.has_move(seat) }
}

spec fn Position.is_for(self, player_count: Int) -> Bool {
  (@turn else 0) < player_count and every owner in @board.owners { (owner else 0) < player_count }
}

pub fn Game.new(side: Side, player_count: PlayerCount) -> Game {
  Game { side, player_count, moves: [], positions: [opening(side, player_count)] }
}

fn opening(side: Side, player_count: PlayerCount) -> Position {
  Position { board: Board.new(side, player_count), turn: 0 }
}

pub fn Game.version(self) -> Size { @moves.size }

pub fn Game.current(self) -> read Position { @positions[@version()] }

// Makes the move, or else returns why it can't be made.
pub fn Game.play(edit self, move: Move) -> Foul? {
  // No move can crash the referee, or hang it.
  claim never panics
  claim terminates

  spec before = old @positions[@moves.size]
  claim (result is none)
    == (before.turn == move.seat
      and move.version == old @version()
      and before.board.has(move.cell)
      and before.board.owner(move.cell) is none
      and before.board.touches(move.cell, move.seat))
  claim if result is none {
    @version() == old @version() + 1 and @moves == old @moves + [move]
  }

  claim if result is none {
    @current().board == before.board.after_claim(move.cell, move.seat)
  }

  claim if result is not none { self == old self }
  claim @side == old @side and @player_count == old @player_count

  if @foul(move) is some(foul) { return foul }
  next = @current().after(move, @player_count)
  @positions.push(next)
  @moves.push(move)
  none
}

// The version comes before the turn, since a player with an old board can't know whose turn it is.
fn Game.foul(self, move: Move) -> Foul? {
  Position { board, turn } = @current()
  if turn is none { return :game_over }
  if move.version != @version() { return :wrong_version }
  if turn != move.seat { return :out_of_turn }
  if not board.has(move.cell) { return :off_board }
  if board.owner(move.cell) is not none { return :taken }
  if not board.touches(move.cell, move.seat) { return :not_touching }
  none
}

fn Position.after(self, move: Move, player_count: PlayerCount) -> Position {
  require @board.has(move.cell)
  claim never panics
  claim terminates
  claim if @is_for(player_count) and move.seat < player_count {
    result.passes_nobody_over(move.seat, player_count) and result.goes_on_until_full()
  }

  board = @board.after_claim(move.cell, move.seat)
  proof is_full_or_has_move(board, move.cell)
  Position { board, turn: next_turn(board, move.seat, player_count) }
}

// A player with nothing to claim is passed over.
fn next_turn(board: Board, last: Seat, player_count: PlayerCount) -> Seat? {
  for step in 1..=player_count {
    seat = (last + step) % player_count
    if board.can_move(seat) { return seat }
  }

  none
}

// How many cells changed hands in the move against this version, besides the one that it claimed.
pub fn Game.enclosed_by(self, version: Size) -> Size {
  require version < @version()

  seat = @moves[version].seat
  @positions[version + 1].board.score(seat) - @positions[version].board.score(seat) - 1
}

// Each player's score in this version.
pub fn Game.scores(self, version: Size) -> List<Size> {
  require version <= @version()
  claim result.size == @player_count
  claim every seat, score in result { score == @positions[version].board.score(seat) }
  claim result.sum() == @positions[version].board.claimed_count()

  @positions[version].board.scores(@player_count)
}

// The seats that have the highest score.
pub fn Game.leaders(self) -> List<Seat> {
  spec board = @current().board
  claim every seat: Seat {
    result.count_of(seat)
      == if seat < @player_count
          and (every other in 0..@player_count { board.score(other) <= board.score(seat) }) {
            1
          } else {
            0
          }
  }

  scores = @scores(@version())
  var seats = List<Seat>()
  for seat, score in scores {
    if score == scores.max() { seats.push(seat) }
  }

  seats
}

// The accepted moves alone decide every version of the board.
pub proof fn same_moves_same_game(game: Game, longer: Game) {
  require game.side == longer.side, game.player_count == longer.player_count
  require game.moves.is_prefix_of(longer.moves)
  claim game.positions.is_prefix_of(longer.positions)

  prove every n in 0..game.positions.size { game.positions[n] == longer.positions[n] }
}
