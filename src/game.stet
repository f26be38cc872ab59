// The course of a game: whose turn it is, which moves are accepted, and every version of the board.
import json { Json }
import ./board { Board, Cell, PlayerCount, Seat, Side, is_full_or_has_move }

// A turn that's missed counts as a move, which the referee makes for the player.
pub type Action = claims(Cell) | resigns | misses

// `version` is the version of the board that the move was made against.
pub data Move { seat: Seat, version: Size, action: Action }

pub Move is Json {
  version = 2
  fn upgrade(take old: MoveV1) -> Move {
    Move { seat: old.seat, version: old.version, action: :claims(old.cell) }
  }
}

// A move as it was saved when every move was a claim.
data MoveV1 { seat: Seat, version: Size, cell: Cell }

pub MoveV1 is Json

pub fn Move.cell(self) -> Cell? {
  if @action is :claims(cell) { cell } else { none }
}

pub type Foul =
  | game_over
  | player_out
  | ran_out_of_time
  | wrong_version
  | out_of_turn
  | off_board(Cell)
  | taken(Cell)
  | not_touching(Cell)

// A player is warned if they missed their last turn.
pub type Status = playing | warned | out

table status_after(status: Status, action: Action) -> Status {
  _        | :claims(_) => :playing
  :playing | :misses    => :warned
  _        | _          => :out
}

// `turn` is none once the game is over. A seat that has no player is out from the start.
pub data Position { board: Board, turn: Seat?, statuses: [Status; 4] }

pub fn Position.is_out(self, seat: Seat) -> Bool { @statuses[seat] is :out }

pub spec fn Position.allows(self, move: Move) -> Bool {
  @turn == move.seat and if move.action is :claims(cell) { @board.allows(cell, move.seat) }
}

pub spec fn Position.board_after(self, move: Move) -> Board {
  require @allows(move)

  if move.action is :claims(cell) { @board.after_claim(cell, move.seat) } else { @board }
}

// `positions[n]` is version n, and `moves[n]` is the move that was accepted against it.
pub type Game {
  pub readonly side: Side,
  pub readonly player_count: PlayerCount,
  pub readonly moves: List<Move>,
  pub readonly positions: List<Position>,
} where positions.size == moves.size + 1
  // Each move was made in turn, against the version that was then current, and on an allowed cell.
  claim every n, move in @moves { move.version == n and @positions[n].allows(move) }

  // Each version is what replaying the accepted moves from the start gives.
  claim @positions[0] == opening(@side, @player_count)
  claim every n, move in @moves {
    @positions[n + 1] == @positions[n].after(move, @player_count)
  }

  // Only the players hold cells, have the turn or are in the game.
  claim every position in @positions { position.is_for(@player_count) }

  // The first seat starts, and then each move passes the turn to the next seat that can play.
  claim @positions[0].turn == 0
  claim every n, move in @moves {
    @positions[n + 1].passes_nobody_over(move.seat, @player_count)
  }

  // The game ends just when it should, and never waits for a player who is out or has no cell.
  claim every position in @positions { position.goes_on_until_decided(@player_count) }

  // A player is out exactly when they've resigned or missed two turns running, and that's for good.
  claim every seat in 0..@player_count {
    fits(@positions[@moves.size].statuses[seat], @moves.filter(move => move.seat == seat))
  }

  claim every n in 0..@moves.size {
    every seat in 0..@player_count {
      if @positions[n].is_out(seat) { @positions[n + 1].is_out(seat) }
    }
  }

  // Each claim uses up a free cell, and any other move is a step toward being out. So no game goes
  // on for ever.
  claim @moves.count(move => move.action is :claims(_)) + @player_count
    <= @positions[@moves.size].board.claimed_count()
  claim @moves.size + 8 <= @positions[@moves.size].progress()

spec fn fits(status: Status, own_moves: [Move]) -> Bool {
  (latest, previous) = (own_moves.last()?.action, own_moves.get(own_moves.size - 2)?.action)
  (status is :out) == (latest == :resigns or (latest == :misses and previous == :misses))
    and (status is :playing) == (latest != :resigns and latest != :misses)
}

spec fn Position.progress(self) -> Int {
  2 * @board.claimed_count() + @statuses.sum(status => Int(status))
}

spec fn Position.can_play(self, seat: Seat) -> Bool { not @is_out(seat) and @board.has_move(seat) }

spec fn Position.passes_nobody_over(self, last: Seat, player_count: PlayerCount) -> Bool {
  every seat in 0..player_count {
    if @can_play(seat) and @turn is some(turn) {
      places_after(last, turn, player_count) <= places_after(last, seat, player_count)
    }
  }
}

// How far round the table the seat is from `last`, which itself comes after all the others.
spec fn places_after(last: Int, seat: Int, player_count: Int) -> Int {
  if seat > last { seat - last } else { seat - last + player_count }
}

spec fn Position.is_decided(self, player_count: PlayerCount) -> Bool {
  @statuses.count(status => status is not :out) == 1
    or every seat in 0..player_count { not @can_play(seat) }
}

spec fn Position.goes_on_until_decided(self, player_count: PlayerCount) -> Bool {
  (any seat in 0..player_count { not @is_out(seat) })
    and (@turn is none) == @is_decided(player_count)
    and (if (every seat in 0..player_count { not @is_out(seat) }) {
      (@turn is none) == @board.is_full()
    })
    and if @turn is some(seat) { @can_play(seat) }
}

spec fn Position.is_for(self, player_count: PlayerCount) -> Bool {
  (@turn else 0) < player_count
    and (every seat in player_count..4 { @is_out(seat) })
    and every owner in @board.owners { (owner else 0) < player_count }
}

pub fn Game.new(side: Side, player_count: PlayerCount) -> Game {
  Game { side, player_count, moves: [], positions: [opening(side, player_count)] }
}

fn opening(side: Side, player_count: PlayerCount) -> Position {
  var statuses = [Status.out; 4]
  for seat in 0..player_count { statuses[seat] = :playing }
  Position { board: Board.new(side, player_count), turn: 0, statuses }
}

pub fn Game.version(self) -> Size { @moves.size }

pub fn Game.current(self) -> read Position { @positions[@version()] }

// Makes the move, or else returns why it can't be made.
pub fn Game.play(edit self, move: Move) -> Foul? {
  // No move can crash the referee, or hang it.
  claim never panics
  claim terminates

  spec before = old @positions[@moves.size]
  claim (result is none)
    == (before.turn == move.seat
      and move.version == old @version()
      and if move.action is :claims(cell) {
        before.board.has(cell)
          and before.board.owner(cell) is none
          and before.board.touches(cell, move.seat)
      })

  claim if result is none {
    @version() == old @version() + 1 and @moves == old @moves + [move]
  }

  claim if result is none { @current().board == before.board_after(move) }
  claim if result is not none { self == old self }
  claim @side == old @side and @player_count == old @player_count

  if @foul(move) is some(foul) { return foul }
  next = @current().after(move, @player_count)
  @positions.push(next)
  @moves.push(move)
  none
}

// The version comes before the turn, since a player with an old board can't know whose turn it is.
pub fn Game.foul(self, move: Move) -> Foul? {
  claim (result is none) == (move.version == @version() and @current().allows(move))

  Position { board, turn, .. } = @current()
  if turn is none { return :game_over }
  if move.seat < @player_count and @current().is_out(move.seat) { return :player_out }
  if @moves.get(move.version) == Move { ..move, action: :misses } { return :ran_out_of_time }
  if move.version != @version() { return :wrong_version }
  if turn != move.seat { return :out_of_turn }
  cell = try move.cell()
  if not board.has(cell) { return :off_board(cell) }
  if board.owner(cell) is not none { return :taken(cell) }
  if not board.touches(cell, move.seat) { return :not_touching(cell) }
  none
}

fn Position.after(self, move: Move, player_count: PlayerCount) -> Position {
  require if move.action is :claims(cell) { @board.has(cell) }
  claim never panics
  claim terminates
  claim if @is_for(player_count) and @goes_on_until_decided(player_count) and @allows(move) {
    result.passes_nobody_over(move.seat, player_count)
      and result.goes_on_until_decided(player_count)
  }

  var board = copy @board, statuses = @statuses
  if move.action is :claims(cell) {
    board = board.after_claim(cell, move.seat)
    proof is_full_or_has_move(board, cell)
  }

  statuses[move.seat] = status_after(statuses[move.seat], move.action)
  Position { turn: next_turn(board, statuses, move.seat, player_count), board, statuses }
}

// A player who is out, or has nothing to claim, is passed over.
fn next_turn(board: Board, statuses: [Status; 4], last: Seat, player_count: PlayerCount) -> Seat? {
  spec next = Position { board, turn: result, statuses }
  claim if last < player_count { next.passes_nobody_over(last, player_count) }
  claim if result is some(seat) { seat < player_count and next.can_play(seat) }
  claim (result is none) == next.is_decided(player_count)

  if statuses.count(status => status is not :out) == 1 { return none }
  for step in 1..=player_count {
    seat = (last + step) % player_count
    if statuses[seat] is not :out and board.can_move(seat) { return seat }
  }

  none
}

// How many cells changed hands in the claim against this version, besides the one that it named.
pub fn Game.enclosed_by(self, version: Size) -> Size {
  require version < @version(), @moves[version].action is :claims(_)

  seat = @moves[version].seat
  @positions[version + 1].board.score(seat) - @positions[version].board.score(seat) - 1
}

// Each player's score in this version.
pub fn Game.scores(self, version: Size) -> List<Size> {
  require version <= @version()
  claim result.size == @player_count
  claim every seat, score in result { score == @positions[version].board.score(seat) }
  claim result.sum() == @positions[version].board.claimed_count()

  @positions[version].board.scores(@player_count)
}

// Of the seats that are still in, those that have the highest score.
pub fn Game.leaders(self) -> List<Seat> {
  spec board = @current().board
  claim every seat: Seat {
    result.count_of(seat)
      == if seat < @player_count
          and not @current().is_out(seat)
          and (every other in 0..@player_count {
            @current().is_out(other) or board.score(other) <= board.score(seat)
          }) {
            1
          } else {
            0
          }
  }

  scores = @scores(@version())
  var best = 0, seats = List<Seat>()
  for seat, score in scores {
    if not @current().is_out(seat) { best = max(best, score) }
  }

  for seat, score in scores {
    if score == best and not @current().is_out(seat) { seats.push(seat) }
  }

  seats
}

// The accepted moves alone decide every version of the board.
pub proof fn same_moves_same_game(game: Game, longer: Game) {
  require game.side == longer.side, game.player_count == longer.player_count
  require game.moves.is_prefix_of(longer.moves)
  claim game.positions.is_prefix_of(longer.positions)

  prove every n in 0..game.positions.size { game.positions[n] == longer.positions[n] }
}
