import random

fn move_of(seat: Seat, version: Size, name: Str) -> Move {
  action: Action = match name {
    "resign" => :resigns
    "miss" => :misses
    else => :claims(Cell.parse(name) else panic("{name} isn't a cell"))
  }

  Move { seat, version, action }
}

// Plays these moves on a small board, each for whoever has the turn.
fn game_after(names: Str, player_count: PlayerCount = 2) -> Game {
  var game = Game.new(5, player_count)
  for name in names.words() {
    seat = game.current().turn else panic("the game is over")
    expect game.play(move_of(seat, game.version(), name)) is none
  }

  game
}

test "an accepted move raises the version and passes the turn" {
  game = game_after("b2")
  expect game.version() == 1 and game.current().turn == 1 and game.current().board.score(0) == 2
}

test "each foul is named, and changes nothing" {
  var game = game_after("b2 d4")
  expect game.play(move_of(0, each(0, 1, 3), "c3")) == :wrong_version
  expect game.play(move_of(each(1, 2), 2, "c3")) == :out_of_turn
  expect game.play(move_of(0, 2, each("f1", "a6"))) is some(:off_board(_))
  expect game.play(move_of(0, 2, each("b2", "d4"))) is some(:taken(_))
  expect game.play(move_of(0, 2, "d2")) is some(:not_touching(_))
  expect game == game_after("b2 d4")
}

test "an opponent's cell changes hands" {
  game = game_after("b2 d4 c2 c3 b3 e4 d3 d5 c4")
  expect game.enclosed_by(8) == 1 and game.enclosed_by(7) == 0
  expect game.current().board.owner(Cell { column: 2, row: 2 }) == 0
}

test "a player who is walled in is passed over, and the game ends on a full board" {
  walled_in = "b2 d5 c3 e4 c4 d4 c5 e3 d3 e2 d2 e1 d1"
  expect game_after(walled_in).current().turn == 0

  var game = game_after("{walled_in} b1 c1 a2 a3 b3 a4 b4 a5 b5")
  expect game.current().turn is none and game.leaders() == [0]
  expect game.play(move_of(0, game.version(), "a1")) == :game_over
}

test "equal scores share the lead" { expect game_after("b2 d4").leaders() == [0, 1] }

test "a random game keeps the rules to its end" (player_count: PlayerCount, seed: u32) {
  var rng = random.new(seed), game = Game.new(6, player_count)
  while game.current().turn is some(turn) {
    before = copy game
    cell = Cell { column: rng.below(7), row: rng.below(7) }
    move = Move {
      seat: rng.below(4),
      version: game.version() + rng.below(2),
      action: :claims(cell),
    }

    if game.play(move) is none {
      expect move.seat == turn and move.version == before.version()
      expect game.version() == before.version() + 1
    } else {
      expect game == before
    }

    expect game.scores(game.version()).sum() == game.current().board.claimed_count()
  }

  expect game.current().board.claimed_count() == 36

  var replay = Game.new(6, player_count)
  for move in game.moves { expect replay.play(move) is none }
  expect replay == game
}

test "a resignation leaves the board alone, and the last player left wins whatever the score" {
  var game = game_after("b2 d4 c3")
  expect game.play(move_of(0, 3, "resign")) == :out_of_turn
  expect game.play(move_of(1, 2, "resign")) == :wrong_version

  game = game_after("b2 d4 c2 c3 b3 e4 d3 d5 c4 e3 resign")
  expect game.current().board == game.positions[10].board and game.scores(11) == [7, 5]
  expect game.current().turn is none and game.leaders() == [1]
  expect game.play(move_of(each(0, 1), 11, "e2")) == :game_over
}

test "a player who is out is passed over, and can't win or tie" {
  var game = game_after("b2 d4 d2 c2 e4 resign", 3)
  expect game.current().turn == 0 and game.leaders() == [0, 1]
  expect game.play(move_of(2, each(5, 6), each("e2", "resign"))) == :player_out
  expect game_after("b2 d4 d2 c2 e4 resign a2 d5", 3).current().turn == 0
  expect game_after("b2 d4 d2 resign", 3).leaders() == [1, 2]
  expect game_after("b2 resign resign", 3).leaders() == [0]
  expect game_after("b2 resign d2 resign", 3).leaders() == [2]
}

test "the cells of a player who is out still count, and can be enclosed" {
  game = game_after("b2 d4 d2 c2 e4 c3 b3 d5 resign d3 c5 c4", 3)
  expect game.scores(11)[2] == 3 and game.scores(12)[2] == 2 and game.enclosed_by(11) == 1
}

test "a miss raises the version and passes the turn, and only its player is told of it later" {
  var game = game_after("miss")
  expect game.version() == 1 and game.current().turn == 1
  expect game.current().board == game.positions[0].board
  expect game.play(move_of(0, 0, each("b2", "resign"))) == :ran_out_of_time
  expect game.play(move_of(1, 0, "d4")) == :wrong_version
  expect game.play(move_of(0, 1, "b2")) == :out_of_turn
}

test "two misses in a row put a player out, but not two with a claim between them" {
  game = game_after(each("miss miss miss", "miss d4 miss"))
  expect game.current().is_out(0) and game.current().turn is none and game.leaders() == [1]

  forgiven = game_after("miss d4 b2 c3 miss").current()
  expect not forgiven.is_out(0) and forgiven.turn == 1
}

test "being passed over isn't a miss, so the walled-in player can still win" {
  walled_in = "b2 d5 c3 e4 c4 d4 c5 e3 d3 e2 d2 e1 d1"
  expect game_after("{walled_in} miss b1 miss").current().turn == 0

  game = game_after("{walled_in} miss miss")
  expect game.current().turn is none and game.leaders() == [1]
}

test "in a random game, whoever resigns or misses twice running is out for good" (
  player_count: PlayerCount,
  seed: u32,
) {
  var rng = random.new(seed), game = Game.new(5, player_count)
  var misses = [0; 4], still_in = List.filled_by(player_count, seat => Seat(seat))
  while game.current().turn is some(seat) {
    expect still_in.has(seat) and still_in.size > 1
    name = match rng.below(200) {
      0 => "resign"
      1..=9 => "miss"
      else => Cell { column: rng.below(5), row: rng.below(5) }.name()
    }

    if game.play(move_of(seat, game.version(), name)) is not none { continue }
    misses[seat] = if name == "miss" { misses[seat] + 1 } else { 0 }
    if name == "resign" or misses[seat] == 2 { still_in.retain(other => other != seat) }
  }

  board = game.current().board
  expect still_in.size == 1 or still_in.all(seat => not board.can_move(seat))
  best = still_in.map(seat => board.score(seat)).max()
  expect game.leaders() == still_in.filter(seat => board.score(seat) == best)
}
