// Decides whether a request is accepted, and words the reason if it isn't.
import ./game { Foul, Game, Move }
import ./log_entry { Verdict, excerpt }
import ./request { Flaw, Request }
import ./setup { Setup }

pub fn verdict(game: Game, setup: Setup, sender: Str?, request: Request) -> Verdict {
  if request.game != setup.name {
    return :rejected("There's no game called \"{excerpt(request.game)}\" here.")
  }

  address = sender else return :rejected("The message isn't from a single, valid address.")
  seat = setup.seat_of(address) else return :rejected("{address} isn't playing in this game.")
  match request.wish {
    :unclear(_) if game.current().turn is not none and game.current().is_out(seat) =>
      :rejected(you_are_out)
    :unclear(flaw) => :rejected(explain_flaw(flaw))
    :moves(version, action) => {
      move = Move { seat, version, action }
      foul = game.foul(move) else return :accepted(move)
      :rejected(explain_foul(foul, move, game, setup))
    }
  }
}

const you_are_out = "You are out of this game."

table explain_flaw(flaw: Flaw) -> Text {
  :no_version  => `The move names no board version. It needs a line such as "Version: 3".`
  :no_cell     =>
    `The move names no cell. It needs a line such as "Claim: c4", with nothing else on it.`
  :conflicting => "The message names more than one game, version or cell."
  :only_quoted => "The only move in the message is in quoted text, so it wasn't played. "
    + "To move, write it at the top."
}

fn explain_foul(foul: Foul, move: Move, game: Game, setup: Setup) -> Text {
  match foul {
    :game_over => "The game is over."
    :player_out => you_are_out
    :ran_out_of_time => "Your time for version {move.version} ran out."
    :wrong_version =>
      "The move names version {move.version}, but the board is at version {game.version()}."
    :out_of_turn => {
      turn = game.current().turn else panic("only a game that's going on has turns")
      "It's {setup.players[turn].name}'s turn."
    }
    :off_board(cell) => "{cell.name()} isn't on the board."
    :taken(cell) => "{cell.name()} is already claimed."
    :not_touching(cell) => "{cell.name()} doesn't touch your territory."
  }
}
