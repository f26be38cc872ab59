// Why a log that a referee wrote always replays.
part of referee

proof fn next_entry_replays(partial: Referee, whole: Referee, at: Int) {
  require 0 <= at < whole.log.size, partial.log == whole.log[..at], partial.setup == whole.setup
  claim partial.may_come_next(whole.log[at])

  spec entry = whole.log[at]
  prove whole.log == partial.log + [entry] + whole.log[at + 1..]
  prove whole.log[..=at] == partial.log + [entry]
  prove whole.game.moves == partial.game.moves + moves_in([entry]) + moves_in(whole.log[at + 1..])
  if entry.key is some(key) {
    prove whole.log.count(each => each.key == key) == 1
    prove partial.log.count(each => each.key == key) == 0
  }

  same_moves_same_game(partial.game, whole.game)
  if entry.move() is some(move) { prove whole.game.moves[partial.game.moves.size] == move }
}
