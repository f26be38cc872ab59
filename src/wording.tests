import ./board { PlayerCount, Side }
import ./samples {
  email, harbour, letter_of, move_text, noon, random_referee, referee_after, replayed_marks,
  whole_game,
}
import ./setup { Setup }

test "the standing says whose turn it is, or who has won" {
  finished = referee_after(whole_game)
  expect standing(finished, 1) == "Bob to move" and standing(finished, 22) == "Game over: Ann wins"
  expect prompt(finished) == "Version 22. Game over: Ann wins.\n"
}

test "a move's account counts what it enclosed" {
  played = referee_after("b2 d4 c2 c3 b3 e4 d3 d5 c4")
  expect account_of_move(played, 1) == "Bob claimed d4"
  expect account_of_move(played, 8) == "Ann claimed c4 and enclosed 1 cell"
}

test "a large board's rows line up" {
  rows = drawing(Board.new(19, 4))
  expect rows.lines().all(row => row.size == 40)
  expect rows.lines()[1].ends_with(". #") and rows.lines()[19].starts_with("19 % .")
}

test "equal territories are a tie" {
  var played = Referee.new(Setup { ..harbour(), side: 6 })
  for n in 1..18 {
    for (who, index) in [("ann", n), ("bob", 35 - n)] {
      cell = Cell { column: index % 6, row: index / 6 }
      _ = played.judge(
        letter_of(email(index, who, move_text(played.game.version(), cell.name()))),
        noon,
      )
    }
  }

  expect standing(played, 34) == "Game over: Ann and Bob tie"
}

test "in any game, a reply's board and scores are what a replay gives" (
  side: Side,
  player_count: PlayerCount,
  seed: u32,
) {
  played = random_referee(side, player_count, 100, seed)
  expected = replayed_marks(played, played.log.size)
  lines = report(played).lines().map(line => "{line}")
  expect lines[1..=side].map(line => line[2..].replace(" ", "")).join("") == expected
  for seat, player in played.setup.players {
    sign = ["X", "O", "#", "%"][seat]
    expect lines.has("{sign} {player.name}: {expected.count(sign)}")
  }
}

test "the invitation has the form, but offers no answer, since the host sends it" {
  expect invitation(referee_after("")).ends_with("\nClaim: (a cell, such as b2)\n")
}
