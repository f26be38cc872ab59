import ./samples { referee_after, whole_game }

test "the standing says whose turn it is, or who has won" {
  finished = referee_after(whole_game)
  expect standing(finished, 1) == "Bob to move" and standing(finished, 22) == "Game over: Ann wins"
  expect prompt(finished) == "Version 22. Game over: Ann wins.\n"
}

test "a move's account counts what it enclosed" {
  played = referee_after("b2 d4 c2 c3 b3 e4 d3 d5 c4")
  expect account_of_move(played, 1) == "Bob claimed d4"
  expect account_of_move(played, 8) == "Ann claimed c4 and enclosed 1 cell"
}

test "a large board's rows line up" {
  rows = drawing(Board.new(19, 4))
  expect rows.lines().all(row => row.size == 40)
  expect rows.lines()[1].ends_with(". #") and rows.lines()[19].starts_with("19 % .")
}
