import ./samples { referee_after }

fn picture(size: (Int, Int)) -> List<Text> {
  game = referee_after("b2 d4").game
  var frame = Frame.new(size)
  draw(edit frame, game.current(), game.moves[1].cell())
  frame.text().lines().map(line => line.trim_end())
}

test "the board shows the last claim, and where the next may go" {
  expect picture((18, 6)) == [
    "    a  b  c  d  e",
    " 1  X  +  +  ·  ·",
    " 2  +  X  +  ·  ·",
    " 3  +  +  +  ·  ·",
    " 4  ·  ·  · [O] ·",
    " 5  ·  ·  ·  ·  O",
  ]
}

test "the board grows with its frame, and is never shown in part" {
  expect picture((38, 16))[14] == " 5    ·      ·      ·      ·      O"
  expect picture((13, 6))[5] == " 5 · · · · O"
  expect picture(each((12, 6), (40, 5)))[0].starts_with("Enlarge")
}
