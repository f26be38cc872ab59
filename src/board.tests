import random

const marks = "XO#%"

fn board_of(rows: [Str]) -> Board {
  var owners = List<Seat?>()
  for row in rows {
    for mark in row.bytes { owners.push(marks.find(mark).map(seat => Seat(seat))) }
  }

  Board { side: rows.size, owners }
}

fn cell(name: Str) -> Cell { Cell.parse(name) else panic("{name} isn't a cell") }

test "a cell's name is a letter and a row that counts from 1" {
  expect Cell.parse("c4") == Cell { column: 2, row: 3 }
  expect cell("S19").name() == "s19"
  expect Cell.parse(each("", "c", "4c", "c0", "c-1", "c4x", "é4", "c99999999999999999999")) is none
}

test "players start in the corners" {
  expect Board.new(5, 2) == board_of(["X....", ".....", ".....", ".....", "....O"])
  expect Board.new(5, 4) == board_of(["X...#", ".....", ".....", ".....", "%...O"])
}

test "a cell touches by a side or a corner, but not around the edge" {
  board = board_of([".....", "....X", ".....", ".....", "....O"])
  expect board.touches(cell(each("d1", "e1", "d2", "d3", "e3")), 0)
  expect not board.touches(cell(each("a2", "a3", "c2", "e4", "d5")), 0)
}

test "a diamond takes the cell inside it" {
  board = board_of([".....", "..X..", ".XO..", "..X..", "....O"])
  expect board.after_claim(cell("d3"), 0) == board_of([".....", "..X..", ".XXX.", "..X..", "....O"])
}

test "a ring takes free cells and every opponent's" {
  board = board_of([".XXX.", "XO#.X", "X.%OX", ".XX..", "....O"])
  expect board.after_claim(cell("d4"), 0) == board_of([".XXX.", "XXXXX", "XXXXX", ".XXX.", "....O"])
}

test "the edge is no wall" {
  board = board_of(["OX...", ".....", ".....", ".....", "....."])
  expect board.after_claim(cell("a2"), 0) == board_of(["OX...", "X....", ".....", ".....", "....."])
}

test "a player who is walled in can't move" {
  board = board_of(["OX...", "XX...", ".....", ".....", "....."])
  expect board.can_move(0) and not board.can_move(1)
}

// The rule as it's worded: walk from this one cell, and see whether the walk reaches the edge.
fn escapes(grid: [List<Seat?>], start: (Int, Int), wall: Seat) -> Bool {
  var reached = Set<(Int, Int)>(), next: List<(Int, Int)> = [start]
  while next.pop() is some((row, column)) {
    if row < 0 or column < 0 or row == grid.size or column == grid.size { return true }
    if grid[row][column] == wall or reached.has((row, column)) { continue }
    reached.add((row, column))
    next.extend([(row - 1, column), (row + 1, column), (row, column - 1), (row, column + 1)])
  }

  false
}

test "a claim takes exactly the cells that can't escape" (side: Side, seat: Seat, seed: u32) {
  // Half of the cells are the claimant's, so that most boards have something enclosed.
  var rng = random.new(seed)
  choices: List<Seat?> = [seat, seat, seat, seat, seat, none, none, 0, 1, 2, 3]
  var grid = List.filled_by(side, _ => List.filled_by(side, _ => choices[rng.below(choices.size)]))
  claimed = Cell { column: rng.below(side), row: rng.below(side) }
  after = Board { side, owners: grid.flat_map(row => row) }.after_claim(claimed, seat)

  grid[claimed.row][claimed.column] = seat
  for row in 0..side {
    for column in 0..side {
      expected: Seat? = if escapes(grid, (row, column), seat) { grid[row][column] } else { seat }
      expect after.owner(Cell { column, row }) == expected
    }
  }
}
