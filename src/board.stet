// The board: who holds each cell, what touches what, and what a player has enclosed.
part proofs/enclosure, proofs/frontier

// A board of 19 still fits on a terminal of 80 by 24.
pub type Side = Int where 5 <= it <= 19

// Each player starts in a corner, so there are four seats.
pub type Seat = Int where 0 <= it < 4
pub type PlayerCount = Int where 2 <= it <= 4

// A cell as a player names it, which may be off the board. a1 is at the top left.
pub data Cell { column: Size, row: Size } where column < 26

// Reads a name such as "c4" or "C4".
pub fn Cell.parse(name: Str) -> Cell? {
  letter = (try name.get(0)).lower_ascii()
  if letter is not 'a'..='z' { return none }
  number = try name.bytes[1..].parse_digits(10)
  Cell { column: Int(letter - 'a'), row: try Size.of(number - 1) }
}

pub fn Cell.name(self) -> Text { "{column_letter(@column)}{@row + 1}" }

pub fn column_letter(column: Size) -> Char { Char(u8('a' + column)) }

// `owners` has the cells row by row.
pub type Board { pub readonly side: Side, pub readonly owners: List<Seat?> }
  where owners.size == side * side

// The first two players start in opposite corners.
pub fn Board.new(side: Side, players: PlayerCount) -> Board {
  claim result.side == side
  claim result.claimed_count() == players
  claim every seat in 0..players { result.score(seat) == 1 and result.has_move(seat) }

  var owners = List<Seat?>.filled(side * side, none)
  corners = [0, side * side - 1, side - 1, side * side - side]
  for seat in 0..players { owners[corners[seat]] = seat }
  board = Board { side, owners }
  prove every seat in 0..players { board.has_move(seat) } by {
    // Each can claim the cell that's diagonally next to their corner.
    spec corner = Cell { column: corners[seat] % side, row: corners[seat] / side }
    spec inner = Cell {
      column: corner.column.clamp(1, side - 2),
      row: corner.row.clamp(1, side - 2),
    }

    prove board.owner(corner) == seat by { cases side }
    prove board.owner(inner) is none by { cases side }
    next_to_territory(board, inner, corner, seat)
  }

  board
}

pub fn Board.has(self, cell: Cell) -> Bool { cell.column < @side and cell.row < @side }

pub fn Board.owner(self, cell: Cell) -> Seat? {
  require @has(cell)

  @owners[@index_of(cell)]
}

fn Board.index_of(self, cell: Cell) -> Size { cell.row * @side + cell.column }

pub fn Board.score(self, seat: Seat) -> Size { @owners.count(owner => owner == seat) }

pub fn Board.scores(self, players: PlayerCount) -> List<Size> {
  proved require every owner in @owners { (owner else 0) < players }
  claim result.size == players
  claim every seat, score in result { score == @score(seat) }
  claim result.sum() == @claimed_count()

  var scores = List<Size>.filled(players, 0)
  for owner in @owners {
    if owner is some(seat) { scores[seat] += 1 }
  }

  scores
}

pub fn Board.claimed_count(self) -> Size { @owners.count(owner => owner is not none) }

// Whether the seat holds this cell or one of the eight around it.
pub fn Board.touches(self, cell: Cell, seat: Seat) -> Bool {
  require @has(cell)
  claim result == any row in 0..@side {
    any column in 0..@side {
      (row - cell.row).abs() <= 1
        and (column - cell.column).abs() <= 1
        and @owners[row * @side + column] == seat
    }
  }

  for row in max(cell.row - 1, 0)..min(cell.row + 2, @side) {
    for column in max(cell.column - 1, 0)..min(cell.column + 2, @side) {
      if @owners[row * @side + column] == seat { return true }
    }
  }

  false
}

pub spec fn Board.is_full(self) -> Bool {
  every owner in @owners { owner is not none }
}

// Whether the cell is on the board, is free, and touches the seat's territory.
pub spec fn Board.allows(self, cell: Cell, seat: Seat) -> Bool {
  @has(cell) and @owner(cell) is none and @touches(cell, seat)
}

pub spec fn Board.has_move(self, seat: Seat) -> Bool {
  any cell: Cell { @allows(cell, seat) }
}

pub fn Board.can_move(self, seat: Seat) -> Bool {
  claim result == @has_move(seat)

  for row in 0..@side {
    invariant every seen: Cell {
      if seen.row < row { not @allows(seen, seat) }
    }

    for column in 0..@side {
      cell = Cell { column, row }
      if @owner(cell) is none and @touches(cell, seat) { return true }
    }
  }

  false
}

// Returns the board on which the seat holds this cell, and all that it then encloses.
pub fn Board.after_claim(self, cell: Cell, seat: Seat) -> Board {
  require @has(cell)
  claim never panics
  claim terminates
  claim result.side == @side and result.owner(cell) == seat

  // No cell is freed, or goes to anyone else.
  claim every index, owner in result.owners { owner == seat or owner == @owners[index] }
  claim if @owner(cell) is none { result.claimed_count() > @claimed_count() }

  // A cell that has a way out stays as it was, and every other one is taken.
  spec walled = @owners.with_item_at(cell.row * @side + cell.column, seat)
  claim every row in 0..@side {
    every column in 0..@side {
      result.owners[row * @side + column]
        == if has_way_out(@side, walled, seat, row, column) {
          @owners[row * @side + column]
        } else {
          seat
        }
    }
  }

  var owners = copy @owners
  owners[@index_of(cell)] = seat
  is_open = open_cells(@side, owners, seat)
  Board {
    side: @side,
    owners: List.filled_by(owners.size, i => if is_open[i] { owners[i] } else { seat }),
  }
}

// Whether a walk from this cell can leave the board, by steps up, down, left and right, without
// meeting any of `wall`'s cells.
spec fn has_way_out(side: Side, owners: [Seat?], wall: Seat, row: Int, column: Int) -> Bool {
  any limit: Steps { leaves_within(side, owners, wall, row, column, limit.count) }
}

// Unlike an Int, this has no upper limit.
spec data Steps { count: Int }

spec fn leaves_within(
  side: Side,
  owners: [Seat?],
  wall: Seat,
  row: Int,
  column: Int,
  steps: Int,
) -> Bool {
  decreases steps

  if not (0 <= row < side and 0 <= column < side) { return true }
  steps > 0
    and owners.get(row * side + column) is some(owner)
    and owner != wall
    and (leaves_within(side, owners, wall, row - 1, column, steps - 1)
      or leaves_within(side, owners, wall, row + 1, column, steps - 1)
      or leaves_within(side, owners, wall, row, column - 1, steps - 1)
      or leaves_within(side, owners, wall, row, column + 1, steps - 1))
}

// Marks each cell that has a way to the edge, by steps across sides, that avoids `wall`'s cells.
fn open_cells(side: Side, owners: [Seat?], wall: Seat) -> List<Bool> {
  proved require owners.size == side * side
  claim result.size == owners.size
  claim every row in 0..side {
    every column in 0..side {
      result[row * side + column] == has_way_out(side, owners, wall, row, column)
    }
  }

  var is_open = List.filled(owners.size, false), to_visit = List<Int>()
  for index in 0..owners.size {
    invariant every waiting in to_visit { is_way_in(side, owners, wall, waiting) }

    if is_on_edge(side, index) {
      proof edge_is_way_in(side, owners, wall, index)
      to_visit.push(index)
    }
  }

  // A step sideways off the board lands on the opposite edge, which is visited anyway.
  while to_visit.pop() is some(index) {
    decreases to_visit.size + 4 * is_open.count(is_marked => not is_marked)

    // Each cell is marked at most once, so the list stays small.
    invariant to_visit.size + 4 * is_open.count(is_marked => not is_marked) <= 5 * owners.size
    invariant has_spread(side, owners, wall, is_open, to_visit)
    invariant every waiting in to_visit { is_way_in(side, owners, wall, waiting) }

    // No cell is marked unless it has a way out.
    invariant every marked in 0..owners.size {
      if is_open[marked] {
        has_way_out(side, owners, wall, marked / side, marked % side)
      }
    }

    if 0 <= index < owners.size and owners[index] != wall and not is_open[index] {
      proof neighbors_are_ways_in(side, owners, wall, index)
      is_open[index] = true
      to_visit.extend([index - 1, index + 1, index - side, index + side])
    }
  }

  proof marks_are_exact(side, owners, wall, is_open)
  is_open
}

fn is_on_edge(side: Side, index: Size) -> Bool {
  (row, column) = (index / side, index % side)
  row == 0 or column == 0 or row == side - 1 or column == side - 1
}
