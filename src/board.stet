// The board: who holds each cell, what touches what, and what a player has enclosed.

// A board of 19 still fits on a terminal of 80 by 24.
pub type Side = Int where 5 <= it <= 19

// Each player starts in a corner, so there are four seats.
pub type Seat = Int where 0 <= it < 4
pub type PlayerCount = Int where 2 <= it <= 4

// A cell as a player names it, which may be off the board. a1 is at the top left.
pub data Cell { column: Size, row: Size } where column < 26

// Reads a name such as "c4" or "C4".
pub fn Cell.parse(name: Str) -> Cell? {
  letter = (try name.get(0)).lower_ascii()
  if letter is not 'a'..='z' { return none }
  number = try name.bytes[1..].parse_digits(10)
  Cell { column: Int(letter - 'a'), row: try Size.of(number - 1) }
}

pub fn Cell.name(self) -> Text { "{column_letter(@column)}{@row + 1}" }

pub fn column_letter(column: Size) -> Char { Char(u8('a' + column)) }

// `owners` has the cells row by row.
pub type Board { pub readonly side: Side, pub readonly owners: List<Seat?> }
  where owners.size == side * side

// The first two players start in opposite corners.
pub fn Board.new(side: Side, players: PlayerCount) -> Board {
  var owners = List<Seat?>.filled(side * side, none)
  corners = [0, side * side - 1, side - 1, side * side - side]
  for seat in 0..players { owners[corners[seat]] = seat }
  Board { side, owners }
}

pub fn Board.has(self, cell: Cell) -> Bool { cell.column < @side and cell.row < @side }

pub fn Board.owner(self, cell: Cell) -> Seat? {
  require @has(cell)

  @owners[@index_of(cell)]
}

fn Board.index_of(self, cell: Cell) -> Size { cell.row * @side + cell.column }

pub fn Board.score(self, seat: Seat) -> Size { @owners.count(owner => owner == seat) }

pub fn Board.scores(self, players: PlayerCount) -> List<Size> {
  proved require every owner in @owners { (owner else 0) < players }
  claim result.size == players
  claim every seat, score in result { score == @score(seat) }
  claim result.sum() == @claimed_count()

  var scores = List<Size>.filled(players, 0)
  for owner in @owners {
    if owner is some(seat) { scores[seat] += 1 }
  }

  scores
}

pub fn Board.claimed_count(self) -> Size { @owners.count(owner => owner is not none) }

// Whether the seat holds this cell or one of the eight around it.
pub fn Board.touches(self, cell: Cell, seat: Seat) -> Bool {
  require @has(cell)
  claim result == any row in 0..@side {
    any column in 0..@side {
      (row - cell.row).abs() <= 1
        and (column - cell.column).abs() <= 1
        and @owners[row * @side + column] == seat
    }
  }

  for row in max(cell.row - 1, 0)..min(cell.row + 2, @side) {
    for column in max(cell.column - 1, 0)..min(cell.column + 2, @side) {
      if @owners[row * @side + column] == seat { return true }
    }
  }

  false
}

pub fn Board.can_move(self, seat: Seat) -> Bool {
  for row in 0..@side {
    for column in 0..@side {
      cell = Cell { column, row }
      if @owner(cell) is none and @touches(cell, seat) { return true }
    }
  }

  false
}

// Returns the board on which the seat holds this cell, and all that it then encloses.
pub fn Board.after_claim(self, cell: Cell, seat: Seat) -> Board {
  require @has(cell)
  claim result.side == @side and result.owner(cell) == seat

  // No cell is freed, or goes to anyone else.
  claim every index, owner in result.owners { owner == seat or owner == @owners[index] }

  // Nobody loses a cell that has a way out.
  claim every path: List<Int> {
    if is_way_out(@side, @owners, seat, path) and not path.has(@index_of(cell)) {
      result.owners[path[0]] == @owners[path[0]]
    }
  }

  var owners = copy @owners
  owners[@index_of(cell)] = seat
  is_open = open_cells(@side, owners, seat)
  prove every path: List<Int> {
    if is_way_out(@side, owners, seat, path) { is_open[path[0]] }
  } by {
    // The marks spread from the edge, back along the way out.
    way_out_is_open(@side, owners, seat, is_open, path)
  }

  Board {
    side: @side,
    owners: List.filled_by(owners.size, i => if is_open[i] { owners[i] } else { seat }),
  }
}

// Marks each cell that has a way to the edge, by steps across sides, that avoids `wall`'s cells.
fn open_cells(side: Side, owners: [Seat?], wall: Seat) -> List<Bool> {
  claim has_spread(side, owners, wall, result, [])

  var is_open = List.filled(owners.size, false), to_visit = List<Int>()
  for index in 0..owners.size {
    invariant every earlier in 0..index {
      if is_on_edge(side, earlier) { to_visit.has(earlier) }
    }

    if is_on_edge(side, index) { to_visit.push(index) }
  }

  // A step sideways off the board lands on the opposite edge, which is visited anyway.
  while to_visit.pop() is some(index) {
    invariant has_spread(side, owners, wall, is_open, to_visit)

    if 0 <= index < owners.size and owners[index] != wall and not is_open[index] {
      is_open[index] = true
      to_visit.extend([index - 1, index + 1, index - side, index + side])
    }
  }

  is_open
}

fn is_on_edge(side: Side, index: Size) -> Bool {
  (row, column) = (index / side, index % side)
  row == 0 or column == 0 or row == side - 1 or column == side - 1
}

// A walk across the sides of cells that ends on the edge, and avoids `wall`'s cells.
spec fn is_way_out(side: Side, owners: [Seat?], wall: Seat, path: [Int]) -> Bool {
  path.size > 0
    and (every index in path { 0 <= index < owners.size and owners[index] != wall })
    and (every n in 1..path.size { are_beside(side, path[n - 1], path[n]) })
    and is_on_edge(side, path[path.size - 1])
}

// This also allows a step that wraps around the edge, which only makes the claim stronger.
spec fn are_beside(side: Side, a: Int, b: Int) -> Bool {
  a == b - 1 or a == b + 1 or a == b - side or a == b + side
}

// Every cell that's on the edge or beside an open one is a wall, is open, or is yet to be visited.
spec fn has_spread(
  side: Side,
  owners: [Seat?],
  wall: Seat,
  is_open: [Bool],
  to_visit: [Int],
) -> Bool {
  is_open.size == owners.size and every index in 0..owners.size {
    if owners[index] != wall and not is_open[index] and not to_visit.has(index) {
      not is_on_edge(side, index) and every other in 0..owners.size {
        if are_beside(side, index, other) { not is_open[other] }
      }
    }
  }
}

proof fn way_out_is_open(side: Side, owners: [Seat?], wall: Seat, is_open: [Bool], path: [Int]) {
  require has_spread(side, owners, wall, is_open, []), is_way_out(side, owners, wall, path)
  claim is_open[path[0]]

  if path.size > 1 { way_out_is_open(side, owners, wall, is_open, path[1..]) }
}
