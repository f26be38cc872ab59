// Why somebody can always move until the board is full.
part of board

// Once anyone holds a cell, the board is full exactly when nobody has a move.
pub proof fn is_full_or_has_move(board: Board, held: Cell) {
  require board.has(held), board.owner(held) is not none
  claim board.is_full() == every owner in board.owners {
    if owner is some(seat) { not board.has_move(seat) }
  }

  if board.owners.find_where(owner => owner is none) is some(index) {
    walk_to_frontier(board, Cell { column: index % board.side, row: index / board.side }, held)
  }
}

// A walk from a free cell to a held one has to step from the one kind to the other.
proof fn walk_to_frontier(board: Board, free: Cell, held: Cell) {
  require board.has(free), board.owner(free) is none
  require board.has(held), board.owner(held) is not none
  claim any owner in board.owners { owner is some(seat) and board.has_move(seat) }
  decreases (free.row - held.row).abs() + (free.column - held.column).abs()

  spec next = Cell {
    column: free.column + (held.column - free.column).sign(),
    row: free.row + (held.row - free.row).sign(),
  }

  if board.owner(next) is some(seat) {
    next_to_territory(board, free, next, seat)
  } else {
    walk_to_frontier(board, next, held)
  }
}

proof fn next_to_territory(board: Board, free: Cell, held: Cell, seat: Seat) {
  require board.has(free), board.owner(free) is none
  require board.has(held), board.owner(held) == seat
  require (held.row - free.row).abs() <= 1, (held.column - free.column).abs() <= 1
  claim board.has_move(seat)
}
