// Why `open_cells` marks exactly the cells that have a way out.
part of board

// Like the search, this allows a step that wraps around the edge.
spec fn are_beside(side: Side, a: Int, b: Int) -> Bool {
  a == b - 1 or a == b + 1 or a == b - side or a == b + side
}

// Every cell that's on the edge or beside an open one is a wall, is open, or is yet to be visited.
spec fn has_spread(
  side: Side,
  owners: [Seat?],
  wall: Seat,
  is_open: [Bool],
  to_visit: [Int],
) -> Bool {
  is_open.size == owners.size and every index in 0..owners.size {
    if owners[index] != wall and not is_open[index] and not to_visit.has(index) {
      not is_on_edge(side, index) and every other in 0..owners.size {
        if are_beside(side, index, other) { not is_open[other] }
      }
    }
  }
}

// The search may visit this index, since any cell that it would mark there has a way out.
spec fn is_way_in(side: Side, owners: [Seat?], wall: Seat, index: Int) -> Bool {
  if 0 <= index < owners.size and owners[index] != wall {
    has_way_out(side, owners, wall, index / side, index % side)
  }
}

proof fn place_of(side: Side, row: Int, column: Int) {
  require 0 <= row < side, 0 <= column < side
  claim 0 <= row * side + column < side * side
  claim (row * side + column) / side == row and (row * side + column) % side == column
}

// A way out can begin with one more step.
proof fn step_back(
  side: Side,
  owners: [Seat?],
  wall: Seat,
  row: Int,
  column: Int,
  to_row: Int,
  to_column: Int,
) {
  require owners.size == side * side, 0 <= row < side, 0 <= column < side
  require (row - to_row).abs() + (column - to_column).abs() == 1
  require has_way_out(side, owners, wall, to_row, to_column)
  claim is_way_in(side, owners, wall, row * side + column)

  place_of(side, row, column)
  prove every limit: Steps {
    if leaves_within(side, owners, wall, to_row, to_column, limit.count)
        and owners[row * side + column] != wall {
      has_way_out(side, owners, wall, row, column)
    }
  } by {
    spec longer = Steps { count: max(limit.count, 0) + 1 }
    prove leaves_within(side, owners, wall, to_row, to_column, longer.count - 1)
    prove leaves_within(side, owners, wall, row, column, longer.count)
    way_out_of(side, owners, wall, row, column, longer)
  }
}

proof fn way_out_of(side: Side, owners: [Seat?], wall: Seat, row: Int, column: Int, limit: Steps) {
  require leaves_within(side, owners, wall, row, column, limit.count)
  claim has_way_out(side, owners, wall, row, column)
}

proof fn edge_is_way_in(side: Side, owners: [Seat?], wall: Seat, index: Int) {
  require owners.size == side * side, 0 <= index < owners.size, is_on_edge(side, index)
  claim is_way_in(side, owners, wall, index)

  spec row = index / side
  spec column = index % side
  spec to_row = if row == 0 { -1 } else if row == side - 1 { side } else { row }
  spec to_column = if to_row != row { column } else if column == 0 { -1 } else { side }
  step_back(side, owners, wall, row, column, to_row, to_column)
}

proof fn neighbors_are_ways_in(side: Side, owners: [Seat?], wall: Seat, index: Int) {
  require owners.size == side * side, 0 <= index < owners.size
  require has_way_out(side, owners, wall, index / side, index % side)
  claim is_way_in(side, owners, wall, index - 1)
  claim is_way_in(side, owners, wall, index + 1)
  claim is_way_in(side, owners, wall, index - side)
  claim is_way_in(side, owners, wall, index + side)

  spec row = index / side
  spec column = index % side
  if row > 0 { step_back(side, owners, wall, row - 1, column, row, column) }
  if row < side - 1 { step_back(side, owners, wall, row + 1, column, row, column) }

  // A step sideways off the board lands on the opposite edge.
  if column > 0 {
    step_back(side, owners, wall, row, column - 1, row, column)
  } else if row > 0 {
    edge_is_way_in(side, owners, wall, index - 1)
  }

  // So does this one.
  if column < side - 1 {
    step_back(side, owners, wall, row, column + 1, row, column)
  } else if row < side - 1 {
    edge_is_way_in(side, owners, wall, index + 1)
  }
}

// The marks spread from the edge, back along the way out.
proof fn way_out_is_open(
  side: Side,
  owners: [Seat?],
  wall: Seat,
  is_open: [Bool],
  row: Int,
  column: Int,
  steps: Int,
) {
  require owners.size == side * side, has_spread(side, owners, wall, is_open, [])
  claim if 0 <= row < side
      and 0 <= column < side
      and leaves_within(side, owners, wall, row, column, steps) {
    is_open[row * side + column]
  }

  decreases steps

  if 0 <= row < side and 0 <= column < side and steps > 0 {
    way_out_is_open(side, owners, wall, is_open, row - 1, column, steps - 1)
    way_out_is_open(side, owners, wall, is_open, row + 1, column, steps - 1)
    way_out_is_open(side, owners, wall, is_open, row, column - 1, steps - 1)
    way_out_is_open(side, owners, wall, is_open, row, column + 1, steps - 1)
  }
}

proof fn marks_are_exact(side: Side, owners: [Seat?], wall: Seat, is_open: [Bool]) {
  require owners.size == side * side, has_spread(side, owners, wall, is_open, [])
  require every marked in 0..owners.size {
    if is_open[marked] {
      has_way_out(side, owners, wall, marked / side, marked % side)
    }
  }

  claim every row in 0..side {
    every column in 0..side {
      is_open[row * side + column] == has_way_out(side, owners, wall, row, column)
    }
  } by {
    prove every limit: Steps {
      if leaves_within(side, owners, wall, row, column, limit.count) {
        is_open[row * side + column]
      }
    } by {
      way_out_is_open(side, owners, wall, is_open, row, column, limit.count)
    }
  }
}
