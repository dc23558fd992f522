test footprint {
  20, :west, :left  => Point { x: 4050, y: 1600 }
  20, :west, :right => Point { x: 3750, y: 1400 }
  0, :east, :left   => Point { x: 150, y: 200 }
  0, :east, :right  => Point { x: 450, y: 400 }
  0, :north, :left  => Point { x: 200, y: 450 }
  0, :south, :right => Point { x: 200, y: 450 }
}

test "a walk starts from the nearer end, or the east on a tie" {
  expect Course.through(17, 2099) == Course { row: 2, heading: :east }
  expect Course.through(17, 2100) == Course { row: 2, heading: :west }
}

// The slabs that are walked on, and whether the walk goes off the far end. There's no room to step
// off from the slab that's `shut`.
fn walk(row: Int, heading: Side, blocked: [Cell], shut: Cell? = none) -> (List<Cell>, Bool) {
  var course = Course { row, heading }
  var cells: List<Cell> = [course.entrances(blocked).first() else return ([], false)]
  obstacles = Obstacles { blocked, shut: course.far_end().filter(end => end == shut) }
  loop {
    expect cells.size < 28
    course.reach(end_of(cells))
    way = course.way_on(end_of(cells), obstacles, (end, _) => end != shut)
    side = way else return (cells, false)
    cells.push(grid.neighbor(end_of(cells), side) else return (cells, side == heading))
  }
}

test walk {
  2, :west, [25]            => ([20, 19, 18, 17, 16, 15, 14], true)
  3, :west, [25]            => ([27, 26, 19, 18, 17, 24, 23, 22, 21], true)
  3, :west, [25, 22]        => ([27, 26, 19, 18, 17, 24, 23, 16, 15, 14, 21], true)
  3, :west, [25, 23]        => ([27, 26, 19, 18, 17, 16, 15, 22, 21], true)
  3, :west, [18, 19, 25]    => ([27, 20, 13, 12, 11, 10, 17, 24, 23, 22, 21], true)
  0, :east, [0]             => ([7, 8, 1, 2, 3, 4, 5, 6], true)
  0, :east, [6]             => ([0, 1, 2, 3, 4, 5, 12, 13], true)
  0, :east, [1, 7]          => ([14, 15, 16, 9, 2, 3, 4, 5, 6], true)
  1, :east, [3, 10, 17, 24] => ([7, 8, 9], false)
  1, :east, [0, 7, 14, 21]  => ([], false)
}

test "they stay out of any slab that they'd back out of, and no other" {
  // Slab 10 is open to the south too, but the way on that they'd take is by the north.
  expect walk(1, :east, [9, 11, 12]).0 == [7, 8, 1, 2, 3, 4, 5, 6, 13]

  // Slab 18 is straight ahead.
  expect walk(2, :west, [9, 10, 11, 16, 17, 23]).0 == [20, 19, 12, 5, 4, 3, 2, 1, 8, 15, 14]

  // Slabs 0 and 1 lead to the far end, but not off it.
  expect walk(0, :west, [7, 8], shut: 0).0 == [6, 5, 4, 3, 2, 9, 16, 15, 14]
}

// Spreads from the west end, a neighbor at a time.
fn is_passable(blocked: [Cell]) -> Bool {
  var reached = [0, 7, 14, 21].filter(cell => not blocked.has(cell))
  for _ in 0..28 {
    for cell in 0..28 {
      is_beside = reached.any(other => grid.steps_between(cell, other) == 1)
      if is_beside and not blocked.has(cell) and not reached.has(cell) { reached.push(cell) }
    }
  }

  reached.any(cell => cell % 7 == 6)
}

test "a walk keeps to open slabs, and whenever there's a way, gets across with no step back" (
  numbers: [u8; 7],
  row: u8,
  is_westward: Bool,
) {
  blocked = numbers.map(number => Cell(Int(number) * 11 % 28))
  (cells, is_across) = walk(row % 4, if is_westward { :west } else { :east }, blocked)
  expect is_across == is_passable(blocked) and not cells.any(cell => blocked.has(cell))
  expect not is_across or Set.of(cells).size == cells.size
}

test "the way out is by the nearest edge that's free, and by the shops only if there's no other" {
  course = Course { row: 1, heading: :east }
  expect course.way_out(2, [], (_, _) => true) == :west
  expect course.way_out(2, [1, 3, 9], (_, _) => true) == :north
  expect course.way_out(17, [], (_, _) => true) == :south
  expect course.way_out(8, [], (_, edge) => edge == :west) == :west
  expect course.way_out(9, [2, 8, 10, 16], (_, _) => true) is none
}
