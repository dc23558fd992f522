test "a joint belongs to the cell east or south of it" {
  expect cell_at(Point { x: 599, y: 599 }) == 0
  expect cell_at(Point { x: 600, y: 600 }) == 8
  expect cell_at(Point { x: -1, y: 0 }) is none
  expect cell_at(Point { x: 4200, y: 0 }) is none
}

test "a cell holds its own center" (cell: Cell) { expect cell_at(center_of(cell)) == cell }

test "rows don't wrap around" {
  expect Side.all.filter_map(side => neighbor(6, side)) == [13, 5]
  expect Side.all.filter_map(side => neighbor(7, side)) == [0, 8, 14]
}
