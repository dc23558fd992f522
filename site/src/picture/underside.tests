test "the fence goes around the outer supports, and leaves out one that's inside" {
  (a, b, c) = (Point { x: -9, y: -9 }, Point { x: 9, y: -9 }, Point { y: 9 })
  expect fence_around([a, b, Point {}, c]) == [(a, b), (b, c), (c, a)]
}
