test "the whole sidewalk is on screen, and a press lands where its pixel was drawn" {
  (width, height) = each((1280.0, 660.0), (390.0, 600.0), (800.0, 240.0), (900.0, 900.0))
  camera = Camera(width, height)
  corner = Vector { x: each(0.0, 4200.0), y: each(0.0, 2400.0) }
  pixel = camera.project(corner)
  expect 0.0 < pixel.x < width and 0.0 < pixel.y < height
  expect (camera.ground_under(pixel) - corner).length() < 0.001
}

test "a canvas with no size still gives a place" {
  expect Camera(0.0, 0.0).ground_under(Pixel { x: 0.0, y: 0.0 }).length().is_finite()
}
