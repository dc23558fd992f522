test "a grain is drawn on the slab that it's on, once it has come down" {
  (near, far) = (Point { x: 10, y: 10 }, Point { x: 700, y: 700 })
  surface = [
    Grain { at: near, origin: far, thrown_at: 0.0, lands_at: 0.6 },
    Grain { at: far, origin: near, thrown_at: 5.0, lands_at: 5.6 },
  ]
  expect landed(surface, 5.1).flat_map(grains => grains) == [near]
  expect landed(surface, 7.0)[0] == [near] and landed(surface, 7.0)[8] == [far]
}
