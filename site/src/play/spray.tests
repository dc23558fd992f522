import random

test "a jet's wet patch and its droplets start at its joint" (seed: u32) {
  var spray = Spray(), rng = random.new(seed)
  joint = Vector { x: 1080.0, y: 600.0 }
  outlet = Outlet { route: [7, 8], side: :north, spot: :northeast }
  spray.squirt(Jet { outlet, drops: 30 }, [], edit rng)
  expect spray.splashes.map(splash => splash.at) == [joint]

  // After one step, each droplet is just that step's flight from where it began.
  spray.advance(0.02, [], edit rng)
  expect spray.droplets.size == 5
  for droplet in spray.droplets {
    expect (droplet.at - droplet.velocity * 0.02 - joint).length() < 0.001
  }
}

// Slabs 1 and 8 face each other across the joint, and slab 3 is well away from it.
test "a splash across a joint wets both slabs, and no other" {
  var spray = Spray(), rng = random.new(1)
  slabs = [1, 8, 3].map(id => SlabPlace { id, middle: Vector.at(grid.center_of(id)) })
  outlet = Outlet { route: [8], side: :north, spot: :northeast }
  spray.squirt(Jet { outlet, drops: 10 }, slabs, edit rng)
  expect spray.patches_on(1) == [Patch { at: Vector { x: 180.0, y: 300.0 }, size: 100.0, age: 0.0 }]
  expect spray.patches_on(8).map(patch => patch.at) == [Vector { x: 180.0, y: -300.0 }]
  expect spray.patches_on(3).is_empty()
}
