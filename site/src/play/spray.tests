import random

test "a jet's wet patch and its droplets start at its joint" (seed: u32) {
  var spray = Spray(), rng = random.new(seed)
  joint = Vector { x: 1080.0, y: 600.0 }
  outlet = Outlet { route: [7, 8], side: :north, spot: :northeast }
  spray.squirt(Jet { outlet, drops: 30 }, edit rng)
  expect spray.splashes.map(splash => splash.at) == [joint]

  // After one step, each droplet is just that step's flight from where it began.
  spray.advance(0.02, edit rng)
  expect spray.droplets.size == 5
  for droplet in spray.droplets {
    expect (droplet.at - droplet.velocity * 0.02 - joint).length() < 0.001
  }
}
