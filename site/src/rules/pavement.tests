import ./fixtures { boot_at, channel, pavement_with, sidewalk_with, slab_on }
import ./puddle { Outlet }

test "a sidewalk has to be exactly one slab short" {
  var slabs = sidewalk_with([])
  expect Pavement.of(slabs)?.sand == 27 * 9 * 14
  slabs[3] = none
  expect Pavement.of(slabs) is none
  slabs.fill(slab_on("### ### ###"))
  expect Pavement.of(slabs) is none
}

test "a slab can't be laid on a hollow middle, since it might tip with nothing on it" {
  expect Pavement.of(sidewalk_with([(8, "##. #.. #..")])) is none
  expect Pavement.of(sidewalk_with([(8, "##. ##. #..")])) is not none
}

test "a boot over the supports pumps nothing" {
  var paved = channel(), rng = random.new(1)
  expect paved.squeeze(7, boot_at(50, 150), edit rng).is_empty()
  expect paved.squeeze(paved.gap, boot_at(-250, 0), edit rng).is_empty()
}

test "a slab with no water under it tips without a jet" {
  var paved = channel(), rng = random.new(1)
  expect paved.squeeze(15, boot_at(299, 0), edit rng).is_empty()
}

test "a hard step squirts three quarters of the water, some of it far along the channel" (
  seed: u32,
) {
  var paved = channel(), rng = random.new(seed)
  squirts = paved.squeeze(7, boot_at(-250, 0), edit rng)
  expect squirts.map(jet => jet.drops) == [26, 26, 26]
  expect paved.slabs[7]?.water == 105 - 78
  expect squirts.all(jet => 7 <= jet.outlet.cell() <= 10)
  expect squirts.any(jet => jet.outlet.distance() >= 2)
}

test "a drained puddle fills again, and no further" {
  var paved = channel(), rng = random.new(1)
  _ = paved.squeeze(7, boot_at(-250, 0), edit rng)
  for _ in 0..200 { paved.seep() }
  expect paved.slabs == channel().slabs
}

test "a jet breaks its dam, so the puddle and the wobble spread to the next slab" {
  var paved = pavement_with([(8, "##. ### ###")]), rng = random.new(1)
  jet = Jet { outlet: Outlet { route: [8], side: :east, spot: :northeast }, drops: 18 }
  expect paved.wobbly_count() == 1
  paved.scour(jet, 0.0, edit rng)
  expect paved.surface.size == 3
  expect paved.slabs[9]?.heap(:northwest) == 11
  expect paved.wobbly_count() == 2
  expect puddle.routes_from(paved.slabs, 8) == [[8], [8, 9]]
}

test "a joint that's been washed clean gives no more sand" {
  var paved = pavement_with([(0, "#.# ### ###")]), rng = random.new(1)
  jet = Jet { outlet: Outlet { route: [0], side: :north, spot: :north }, drops: 120 }
  for _ in 0..5 { paved.scour(jet, 0.0, edit rng) }
  expect paved.surface.size == 14 + 4 + 14

  // The joint is by the wall, but its grains aren't lined up against it.
  expect paved.surface.count(grain => grain.at.y == 0) < 8
}

test "only a slab beside the gap slides, and the sand on top rides along" {
  var paved = pavement_with([(26, "### ### ##.")])
  spill(edit paved, 1, Point { x: 3010, y: 2000 })
  expect not paved.slide(19, 0.0) and not paved.slide(27, 0.0) and not paved.slide(25, 0.0)
  expect paved.slide(26, 0.0)
  expect paved.gap == 26 and paved.slabs[27] == slab_on("### ### ##.")
  expect paved.surface[0].at == Point { x: 3610, y: 2000 }
}

test "sand in the gap firms up the slab that's slid over it" {
  var paved = pavement_with([(26, ".## ### ##.")])
  spill(edit paved, 16, grid.center_of(27))
  expect paved.slide(26, 0.0)
  expect paved.wobbly_count() == 0 and paved.surface.is_empty()
}

test "sand that a slab has no room for stays on the surface" {
  var paved = pavement_with([])
  spill(edit paved, 100, grid.center_of(27))
  expect paved.slide(20, 0.0)
  expect paved.surface.size == 10 and paved.slabs[27]?.grains() == 9 * 24
}

test "a push moves every slab between it and the gap" {
  paved = pavement_with([])
  expect paved.slabs_to_gap(24) == [26, 25, 24]
  expect paved.slabs_to_gap(13) == [20, 13]
  expect paved.slabs_to_gap(19).is_empty() and paved.slabs_to_gap(27).is_empty()
}

test "the broom takes sand as far as the gap, and misses what's out of its reach" {
  var paved = pavement_with([])
  spill(edit paved, 1, Point { x: 2500, y: 2200 })
  spill(edit paved, 1, Point { x: 2500, y: 1800 })
  for x in 2000..4100 by 50 {
    paved.sweep(Point { x, y: 2100 }, Point { x: x + 50, y: 2100 }, 0.0)
  }

  paved.sweep(grid.center_of(27), grid.center_of(20), 0.0)
  expect grid.cell_at(paved.surface[0].at) == 27
  expect paved.surface[1].at == Point { x: 2500, y: 1800 }
}

// Slab 8 runs from 600 to 1200 each way.
test "the broom brushes in the nearest grain first, and only those on its slab and in its reach" {
  var paved = pavement_with([(8, ".## ### ###")])
  broom = Point { x: 700, y: 900 }
  for x in [961, 960, 599, 600, 750] { spill(edit paved, 1, Point { x, y: 900 }) }
  for left in [[961, 960, 599, 600][..], [961, 960, 599][..], [961, 599][..]] {
    expect paved.brush_under(8, broom, 0.0)
    expect paved.surface.map(grain => grain.at.x) == left
  }

  expect not paved.brush_under(8, broom, 0.0)
  expect paved.slabs[8]?.heap(:northwest) == 7
}

test "brushed sand raises the corner that's nearly up, then the next, and stops once it's firm" {
  var slabs = sidewalk_with([])
  slabs[8] = Slab { id: 8, heaps: [9, 11, 12, 0, 14, 14, 14, 14, 10] }
  var paved = Pavement.of(slabs) else panic("it has one gap")
  middle = grid.center_of(8)
  spill(edit paved, 6, middle)
  for corners in [(9, 11), (9, 12), (10, 12), (11, 12), (12, 12)] {
    expect paved.brush_under(8, middle, 0.0)
    expect paved.slabs[8]?.heaps == [corners.0, 11, 12, 0, 14, 14, 14, 14, corners.1]
  }

  expect not paved.brush_under(8, middle, 0.0) and paved.surface.size == 1
}

test "neither a grain in the air nor one in the gap is brushed in" {
  var paved = pavement_with([(26, ".## ### ###")])
  (at, in_gap) = (Point { x: 3590, y: 2100 }, Point { x: 3610, y: 2100 })
  spill(edit paved, 1, in_gap)
  paved.wash_out(0, :north, Grain { at, origin: at, thrown_at: 0.0, lands_at: 0.6 })
  expect not paved.brush_under(26, at, 0.5) and not paved.brush_under(27, in_gap, 0.6)
  expect paved.brush_under(26, at, 0.6) and paved.surface.map(grain => grain.at) == [in_gap]
}
