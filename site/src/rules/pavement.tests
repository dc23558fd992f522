import ./fixtures { channel, pavement_with, sidewalk_with, slab_on }
import ./puddle { Outlet }

fn boot_at(x: Int, y: Int) -> List<Weight> { [Weight { at: Point { x, y }, kilograms: 70 }] }

test "a sidewalk has to be exactly one slab short" {
  var slabs = sidewalk_with([])
  expect Pavement.of(slabs)?.sand == 27 * 9 * 14
  slabs[3] = none
  expect Pavement.of(slabs) is none
  slabs.fill(slab_on("### ### ###"))
  expect Pavement.of(slabs) is none
}

test "a boot over the supports pumps nothing" {
  var paved = channel(), rng = random.new(1)
  expect paved.squeeze(7, boot_at(50, 150), edit rng).is_empty()
  expect paved.squeeze(paved.gap, boot_at(-250, 0), edit rng).is_empty()
}

test "a slab with no water under it tips without a jet" {
  var paved = channel(), rng = random.new(1)
  expect paved.squeeze(15, boot_at(299, 0), edit rng).is_empty()
}

test "a hard step squirts three quarters of the water, some of it far along the channel" (
  seed: u32,
) {
  var paved = channel(), rng = random.new(seed)
  squirts = paved.squeeze(7, boot_at(-250, 0), edit rng)
  expect squirts.map(jet => jet.drops) == [26, 26, 26]
  expect paved.slabs[7]?.water == 105 - 78
  expect squirts.all(jet => 7 <= jet.outlet.cell() <= 10)
  expect squirts.any(jet => jet.outlet.distance() >= 2)
}

test "a drained puddle fills again, and no further" {
  var paved = channel(), rng = random.new(1)
  _ = paved.squeeze(7, boot_at(-250, 0), edit rng)
  for _ in 0..200 { paved.seep() }
  expect paved.slabs == channel().slabs
}

test "a jet breaks its dam, so the puddle and the wobble spread to the next slab" {
  var paved = pavement_with([(8, "##. ### ###")]), rng = random.new(1)
  jet = Jet { outlet: Outlet { route: [8], side: :east, spot: :northeast }, drops: 18 }
  expect paved.wobbly_count() == 1
  paved.scour(jet, 0.0, edit rng)
  expect paved.surface.size == 3
  expect paved.slabs[9]?.heap(:northwest) == 11
  expect paved.wobbly_count() == 2
  expect puddle.routes_from(paved.slabs, 8) == [[8], [8, 9]]
}

test "a joint that's been washed clean gives no more sand" {
  var paved = pavement_with([(0, "#.# ### ###")]), rng = random.new(1)
  jet = Jet { outlet: Outlet { route: [0], side: :north, spot: :north }, drops: 120 }
  for _ in 0..5 { paved.scour(jet, 0.0, edit rng) }
  expect paved.surface.size == 14 + 4 + 14
}
