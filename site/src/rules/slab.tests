import ./fixtures { slab_on }

test "a slab rests on its high heaps" {
  slab = slab_on("..# .#. .#.")
  expect slab.supports() == [Point { x: 180, y: -180 }, Point {}, Point { y: 180 }]
  expect slab.grains() == 3 * 14 + 6 * 4
}

test "a slab is wobbly once it has lost a corner" {
  expect not slab_on("#.# .#. #.#").is_wobbly()
  expect slab_on("### ### ##.").is_wobbly()
  expect slab_on(".## ### ##.").shortfall() == 16
}

test "corners are packed first, and a full bed takes no more" {
  expect slab_on("#.# ### ##.").neediest_spot() == Spot.southeast
  expect slab_on("#.# ### ###").neediest_spot() == Spot.north
  expect Slab { id: 0, heaps: [24; 9] }.neediest_spot() is none
}

test "only hollows hold water" {
  expect slab_on("### ### ###").capacity() == 0
  expect slab_on("### ### ##.").capacity() == 60
  expect slab_on("... .#. ...").capacity() == 120
}
