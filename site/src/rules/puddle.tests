import random
import ./fixtures { sidewalk_with }

test "water turns corners, but is stopped by a heap on either side of a joint" {
  layout =
    sidewalk_with([(0, "### ##. ###"), (1, "### .#. #.#"), (8, "#.# ### ###"), (7, "#.# ##. ###")])
  expect routes_from(layout, 0) == [[0], [0, 1], [0, 1, 8]]
  expect routes_from(layout, 7) == [[7]]
}

test "hollows that don't face each other aren't joined" {
  layout = sidewalk_with([(0, "### ### ##."), (1, "### .## ###"), (8, ".## ### ###")])
  expect routes_from(layout, 0) == [[0]]
}

test "a hollow corner has an outlet on each of its two joints" {
  layout = sidewalk_with([(8, "##. ### ###")])
  positions = outlets(layout, 8).map(outlet => outlet.position())
  expect positions == [Point { x: 1080, y: 600 }, Point { x: 1200, y: 720 }]
}

test "the side that faces the gap has no outlet" {
  expect outlets(sidewalk_with([(26, "### ##. ###")]), 26).is_empty()
}

// Floods the fine grid of heaps, knowing nothing of sides or routes.
fn flooded_cells(layout: Layout, source: Cell) -> List<Int> {
  var hollows = List<(Int, Int, Int)>()
  for y in 0..12 {
    for x in 0..21 {
      cell = y / 3 * 7 + x / 3
      if layout[cell] is some(found) and found.heaps[y % 3 * 3 + x % 3] < 12 {
        hollows.push((x, y, cell))
      }
    }
  }

  var wet: List<Int> = [source]
  loop {
    reached = hollows.filter(hollow => wet.has(hollow.2))
    next = hollows.first_where(
      ((x, y, cell)) => not wet.has(cell)
        and reached.any(other => (other.0 - x).abs() + (other.1 - y).abs() == 1)
    )
    wet.push((next else return wet.sorted()).2)
  }
}

test "a puddle is all that a plain flood reaches" (seed: u32, source: Cell) {
  var rng = random.new(seed), layout = sidewalk_with([])
  for edit place in layout {
    if edit place is some(found) {
      for edit heap in found.heaps { heap = rng.between(0, 24) }
    }
  }

  cells = routes_from(layout, source).map(route => Int(end_of(route)))
  expect cells.sorted() == flooded_cells(layout, source)
}
