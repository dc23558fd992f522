// Slabs, sidewalks and weights for tests, and a plain way to tell whether a load is held.
import ./balance { Weight }
import ./grid { Point, cell_count }
import ./pavement { Pavement }
import ./slab { Slab }

// Three rows of three heaps, as in "#.. .#. ..#". A # has 14 grains, and a dot has 4.
pub fn slab_on(picture: Str) -> Slab {
  var slab = Slab { id: 0, heaps: [4; 9] }
  for i, mark in picture.replace(" ", "").bytes {
    if mark == '#' { slab.heaps[i] = 14 }
  }

  slab.water = slab.capacity()
  slab
}

// Every slab that isn't listed lies on nine high heaps, and the gap is in the last cell.
pub fn sidewalk_with(pictures: [(Int, Str)]) -> List<Slab?> {
  var slabs: List<Slab?> = List.filled(cell_count - 1, some(slab_on("### ### ###")))
  slabs.push(none)
  for (cell, picture) in pictures { slabs[cell] = slab_on(picture) }
  slabs
}

pub fn pavement_with(pictures: [(Int, Str)]) -> Pavement {
  Pavement.of(sidewalk_with(pictures)) else panic("the gap was paved over")
}

// Slab 7 tips to the west, and a channel runs east from it under 8 and 9 to end under 10. Slab 0 is
// next to it, but has a puddle of its own.
pub fn channel() -> Pavement {
  pipe = "### .#. ###"
  pavement_with([(7, ".## .#. .##"), (8, pipe), (9, pipe), (10, pipe), (0, "... .#. ###")])
}

// A boot alone on a slab, this far from its middle.
pub fn boot_at(x: Int, y: Int) -> List<Weight> { [Weight { at: Point { x, y }, kilograms: 70 }] }

fn turn(a: Point, b: Point, c: Point) -> Int {
  (b.x - a.x) * (c.y - a.y) - (b.y - a.y) * (c.x - a.x)
}

// The bounds matter when the three corners are in a line.
fn is_in_triangle(p: Point, a: Point, b: Point, c: Point) -> Bool {
  turns = [turn(a, b, p), turn(b, c, p), turn(c, a, p)]
  (turns.all(t => t >= 0) or turns.all(t => t <= 0))
    and min(a.x, min(b.x, c.x)) <= p.x <= max(a.x, max(b.x, c.x))
    and min(a.y, min(b.y, c.y)) <= p.y <= max(a.y, max(b.y, c.y))
}

pub fn is_surrounded(load: Point, supports: [Point]) -> Bool {
  supports.any(a => supports.any(b => supports.any(c => is_in_triangle(load, a, b, c))))
}
