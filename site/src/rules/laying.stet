// The paving crew, who lay a sidewalk badly and run one slab short.
import random { Rng }
import ./grid { Cell, Side, cell_count }
import ./pavement { Pavement }
import ./slab { Slab, Spot }

// A ~ is a slab that was dropped on a puddle, a # is one that's nearly firm, and _ is the gap.
const plans = [
  ["#~~~##~", "#~#~~#~", "#~~#~~#", "~#~#_~#"],
  ["~~#~~~#", "#~~~#~#", "~#_~#~~", "~##~~##"],
  ["#~~#~~#", "~~#_#~#", "#~~~~~#", "~##~##~"],
]

// The same seed always gives the same sidewalk.
pub fn lay(seed: Size) -> Pavement {
  plan = plans[seed % plans.size].join("")
  var rng = random.new(seed), slabs = List<Slab?>()
  for cell in 0..cell_count {
    slabs.push(match plan[cell] {
      '~' => lay_slab(cell, soaked_supports(plan, cell, edit rng), edit rng)
      '#' => lay_slab(cell, firm_supports(edit rng), edit rng)
      else => none
    })
  }

  Pavement.of(slabs) else panic("a plan has one gap, and each slab has a support in its middle")
}

// The middle and two or three more, none of which blocks the way to a soaked neighbor.
fn soaked_supports(plan: Str, cell: Cell, edit rng: Rng) -> List<Spot> {
  wet_sides = Side.all.filter(side => grid.neighbor(cell, side) is some(next) and plan[next] == '~')
  free = Spot.all.filter(
    spot => spot != :middle and (spot.is_corner() or not wet_sides.any(side => spot.is_along(side)))
  )
  count = rng.between(2, 3)
  rng.sample(free, count) + [Spot.middle]
}

// All but the middle of one edge.
fn firm_supports(edit rng: Rng) -> List<Spot> {
  side = Side.all[rng.below(4)]
  Spot.all.filter(spot => spot.is_corner() or not spot.is_along(side))
}

fn lay_slab(cell: Cell, supports: [Spot], edit rng: Rng) -> Slab {
  var laid = Slab { id: cell, heaps: [0; 9] }
  for spot in Spot.all {
    laid.heaps[Int(spot)] = if supports.has(spot) { rng.between(15, 21) } else { rng.between(3, 7) }
  }

  Slab { ..laid, water: laid.capacity() }
}
