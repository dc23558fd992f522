// Things to try, in an order that shows off the sidewalk.
import json { Json }
import ../rules/grid
import ./happenings { Happening }
import ./street { Street }

pub table Dare | text: Str {
  squirt       | "Make a joint squirt"
  long_shot    | "Pump water five slabs along"
  delivery     | "Roll the cart to the far end"
  pigeon       | "Squirt the pigeon"
  slide        | "Slide a slab into the gap"
  beach        | "Have 300 grains on the surface"
  repair       | "Firm up a slab with sand in the gap"
  ruin         | "Make every slab wobbly"
  dry_crossing | "Get someone across dry"
  firm_path    | "Lay a path where nothing tips"
  soaking      | "Soak someone with your boot"
}

Dare is Json

// What's kept in the browser.
pub data Progress { done: Set<Dare> = Set() }
Progress is Json

pub fn Dare.is_met(self, street: Street, happenings: [Happening]) -> Bool {
  match self {
    :squirt => happenings.any(news => news is :squirted(_))
    :long_shot => happenings.any(news => news is :squirted(jet) and jet.outlet.distance() >= 5)
    :delivery => street.cart.front.x >= F64(grid.width - grid.pitch)
    :pigeon => happenings.has(:soaked_pigeon)
    :slide => happenings.any(news => news is :slid(_, _))
    :beach => street.pavement.surface.size >= 300
    :repair => happenings.any(
      news => news is :slid(before, after) and before.is_wobbly() and not after.is_wobbly()
    )
    :ruin => street.pavement.wobbly_count() == grid.cell_count - 1
    :dry_crossing => happenings.any(news => news is :crossed(crossing) and crossing.is_dry)
    :firm_path => happenings.any(news => news is :crossed(crossing) and not crossing.was_tipped)
    :soaking => happenings.any(news => news is :soaked(_, true))
  }
}
