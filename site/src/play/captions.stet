// The line of words below the sidewalk.
import ../rules/slab { Slab }
import ./street { Happening, Tool }

pub table hint(tool: Tool, is_peeking: Bool) -> Str {
  :boot  | false => "Step on a slab. The damp corners are the loose ones."
  :boot  | true  => "Press and drag. A slab tips when the dot, its load, leaves the outline of its supports."
  :cart  | _     => "Press or drag to lead the cart. To park it, press the cobbles where it started."
  :slide | _     => "Press a slab that has an arrow, to push it toward the gap."
  :broom | _     => "Drag to sweep sand into the gap, and then slide a wobbly slab over it."
  :call  | _     => "Press a row, and someone will walk along it from the nearer end."
}

pub fn caption(happening: Happening) -> Text? {
  match happening {
    :knocked(_, _) => none
    :stood_firm => "That held: your weight fell inside its supports. Try a damp corner."
    :ran_dry => "It tipped, but no water came up."
    :squirted(jet) => about_jet(jet.outlet.distance())
    :slid(before, after) => about_slide(before, after)
    :out_of_line => "Only a slab that's in line with the gap can slide."
    :blocked_by_cart => "The cart is in the way."
    :blocked_by_person => "Someone is in the way."
    :called(who) => "Here comes the {who.name}."
    :too_busy => "The sidewalk is busy enough."
    :soaked_pigeon => "You got the pigeon!"
    :squeaked_duck => "Squeak."
  }
}

fn about_jet(distance: Int) -> Text {
  if distance == 0 { return "That came straight up beside the same slab." }
  "That came up {distance.with_noun("slab", "slabs")} along the puddle."
}

fn about_slide(before: Slab, after: Slab) -> Text {
  grains = after.grains() - before.grains()
  if grains == 0 {
    return "The gap has moved, and the crew is still one slab short."
  }

  packed = "You packed {grains.with_noun("grain", "grains")} under it"
  if after.is_wobbly() {
    "{packed}. It needs {after.shortfall()} more to sit firm."
  } else {
    "{packed}, and it sits firm."
  }
}
