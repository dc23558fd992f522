// The line of words below the sidewalk.
import ../rules/slab { Slab }
import ./happenings { Happening, Refusal }
import ./street { Tool }
import ./walker { Passerby, Walker }

const naming_seconds = 2.0

pub table hint(tool: Tool, is_peeking: Bool) -> Str {
  :boot  | false => "Step on a slab. The damp corners are the loose ones."
  :boot  | true  => "Press and drag. A slab tips when the dot, its load, leaves the outline of its supports."
  :cart  | _     => "Press or drag to lead the cart. To park it, press the cobbles where it started."
  :slide | _     => "Press a slab that has an arrow, to push it toward the gap."
  :broom | _     => "Sweep sand onto a wobbly slab and hold still, or into the gap and slide the slab there."
  :call  | _     => "Press a row, and someone will walk along it from the nearer end."
}

pub fn caption(happening: Happening) -> Text? {
  match happening {
    :knocked(_, _) => none
    :stood_firm => "That held: your weight fell inside its supports. Try a damp corner."
    :ran_dry => "It tipped, but no water came up."
    :squirted(jet) => about_jet(jet.outlet.distance())
    :slid(before, after) => about_slide(before, after)
    :brushed(grains, after) => about_packing(grains, after)
    :called(who) => "Here comes the {who.name}."
    :refused(refusal) => about_refusal(refusal)
    :soaked(who, _) => about_soaking([who])
    :crossed(crossing) if crossing.is_dry => "The {crossing.who.name} got across dry."
    :crossed(_) => none
    :soaked_pigeon => "You got the pigeon!"
    :squeaked_duck => "Squeak."
  }
}

// Anyone who has just been soaked is named, whatever the latest news is. News that the player has
// to read follows the names.
pub fn line(walkers: [Walker], news: Happening?) -> Text? {
  soaked = Passerby.all.filter(
    who => walkers.any(
      walker => walker.who == who
        and walker.seconds_since_soaked is some(since)
        and since < naming_seconds
    )
  )
  if soaked.is_empty() { return caption(try news) }
  if news is some(answer) and must_be_read(answer) {
    return "{about_soaking(soaked)} {try caption(answer)}"
  }

  about_soaking(soaked)
}

fn must_be_read(happening: Happening) -> Bool { happening is :refused(_) | :brushed(_, _) }

// Whether the water, a bird or a passer-by brought it about, and not a press.
fn is_unasked(happening: Happening) -> Bool {
  happening is :squirted(_) | :soaked(_, _) | :crossed(_) | :soaked_pigeon
}

// The cart and the people pump water as they go, which would leave no time to read a refusal, or
// what a held broom is doing meanwhile. Someone who's soaked is named all the same, by `line`.
pub fn may_interrupt(next: Happening, news: Happening) -> Bool {
  not (must_be_read(news) and is_unasked(next))
}

table about_refusal(refusal: Refusal) -> Str {
  :out_of_line       => "Only a slab that's in line with the gap can slide."
  :blocked_by_cart   => "The cart is in the way."
  :blocked_by_person => "Someone is in the way."
  :too_busy          => "The sidewalk is busy enough."
  :firm_already      => "This slab is firm already."
  :no_sand_in_reach  => "Sweep some sand onto it first."
}

fn about_soaking(people: [Passerby]) -> Text {
  names = people.map(who => who.name)
  if names.size == 1 { return "The {names[0]} is soaked!" }
  "The {names[..names.size - 1].join(", the ")} and the {names[names.size - 1]} are soaked!"
}

fn about_jet(distance: Int) -> Text {
  if distance == 0 { return "That came straight up beside the same slab." }
  "That came up {distance.with_noun("slab", "slabs")} along the puddle."
}

fn about_slide(before: Slab, after: Slab) -> Text {
  grains = after.grains() - before.grains()
  if grains == 0 {
    return "The gap has moved, and the crew is still one slab short."
  }

  about_packing(grains, after)
}

fn about_packing(grains: Int, after: Slab) -> Text {
  packed = "You packed {grains.with_noun("grain", "grains")} under it"
  if after.is_wobbly() {
    "{packed}. It needs {after.shortfall()} more to sit firm."
  } else {
    "{packed}, and it sits firm."
  }
}
