// The line of words below the sidewalk. It names anyone who has just been soaked, or else gives the
// latest news, or else the tool's hint.
//
// Names and news run on different clocks. A name is timed by the street, so it waits while the tab
// is hidden, and comes back with Undo. News is timed by the page's own clock, which runs on.
import ../rules/slab { Slab }
import ./happenings { Happening, Refusal }
import ./street { Street, Tool }
import ./walker { Passerby, Walker }

const naming_seconds = 2.0

// News is fresh for this long, and then stale for as long again.
pub const aging_time = 2s

pub type News = nothing | fresh(Happening) | stale(Happening)

// Takes in a frame's happenings. Returns true if one became the news, whose time then starts over.
pub fn News.hear(edit self, happenings: [Happening]) -> Bool {
  var has_changed = false
  for happening in happenings {
    if caption(happening) is none or @holds_off(happening) { continue }
    self = :fresh(happening)
    has_changed = true
  }

  has_changed
}

// The page calls this each time that `aging_time` has passed.
pub fn News.age(edit self) {
  self = if self is :fresh(happening) { :stale(happening) } else { :nothing }
}

// The cart and the people pump water as they go, which would leave no time to read a refusal, or
// what a held broom is doing meanwhile. Someone who's soaked is named all the same.
fn News.holds_off(self, next: Happening) -> Bool {
  self is :fresh(happening) and must_be_read(happening) and is_unasked(next)
}

fn must_be_read(happening: Happening) -> Bool { happening is :refused(_) | :brushed(_, _) }

// Whether the water, a bird or a passer-by brought it about, and not a press.
fn is_unasked(happening: Happening) -> Bool {
  happening is :squirted(_) | :soaked(_, _) | :crossed(_) | :soaked_pigeon
}

pub fn line(street: Street, news: News, is_peeking: Bool) -> Text {
  names_and_news(street.crowd.walkers, news) else hint(street.tool, is_peeking)
}

// News that the player has to read follows any names, and other news gives way to them.
fn names_and_news(walkers: [Walker], news: News) -> Text? {
  named = name_the_soaked(walkers)
  :fresh(happening) | :stale(happening) = news else return named
  soaked = named else return caption(happening)
  if must_be_read(happening) { "{soaked} {try caption(happening)}" } else { soaked }
}

fn name_the_soaked(walkers: [Walker]) -> Text? {
  soaked = Passerby.all.filter(
    who => walkers.any(
      walker => walker.who == who
        and walker.seconds_since_soaked is some(since)
        and since < naming_seconds
    )
  )
  if soaked.is_empty() { none } else { about_soaking(soaked) }
}

table hint(tool: Tool, is_peeking: Bool) -> Str {
  :boot  | false => "Step on a slab. The damp corners are the loose ones."
  :boot  | true  => "Press and drag. A slab tips when the dot, its load, leaves the outline of its supports."
  :cart  | _     => "Press or drag to lead the cart. To park it, press the cobbles where it started."
  :slide | _     => "Press a slab that has an arrow, to push it toward the gap."
  :broom | _     => "Sweep sand onto a wobbly slab and hold still, or into the gap and slide the slab there."
  :call  | _     => "Press a row, and someone will walk along it from the nearer end."
}

// This is none for a happening that isn't news.
fn caption(happening: Happening) -> Text? {
  match happening {
    :knocked(_, _) => none
    :stood_firm => "That held: your weight fell inside its supports. Try a damp corner."
    :ran_dry => "It tipped, but no water came up."
    :squirted(jet) => about_jet(jet.outlet.distance())
    :slid(before, after) => about_slide(before, after)
    :brushed(grains, after) => about_packing(grains, after)
    :called(who) => "Here comes the {who.name}."
    :refused(refusal) => about_refusal(refusal)
    :soaked(who, _) => about_soaking([who])
    :crossed(crossing) if crossing.is_dry => "The {crossing.who.name} got across dry."
    :crossed(_) => none
    :soaked_pigeon => "You got the pigeon!"
    :squeaked_duck => "Squeak."
  }
}

table about_refusal(refusal: Refusal) -> Str {
  :out_of_line       => "Only a slab that's in line with the gap can slide."
  :blocked_by_cart   => "The cart is in the way."
  :blocked_by_person => "Someone is in the way."
  :too_busy          => "The sidewalk is busy enough."
  :firm_already      => "This slab is firm already."
  :no_sand_in_reach  => "Sweep some sand onto it first."
}

fn about_soaking(people: [Passerby]) -> Text {
  names = people.map(who => who.name)
  if names.size == 1 { return "The {names[0]} is soaked!" }
  "The {names[..names.size - 1].join(", the ")} and the {names[names.size - 1]} are soaked!"
}

fn about_jet(distance: Int) -> Text {
  if distance == 0 { return "That came straight up beside the same slab." }
  "That came up {distance.with_noun("slab", "slabs")} along the puddle."
}

fn about_slide(before: Slab, after: Slab) -> Text {
  grains = after.grains() - before.grains()
  if grains == 0 {
    return "The gap has moved, and the crew is still one slab short."
  }

  about_packing(grains, after)
}

fn about_packing(grains: Int, after: Slab) -> Text {
  packed = "You packed {grains.with_noun("grain", "grains")} under it"
  if after.is_wobbly() {
    "{packed}. It needs {after.shortfall()} more to sit firm."
  } else {
    "{packed}, and it sits firm."
  }
}
