import ../rules/fixtures { slab_on }
import ../rules/grid { Point }
import ../rules/jets { Jet }
import ../rules/laying
import ../rules/puddle { Outlet }
import ../rules/walking { Course }
import ./playing { firm_row_pushes, place, push, tap }
import ./street { Street }

test "a jet's distance doesn't count the slab that was stepped on" {
  jet = Jet { outlet: Outlet { route: [7, 8, 9], side: :east, spot: :east }, drops: 9 }
  expect caption(:squirted(jet)) == "That came up 2 slabs along the puddle."
}

test "a slide says how much sand went under, and how much is still needed" {
  before = slab_on(".## ### ##.")
  expect about_slide(before, slab_on("### ### ##."))
    == "You packed 10 grains under it. It needs 8 more to sit firm."
  expect about_slide(before, slab_on("### ### ###"))
    == "You packed 20 grains under it, and it sits firm."
}

fn soaked(who: Passerby, seconds_ago: F64) -> Walker {
  var walker = Walker(who, Course { row: 0, heading: :east }, Point { x: -510 }, Point { x: -60 })
  _ = walker.soak()
  walker.advance(seconds_ago)
  walker
}

test "everyone who was soaked in the last two seconds is named, ahead of any other news" {
  people = [soaked(:shopper, 1.9), soaked(:courier, 2.0), soaked(:child, 0.0)]
  expect names_and_news(people, :fresh(:soaked_pigeon)) == "The shopper and the child are soaked!"
  expect names_and_news(people[..1], :nothing) == "The shopper is soaked!"
  expect names_and_news(people[1..], :fresh(:refused(:too_busy)))
    == "The child is soaked! The sidewalk is busy enough."
  expect names_and_news(people[1..2], :fresh(:soaked_pigeon)) == "You got the pigeon!"
  expect names_and_news(people[1..2], :nothing) is none
}

// Whether one happening takes the caption from another that's fresh.
fn replaces(next: Happening, first: Happening) -> Bool {
  var news = News.fresh(first)
  is_replaced = news.hear([next])
  expect news == :fresh(if is_replaced { next } else { first })
  is_replaced
}

test "a refusal holds off the pigeon only while it's fresh, and then lingers until there's news" {
  refusal = Happening.refused(:too_busy)
  var news = News.nothing
  expect news.hear([refusal, :soaked_pigeon]) and news == :fresh(refusal)
  news.age()
  expect not news.hear([:knocked(0, 900.0)]) and names_and_news([], news) == caption(refusal)
  expect news.hear([:soaked_pigeon]) and news == :fresh(:soaked_pigeon)
  for _ in 0..2 { news.age() }
  expect news == :nothing
}

test "what a held broom says outlasts a jet, and its refusals follow the name of someone soaked" {
  jet = Jet { outlet: Outlet { route: [7], side: :east, spot: :east }, drops: 9 }
  brushed = Happening.brushed(1, slab_on(".## ### ###"))
  expect caption(brushed) == "You packed 1 grain under it. It needs 8 more to sit firm."
  for news in [brushed, :refused(:firm_already), :refused(:no_sand_in_reach)] {
    expect not replaces(:squirted(jet), news) and replaces(brushed, news)
  }

  child = [soaked(:child, 0.0)]
  expect names_and_news(child, :fresh(:refused(:firm_already)))
    == "The child is soaked! This slab is firm already."
  expect names_and_news(child, :fresh(:refused(:no_sand_in_reach)))
    == "The child is soaked! Sweep some sand onto it first."
}

// The news of a street that's left alone, once someone is coming along a firm row. If it's busy,
// two others and the cart are on their way as well.
fn news_unasked(is_busy: Bool) -> List<Happening> {
  var street = Street(laying.lay(0))
  for cell in firm_row_pushes { push(edit street, cell) }
  tap(edit street, :call, place(3900, 1500))
  if is_busy {
    for y in [900, 2100] { tap(edit street, :call, place(3900, y)) }
    tap(edit street, :cart, place(4000, 900))
  }

  _ = street.advance(0.0)
  street.advance(12.0).filter(news => caption(news) is not none)
}

test "a street that's left alone has news of water, people and a bird" {
  unasked = news_unasked(false) + news_unasked(true)
  expect unasked.any(news => news is :squirted(_)) and unasked.has(:soaked_pigeon)
  expect unasked.any(news => news is :soaked(_, _)) and unasked.any(news => news is :crossed(_))
}

test "a refusal or a broom's count outlasts all that happens by itself, and follows any names" (
  grains: Int,
  after: Slab,
  is_busy: Bool,
  people: Set<Passerby>,
) {
  set_time_limit(120s)
  unasked = news_unasked(is_busy)
  walkers = Passerby.all.filter(who => people.has(who)).map(who => soaked(who, 0.0))
  for news in Refusal.all.map(why => Happening.refused(why)) + [Happening.brushed(grains, after)] {
    for next in unasked { expect not replaces(next, news) }
    expect names_and_news(walkers, :fresh(news))
      == [names_and_news(walkers, :nothing), caption(news)].filter_map(it => it).join(" ")
  }
}
