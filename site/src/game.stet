// The page's state, and all that the player can do to it.
import storage
import widgets/toasts
import ./play/captions { News }
import ./play/dares { Dare, Progress }
import ./play/noises
import ./play/street { Street, Tool }
import ./play/vector { Vector }
import ./rules/laying
import ./speaker

const dares_key = "dares"

pub var street = Street(laying.lay(0))
pub var is_peeking = false
var sidewalks_laid = 1
var news = News.nothing

// What Undo would bring back, for as long as it's on offer.
var replaced: Street? = none

// If nothing can be saved, the dares last until the page is closed, and the player isn't bothered.
live saved = storage.slot(dares_key, Progress {}, shows_notice: false)

pub live done = @saved.value.done
pub live tool = @street.tool

pub live caption = captions.line(@street, @news, @is_peeking)

pub live buried = @street.pavement.buried()
pub live washed_out = @street.pavement.surface.size
pub live wobbly = @street.pavement.wobbly_count()
pub live soaked = @street.crowd.soaked
pub live dry = @street.crowd.dry

pub fn advance(seconds: F64) {
  happenings = @street.advance(seconds)
  speaker.play(happenings.flat_map(noises.of))
  if @news.hear(happenings) { age_news() }
  for dare in Dare.all {
    if not @done.has(dare) and dare.is_met(@street, happenings) {
      _ = @saved.change(progress => progress.done.add(dare))
      speaker.play(noises.chime)
    }
  }
}

// The next frame ticks any that the sidewalk still meets.
pub fn start_dares_again() {
  @saved.set(Progress {})

  // Storage that's too full to write to can still forget.
  if @saved.has_failed { _ = Storage.set(:local, dares_key, none) }
}

// This is the news's clock. What the caption says is all decided in captions.stet.
action age_news() {
  restart if running

  while @news is not :nothing {
    await sleep(captions.aging_time)
    @news.age()
  }
}

pub fn point_at(at: Vector) { @street.point_at(at) }
pub fn press() { @street.press() }
pub fn release() { @street.release() }
pub fn lift_boot() { @street.lift_boot() }

pub fn pick_up(chosen: Tool) {
  @street.pick_up(chosen)
  @news = :nothing
}

pub fn toggle_peek() {
  @is_peeking = not @is_peeking
  @news = :nothing
}

// The dares that have been done stay done.
pub action lay_again() {
  restart if running

  // A double click mustn't trade the player's own sidewalk for one that they've never touched.
  if @street.was_played_on or @replaced?.was_played_on != true { @replaced = @street }
  move_to(Street(laying.lay(@sidewalks_laid)))
  @sidewalks_laid += 1
  is_undone = await toasts.show_with_button("The crew has had another go.", "Undo")
  previous = @replaced.take() else panic("only this action clears it")
  if is_undone { move_to(previous) }
}

// The player keeps hold of the same tool.
fn move_to(take other: Street) {
  held = @tool
  @street = other
  pick_up(held)
}
