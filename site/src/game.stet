// The page's state, and all that the player can do to it.
import storage
import widgets/toasts
import ./play/captions
import ./play/dares { Dare, Progress }
import ./play/happenings { Happening }
import ./play/noises
import ./play/street { Street, Tool }
import ./play/vector { Vector }
import ./rules/laying
import ./speaker

const dares_key = "dares"

pub var street = Street(laying.lay(0))
pub var is_peeking = false
var sidewalks_laid = 1
var news: Happening? = none
var is_news_fresh = false

// What Undo would bring back, for as long as it's on offer.
var replaced: Street? = none

// If nothing can be saved, the dares last until the page is closed, and the player isn't bothered.
live saved = storage.slot(dares_key, Progress {}, shows_notice: false)

pub live done = @saved.value.done
pub live tool = @street.tool

pub live caption: Text =
  captions.line(@street.crowd.walkers, @news) else captions.hint(@tool, @is_peeking)

pub live buried = @street.pavement.buried()
pub live washed_out = @street.pavement.surface.size
pub live wobbly = @street.pavement.wobbly_count()
pub live soaked = @street.crowd.soaked
pub live dry = @street.crowd.dry

pub fn advance(seconds: F64) {
  happenings = @street.advance(seconds)
  speaker.play(happenings.flat_map(noises.of))
  for happening in happenings.filter(happening => captions.caption(happening) is not none) {
    is_held_back =
      @is_news_fresh and @news is some(news) and not captions.may_interrupt(happening, news)
    if not is_held_back { announce(happening) }
  }

  for dare in Dare.all {
    if not @done.has(dare) and dare.is_met(@street, happenings) {
      _ = @saved.change(progress => progress.done.add(dare))
      speaker.play(noises.chime)
    }
  }
}

// The next frame ticks any that the sidewalk still meets.
pub fn start_dares_again() {
  @saved.set(Progress {})

  // Storage that's too full to write to can still forget.
  if @saved.has_failed { _ = Storage.set(:local, dares_key, none) }
}

action announce(happening: Happening) {
  restart if running

  @news = happening
  @is_news_fresh = true
  await sleep(2s)
  @is_news_fresh = false
  await sleep(2s)
  @news = none
}

pub fn point_at(at: Vector) { @street.point_at(at) }
pub fn press() { @street.press() }
pub fn release() { @street.release() }
pub fn lift_boot() { @street.lift_boot() }

pub fn pick_up(chosen: Tool) {
  @street.pick_up(chosen)
  @news = none
}

pub fn toggle_peek() {
  @is_peeking = not @is_peeking
  @news = none
}

// The dares that have been done stay done.
pub action lay_again() {
  restart if running

  // A double click mustn't trade the player's own sidewalk for one that they've never touched.
  if @street.was_played_on or @replaced?.was_played_on != true { @replaced = @street }
  move_to(Street(laying.lay(@sidewalks_laid)))
  @sidewalks_laid += 1
  is_undone = await toasts.show_with_button("The crew has had another go.", "Undo")
  previous = @replaced.take() else panic("only this action clears it")
  if is_undone { move_to(previous) }
}

// The player keeps hold of the same tool.
fn move_to(take other: Street) {
  held = @tool
  @street = other
  pick_up(held)
}
