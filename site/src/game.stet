// The page's state, and all that the player can do to it.
import widgets/toasts
import ./play/captions
import ./play/dares { Dare }
import ./play/noises
import ./play/street { Street, Tool }
import ./play/vector { Vector }
import ./rules/laying
import ./speaker

pub var street = Street(laying.lay(0))
pub var is_peeking = false
pub var done = Set<Dare>()
var sidewalks_laid = 1
var news: Text? = none

// What Undo would bring back, for as long as it's on offer.
var replaced: Street? = none

pub live tool = @street.tool
pub live caption: Text = @news else captions.hint(@tool, @is_peeking)
pub live buried = @street.pavement.buried()
pub live washed_out = @street.pavement.surface.size
pub live wobbly = @street.pavement.wobbly_count()

pub fn advance(seconds: F64) {
  happenings = @street.advance(seconds)
  speaker.play(happenings.flat_map(noises.of))
  if happenings.filter_map(captions.caption).last() is some(text) { announce(text) }
  for dare in Dare.all {
    if not @done.has(dare) and dare.is_met(@street, happenings) {
      @done.add(dare)
      speaker.play(noises.chime)
    }
  }
}

action announce(text: Text) {
  restart if running

  @news = text
  await sleep(4s)
  @news = none
}

pub fn point_at(at: Vector) { @street.point_at(at) }
pub fn press() { @street.press() }
pub fn release() { @street.release() }
pub fn lift_boot() { @street.lift_boot() }

pub fn pick_up(chosen: Tool) {
  @street.pick_up(chosen)
  @news = none
}

pub fn toggle_peek() {
  @is_peeking = not @is_peeking
  @news = none
}

// The dares that have been done stay done.
pub action lay_again() {
  restart if running

  // A double click mustn't trade the player's own sidewalk for one that they've never touched.
  if @street.was_played_on or @replaced?.was_played_on != true { @replaced = @street }
  move_to(Street(laying.lay(@sidewalks_laid)))
  @sidewalks_laid += 1
  is_undone = await toasts.show_with_button("The crew has had another go.", "Undo")
  previous = @replaced.take() else panic("only this action clears it")
  if is_undone { move_to(previous) }
}

// The player keeps hold of the same tool.
fn move_to(take other: Street) {
  held = @tool
  @street = other
  pick_up(held)
}
