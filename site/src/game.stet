// The page's state, and all that the player can do to it.
import ./play/street { Street, Tool }
import ./play/vector { Vector }
import ./rules/laying

pub var street = Street(laying.lay(0))
pub var is_peeking = false

pub live tool = @street.tool
pub live buried = @street.pavement.buried()
pub live washed_out = @street.pavement.surface.size
pub live wobbly = @street.pavement.wobbly_count()

pub fn advance(seconds: F64) { _ = @street.advance(seconds) }
pub fn point_at(at: Vector) { @street.point_at(at) }
pub fn pick_up(chosen: Tool) { @street.pick_up(chosen) }
pub fn press() { @street.press() }
pub fn release() { @street.release() }
pub fn toggle_peek() { @is_peeking = not @is_peeking }
