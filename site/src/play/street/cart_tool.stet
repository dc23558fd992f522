// The cart goes where the player presses, and follows a drag.
part of street

fn Street.lead_cart(edit self) {
  @last_played_at = @time
  if @hand.x < 0.0 { @cart.send_home() } else { @cart.send_to(@hand) }
}
