import ../../rules/fixtures { channel }
import ../playing { place, press }

test "nothing but the boot weighs on the slab that's pressed" {
  var street = Street(channel())
  press(edit street, each(Tool.slide, Tool.broom, Tool.call), loose_edge)
  _ = street.advance(0.5)
  expect street.rockers.all(rocker => rocker == Rocker())
}

test "changing tools in the middle of a step lifts the boot, and doesn't move the cart" {
  var street = Street(channel())
  press(edit street, :boot, loose_edge)
  _ = street.advance(0.1)
  street.pick_up(:cart)
  street.point_at(loose_edge)
  _ = street.advance(0.1)
  expect street.rockers[7].hinge is none and street.cart == Cart()
}

test "only the cart's tool reaches the cobbles, even if the hand was there already" {
  var street = Street(channel())
  street.pick_up(:cart)
  street.point_at(place(-900, 900))
  expect street.hand == place(-330, 900) and street.cell_in_hand() == 7
  street.pick_up(each(Tool.boot, Tool.slide, Tool.broom, Tool.call))
  expect street.hand == Vector { y: 900.0 }
  street.point_at(place(-200, 1000))
  expect street.hand == Vector { y: 1000.0 }
}
