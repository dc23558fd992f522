// For any test that needs sand in a given place, which takes the Pavement's private parts.

// Washes grains out from under the top row, and puts them all in one place.
pub fn spill(edit paved: Pavement, count: Int, at: Point) {
  for i in 0..count {
    grain = Grain { at, origin: at, thrown_at: 0.0, lands_at: 0.0 }
    paved.wash_out(i % 7, if i % 2 == 0 { :north } else { :south }, grain)
  }
}
