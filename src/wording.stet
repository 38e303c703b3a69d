// How numbers are written on the screen.
import ./decimals { Number, to_float }
import ./geometry { Vector }

// A value is saved with four places, so it's rounded to those first, to show the same before and
// after.
pub fn hundredths(value: F64) -> Text { fixed(value.round_to(4), 2) }

expect hundredths(0.25496) == decimal(0.255) and hundredths(-0.001) == "0.00"

// Rounding first keeps a tiny negative number from showing as -0.00.
pub fn fixed(value: F64, places: Int) -> Text { value.round_to(places).to_fixed(places) }

pub fn decimal(number: Number) -> Text { hundredths(to_float(number)) }

pub fn xyz(vector: Vector) -> Text {
  "X {hundredths(vector.x)}  Y {hundredths(vector.y)}  Z {hundredths(vector.z)}"
}
