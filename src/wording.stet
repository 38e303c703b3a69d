// How numbers are written on the screen.
import ./pose { Number, Vector }

// Rounding first keeps a tiny negative number from showing as -0.00.
pub fn hundredths(value: F64) -> Text { value.round_to(2).to_fixed(2) }

pub fn decimal(number: Number) -> Text { hundredths(pose.to_float(number)) }

pub fn exact(number: Number) -> Text { number.text().without_trailing_zeros() }

pub fn xyz(vector: Vector) -> Text {
  "X {hundredths(vector.x)}  Y {hundredths(vector.y)}  Z {hundredths(vector.z)}"
}

pub fn either(numbers: [Int]) -> Text { numbers.map(number => "{number}").join(" or ") }
