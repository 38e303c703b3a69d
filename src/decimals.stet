// The numbers that are typed and saved, with their places and their ranges.

// Typed numbers are kept as decimals, so that the record compares and reads back exactly.
pub type Number = Decimal(4)

// A kilometre is beyond any robot's reach, and leaves the fit's floats ample precision.
pub type Coordinate = Number where -1_000_000 <= it <= 1_000_000
pub type Degrees = Number where -360 <= it <= 360

// Seven places of a metre are four of a millimetre, so the two convert exactly.
pub type Metres = Decimal(7)
pub type MetreCoordinate = Metres where -1000 <= it <= 1000

// One number of a quaternion or a rotation vector. Their lengths have tighter limits than this.
pub type Fine = Decimal(9)
pub type Component = Fine where -10 <= it <= 10

pub fn to_float<D: Decimal>(number: D) -> F64 { F64(number.units) / F64(10.pow(D.places)) }

// Returns every place that's kept, with no trailing zeros.
pub fn exact<D: Decimal>(number: D) -> Text { number.text().without_trailing_zeros() }
