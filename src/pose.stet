// A wrist pose as the user types it, and its geometry.
import json { Json }
import vectors { vec3 }
import extra/space
import ./decimals {
  Component, Coordinate, Degrees, Fine, MetreCoordinate, Metres, Number, exact, to_float,
}
import ./formats { Format }
import ./geometry { Matrix, Orientation, Vector, from_angles }

// The wrist's position in millimetres, and its rotation: first by `roll` about the base's X axis,
// then by `pitch` about the base's Y axis, and last by `yaw` about the base's Z axis.
pub data Rpy {
  x: Coordinate,
  y: Coordinate,
  z: Coordinate,
  roll: Degrees,
  pitch: Degrees,
  yaw: Degrees,
}

// A is the yaw, B is the pitch and C is the roll.
pub data Kuka { x: Coordinate, y: Coordinate, z: Coordinate, a: Degrees, b: Degrees, c: Degrees }

pub data Abb {
  x: Coordinate,
  y: Coordinate,
  z: Coordinate,
  qw: Component,
  qx: Component,
  qy: Component,
  qz: Component,
} where is_near_unit(qw, qx, qy, qz)

pub data Ros {
  x: MetreCoordinate,
  y: MetreCoordinate,
  z: MetreCoordinate,
  qx: Component,
  qy: Component,
  qz: Component,
  qw: Component,
} where is_near_unit(qw, qx, qy, qz)

// The rotation vector lies along the turn's axis, and its length is the angle in radians.
pub data Ur {
  x: MetreCoordinate,
  y: MetreCoordinate,
  z: MetreCoordinate,
  rx: Component,
  ry: Component,
  rz: Component,
} where is_within_full_turn(rx, ry, rz)

fn is_near_unit(w: Component, x: Component, y: Component, z: Component) -> Bool {
  square(0.99) <= square(w) + square(x) + square(y) + square(z) <= square(1.01)
}

fn is_within_full_turn(x: Component, y: Component, z: Component) -> Bool {
  square(x) + square(y) + square(z) <= square(6.2832)
}

// This is exact, where floats could refuse a length that's just at its limit.
fn square(number: Component) -> i128 { i128(number.units) * i128(number.units) }

// A pose keeps its format and its numbers as they were typed, in the file too.
pub type Pose = rpy(Rpy) | kuka(Kuka) | abb(Abb) | ros(Ros) | ur(Ur)

pub Pose is Json { tag = :member("format") }

pub table Pose.format(self) -> Format {
  :rpy(_)  => :rpy
  :kuka(_) => :kuka
  :abb(_)  => :abb
  :ros(_)  => :ros
  :ur(_)   => :ur
}

// Returns the numbers in the order and the units in which they were typed.
pub fn Pose.numbers(self) -> List<F64> {
  match self {
    :rpy(Rpy { x, y, z, roll, pitch, yaw }) => [x, y, z, roll, pitch, yaw].map(to_float)
    :kuka(Kuka { x, y, z, a, b, c }) => [x, y, z, a, b, c].map(to_float)
    :abb(Abb { x, y, z, qw, qx, qy, qz }) =>
      [x, y, z].map(to_float) + [qw, qx, qy, qz].map(to_float)
    :ros(Ros { x, y, z, qx, qy, qz, qw }) =>
      [x, y, z].map(to_float) + [qx, qy, qz, qw].map(to_float)
    :ur(Ur { x, y, z, rx, ry, rz }) => [x, y, z].map(to_float) + [rx, ry, rz].map(to_float)
  }
}

// Returns a line that's read as exactly this pose.
pub fn Pose.line(self) -> Text {
  words = match self {
    :rpy(Rpy { x, y, z, roll, pitch, yaw }) => [x, y, z, roll, pitch, yaw].map(exact)
    :kuka(Kuka { x, y, z, a, b, c }) => [x, y, z, a, b, c].map(exact)
    :abb(Abb { x, y, z, qw, qx, qy, qz }) => [x, y, z].map(exact) + [qw, qx, qy, qz].map(exact)
    :ros(Ros { x, y, z, qx, qy, qz, qw }) => [x, y, z].map(exact) + [qx, qy, qz, qw].map(exact)
    :ur(Ur { x, y, z, rx, ry, rz }) => [x, y, z].map(exact) + [rx, ry, rz].map(exact)
  }

  words.join(" ")
}

pub type Mistake =
  | decimal_comma
  | wrong_count(Size)
  | wrong_letters
  | not_a_number(Text)
  | too_far(Text)
  | angle_too_large(Text)
  | quaternion_length
  | vector_length

pub fn Mistake.message(self, format: Format) -> Text {
  match self {
    :decimal_comma =>
      "Decimals are written with a point. If a comma separates, put a space after it."
    :wrong_count(count) =>
      "Type {format.count_in_words()} numbers: {format.names()}. This line has {count}."
    :wrong_letters => "Type six numbers, with the letters X Y Z A B C in that order, or with none."
    :not_a_number(word) => "\"{word}\" isn't a number."
    :too_far(word) => "{word} {format.unit.symbol} is more than a kilometre from the base."
    :angle_too_large(word) => "{word}° is outside -360° to 360°."
    :quaternion_length => "The quaternion's length must be from 0.99 to 1.01."
    :vector_length => "The rotation vector's length must be at most 6.2832. It's in radians."
  }
}

const punctuation = ascii_set(`,[](){}`)

// Reads numbers that are separated by spaces, commas or brackets.
pub fn parse(line: Str, format: Format) -> Pose {
  claim if succeeds { result.format() == format }

  if has_decimal_comma(line) { fail Mistake.decimal_comma }
  spaced = with_plain_separators(line)
  words = spaced.words().list()
  match format {
    :rpy => :rpy(parse_rpy(words))
    :kuka => :kuka(parse_kuka(without_letters(words)))
    :abb => :abb(parse_abb(words))
    :ros => :ros(parse_ros(words))
    :ur => :ur(parse_ur(words))
  }
}

fn parse_rpy(words: [Str]) -> Rpy {
  [x, y, z, roll, pitch, yaw] = words else fail Mistake.wrong_count(words.size)
  Rpy {
    x: parse_coordinate(x),
    y: parse_coordinate(y),
    z: parse_coordinate(z),
    roll: parse_degrees(roll),
    pitch: parse_degrees(pitch),
    yaw: parse_degrees(yaw),
  }
}

fn parse_kuka(words: [Str]) -> Kuka {
  [x, y, z, a, b, c] = words else fail Mistake.wrong_count(words.size)
  Kuka {
    x: parse_coordinate(x),
    y: parse_coordinate(y),
    z: parse_coordinate(z),
    a: parse_degrees(a),
    b: parse_degrees(b),
    c: parse_degrees(c),
  }
}

fn parse_abb(words: [Str]) -> Abb {
  if words.size != 7 { fail Mistake.wrong_count(words.size) }
  (x, y, z) = (parse_coordinate(words[0]), parse_coordinate(words[1]), parse_coordinate(words[2]))
  (qw, qx, qy, qz) = parse_quaternion(words[3..])
  Abb { x, y, z, qw, qx, qy, qz }
}

fn parse_ros(words: [Str]) -> Ros {
  if words.size != 7 { fail Mistake.wrong_count(words.size) }
  (x, y, z) = (parse_metres(words[0]), parse_metres(words[1]), parse_metres(words[2]))
  (qx, qy, qz, qw) = parse_quaternion(words[3..])
  Ros { x, y, z, qx, qy, qz, qw }
}

fn parse_ur(words: [Str]) -> Ur {
  if words.size != 6 { fail Mistake.wrong_count(words.size) }
  (x, y, z) = (parse_metres(words[0]), parse_metres(words[1]), parse_metres(words[2]))
  parts = words[3..].map(word => parse_component(word) else fail Mistake.vector_length)
  if not is_within_full_turn(parts[0], parts[1], parts[2]) { fail Mistake.vector_length }
  Ur { x, y, z, rx: parts[0], ry: parts[1], rz: parts[2] }
}

// Returns the four numbers in the order that they were typed.
fn parse_quaternion(words: [Str]) -> (Component, Component, Component, Component) {
  require words.size == 4

  parts = words.map(word => parse_component(word) else fail Mistake.quaternion_length)
  if not is_near_unit(parts[0], parts[1], parts[2], parts[3]) { fail Mistake.quaternion_length }
  (parts[0], parts[1], parts[2], parts[3])
}

fn without_letters(words: [Str]) -> List<Str> {
  if words is ["X", x, "Y", y, "Z", z, "A", a, "B", b, "C", c] { return [x, y, z, a, b, c] }
  if words.any(word => word.size == 1 and word[0].is_letter()) { fail Mistake.wrong_letters }
  copy words
}

// Turns the punctuation that robots put around their numbers into spaces.
fn with_plain_separators(line: Str) -> Text {
  line.trim().trim_prefix("p[").split_in(punctuation).list().join(" ")
}

// Where spaces separate the numbers, a comma between two digits is likely to be inside one.
fn has_decimal_comma(line: Str) -> Bool {
  text = line.trim().bytes
  if not text.any(byte => byte.is_space()) { return false }
  for at in 1..text.size - 1 {
    if text[at] == ',' and text[at - 1].is_digit() and text[at + 1].is_digit() { return true }
  }

  false
}

fn parse_coordinate(word: Str) -> Coordinate {
  if parse_number<Number>(word) is some(number) and Coordinate.of(number) is some(mm) { return mm }
  fail Mistake.too_far(word)
}

fn parse_degrees(word: Str) -> Degrees {
  if parse_number<Number>(word) is some(number) and Degrees.of(number) is some(angle) {
    return angle
  }

  fail Mistake.angle_too_large(word)
}

fn parse_metres(word: Str) -> MetreCoordinate {
  if parse_number<Metres>(word) is some(number) and MetreCoordinate.of(number) is some(metres) {
    return metres
  }

  fail Mistake.too_far(word)
}

fn parse_component(word: Str) -> Component? { Component.of(try parse_number<Fine>(word)) }

// Returns none if the number is too large. Going by way of a float accepts what other programs
// print, such as 1.2e-16.
fn parse_number<D: Decimal>(word: Str) -> D? {
  D.from_float(word.to_float() else fail Mistake.not_a_number(word), :half_even)
}

// Returns the wrist's exact position.
pub fn Pose.millimetres(self) -> (Number, Number, Number) {
  match self {
    :rpy(Rpy { x, y, z, .. }) | :kuka(Kuka { x, y, z, .. }) | :abb(Abb { x, y, z, .. }) => (x, y, z)
    :ros(Ros { x, y, z, .. }) | :ur(Ur { x, y, z, .. }) =>
      (Number.units(x.units), Number.units(y.units), Number.units(z.units))
  }
}

pub fn Pose.position(self) -> Vector {
  (x, y, z) = @millimetres()
  vec3(to_float(x), to_float(y), to_float(z))
}

pub fn Pose.orientation(self) -> Orientation {
  match self {
    :rpy(pose) => from_angles(pose.roll, pose.pitch, pose.yaw)
    :kuka(pose) => from_angles(pose.c, pose.b, pose.a)
    :abb(Abb { qw, qx, qy, qz, .. }) | :ros(Ros { qw, qx, qy, qz, .. }) => {
      typed = space.Quat { parts: [to_float(qx), to_float(qy), to_float(qz), to_float(qw)] }
      typed.normalize() else panic("a pose's quaternion is nearly of length 1")
    }
    :ur(Ur { rx, ry, rz, .. }) =>
      space.Quat.from_rotation_vector(vec3(to_float(rx), to_float(ry), to_float(rz)))
  }
}

// Turns a vector in the wrist's frame into one in the base's.
pub fn Pose.rotation(self) -> Matrix { space.Mat3.from_quat(@orientation()) }

// Two readings of a wrist that hasn't moved may differ by this many millimetres along each axis.
const max_repeat_drift: Number = 0.1
const min_distinct_degrees = 1.0

// Whether the wrist is in nearly the same place, and turned nearly the same way. Many angles spell
// one rotation, such as a roll of 180° and one of -180°.
pub fn Pose.repeats(self, other: Pose) -> Bool {
  claim if self == other { result }
  claim if result { is_within_a_tenth(self, other) }
  claim if is_within_a_tenth(self, other) and self != other {
    result == (turn_between(self, other) < 1.0)
  }

  (here, there) = (@millimetres(), other.millimetres())
  drifts = [here.0 - there.0, here.1 - there.1, here.2 - there.2]
  if drifts.any(drift => drift.abs() > max_repeat_drift) { return false }
  self == other or turn_between(self, other) < min_distinct_degrees
}

spec fn is_within_a_tenth(a: Pose, b: Pose) -> Bool {
  (ax, ay, az) = a.millimetres()
  (bx, by, bz) = b.millimetres()
  -0.1 <= ax - bx <= 0.1 and -0.1 <= ay - by <= 0.1 and -0.1 <= az - bz <= 0.1
}

// Returns degrees. Rounding keeps a turn of exactly the limit from falling just short of it.
fn turn_between(a: Pose, b: Pose) -> F64 {
  geometry.degrees_between(a.orientation(), b.orientation()).round_to(9)
}

// Returns where the tool's tip is in the base's frame, given its offset in the wrist's.
pub fn Pose.locate(self, tip: Vector) -> Vector { @position() + @rotation().apply(tip) }
