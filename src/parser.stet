// Reads a typed line as a pose, or says what's wrong with it.
import ./decimals { Component, Coordinate, Degrees, Fine, MetreCoordinate, Metres, Number }
import ./formats { Format }
import ./pose { Abb, Kuka, Pose, Ros, Rpy, Ur, is_near_unit, is_within_full_turn }

pub type Mistake =
  | decimal_comma
  | wrong_count(Size)
  | wrong_letters
  | not_a_number(Text)
  | too_far(Text)
  | angle_too_large(Text)
  | quaternion_length
  | vector_length

pub fn Mistake.message(self, format: Format) -> Text {
  match self {
    :decimal_comma =>
      "Decimals are written with a point. If a comma separates, put a space after it."
    :wrong_count(count) =>
      "Type {format.count_in_words()} numbers: {format.names()}. This line has {count}."
    :wrong_letters => "Type six numbers, with the letters X Y Z A B C in that order, or with none."
    :not_a_number(word) => "\"{word}\" isn't a number."
    :too_far(word) => "{word} {format.unit.symbol} is more than a kilometre from the base."
    :angle_too_large(word) => "{word}° is outside -360° to 360°."
    :quaternion_length => "The quaternion's length must be from 0.99 to 1.01."
    :vector_length => "The rotation vector's length must be at most 6.2832. It's in radians."
  }
}

const punctuation = ascii_set(`,[](){}`)

// Reads numbers that are separated by spaces, commas or brackets.
pub fn parse(line: Str, format: Format) -> Pose {
  claim if succeeds { result.format() == format }

  if has_decimal_comma(line) { fail Mistake.decimal_comma }
  spaced = with_plain_separators(line)
  words = spaced.words().list()
  match format {
    :rpy => :rpy(parse_rpy(words))
    :kuka => :kuka(parse_kuka(without_letters(words)))
    :abb => :abb(parse_abb(words))
    :ros => :ros(parse_ros(words))
    :ur => :ur(parse_ur(words))
  }
}

fn parse_rpy(words: [Str]) -> Rpy {
  [x, y, z, roll, pitch, yaw] = words else fail Mistake.wrong_count(words.size)
  Rpy {
    x: parse_coordinate(x),
    y: parse_coordinate(y),
    z: parse_coordinate(z),
    roll: parse_degrees(roll),
    pitch: parse_degrees(pitch),
    yaw: parse_degrees(yaw),
  }
}

fn parse_kuka(words: [Str]) -> Kuka {
  [x, y, z, a, b, c] = words else fail Mistake.wrong_count(words.size)
  Kuka {
    x: parse_coordinate(x),
    y: parse_coordinate(y),
    z: parse_coordinate(z),
    a: parse_degrees(a),
    b: parse_degrees(b),
    c: parse_degrees(c),
  }
}

fn parse_abb(words: [Str]) -> Abb {
  if words.size != 7 { fail Mistake.wrong_count(words.size) }
  (x, y, z) = (parse_coordinate(words[0]), parse_coordinate(words[1]), parse_coordinate(words[2]))
  (qw, qx, qy, qz) = parse_quaternion(words[3..])
  Abb { x, y, z, qw, qx, qy, qz }
}

fn parse_ros(words: [Str]) -> Ros {
  if words.size != 7 { fail Mistake.wrong_count(words.size) }
  (x, y, z) = (parse_metres(words[0]), parse_metres(words[1]), parse_metres(words[2]))
  (qx, qy, qz, qw) = parse_quaternion(words[3..])
  Ros { x, y, z, qx, qy, qz, qw }
}

fn parse_ur(words: [Str]) -> Ur {
  if words.size != 6 { fail Mistake.wrong_count(words.size) }
  (x, y, z) = (parse_metres(words[0]), parse_metres(words[1]), parse_metres(words[2]))
  parts = words[3..].map(word => parse_component(word) else fail Mistake.vector_length)
  if not is_within_full_turn(parts[0], parts[1], parts[2]) { fail Mistake.vector_length }
  Ur { x, y, z, rx: parts[0], ry: parts[1], rz: parts[2] }
}

// Returns the four numbers in the order that they were typed.
fn parse_quaternion(words: [Str]) -> (Component, Component, Component, Component) {
  require words.size == 4

  parts = words.map(word => parse_component(word) else fail Mistake.quaternion_length)
  if not is_near_unit(parts[0], parts[1], parts[2], parts[3]) { fail Mistake.quaternion_length }
  (parts[0], parts[1], parts[2], parts[3])
}

fn without_letters(words: [Str]) -> List<Str> {
  if words is ["X", x, "Y", y, "Z", z, "A", a, "B", b, "C", c] { return [x, y, z, a, b, c] }
  if words.any(word => word.size == 1 and word[0].is_letter()) { fail Mistake.wrong_letters }
  copy words
}

// Turns the punctuation that robots put around their numbers into spaces.
fn with_plain_separators(line: Str) -> Text {
  line.trim().trim_prefix("p[").split_in(punctuation).list().join(" ")
}

// Where spaces separate the numbers, a comma between two digits is likely to be inside one.
fn has_decimal_comma(line: Str) -> Bool {
  text = line.trim().bytes
  if not text.any(byte => byte.is_space()) { return false }
  for at in 1..text.size - 1 {
    if text[at] == ',' and text[at - 1].is_digit() and text[at + 1].is_digit() { return true }
  }

  false
}

fn parse_coordinate(word: Str) -> Coordinate {
  if parse_number<Number>(word) is some(number) and Coordinate.of(number) is some(mm) { return mm }
  fail Mistake.too_far(word)
}

fn parse_degrees(word: Str) -> Degrees {
  if parse_number<Number>(word) is some(number) and Degrees.of(number) is some(angle) {
    return angle
  }

  fail Mistake.angle_too_large(word)
}

fn parse_metres(word: Str) -> MetreCoordinate {
  if parse_number<Metres>(word) is some(number) and MetreCoordinate.of(number) is some(metres) {
    return metres
  }

  fail Mistake.too_far(word)
}

fn parse_component(word: Str) -> Component? { Component.of(try parse_number<Fine>(word)) }

// Returns none if the number is too large. Going by way of a float accepts what other programs
// print, such as 1.2e-16.
fn parse_number<D: Decimal>(word: Str) -> D? {
  D.from_float(word.to_float() else fail Mistake.not_a_number(word), :half_even)
}
