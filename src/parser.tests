import vectors { vec3 }
import ./robot { are_same }

test "a pose is six numbers, with spaces or commas between them" {
  expected = Pose.rpy(Rpy { x: 500, y: -20.5, z: 300.25, roll: 180, pitch: 0, yaw: -45 })
  expect parse("500 -20.5 300.25 180 0 -45", :rpy) == expected
  expect parse("499.99996 -20.49996 300.25004 180 0 -45", :rpy) == expected
  expect parse("  500, -20.5,+300.25\t180  1.2e-16, -45.00001 ", :rpy) == expected
}

test "a line that isn't a pose is refused, with the reason" {
  expect parse("", :rpy) fails :wrong_count(0)
  expect parse("1 2 3 4 5", :rpy) fails :wrong_count(5)
  expect parse("1, 5 2 3 4 5 6", :rpy) fails :wrong_count(7)
  expect parse("1 2 3o 4 5 6", :rpy) fails :not_a_number("3o")
  expect parse("1 2 3 NaN 5 6", :rpy) fails :not_a_number("NaN")
  expect parse("inf 2 3 4 5 6", :rpy) fails :not_a_number("inf")
  expect parse("1 1000000.1 3 4 5 6", :rpy) fails :too_far("1000000.1")
  expect parse("1e300 2 3 4 5 6", :rpy) fails :too_far("1e300")
  expect parse("1 2 3 4 5 -1800", :rpy) fails :angle_too_large("-1800")
}

test "a comma between digits, in a line with spaces, is the reason that comes first" {
  for line in [
    "1,5 2 3 4 5 6",
    "1 2 3 4 5,6",
    "1,2,3, 4,5,6",
    "1,5\t2,5\t3,5",
    "x 1,5",
    "1,5 1e300 3 4 5",
    "0,0001 0,0001 0,0001",
  ] {
    expect parse(line, :rpy) fails :decimal_comma
  }

  expect parse(" 1,5 ", :rpy) fails :wrong_count(2)
  expect parse(",1 2,-3 4.,5 6,", :rpy) succeeds
}

test "positions and angles are accepted up to their limits, in both directions" {
  sign = each("", "-")
  expect parse("{sign}1000000 0 0 {sign}360 0 0", :rpy) succeeds
  expect parse("0 0 {sign}1000000.0001 0 0 0", :rpy) fails :too_far(_)
  expect parse("0 0 0 0 {sign}360.0001 0", :rpy) fails :angle_too_large(_)
}

test "every pose can be typed exactly" (pose: Rpy) {
  expect parse("{pose.x} {pose.y} {pose.z} {pose.roll} {pose.pitch} {pose.yaw}", :rpy) == :rpy(pose)
}

type Numbers = List<Degrees> where 2 <= it.size <= 6

// Writes a number as it's done in much of Europe, with no zeros after its last place.
fn with_decimal_comma(number: Degrees) -> Text {
  number.text().without_trailing_zeros().replace(".", ",")
}

test "numbers that are written with decimal commas are never read as other numbers" (
  drawn: Numbers,
  are_whole: Bool,
) {
  numbers: List<Degrees> = drawn.map(number => if are_whole {
    Number.units(number.units / 10_000 * 10_000)
  } else {
    number
  })

  line = numbers.map(with_decimal_comma).join(each(" ", ", ", " , ", "\t"))
  if numbers.any(number => number.units % 10_000 != 0) {
    expect parse(line, :rpy) fails :decimal_comma
  } else if numbers is [x, y, z, roll, pitch, yaw] {
    expect parse(line, :rpy) == Pose.rpy(Rpy { x, y, z, roll, pitch, yaw })
  } else {
    expect parse(line, :rpy) fails :wrong_count(_)
  }
}

test "a pose is read with commas alone, or with spaces and no comma between two digits" (
  pose: Rpy,
  choices: [u8; 5],
) {
  numbers: [Number; 6] = [pose.x, pose.y, pose.z, pose.roll, pose.pitch, pose.yaw]
  separators: List<Str> = [" ", ", ", " ,", "\t"]
  var spaced = "{pose.x}"
  for index, choice in choices {
    spaced.add("{separators[choice % separators.size]}{numbers[index + 1]}")
  }

  margin = each("", " ", "\t ")
  for line in [spaced, numbers.map(number => "{number}").join(",")] {
    expect parse("{margin}{line}{margin}", :rpy) == :rpy(pose)
  }
}

test "brackets of any kind, and a leading p[, are separators" {
  for line in ["p[1, 2, 3, 4, 5, 6]", " \tp[1 2 3 4 5 6", "[[1,2,3],[4,5,6]]", `}1(2)3{4]5[6`] {
    expect parse(line, :rpy) == parse("1 2 3 4 5 6", :rpy)
  }

  for line in ["1 2 3 p[4 5 6]", "p[p[1 2 3 4 5 6]]", "p [1 2 3 4 5 6]", "P[1 2 3 4 5 6]"] {
    expect parse(line, :rpy) fails :wrong_count(7)
  }
}

test "decimal commas are judged before brackets become spaces" {
  expect parse("(1,2,3)(4,5,6)", :rpy) succeeds
  expect parse("(1,2,3) (4,5,6)", :rpy) fails :decimal_comma
  expect parse("[1 2 3],[4 5 6]", :rpy) succeeds
}

test "kuka's A, B and C are the yaw, the pitch and the roll, with their letters or without" (
  pose: Rpy,
) {
  Rpy { x, y, z, roll, pitch, yaw } = pose
  for line in [
    "{x} {y} {z} {yaw} {pitch} {roll}",
    "\{X {x}, Y {y}, Z {z}, A {yaw}, B {pitch}, C {roll}}",
  ] {
    typed = parse(line, :kuka)
    expect typed == :kuka(Kuka { x, y, z, a: yaw, b: pitch, c: roll })
    expect are_same(typed, :rpy(pose))
  }
}

test "letters are only for kuka, and are all six capitals, in order, as separate words" {
  for line in [
    `{X 588, Y 256, Z 84, C 90, B 0, A 0}`,
    "x 1 y 2 z 3 a 4 b 5 c 6",
    "1 2 3 A 4 B 5 C 6",
    "X 1 Y 2 Z 3",
    "1 X 2 Y 3 Z 4 A 5 B 6 C",
    "X 1 Y 2 Z 3 A 4 B 5 C 6 S 2 T 35",
  ] {
    expect parse(line, :kuka) fails :wrong_letters
  }

  expect parse("X1 Y2 Z3 A4 B5 C6", :kuka) fails :not_a_number("X1")
  other = each(Format.all.filter(format => format != :kuka))
  expect parse("X 1 Y 2 Z 3 A 4 B 5 C 6", other) fails :wrong_count(12)
}

test "metres are kept to seven places and the rest to nine, and a quaternion is kept unscaled" {
  expect parse("0.12345678 0 0 0.1234567891 0 -1e-10", :ur).numbers()
    == [0.1234568, 0.0, 0.0, 0.123456789, 0.0, 0.0]
  expect parse("0.12345678 0 0 1.0050000004 0 0 0", :abb).numbers()
    == [0.1235, 0.0, 0.0, 1.005, 0.0, 0.0, 0.0]
}

test "a position in metres is within a kilometre too" {
  (format, rotation): (Format, Str) = each((:ros, "0 0 0 1"), (:ur, "0 0 0"))
  expect parse("1000 -1000 0 {rotation}", format) succeeds
  expect parse("0 0 {each("1000.0000001", "-1000.1", "1e300")} {rotation}", format) fails :too_far(
    _
  )
}

test "a quaternion's length is from 0.99 to 1.01 exactly, and it counts as scaled to 1" {
  format: Format = each(:abb, :ros)
  for parts in ["0 0.99 0 0", "0 0 0 -1.01", "0.495 0.495 0.495 0.495", "0.606 0 0.808 0"] {
    reach = parse("0 0 0 {parts}", format).locate(vec3(20.0, 30.0, 60.0)).length()
    expect (reach - 70.0).abs() < 1e-9
  }

  for parts in ["0 0 0 0", "0.989999999 0 0 0", "0 1.01 1e-9 0", "0 0 90 0", "0 0 0 1e300"] {
    expect parse("0 0 0 {parts}", format) fails :quaternion_length
  }
}

test "a rotation vector's length is at most 6.2832 exactly, and zero is no turn" {
  expect parse("0 0 0 0 0 0", :ur).locate(vec3(1.0, 2.0, 3.0)) == vec3(1.0, 2.0, 3.0)
  for parts in ["-6.2832 0 0", "0 3.76992 5.02656", "0 0 1e-9"] {
    expect parse("0 0 0 {parts}", :ur) succeeds
  }

  for parts in ["6.2832 0 1e-9", "4 4 4", "180 0 0", "0 1e300 0"] {
    expect parse("0 0 0 {parts}", :ur) fails :vector_length
  }
}
