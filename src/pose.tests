import ./geometry { degrees_between }
import ./nearness { are_repeats }
import ./parser { parse }
import ./robot { are_same, converted }

// Turns a point in a plane counterclockwise.
fn turned(a: F64, b: F64, angle: Degrees) -> (F64, F64) {
  radians = to_float(angle).to_radians()
  (sin, cos) = (radians.sin(), radians.cos())
  (a * cos - b * sin, a * sin + b * cos)
}

test "the wrist turns about the base's X axis, then its Y, then its Z" (pose: Rpy) {
  var x = 10.0, y = 20.0, z = 30.0
  (y, z) = turned(y, z, pose.roll)
  (z, x) = turned(z, x, pose.pitch)
  (x, y) = turned(x, y, pose.yaw)
  wrist = Pose.rpy(pose)
  expect (wrist.locate(vec3(10.0, 20.0, 30.0)) - wrist.position() - vec3(x, y, z)).length() < 1e-8
}

test "a quarter turn of roll points the wrist's Z axis along the base's -Y" {
  tip = parse("1 2 3 90 0 0", :rpy).locate(vec3(0.0, 0.0, 100.0))
  expect (tip - vec3(1.0, -98.0, 3.0)).length() < 1e-9
}

fn degrees_apart(a: Str, b: Str) -> F64 {
  degrees_between(parse("0 0 0 {a}", :rpy).orientation(), parse("0 0 0 {b}", :rpy).orientation())
    .round_to(6)
}

test "orientations are compared by the smallest turn, however they're spelled" {
  expect degrees_apart("10 0 0", "-20 0 0") == 30.0
  expect degrees_apart("179 0 0", "-179 0 0") == 2.0
  expect degrees_apart("0 0 0", "0 0 360") == 0.0
  expect degrees_apart("180 0 0", "0 180 180") == 0.0
  expect degrees_apart("0 0 0", "0 180 0") == 180.0
}

test "a pose is the same pose in every format, and keeps the numbers that were typed" (given: Rpy) {
  for format in Format.all {
    pose = converted(:rpy(given), format)
    expect are_same(pose, :rpy(given)) and pose.format() == format
    expect parse(robot.typed(pose), format) == pose
    expect json.decode<Pose>(json.encode(pose)) == pose
  }
}

test "a quaternion or a rotation vector is the same pose however it's spelled" {
  spellings: List<(Format, Str, Str)> = [
    (:abb, "0 1 0 0", "0 -1.005 0 0"),
    (:ros, "0.71 0 0 0.71", "-0.707107 0 0 -0.707107"),
    (:ur, "3.1415927 0 0", "-3.1415927 0 0"),
    (:ur, "0 0 0", "0 6.2831853 0"),
    (:ur, "0 0 1", "0 0 -5.2831853"),
  ]

  for (format, one, other) in spellings {
    first = parse("1 2 3 {one}", format)
    second = parse("1 2 3 {other}", format)
    expect are_same(first, second) and are_repeats(first, second)
    z: Str = if format is :abb { "3.1001" } else { "3.0001001" }
    expect not are_repeats(first, parse("1 2 {z} {other}", format))
  }
}

test "a pose's line has every place that's kept, in the format's order, and no trailing zeros" {
  lines: List<(Format, Str, Str)> = [
    (:rpy, "100.0,-0.00001,-999999.99994,180,0.50,-7", "100 0 -999999.9999 180 0.5 -7"),
    (:kuka, `{X 1, Y 2, Z 3, A 40, B 50, C 60}`, "1 2 3 40 50 60"),
    (:abb, "[[1e6,2,3],[0.6,0,0.805,1e-9]]", "1000000 2 3 0.6 0 0.805 0.000000001"),
    (:ros, "(1e-7, 2, 3) (0.6, 0, 0.8, -0.01)", "0.0000001 2 3 0.6 0 0.8 -0.01"),
    (:ur, "p[0.12345678, 2, 3, 0.1234567891, -1.10, 0]", "0.1234568 2 3 0.123456789 -1.1 0"),
  ]

  for (format, typed, line) in lines { expect parse(typed, format).line() == line }
}

test "any pose's line is read as that very pose" (drawn: Pose, given: Rpy) {
  expect parse(drawn.line(), drawn.format()) == drawn
  for format in Format.all {
    pose = converted(:rpy(given), format)
    expect parse(pose.line(), format) == pose
  }
}
