// A simulated robot, whose tool and fixed point are known.
import vectors { vec3 }
import ./decimals { Degrees, Number, to_float }
import ./formats { Format }
import ./geometry { Vector }
import ./logbook { Logbook }
import ./parser
import ./pose { Pose, Rpy }
import ./record { Record }

pub const true_tip: Vector = vec3(12.0, -34.0, 156.0)
pub const true_point: Vector = vec3(600.0, 100.0, 50.0)

pub const true_tip_on_screen = "X 12.00  Y -34.00  Z 156.00 mm"

pub data Angles { roll: Degrees, pitch: Degrees, yaw: Degrees }

// Returns the pose with this rotation that puts the tip on the point, or `slip` away from it.
pub fn touch(
  roll: Degrees,
  pitch: Degrees,
  yaw: Degrees,
  slip: Vector = vec3(0.0, 0.0, 0.0),
) -> Pose {
  turned = Rpy { x: 0, y: 0, z: 0, roll, pitch, yaw }
  wrist = true_point + slip - Pose.rpy(turned).locate(true_tip)
  :rpy(Rpy { ..turned, x: rounded(wrist.x), y: rounded(wrist.y), z: rounded(wrist.z) })
}

pub fn rpy_of(pose: Pose) -> Rpy {
  :rpy(numbers) = pose else panic("the pose is in rpy")
  numbers
}

// Returns a touch from the same direction that lands `slip` away from the point.
pub fn slipped(pose: Pose, slip: Vector) -> Pose {
  numbers = rpy_of(pose)
  touch(numbers.roll, numbers.pitch, numbers.yaw, slip)
}

// A touch for tests to draw: its direction, and how many steps it slips along each axis.
pub data Slip { angles: Angles, steps: [i8; 3] }

pub fn Slip.miss(self, steps_per_mm: F64 = 10.0) -> Vector {
  vec3(F64(@steps[0]), F64(@steps[1]), F64(@steps[2])) / steps_per_mm
}

pub fn Slip.pose(self, steps_per_mm: F64 = 10.0) -> Pose {
  touch(@angles.roll, @angles.pitch, @angles.yaw, @miss(steps_per_mm))
}

pub fn rounded(value: F64) -> Number {
  Number.from_float(value, :half_even) else panic("a test's numbers are small")
}

// Four touches and a check, as they're typed in rpy. They're quarter turns, so no number is rounded
// and the fit has no error at all.
pub const four_lines: List<Str> = [
  "588 66 206 180 0 0",
  "588 256 84 90 0 0",
  "756 66 62 180 90 0",
  "634 88 206 180 0 90",
]

pub const exact_check_line = "444 66 38 180 -90 0"

pub fn four_touches() -> List<Pose> { four_lines.map(line => pose_of(line)) }

// The four lines, with two digits of the second one's Y swapped.
pub const four_lines_with_typo: List<Str> = [
  four_lines[0],
  "588 265 84 90 0 0",
  four_lines[2],
  four_lines[3],
]

// Five exact touches from well-spread directions.
pub fn varied_touches() -> List<Pose> {
  [touch(180, 0, 0), touch(140, 0, 0), touch(180, 40, 60), touch(-140, 0, -60), touch(180, -40, 0)]
}

pub fn record_of(poses: [Pose]) -> Record {
  var record = Record.new()
  for pose in poses { record.add_touch(pose) }
  record
}

// Returns the pose as the user would type it.
pub fn typed(pose: Pose) -> Text { pose.numbers().map(number => "{number}").join(" ") }

// A touch from another direction than the varied ones, which misses by 0.5 mm.
pub fn good_check() -> Pose { touch(150, 20, 100, vec3(0.3, 0.4, 0.0)) }

pub fn checked_record() -> Record {
  var record = record_of(varied_touches())
  record.add_check(good_check())
  record
}

// Enters the touches and the check of `checked_record`.
pub fn touch_and_check(edit book: Logbook) {
  for pose in varied_touches() { book.apply(:add_touch(pose)) }
  book.apply(:add_check(good_check()))
}

// An exact touch from the same direction, made with a tool whose tip is `bend` from the true one.
pub fn with_bent_tool(pose: Pose, bend: Vector) -> Pose {
  slipped(pose, pose.rotation().apply(bend * -1.0))
}

// Each direction is touched twice, 0.3 mm to either side of the point. So the fit is still exact,
// and every touch's error is 0.3 mm.
pub fn shaky_touches() -> List<Pose> {
  varied_touches()
    .flat_map(pose => { [0.3, -0.3].map(slip => slipped(pose, vec3(slip, 0.0, 0.0))) })
}

// Returns the line that a robot with this format shows for a pose that's given in rpy.
pub fn shown_in(format: Format, given: Pose) -> Text {
  Rpy { x, y, z, roll, pitch, yaw } = rpy_of(given)
  [qw, qx, qy, qz] = quaternion_of(rpy_of(given))
  metres = [x, y, z].map(mm => "{mm}e-3").join(", ")
  match format {
    :rpy => typed(given)
    :kuka => "\{X {x}, Y {y}, Z {z}, A {yaw}, B {pitch}, C {roll}}"
    :abb => "[[{x},{y},{z}],[{qw},{qx},{qy},{qz}]]"
    :ros => "({metres}) ({qx}, {qy}, {qz}, {qw})"
    :ur => {
      sine = vec3(qx, qy, qz).length()
      scale = if sine == 0.0 { 0.0 } else { 2.0 * sine.atan2(qw) / sine }
      "p[{metres}, {qx * scale}, {qy * scale}, {qz * scale}]"
    }
  }
}

// Returns W, X, Y and Z by the textbook's formula, without the library that the wizard uses.
fn quaternion_of(given: Rpy) -> [F64; 4] {
  halves = [given.roll, given.pitch, given.yaw].map(angle => to_float(angle).to_radians() / 2.0)
  (sr, sp, sy) = (halves[0].sin(), halves[1].sin(), halves[2].sin())
  (cr, cp, cy) = (halves[0].cos(), halves[1].cos(), halves[2].cos())
  [
    cr * cp * cy + sr * sp * sy,
    sr * cp * cy - cr * sp * sy,
    cr * sp * cy + sr * cp * sy,
    cr * cp * sy - sr * sp * cy,
  ]
}

pub fn converted(given: Pose, format: Format) -> Pose { pose_of(shown_in(format, given), format) }

pub fn pose_of(line: Str, format: Format = :rpy) -> Pose {
  parser.parse(line, format) catch _ { panic("a robot shows a valid pose") }
}

// Whether these differ only in their spelling. That's far stricter than being a repeat.
pub fn are_same(a: Pose, b: Pose) -> Bool {
  a.millimetres() == b.millimetres()
    and geometry.degrees_between(a.orientation(), b.orientation()) < 0.00005
}
