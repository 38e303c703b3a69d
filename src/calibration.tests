import ./pose { Rpy }
import ./robot {
  checked_record, exact_check_line, four_touches, good_check, pose_of, record_of, shaky_touches,
  touch, true_tip, varied_touches, with_bent_tool,
}

const noon = Moment.from_ms(1_799_323_200_000)

test "a checked record gives its tip, and the change from the previous one" {
  first = conclude(checked_record(), 1, none, noon)
  expect first.tip == Offset { x: 12, y: -34, z: 156 } and first.change_from_previous is none
  expect first.made_at == noon and first.rms_error == 0 and first.check_error == 0.5

  second = conclude(checked_record(), 1, Offset { x: 10, y: -31, z: 150 }, noon)
  expect second.change_from_previous == Change { x: 2, y: -3, z: 6, distance: 7 }
}

test "the RMS error is that of the fitted touches, without the excluded one or the check" {
  var record = record_of(shaky_touches() + [touch(170, 0, 170, vec3(8.0, 0.0, 0.0))])
  record.set_excluded(10, true)
  record.add_check(good_check())
  saved = conclude(record, 1, none, noon)
  expect saved.tip == Offset { x: 12, y: -34, z: 156 }
  expect saved.rms_error == 0.3 and saved.check_error == 0.5
}

test "any previous tip can be compared with" (previous: Offset) {
  change = conclude(checked_record(), 1, previous, noon).change_from_previous
  expect change?.z == 156 - previous.z
}

test "there's no calibration without a passing check" {
  expect conclude(record_of(varied_touches()), 1, none, noon) fails NotReady {
    verdict: :needs_check,
  }

  expect conclude(checked_record(), 0.4, none, noon) fails NotReady { verdict: :check_failed(_) }
}

test "there's no calibration from undetermined poses, even with a perfect check" {
  var record = record_of([0, 30, 60, 90, 120].map(yaw => touch(180, 0, Number.units(yaw * 10_000))))
  record.add_check(touch(140, 0, 0))
  expect conclude(record, 1000, none, noon) fails NotReady { verdict: :undetermined }
}

// Quarter turns keep the poses exact, so that the least-squares answer is this very tip.
fn checked_record_of(tip: Offset) -> Record {
  bend = vec3(to_float(tip.x), to_float(tip.y), to_float(tip.z)) - true_tip
  var record = record_of(four_touches().map(pose => with_bent_tool(pose, bend)))
  record.add_check(with_bent_tool(pose_of(exact_check_line), bend))
  record
}

// The squared length is worked out exactly, in whole units of the fourth place.
fn expect_saved_unless_short(tip: Offset, tolerance: Tolerance) {
  record = checked_record_of(tip)
  if [tip.x, tip.y, tip.z].sum(part => part.units * part.units) < 50_000 * 50_000 {
    expect conclude(record, tolerance, none, noon) fails NotReady { verdict: :too_short }
  } else {
    expect conclude(record, tolerance, none, noon).tip == tip
  }
}

type Stubby = Number where -6 <= it <= 6

test "a well-touched tip is saved if and only if it's at least 5 mm long" (
  x: Stubby,
  y: Stubby,
  z: Stubby,
  tolerance: Tolerance,
) {
  expect_saved_unless_short(Offset { x, y, z }, tolerance)
}

test "a tip of exactly 5 mm is saved, and one that only rounds to 5 mm isn't" {
  // The solver's floats make the last three of these a little short.
  exact: Offset = each(
    Offset { x: 3, y: 0, z: 4 },
    Offset { x: 1.4, y: 0, z: 4.8 },
    Offset { x: 4.8, y: 1.4, z: 0 },
    Offset { x: 1.8, y: 2.4, z: 4 },
  )

  expect_saved_unless_short(exact, 1)
  expect_saved_unless_short(Offset { ..exact, x: exact.x - 0.0001 }, 1)
  expect_saved_unless_short(Offset { x: 4.9999, y: 0.0316, z: 0.0011 }, 1)
}

type Reach = Number where -500 <= it <= 500
type Place = Number where -990_000 <= it <= 990_000
type Stride = Number where 0.0001 <= it <= 2

// Quarter turns keep the poses exact, and the miss is (2, 3, 6) strides, which is exactly 7 long.
test "a miss of exactly the tolerance passes in any order and spelling, and one just over fails" (
  tip: [Reach; 2],
  point: [Place; 3],
  stride: Stride,
  is_backward: Bool,
  order: [u8; 4],
  is_respelled: [Bool; 5],
  format: Format,
) {
  bend = vec3(to_float(tip[0]), to_float(tip[1]), 0.0)
  shift = vec3(to_float(point[0]), to_float(point[1]), to_float(point[2]))
  miss = vec3(2.0, 3.0, 6.0) * to_float(if is_backward { -stride } else { stride })
  exact = four_touches() + [pose_of(exact_check_line)]
  poses = List.filled_by(5, index => {
    Rpy { roll, pitch, yaw, .. } = robot.rpy_of(exact[index])
    turned = touch(if is_respelled[index] { roll - 360 } else { roll }, pitch, yaw)
    slip = shift - turned.rotation().apply(bend)
    robot.converted(robot.slipped(turned, if index == 4 { slip + miss } else { slip }), format)
  })

  var record = record_of([0, 1, 2, 3].sorted_by(index => order[index]).map(index => poses[index]))
  record.add_check(poses[4])
  expect conclude(record, stride * 7, none, noon).check_error == stride * 7
  expect conclude(record, stride * 7 - 0.0001, none, noon) fails NotReady {
    verdict: :check_failed(_),
  }
}

test "a miss that's just over a millionth of a millimetre beyond the tolerance fails" {
  var record = checked_record_of(Offset { x: 12, y: -34, z: 156 })

  // This is 1.000001025 mm long.
  record.add_check(touch(180, -90, 0, vec3(each(1.0, -1.0), 0.0014, 0.0003)))
  expect conclude(record, 1, none, noon) fails NotReady { verdict: :check_failed(_) }
}
