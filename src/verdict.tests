import vectors { vec3 }
import ./decimals { Degrees }
import ./formats { Format }
import ./robot { Slip, converted, record_of, touch, varied_touches }

// One upright touch, and three that are tilted away from it.
fn tilted_by(tilt: Degrees) -> List<Pose> {
  [touch(0, 0, 0), touch(tilt, 0, 0), touch(-tilt, 0, 0), touch(0, tilt, 0)]
}

test "it takes four touches in the fit, however varied they are" {
  expect judge(Record.new(), 1) == :too_few
  expect judge(record_of(varied_touches()[..3]), 1) == :too_few

  var record = record_of(varied_touches()[1..])
  expect judge(record, 1) == :needs_check
  record.set_excluded(0, true)
  expect judge(record, 1) == :too_few
}

test "exact touches that only twist about the tool leave the tip undetermined" {
  twists = [touch(180, 0, 0), touch(180, 0, 90), touch(180, 0, 180), touch(180, 0, -90)]
  expect judge(record_of(twists), 1) == :undetermined
}

test "exact touches with small tilts are too alike" {
  expect judge(record_of(tilted_by(each(2, 10, 30))), 1) == :too_alike
  expect judge(record_of(tilted_by(35)), 1) == :rests_on(4)
}

test "four tilts of 25° in different directions are enough" {
  tilts = [touch(25, 0, 0), touch(-25, 0, 0), touch(0, 25, 0), touch(0, -25, 0)]
  expect judge(record_of(tilts), 1) == :needs_check
}

test "the touch that a fit rests on is named by its row, even after an excluded one" {
  var record = record_of([touch(170, 0, 170)] + tilted_by(35))
  record.set_excluded(0, true)
  expect judge(record, 1) == :rests_on(5)
}

test "the check passes if it lands within the tolerance" {
  var record = record_of(varied_touches())
  record.add_check(touch(150, 20, 100, vec3(0.0, 0.9, 1.2)))
  expect judge(record, 1.49) is :check_failed(missed) and (missed - 1.5).abs() < 0.001
  expect judge(record, 1.51) is :check_passed(landed) and (landed - 1.5).abs() < 0.001
}

test "only the latest check counts" {
  var record = record_of(varied_touches())
  record.add_check(touch(150, 20, 100))
  record.add_check(touch(150, 20, 100, vec3(3.0, 0.0, 0.0)))
  expect judge(record, 1) is :check_failed(_)
  record.add_check(touch(150, 20, 101))
  expect judge(record, 1) is :check_passed(_)
}

test "a perfect check doesn't rescue poses that are too alike" {
  var record = record_of(tilted_by(5))
  record.add_check(touch(60, 20, 100))
  expect judge(record, 1) == :too_alike
}

test "a check only counts for the fit that it was made for" {
  var record = record_of(varied_touches())
  record.add_check(touch(150, 20, 100))
  record.set_excluded(0, true)
  expect judge(record, 1) == :needs_check
  record.set_excluded(0, false)
  expect judge(record, 1) is :check_passed(_)
  record.add_touch(touch(170, 0, 170))
  expect judge(record, 1) == :needs_check
}

test "poses aren't trusted while a slip in one touch could go unseen" {
  // The tilted touch alone says where the tip is along Z. This slip moves the tip by 10 mm, and yet
  // every error is zero, even the check's.
  twists: List<Pose> = [touch(0, 0, 0), touch(0, 0, 90), touch(0, 0, 180)]
  var record = record_of(twists + [touch(90, 0, 0, vec3(0.0, 10.0, 10.0))])
  record.add_check(touch(0, 0, -90))
  expect judge(record, 1) == :rests_on(4)
}

// The last pose is the check.
fn attempt_in(format: Format, poses: [Pose]) -> Record {
  var record = Record.new()
  for index, given in poses {
    typed = converted(given, format)
    (if index + 1 < poses.size {
      record.add_touch(typed)
    } else {
      record.add_check(typed)
    }) catch _ {}
  }

  record
}

fn without_error(state: Verdict) -> Verdict {
  match state {
    :check_passed(_) => :check_passed(0.0)
    :check_failed(_) => :check_failed(0.0)
    else => state
  }
}

test "the same poses give the same tip, errors and verdict in every format" (slips: List<Slip>) {
  poses = slips.map(slip => slip.pose(steps_per_mm: 100.0))
  expected = attempt_in(:rpy, poses)
  for format in Format.all {
    record = attempt_in(format, poses)
    expect record.touches.size == expected.touches.size

    // No slip is exactly this long, which would leave the verdict to rounding.
    tolerance: Tolerance = 0.5031
    expect without_error(judge(record, tolerance)) == without_error(judge(expected, tolerance))
    expect (record.fit() is none) == (expected.fit() is none)
    (some(found), some(wanted)) = (record.fit(), expected.fit()) else continue
    expect (found.tip - wanted.tip).length() < 1e-4
    for given in poses {
      expect (found.error_at(converted(given, format)) - wanted.error_at(given)).abs() < 1e-4
    }
  }
}

fn slightly_off(index: Size, mm: F64) -> Pose {
  robot.slipped(varied_touches()[index], vec3(mm, 0.0, 0.0))
}

test "a check only counts while the touches in the fit have the numbers that it checked" {
  var record = robot.checked_record()
  record.correct(1, slightly_off(1, 0.0001))
  expect judge(record, 1) is :needs_check
  record.correct(1, varied_touches()[1])
  expect judge(record, 1) is :check_passed(_)
}

test "a check of a corrected touch doesn't count for its first pose, or for a later one" {
  var record = record_of(varied_touches())
  record.correct(1, slightly_off(1, 0.1))
  record.add_check(robot.good_check())
  expect judge(record, 1) is :check_passed(_)
  record.correct(1, slightly_off(1, each(0.0, 0.2)))
  expect judge(record, 1) is :needs_check
}

test "a touch can't get past the check by being excluded while it's corrected" {
  var record = robot.checked_record()
  record.set_excluded(1, true)
  record.correct(1, slightly_off(1, 0.1))
  record.set_excluded(1, false)
  expect judge(record, 1) is :needs_check
}

test "correcting a touch that's outside the checked fit leaves the check standing" {
  var record = record_of(varied_touches())
  record.set_excluded(0, true)
  record.add_check(robot.good_check())
  record.correct(0, slightly_off(0, 9.0))
  expect judge(record, 1) is :check_passed(_)
}
