import vectors { vec3 }
import ./pose { Degrees }
import ./robot { record_of, touch, varied_touches }

// One upright touch, and three that are tilted away from it.
fn tilted_by(tilt: Degrees) -> List<Pose> {
  [touch(0, 0, 0), touch(tilt, 0, 0), touch(-tilt, 0, 0), touch(0, tilt, 0)]
}

test "it takes four touches in the fit, however varied they are" {
  expect judge(Record.new(), 1) == :too_few
  expect judge(record_of(varied_touches()[..3]), 1) == :too_few

  var record = record_of(varied_touches()[1..])
  expect judge(record, 1) == :needs_check
  record.set_excluded(0, true)
  expect judge(record, 1) == :too_few
}

test "exact touches that only twist about the tool leave the tip undetermined" {
  twists = [touch(180, 0, 0), touch(180, 0, 90), touch(180, 0, 180), touch(180, 0, -90)]
  expect judge(record_of(twists), 1) == :undetermined
}

test "exact touches with small tilts are too alike" {
  expect judge(record_of(tilted_by(each(2, 10, 30))), 1) == :too_alike
  expect judge(record_of(tilted_by(35)), 1) == :rests_on(4)
}

test "four tilts of 25° in different directions are enough" {
  tilts = [touch(25, 0, 0), touch(-25, 0, 0), touch(0, 25, 0), touch(0, -25, 0)]
  expect judge(record_of(tilts), 1) == :needs_check
}

test "the touch that a fit rests on is named by its row, even after an excluded one" {
  var record = record_of([touch(170, 0, 170)] + tilted_by(35))
  record.set_excluded(0, true)
  expect judge(record, 1) == :rests_on(5)
}

test "the check passes if it lands within the tolerance" {
  var record = record_of(varied_touches())
  record.add_check(touch(150, 20, 100, vec3(0.0, 0.9, 1.2)))
  expect judge(record, 1.49) is :check_failed(missed) and (missed - 1.5).abs() < 0.001
  expect judge(record, 1.51) is :check_passed(landed) and (landed - 1.5).abs() < 0.001
}

test "only the latest check counts" {
  var record = record_of(varied_touches())
  record.add_check(touch(150, 20, 100))
  record.add_check(touch(150, 20, 100, vec3(3.0, 0.0, 0.0)))
  expect judge(record, 1) is :check_failed(_)
  record.add_check(touch(150, 20, 101))
  expect judge(record, 1) is :check_passed(_)
}

test "a perfect check doesn't rescue poses that are too alike" {
  var record = record_of(tilted_by(5))
  record.add_check(touch(60, 20, 100))
  expect judge(record, 1) == :too_alike
}

test "a check only counts for the fit that it was made for" {
  var record = record_of(varied_touches())
  record.add_check(touch(150, 20, 100))
  record.set_excluded(0, true)
  expect judge(record, 1) == :needs_check
  record.set_excluded(0, false)
  expect judge(record, 1) is :check_passed(_)
  record.add_touch(touch(170, 0, 170))
  expect judge(record, 1) == :needs_check
}

test "poses aren't trusted while a slip in one touch could go unseen" {
  // The tilted touch alone says where the tip is along Z. This slip moves the tip by 10 mm, and yet
  // every error is zero, even the check's.
  twists: List<Pose> = [touch(0, 0, 0), touch(0, 0, 90), touch(0, 0, 180)]
  var record = record_of(twists + [touch(90, 0, 0, vec3(0.0, 10.0, 10.0))])
  record.add_check(touch(0, 0, -90))
  expect judge(record, 1) == :rests_on(4)
}
