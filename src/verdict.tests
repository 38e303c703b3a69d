import ./pose { Degrees, Pose }
import ./robot { record_of, touch, varied_touches }

// One upright touch, and three that are tilted away from it.
fn tilted_by(tilt: Degrees) -> List<Pose> {
  [touch(0, 0, 0), touch(tilt, 0, 0), touch(-tilt, 0, 0), touch(0, tilt, 0)]
}

test "it takes four touches in the fit, however varied they are" {
  expect judge(Record.new()) == :too_few
  expect judge(record_of(varied_touches()[..3])) == :too_few

  var record = record_of(varied_touches()[..4])
  expect judge(record) == :needs_check
  record.set_excluded(0, true)
  expect judge(record) == :too_few
}

test "exact touches that only twist about the tool leave the tip undetermined" {
  twists = [touch(180, 0, 0), touch(180, 0, 90), touch(180, 0, 180), touch(180, 0, -90)]
  expect judge(record_of(twists)) == :undetermined
}

test "exact touches with small tilts are too alike" {
  expect judge(record_of(tilted_by(each(2, 10, 30)))) == :too_alike
  expect judge(record_of(tilted_by(35))) == :needs_check
}
