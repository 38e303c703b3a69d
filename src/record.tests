import vectors { vec3 }
import ./robot { record_of, touch, true_tip, varied_touches }

test "an excluded touch leaves the fit and stays in the record" {
  slipped = touch(150, 20, 100, vec3(8.0, 0.0, 0.0))
  var record = record_of(varied_touches() + [slipped])
  with_slip = record.fit() else panic("it's determined")
  expect (with_slip.tip - true_tip).length() > 1.0

  record.set_excluded(5, true)
  expect record.fit() == fit.solve(varied_touches())
  expect record.touches[5] == Touch { pose: slipped, is_excluded: true }

  record.set_excluded(5, false)
  expect record.fit() == with_slip
}

test "a touch can't be entered twice, even after it's excluded" {
  var record = record_of(varied_touches())
  expect record.add_touch(varied_touches()[1]) fails :repeats_touch(1)
  record.set_excluded(1, true)
  expect record.add_touch(varied_touches()[1]) fails :repeats_touch(1)
}

test "a check, however far off, leaves the fit exactly as it was" (check: Pose) {
  var record = record_of(varied_touches())
  record.add_check(check) catch _ { return }
  expect record.final_check() == check and record.fit() == fit.solve(varied_touches())
}

test "a check can't be entered again, as a touch or as a check" {
  var record = record_of(varied_touches())
  record.add_check(touch(150, 20, 100))
  expect record.add_touch(touch(150, 20, 100)) fails :repeats_check(0)
  expect record.add_check(touch(150, 20, 100)) fails :repeats_check(0)
}

test "a check can't join the fit by having its roll of 180° typed as -180°" {
  var record = record_of(varied_touches())
  check = touch(180, 20, 100)
  record.add_check(check)
  expect record.add_touch(Pose { ..check, roll: -180 }) fails :repeats_check(0)
}

test "a slipped touch can't vouch for itself by being typed with other angles" {
  slipped = touch(90, 0, 0, vec3(0.0, 10.0, 10.0))
  var record = record_of([touch(0, 0, 0), touch(0, 0, 90), touch(0, 0, 180), slipped])
  expect record.add_touch(Pose { ..slipped, roll: -270 }) fails :repeats_touch(3)
}

test "a check has to come from a new direction" {
  var record = record_of(varied_touches())
  expect record.add_check(touch(131, 0, 0)) fails :too_near(1)
  expect record.add_check(touch(130.0001, 0, 0)) fails :too_near(1)
  expect record.add_check(touch(-180, 0, 360, vec3(0.1, 0.0, 0.0))) fails :too_near(0)
  record.add_check(touch(130, 0, 0))

  // An excluded touch's direction is free again, but not its numbers.
  record.set_excluded(1, true)
  expect record.add_check(varied_touches()[1]) fails :repeats_touch(1)
  record.add_check(touch(141, 0, 0))
}
