import vectors { vec3 }
import ./robot { record_of, touch, true_tip, varied_touches }

test "an excluded touch leaves the fit and stays in the record" {
  slipped = touch(150, 20, 100, vec3(8.0, 0.0, 0.0))
  var record = record_of(varied_touches() + [slipped])
  with_slip = record.fit() else panic("it's determined")
  expect (with_slip.tip - true_tip).length() > 1.0

  record.set_excluded(5, true)
  expect record.fit() == fit.solve(varied_touches())
  expect record.touches[5] == Touch { pose: slipped, is_excluded: true }

  record.set_excluded(5, false)
  expect record.fit() == with_slip
}

test "a touch can't be entered twice, even after it's excluded" {
  var record = record_of(varied_touches())
  expect record.add_touch(varied_touches()[1]) fails :repeats_touch(1)
  record.set_excluded(1, true)
  expect record.add_touch(varied_touches()[1]) fails :repeats_touch(1)
}
