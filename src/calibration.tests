import ./robot { checked_record, good_check, record_of, shaky_touches, touch, varied_touches }

const noon = Moment.from_ms(1_799_323_200_000)

test "a checked record gives its tip, and the change from the previous one" {
  first = conclude(checked_record(), 1, none, noon)
  expect first.tip == Offset { x: 12, y: -34, z: 156 } and first.change_from_previous is none
  expect first.made_at == noon and first.rms_error == 0 and first.check_error == 0.5

  second = conclude(checked_record(), 1, Offset { x: 10, y: -31, z: 150 }, noon)
  expect second.change_from_previous == Change { x: 2, y: -3, z: 6, distance: 7 }
}

test "the RMS error is that of the fitted touches, without the excluded one or the check" {
  var record = record_of(shaky_touches() + [touch(170, 0, 170, vec3(8.0, 0.0, 0.0))])
  record.set_excluded(10, true)
  record.add_check(good_check())
  saved = conclude(record, 1, none, noon)
  expect saved.tip == Offset { x: 12, y: -34, z: 156 }
  expect saved.rms_error == 0.3 and saved.check_error == 0.5
}

test "any previous tip can be compared with" (previous: Offset) {
  change = conclude(checked_record(), 1, previous, noon).change_from_previous
  expect change?.z == 156 - previous.z
}

test "there's no calibration without a passing check" {
  expect conclude(record_of(varied_touches()), 1, none, noon) fails NotReady {
    verdict: :needs_check,
  }

  expect conclude(checked_record(), 0.4, none, noon) fails NotReady { verdict: :check_failed(_) }
}

test "there's no calibration from undetermined poses, even with a perfect check" {
  var record = record_of([0, 30, 60, 90, 120].map(yaw => touch(180, 0, Number.units(yaw * 10_000))))
  record.add_check(touch(140, 0, 0))
  expect conclude(record, 1000, none, noon) fails NotReady { verdict: :undetermined }
}
