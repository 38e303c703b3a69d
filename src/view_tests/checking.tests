// Checking the fit with c.
import system { FakeDisk }
import vectors { vec3 }
import ../keyboard { keys_to_add, keys_to_type }
import ../record { Tolerance }
import ../robot { four_lines, touch, true_tip_on_screen, typed, varied_touches }
import ../wizard { Wizard, row_named, smallest }

with Fs, Disk, FileInfo, FileControl = FakeDisk.new()

test "a check isn't offered until the poses are varied enough" {
  var wizard = Wizard()
  expect wizard.press(keys_to_add(varied_touches()[..3]) + "c").contains("nothing to check yet")
  expect wizard.press(keys_to_add(varied_touches()[3..]) + "c").contains("Checking touch:")
}

test "a check isn't offered for many touches that are too alike" {
  var wizard = Wizard()
  alike = [
    touch(180, 0, 0),
    touch(175, 0, 0),
    touch(-175, 0, 0),
    touch(180, 5, 0),
    touch(180, -5, 0),
  ]
  expect wizard.press(keys_to_add(alike) + "c").contains("nothing to check yet")
}

test "a failed check stays in the table, and x can't put it in the fit" {
  var wizard = Wizard()
  missed = typed(touch(150, 20, 100, vec3(0.0, 3.0, 4.0)))
  failed = wizard.press(keys_to_add(varied_touches()) + "c{missed}\rx")
  expect failed.contains("missed by 5.00 mm") and failed.contains("never in the fit")
  expect failed.contains(true_tip_on_screen)

  passed = wizard.press("c{typed(touch(150, 20, 100))}\r")
  expect passed.contains("The check passed") and wizard.highlighted_row() == "C2"
  expect row_named(passed, "C1")[7..] == ["5.00", "check", "only"]
  expect wizard.press(keys_to_add([touch(170, 0, 170)])).contains("The fit has changed")
}

test "a check that misses by exactly the tolerance passes, and can be saved" {
  (tolerance, y): (Tolerance, Str) = each((1, "65"), (1, "67"), (0.1, "65.9"), (0.1, "66.1"))
  var wizard = Wizard(tolerance: tolerance)
  _ = wizard.press(keys_to_type(each(four_lines, four_lines.reversed())))
  expect wizard.press("c444 {y} 38 {each(180, -180)} -90 0\r").contains("The check passed")
  expect wizard.press("sy").contains("Saved calibration 1 of 1")
}

test "a check that misses by the least more that can be typed fails" {
  var wizard = Wizard(window: smallest)
  wizard.add_and_select_second(four_lines)
  expect wizard.press("c444 64.9999 38 180 -90 0\r").contains("The check missed")
  expect wizard.press("sy").contains("Nothing can be saved")
}

test "a check that only rounds to the tolerance fails, and failed checks are counted afterward" {
  var wizard = Wizard()
  expect wizard.press(keys_to_type(four_lines) + "c444 64.996 38 180 -90 0\r")
    .contains("The check missed by 1.00 mm, which is over the limit of 1 mm.")
  expect wizard.press("c444 68 38 180 -90 0\r").contains("missed by 2.00 mm")
  expect wizard.press("c588 134 -106 0 0 0\r").contains("The check passed")

  (review, past) = (wizard.press("s"), wizard.press("y"))
  expect review.contains("Save this calibration?") and past.contains("Saved calibration 1 of 1")
  for screen in [review, past] { expect screen.contains("It came after 2 other checks.") }
}
