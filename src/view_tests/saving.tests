// Reviewing a calibration with s, saving it, and browsing the history.
import io
import system { FakeDisk }
import tasks
import vectors { vec3 }
import ../geometry { Vector }
import ../keyboard {
  escape, keys_to_add, keys_to_touch_and_check, keys_to_type, keys_with_suspect, left, right,
}
import ../robot { four_lines, good_check, slipped, touch, typed, varied_touches, with_bent_tool }
import ../wizard { Wizard, file, row_named, saved_logbook }

with Fs, Disk, FileInfo, FileControl = FakeDisk.new()

fn keys_for_bent_tool(bend: Vector) -> Text {
  touches = varied_touches().map(pose => with_bent_tool(pose, bend))
  "{keys_to_add(touches)}c{typed(with_bent_tool(good_check(), bend))}\r"
}

fn Wizard.expect_ignored(edit self, letters: Str) {
  (screen, contents) = (@press(""), io.read(file))
  for letter in letters.chars {
    expect @press("{letter}") == screen and io.read(file) == contents and not @session.has_quit()
  }
}

test "s is refused until a check has passed, and nothing is saved until y" {
  var wizard = Wizard()
  expect wizard.press("h").contains("No calibration has been saved yet")
  expect wizard.press(keys_to_add(varied_touches()) + "sy").contains("Nothing can be saved")

  review = wizard.press("c{typed(good_check())}\rs")
  expect review.contains("Save this calibration?") and review.contains("no previous calibration")
  expect wizard.press(escape).contains("The check passed")
  expect saved_logbook().calibrations.is_empty()

  _ = wizard.press("s")
  :reviewing(shown) = copy wizard.app.mode else panic("s opens the review")
  expect wizard.press("y").contains("Saved calibration 1 of 1")
  expect saved_logbook().calibrations == [shown]
}

test "the review compares the new tip with the previous one, and the history keeps both" {
  var wizard = Wizard()
  _ = wizard.press(keys_to_touch_and_check() + "sy" + escape)
  review = wizard.press(keys_for_bent_tool(vec3(3.0, 0.0, -4.0)) + "s")
  expect row_named(review, "This")[1..6] == ["15.00", "-34.00", "152.00", "0.00", "0.00"]
  expect row_named(review, "Previous")[1..6] == ["12.00", "-34.00", "156.00", "0.00", "0.50"]
  expect review.contains("+3.00     0.00    -4.00") and review.contains("5.00 mm from the previous")

  expect wizard.press("y" + right).contains("Saved calibration 2 of 2")
  expect row_named(wizard.press(left + left), "This")[3] == "156.00"
  expect row_named(wizard.press(right), "This")[3] == "152.00"
}

test "with three calibrations, each is shown beside the one just before it, and its own time" {
  var wizard = Wizard()
  for bend in [0.0, 10.0] {
    _ = wizard.press(keys_for_bent_tool(vec3(0.0, 0.0, bend)) + "sy" + escape)
    _ = tasks.sleep(24h)
  }

  expect wizard.press("").contains("The saved tip is X 12.00  Y -34.00  Z 166.00 mm.")
  review = wizard.press(keys_for_bent_tool(vec3(0.0, 0.0, 7.0)) + "s")
  _ = tasks.sleep(1h)
  latest = wizard.press("y")
  expect latest.contains("Saved calibration 3 of 3")
  for screen in [review, latest] {
    expect row_named(screen, "This")[3..].join(" ") == "163.00 0.00 0.00 2027-03-03 09:00"
    expect row_named(screen, "Previous")[3..].join(" ") == "166.00 0.00 0.00 2027-03-02 09:00"
    expect screen.contains("0.00    -3.00") and screen.contains("3.00 mm from the previous")
    expect not screen.contains("It came after")
  }

  second = wizard.press(left)
  expect row_named(second, "This")[3] == "166.00" and row_named(second, "Previous")[3] == "156.00"
  expect wizard.press(left).contains("no previous calibration")
  _ = wizard.press("q")
  expect wizard.session.has_quit()
}

test "the review lists the new calibration's own touches, and its change along each axis" {
  var wizard = Wizard()
  _ = wizard.press(keys_to_touch_and_check() + "sy" + escape)
  review = wizard.press(keys_for_bent_tool(vec3(1.0, -2.0, 2.0)) + "s")
  expect review.contains("+1.00    -2.00    +2.00") and review.contains("3.00 mm from the previous")
  expect row_named(review, "1")[1..4] == ["587.00", "64.00", "208.00"]
}

test "the review warns of a suspicious touch in the fit, and of earlier checks" {
  var wizard = Wizard()
  _ = wizard.press(keys_with_suspect())
  review = wizard.press("c{typed(touch(150, 20, 100))}\rs")
  expect review.contains("Touch 1 looks wrong, and is in the fit.")
  expect review.contains("It came after 1 other check.")
}

test "a loose tolerance accepts a touch and a check that the default wouldn't" {
  var wizard = Wizard(tolerance: 5)
  slipped = touch(170, 10, -20, vec3(0.0, 0.0, 2.5))
  check = touch(150, 20, 100, vec3(0.0, 3.0, 0.0))
  checked = wizard.press(keys_to_add(varied_touches() + [slipped]) + "c{typed(check)}\r")
  expect checked.contains("The check passed") and checked.contains("(limit 5 mm)")
  review = wizard.press("s")
  expect wizard.press("y").contains("Saved calibration 1 of 1")
  expect saved_logbook().calibrations[0].tolerance == 5

  // The history judges a calibration by its own tolerance, and not by this run's.
  var later = Wizard()
  past = later.press("h")
  expect review.contains("within the limit of 5 mm") and past.contains("within the limit of 5 mm")
  for screen in [checked, review, past] {
    expect not screen.contains("looks wrong") and not screen.contains("suspicious")
  }
}

test "the review and the history ignore the other screens' keys" {
  var wizard = Wizard()
  checks = "c444 64.996 38 180 -90 0\rc444 68 38 180 -90 0\rc588 134 -106 0 0 0\r"
  expect wizard.press(keys_to_type(four_lines) + checks + "s").contains("Save this calibration?")
  wizard.expect_ignored("axcshnq")
  expect wizard.press("y").contains("Saved calibration 1 of 1")
  wizard.expect_ignored("axcsny")
  _ = wizard.press("q")
  expect wizard.session.has_quit()
}
