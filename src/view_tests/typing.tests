// Typing a pose at the prompt.
import io
import system { FakeDisk }
import ../formats { Format }
import ../keyboard { escape, home, keys_to_add, keys_to_touch_and_check, keys_to_type, pasted }
import ../pose { Pose, Rpy }
import ../robot { four_lines, four_touches, varied_touches }
import ../wizard { Wizard, file, saved_logbook, smallest }

with Fs, Disk, FileInfo, FileControl = FakeDisk.new()

test "with no touches, the screen explains a pose and shows the saved tip" {
  var wizard = Wizard()
  expect wizard.press("").contains("A pose is six numbers")
  screen = wizard.press(keys_to_touch_and_check() + "sy" + escape)
  expect screen.contains("The saved tip is X 12.00  Y -34.00  Z 156.00 mm.")
}

test "a typed pose joins the table" {
  var wizard = Wizard()
  screen = wizard.press("a500 -20.5 300 180 0 45\r")
  expect screen.contains("1   500.00   -20.50   300.00  180.00    0.00   45.00")
}

test "a line that's refused stays, to be corrected" {
  var wizard = Wizard()
  screen = wizard.press("a1 2 3 4 5\r")
  expect screen.contains("This line has 5.") and screen.contains("Touch 1: 1 2 3 4 5")
  expect wizard.press(" 6\r").contains("6.00") and wizard.app.mode is :browsing
}

test "a line with several mistakes gets one reason, and makes no file" {
  (format, line, reason): (Format, Str, Str) = each(
    (:rpy, "2000000 x 0 400 0", "Type six numbers: X Y Z roll pitch yaw. This line has 5."),
    (:rpy, "2000000 x 0 400 0 0", "2000000 mm is more than a kilometre from the base."),
    (:rpy, "0 x 0 400 0 0", `"x" isn't a number.`),
    (:rpy, "0 0 0 400 0 0", "400° is outside -360° to 360°."),
    (:ros, "2000 0 0 0 0 0 0", "2000 m is more than a kilometre from the base."),
  )

  var wizard = Wizard(format)
  expect wizard.press("a{line}\r").contains(reason) and wizard.app.warning == reason
  expect not io.exists(file)
}

test "a tab counts as a space, but only in a paste" {
  var wizard = Wizard()
  line = four_lines[0].replace(" ", "\t")
  expect wizard.press("a{line}\r").contains("This line has 1.")
  _ = wizard.press(escape)
  _ = wizard.press("a{pasted(line)}\r")
  expect saved_logbook().in_progress.fitted_poses() == four_touches()[..1]
}

test "letters aren't commands while a pose is typed, and Escape drops the line" {
  var wizard = Wizard()
  expect wizard.press("a1 q").contains("Touch 1: 1 q") and not wizard.session.has_quit()
  expect not wizard.press(escape).contains("Touch 1:")
}

test "a touch or a check with decimal commas is refused, and stays to be corrected" {
  var wizard = Wizard(window: smallest)
  _ = wizard.press(keys_to_add(varied_touches()))
  before = io.read(file)
  line = each(
    "588,1 66,1 206,5",
    "588,1, 66,1, 206,5",
    "588,1 66,1 206,5 180,0 0,0 0,0",
    "588,1 66.1 206 180 0",
  )

  screen = wizard.press("{each("a", "c")}{line}\r")
  expect io.read(file) == before
  expect screen.contains("Decimals are written with a point") and screen.contains(": {line}")
}

test "commas that can only be separators are still read as those" {
  var wizard = Wizard()
  _ = wizard.press(keys_to_type([
    " 588.1,66.1,206,180,0,0 ",
    "674.9, 161.8, 177.2, 180, 40, 60",
    "515.7 177.7 161.8, 180 -40 -60",
  ]))

  expect saved_logbook().in_progress.fitted_poses() == [
    Pose.rpy(Rpy { x: 588.1, y: 66.1, z: 206, roll: 180, pitch: 0, yaw: 0 }),
    Pose.rpy(Rpy { x: 674.9, y: 161.8, z: 177.2, roll: 180, pitch: 40, yaw: 60 }),
    Pose.rpy(Rpy { x: 515.7, y: 177.7, z: 161.8, roll: 180, pitch: -40, yaw: -60 }),
  ]
}

test "a line that's wider than the window scrolls, and the cursor always starts at its end" {
  var wizard = Wizard(:ros, window: smallest)
  line = "-0.5158214 -0.1778015 -0.1617895 -0.500000001 -0.500000002 -0.500000003 -0.500000004"
  expect wizard.press("a{line}\re").contains("-0.500000004")
  expect wizard.press(home).contains("Correct touch 1: -0.5158214")
  _ = wizard.press("\re5")
  expect wizard.app.typed == "{line}5"
}
