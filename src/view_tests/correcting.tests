// Correcting a touch with e.
import io
import system { FakeDisk }
import ../keyboard {
  backspace, clear_line, down, escape, home, keys_to_check, keys_to_correct, left, right, up,
}
import ../pose
import ../robot { four_lines, four_lines_with_typo, touch, true_tip_on_screen }
import ../wizard { Wizard, file, row_named, saved_touches, smallest }

with Fs, Disk, FileInfo, FileControl = FakeDisk.new()

test "e corrects a mistyped touch, and the tip, the errors and the suggestion follow" {
  var wizard = Wizard(window: smallest)
  wizard.add_and_select_second(four_lines_with_typo)
  before = wizard.press("")
  expect before.contains("X 12.83  Y -36.17  Z 158.83")
  expect row_named(before, "2")[8..] == ["suspicious"]
  expect wizard.press("e").contains("Correct touch 2: 588 265 84 90 0 0")

  after = wizard.press("{left.repeat(10)}{backspace.repeat(2)}56\r")
  expect saved_touches().size == 4 and wizard.highlighted_row() == "2"
  expect row_named(after, "2")[2] == "256.00" and after.contains(true_tip_on_screen)
  for number in 1..=4 { expect row_named(after, "{number}")[7] == "0.00" }
  expect row_named(after, "2")[8..] == ["corrected"]

  // Only the remark tells it from the screen of someone who made no mistake.
  io.remove(file)
  var careful = Wizard(window: smallest)
  careful.add_and_select_second(four_lines)
  expect after.replace("corrected", " ".repeat(9)) == careful.press("")
}

test "a correction that's refused, canceled or unchanged writes nothing" {
  var wizard = Wizard(window: smallest)
  wizard.add_and_select_second(four_lines)
  (screen, contents) = (wizard.press(""), io.read(file))
  refusals: List<(Str, Str)> = [
    ("588 66 206 -180 0 0", "the pose of touch 1"),
    ("588,5 256 84 90 0 0", "Decimals are written with a point"),
    ("588 256 84 90 0", "Type six numbers"),
  ]

  _ = wizard.press("e")
  for (line, reason) in refusals {
    refused = wizard.press("{clear_line}{line}\r")
    expect refused.contains(reason) and refused.contains("Correct touch 2: {line}")
  }

  for keys in [escape, "e\r", keys_to_correct("588.0, 256.00001, 84, 90, -0, 0")] {
    expect wizard.press(keys) == screen and io.read(file) == contents
  }

  expect wizard.press("a").contains("Touch 5: X Y Z roll pitch yaw, then Enter")
}

test "an unchanged line doesn't even store my options" {
  var other = Wizard(window: smallest)
  other.add_and_select_second(four_lines)
  before = io.read(file)
  var wizard = Wizard(tolerance: 0.5)
  _ = wizard.press("e\r")
  expect wizard.app.mode is :browsing and io.read(file) == before
}

test "a later run can correct a touch back, and the file has both replaced poses" {
  var first = Wizard(window: smallest)
  first.add_and_select_second(four_lines)
  expect first.press(keys_to_correct("588 257 84 90 0 0")).contains("X 12.09  Y -34.24  Z 156.31")

  var later = Wizard(window: smallest)
  screen = later.press(down + keys_to_correct("588 256 84 90 0 0"))
  expect screen.contains(true_tip_on_screen) and row_named(screen, "2")[8..] == ["corrected"]
  expect saved_touches()[1].replaced.map(pose => robot.rpy_of(pose).y) == [256, 257]
}

test "an excluded touch stays excluded when it's corrected" {
  var wizard = Wizard(window: smallest)
  wizard.add_and_select_second(four_lines)
  expect row_named(wizard.press("a588 143 -106 0 0 0\rx"), "5")[7..] == ["9.00", "excluded"]
  screen = wizard.press(keys_to_correct("588 134 -106 0 0 0"))
  expect row_named(screen, "5")[7..] == ["0.00", "excluded"] and screen.contains(true_tip_on_screen)
  expect row_named(wizard.press("x"), "5")[8..] == ["corrected"]
}

test "correcting one number leaves the others exactly as they were" {
  var wizard = Wizard(:ur, window: smallest)
  _ = wizard.press("ap[0.5158214, 0.1778015, 0.1617895, 2.310952812, -1.3342292, 0.8411180]\r")
  rest = "0.1778015 0.1617895 2.310952812 -1.3342292 0.841118"
  expect wizard.press("e").contains("Correct touch 1: 0.5158214 {rest}")
  _ = wizard.press("{home}{right.repeat(9)}{backspace.repeat(2)}41\r")
  expect saved_touches()[0].pose == :ur(pose.Ur {
    x: 0.5158241,
    y: 0.1778015,
    z: 0.1617895,
    rx: 2.310952812,
    ry: -1.3342292,
    rz: 0.841118,
  })
}

test "e refuses a check, and does nothing with no rows, in the review or in the history" {
  var empty = Wizard(window: smallest)
  expect empty.press("") == empty.press("e") and not io.exists(file)

  var wizard = Wizard(window: smallest)
  wizard.add_and_select_second(four_lines)
  expect wizard.press("{keys_to_check}e").contains("Only touches can be corrected.")
  expect wizard.app.mode is :browsing
  for key in ["s", "y"] { expect wizard.press(key) == wizard.press("e") }
  expect wizard.app.mode is :history(0)
}

test "a correction is for the touch that its prompt names, wherever the arrows have gone" {
  var wizard = Wizard(window: smallest)
  wizard.add_and_select_second(four_lines)
  _ = wizard.press("e{each(up, down)}.5\r")
  expect saved_touches().map(touch => touch.replaced.size) == [0, 1, 0, 0]
  expect wizard.highlighted_row() == "2"
}

test "after a correction, nothing is saved until there's a new check" {
  var wizard = Wizard(window: smallest)
  wizard.add_and_select_second(four_lines)
  screen = wizard.press(keys_to_check + up.repeat(3) + keys_to_correct("588 256.1 84 90 0 0"))
  expect screen.contains("The fit has changed since the last check")
  expect wizard.press("sy").contains("Nothing can be saved")
  expect wizard.press("c588 134 -106 0 0 0\rsy").contains("Saved calibration 1 of 1")
}

test "a corrected touch is marked unless it's suspicious, in the review and the history too" {
  (y, remark): (Str, Str) = each(("256", "corrected"), ("258", "suspicious"))
  var wizard = Wizard()
  wizard.add_and_select_second(four_lines_with_typo)
  for keys in [keys_to_correct("588 {y} 84 90 0 0"), "c566 112.5 206 180 0 -90\rs", "y"] {
    expect row_named(wizard.press(keys), "2")[8..] == [remark]
  }

  expect wizard.app.mode is :history(0)
}
