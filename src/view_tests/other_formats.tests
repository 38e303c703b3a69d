// The screen in each robot's format.
import io
import system { FakeDisk }
import ../formats { Format }
import ../keyboard { escape, keys_to_add, keys_to_touch_and_check, keys_to_type }
import ../old_files
import ../parser
import ../robot { touch, true_tip_on_screen }
import ../wizard { Wizard, file, row_named, smallest }

with Fs, Disk, FileInfo, FileControl = FakeDisk.new()

test "the introduction, its example, the prompt and the refusals suit the format, at 80 by 20" {
  (format, unit, ending, names): (Format, Str, Str, Str) = each(
    (:rpy, "millimetres", "order.", "X Y Z roll pitch yaw"),
    (:kuka, "millimetres", "yaw, pitch and roll.", "X Y Z A B C"),
    (:abb, "millimetres", "W X Y Z.", "X Y Z QW QX QY QZ"),
    (:ros, "metres", "X Y Z W.", "X Y Z QX QY QZ QW"),
    (:ur, "metres", "in radians.", "X Y Z RX RY RZ"),
  )

  io.save(file, old_files.short_calibration())
  var wizard = Wizard(format, window: smallest)
  expect wizard.press("a").contains("Touch 1: {names}, then Enter")
  screen = wizard.press("1\r")
  expect screen.contains("numbers: {names}. This line has 1.")
  expect screen.contains("X, Y and Z in {unit},") and screen.contains(ending)
  expect screen.contains("Positions must be the wrist's, in {unit}.")
  expect screen.contains("For example: {format.example()}")
  expect robot.are_same(
    parser.parse(format.example(), format),
    parser.parse(Format.rpy.example(), :rpy),
  )
}

test "the table has my numbers in my order, under the format's headings and units" {
  (format, units, headings, row): (Format, Str, Str, Str) = each(
    (:kuka, "mm and degrees", "A B C", "588.00 256.00 84.00 0.00 0.00 90.00"),
    (:abb, "mm and a quaternion", "QW QX QY QZ", "588.00 256.00 84.00 0.707 0.707 0.000 0.000"),
    (:ros, "metres and a", "QX QY QZ QW", "0.5880 0.2560 0.0840 0.707 0.000 0.000 0.707"),
    (:ur, "metres and radians", "RX RY RZ", "0.5880 0.2560 0.0840 1.5708 0.0000 0.0000"),
  )

  var wizard = Wizard(format)
  current = wizard.press(keys_to_add([touch(90, 0, 0)], format))
  _ = wizard.press(keys_to_touch_and_check(format) + "sy")
  var later = Wizard(window: smallest)
  for screen in [current, later.press("h")] {
    expect screen.contains("ouches ({units}")
    expect screen.contains("errors in mm") == (format is :ros | :ur)
    expect row_named(screen, "#").join(" ") == "# X Y Z {headings} Error"
    expect row_named(screen, "1").join(" ").starts_with("1 {row} ")
  }
}

test "the suggestion is in my format" {
  (format, rotation): (Format, Str) = each(
    (:kuka, "A 60, B 0, C -140"),
    (:abb, "QW 0.2962, QX -0.8138, QY -0.4698, QZ 0.1710"),
    (:ros, "QX -0.8138, QY -0.4698, QZ 0.1710, QW 0.2962"),
    (:ur, "RX -2.1643, RY -1.2496, RZ 0.4548"),
  )

  var wizard = Wizard(format, window: smallest)
  expect wizard.press(keys_to_add([touch(180, 0, 0)], format)).contains("Try {rotation}.")
}

test "an abb attempt refuses other spellings and bad lines, and finds the tip" {
  var wizard = Wizard(:abb, window: smallest)
  _ = wizard.press("a[[588,66,206],[0,1,0,0]]\r")
  before = io.read(file)
  refusals: List<(Str, Str)> = [
    ("588 66 206 0 -1 0 0", "the pose of touch 1"),
    ("588 66 206 0 1.005 0 0", "the pose of touch 1"),
    ("588 256 84 0 0 0 0", "quaternion's length"),
    ("588 256 84 0.72 0.72 0 0", "quaternion's length"),
    ("588 256 84 90 0 0", "Type seven numbers"),
    ("[[588,256,84], [0.71,0.71,0,0]]", "Decimals are written with a point"),
  ]

  for (line, reason) in refusals {
    expect wizard.press("a{line}\r").contains(reason) and io.read(file) == before
    _ = wizard.press(escape)
  }

  screen = wizard.press(keys_to_type([
    "588 256 84 0.71 0.71 0 0",
    "756 66 62 0 0.707107 0 -0.707107",
    "634 88 206 0 0.707107 0.707107 0",
  ]))

  expect row_named(screen, "2")[4..6] == ["0.710", "0.710"]
  expect screen.contains(true_tip_on_screen)
  for number in 1..=4 { expect row_named(screen, "{number}")[8..] == ["0.00"] }
  checked = wizard.press("c444 66 38 0 0.707107 0 0.707107\r")
  expect checked.contains("The check passed")
  expect row_named(checked, "C1")[8..] == ["0.00", "check", "only"]
}
