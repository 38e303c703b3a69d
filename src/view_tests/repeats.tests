// Poses that repeat a touch or a check.
import io
import system { FakeDisk }
import ../keyboard { escape, keys_to_check, keys_to_correct, keys_to_type }
import ../old_files
import ../robot { four_lines }
import ../wizard { Wizard, file, saved_touches, smallest }

with Fs, Disk, FileInfo, FileControl = FakeDisk.new()

// Expects the line to be refused with the file left alone, and closes the prompt.
fn Wizard.expect_repeat(edit self, keys: Str, of: Str) {
  before = io.read(file)
  expect @press(keys).contains("That's the pose of {of}.") and io.read(file) == before
  _ = @press(escape)
}

test "a touch that's typed twice is refused" {
  var wizard = Wizard()
  expect wizard.press("a1 2 3 4 5 6\ra1 2 3 4 5 6.0\r").contains("the pose of touch 1")
}

test "reading the pendant twice doesn't vouch for a slipped touch" {
  var wizard = Wizard(window: smallest)
  screen = wizard.press(keys_to_type([
    "588 66 206 180 0 0",
    "634 88 206 180 0 90",
    "612 134 206 180 0 180",
    "588 276 64 90 0 0",
  ]))

  expect screen.contains("only touch 4 fixes one direction, so a slip in it could hide")
  wizard.expect_repeat("a588.01 276 64 90 0 0\r", "touch 4")
  wizard.expect_repeat("a588.1 275.9 64.1 90.9 0 0\r", "touch 4")
  expect wizard.press("c").contains("nothing to check yet")

  _ = wizard.press(keys_to_type(["588.1001 276 64 90 0 0", "588 276 64 91 0 0"]))
  expect saved_touches().size == 6
}

test "a near repeat is refused as a correction, and after a check" {
  var wizard = Wizard(window: smallest)
  wizard.add_and_select_second(four_lines)
  wizard.expect_repeat(keys_to_correct("588.05 66 206 180 0 0"), "touch 1")
  _ = wizard.press(keys_to_correct("588.05 256 84 90 0 0") + keys_to_check)
  expect saved_touches()[1].pose.line() == "588.05 256 84 90 0 0"
  for key in ["a", "c"] {
    wizard.expect_repeat("{key}444.05 66 38 180 -90 0\r", "check C1")
  }
}

test "a coarsely rounded spelling is a repeat, up to 0.1 mm away in metres too" {
  var wizard = Wizard(:ur, window: smallest)
  _ = wizard.press("a0.588 0.066 0.206 3.1416 0 0\r")
  wizard.expect_repeat("a0.5881 0.066 0.206 -3.1416 0 0\r", "touch 1")
  _ = wizard.press("a0.5882 0.066 0.206 3.1416 0 0\r")
  expect saved_touches().size == 2
}

test "a near repeat that an older wizard took still counts" {
  io.save(file, old_files.near_repeat)
  var wizard = Wizard(window: smallest)
  screen = wizard.press("")
  expect screen.contains("Z 176.00") and screen.contains("varied enough")
  expect wizard.app.record().fitted_poses().size == 5
}
