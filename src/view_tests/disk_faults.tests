// What the screen says when the file can't be written.
import io
import system { FakeDisk }
import ../keyboard { keys_to_correct, keys_to_touch_and_check }
import ../logbook { Logbook }
import ../robot { touch, touch_and_check, typed }
import ../wizard { Wizard, file, plant, saved_logbook }

with Fs, Disk, FileInfo, FileControl = FakeDisk.new()

test "a touch that can't be saved isn't shown as entered, and can be tried again" {
  var wizard = Wizard()
  room = replace(edit Fs.free_bytes, 0)
  screen = wizard.press("a1 2 3 4 5 6\r")
  expect screen.contains("That wasn't saved") and screen.contains("You have 0")

  Fs.free_bytes = room
  expect wizard.press("\r").contains("You have 1") and wizard.app.warning.is_empty()
  expect wizard.press("a").contains("Touch 2:")
}

test "a save that fails says why, and stays in the review" {
  var wizard = Wizard()
  _ = wizard.press(keys_to_touch_and_check() + "s")
  contents = io.read(file)
  io.save(file, "[oops")
  screen = wizard.press("y")
  expect screen.contains("the file is damaged") and screen.contains("Save this calibration?")

  io.save(file, contents)
  expect wizard.press("y").contains("Saved calibration 1 of 1")
}

test "a calibration that reached the file before the disk failed isn't said to be unsaved" {
  var wizard = Wizard()
  _ = wizard.press(keys_to_touch_and_check() + "s")

  // The second sync is the folder's, after the new file has taken the old one's place.
  Fs.syncs_before_failure = 1
  screen = wizard.press("y")
  expect saved_logbook().calibrations.size == 1
  expect not screen.contains("wasn't saved")
  expect screen.contains("a power cut could undo it") and screen.contains("The saved tip is")
}

test "if the file can't be read after a failed write, the screen doesn't claim to know" {
  var wizard = Wizard()
  _ = wizard.press(keys_to_touch_and_check() + "s")
  Fs.denied = ["tool.json"]
  expect wizard.press("y").contains("may not have been saved")

  Fs.denied = []
  expect wizard.press("y").contains("Saved calibration 1 of 1")
}

test "whatever the disk does during an action, what the screen says of the file is true" {
  var before = Logbook.new()
  touch_and_check(edit before)
  plant(before)
  var wizard = Wizard()
  pose = typed(touch(170, 0, 170))
  keys: Text = each("a{pose}\r", "c{pose}\r", keys_to_correct(pose), "x", "sy", "ny")
  screen = simulate(() => wizard.press(keys))

  in_file = saved_logbook()
  if screen.contains("may not have been saved") {
    expect Fs.read.calls.any(call => call.result is not :ok(_))
  } else {
    expect wizard.app.logbook == in_file
    expect screen.contains("wasn't saved") == (in_file == before)
  }
}
