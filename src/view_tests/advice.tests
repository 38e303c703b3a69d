// The tip and its errors, poses that are too alike, and the suggestion.
import system { FakeDisk }
import vectors { vec3 }
import ../decimals { Degrees, exact }
import ../fit
import ../keyboard { keys_to_add }
import ../pose { Pose }
import ../robot { good_check, shaky_touches, touch, true_tip_on_screen, typed, varied_touches }
import ../suggestion
import ../wizard { Wizard, row_named }

with Fs, Disk, FileInfo, FileControl = FakeDisk.new()

test "varied touches show the tip, and each touch's error" {
  var wizard = Wizard()
  expect wizard.press(keys_to_add(varied_touches()[..2])).contains("Not determined yet.")
  expect wizard.press(keys_to_add(varied_touches()[2..3])).contains("not to be trusted")

  screen = wizard.press(keys_to_add(varied_touches()[3..]))
  expect screen.contains(true_tip_on_screen) and screen.contains("varied enough")
  expect row_named(screen, "3")[7..] == ["0.00"]
}

test "each figure on the screen is the one that it's labelled as" {
  var wizard = Wizard()
  _ = wizard.press(keys_to_add([touch(170, 0, 170, vec3(8.0, 0.0, 0.0))]) + "x")
  expect wizard.press(keys_to_add(shaky_touches()[..2])).contains("You have 2 of at least 4")

  screen = wizard.press(keys_to_add(shaky_touches()[2..]) + "c{typed(good_check())}\r")
  gain = fit.solve(shaky_touches())?.error_gain else panic("there's a fit")
  expect screen.contains(
    "RMS error 0.30 mm. An error of 1 mm can move the tip {gain.to_fixed(2)} mm"
  )
  expect screen.contains("it landed 0.50 mm from the point (limit 1 mm)")
  expect row_named(screen, "11")[7..] == ["0.30"]
  expect row_named(wizard.press("s"), "This")[1..6] == ["12.00", "-34.00", "156.00", "0.30", "0.50"]
}

test "the screen says when the poses are too alike" {
  var wizard = Wizard()
  twists = [touch(180, 0, 0), touch(180, 0, 50), touch(180, 0, 100), touch(180, 0, 150)]
  screen = wizard.press(keys_to_add(twists))
  expect screen.contains("the tip is undetermined") and row_named(screen, "1")[7..] == ["-"]
  expect wizard.press(keys_to_add([touch(175, 0, 0)])).contains("Too alike to trust")
  expect wizard.press(keys_to_add([touch(180, 50, 0)])).contains("only touch 6 fixes one direction")
}

test "while the poses are too alike, the tip is marked as untrusted and a direction is suggested" {
  var wizard = Wizard()
  tilt: Degrees = each(10, 35)
  poses: List<Pose> = [touch(0, 0, 0), touch(tilt, 0, 0), touch(-tilt, 0, 0), touch(0, tilt, 0)]
  screen = wizard.press(keys_to_add(poses))
  expect screen.contains("Too alike") and screen.contains("(not to be trusted yet)")
  next = suggestion.suggest(poses) else panic("there's a direction left")
  expect screen.contains(
    "Try roll {exact(next.roll)}, pitch {exact(next.pitch)}, yaw {exact(next.yaw)}."
  )
}

test "the suggestion starts from a touch that's in the fit" {
  var wizard = Wizard()
  screen = wizard.press(keys_to_add([touch(0, 90, 0)]) + "x" + keys_to_add([touch(180, 0, 0)]))
  expect screen.contains("Try roll -140, pitch 0, yaw 60.")
  expect screen.contains("From touch 2, that's a turn of 40° about base X, then 60° about base Z.")
}

test "the suggestion takes account of every touch in the fit" {
  var wizard = Wizard()
  screen = wizard.press(keys_to_add([touch(180, 0, 0), touch(-140, 0, 60)]))
  expect screen.contains("Try roll") and not screen.contains("Try roll -140, pitch 0, yaw 60.")
}
