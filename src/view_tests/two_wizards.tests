// A wizard whose file another run has changed. main.tests has runs that act at the same time.
import system { FakeDisk }
import ../keyboard { escape, keys_to_add, keys_to_touch_and_check, up }
import ../logbook
import ../robot { four_lines, good_check, typed, varied_touches }
import ../wizard { Wizard, act_in_another_run, saved_logbook, saved_touches, smallest }

with Fs, Disk, FileInfo, FileControl = FakeDisk.new()

test "a review that another run has made stale isn't saved" {
  var wizard = Wizard()
  _ = wizard.press(keys_to_touch_and_check() + "s")
  _ = act_in_another_run(wizard.app.logbook, :set_excluded(0, true))
  screen = wizard.press("yy")
  expect screen.contains("The file had changed") and screen.contains("The fit has changed")
  expect saved_logbook().calibrations.is_empty()
}

test "a restart that another run has made stale has to be asked for again" {
  var wizard = Wizard()
  _ = wizard.press(keys_to_add(varied_touches()) + "n")
  latest = act_in_another_run(wizard.app.logbook, :add_check(good_check()))
  expect wizard.press("yy").contains("The file had changed")
  expect saved_logbook() == latest
}

test "a typed check outlasts another run's change, and is still a check" {
  var wizard = Wizard()
  _ = wizard.press(keys_to_add(varied_touches()) + "c{typed(good_check())}")
  _ = act_in_another_run(wizard.app.logbook, :set_excluded(0, true))
  expect wizard.press("\r").contains("The file had changed")
  expect wizard.press("\r").contains("The check passed")
  expect saved_logbook().in_progress.checks.map(check => check.of_touches) == [[2, 3, 4, 5]]
}

test "a typed check doesn't join the next attempt, if another run has ended this one" {
  var wizard = Wizard()
  _ = wizard.press(keys_to_add(varied_touches()) + "c{typed(good_check())}")
  latest = act_in_another_run(wizard.app.logbook, :start_over)
  expect wizard.press("\r").contains("The file had changed")
  _ = wizard.press("\r")
  expect saved_logbook() == latest
}

test "a typed correction outlasts another run's change that leaves its touch's numbers alone" {
  var wizard = Wizard(window: smallest)
  wizard.add_and_select_second(four_lines)
  _ = wizard.press("e.5")
  action: logbook.Action = each(:set_excluded(1, true), :correct(0, good_check()))
  _ = act_in_another_run(wizard.app.logbook, action)
  expect wizard.press("\r").contains("The file had changed")
  _ = wizard.press("\r")
  expect saved_touches()[1].pose.line() == "588 256 84 90 0 0.5"
}

test "a typed correction is dropped if another run has corrected that touch" {
  var wizard = Wizard(window: smallest)
  wizard.add_and_select_second(four_lines)
  _ = wizard.press("e.5")
  latest = act_in_another_run(wizard.app.logbook, :correct(1, good_check()))
  expect wizard.press("\r\r").contains("The file had changed")
  expect saved_logbook() == latest
}

test "a typed correction doesn't reach the next attempt, even if that has the same touches" {
  var wizard = Wizard()
  _ = wizard.press(keys_to_touch_and_check() + up + "e.5")
  var other = Wizard()
  _ = other.press("{each("ny", "sy")}{escape}")
  _ = other.press(keys_to_add(varied_touches()[..each(0, 5)]))
  expect wizard.press("\r\r").contains("The file had changed")
  expect saved_logbook() == other.app.logbook
}

test "e is refused while the attempt is in another wizard's format" {
  var mine = Wizard(:kuka, window: smallest)
  var other = Wizard(window: smallest)
  other.add_and_select_second(four_lines)
  expect mine.press("a1 2 3 4 5 6\r").contains("The file had changed")
  _ = mine.press(escape)
  expect mine.press("e").contains("is in rpy format") and mine.app.mode is :browsing
}
