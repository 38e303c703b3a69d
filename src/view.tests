// Presses any keys at all. The tests of each subject are in view_tests/.
import system { FakeDisk }
import ./formats { Format }
import ./keyboard { keys_to_add, keys_to_correct, keys_to_touch_and_check }
import ./pose { Rpy }
import ./robot
import ./wizard { Wizard, saved_logbook }

with Fs, Disk, FileInfo, FileControl = FakeDisk.new()

// Random keys seldom spell a pose, so some steps type a whole one.
type Step = key(choice: u8) | touch(Rpy) | check(Rpy) | correct(Rpy) | whole_attempt
type Steps = List<Step> where it.size <= 16

test "whatever is pressed, on a screen of any size, the file holds what's shown" (
  steps: Steps,
  size: (u8, u8),
  format: Format,
) {
  set_time_limit(120s)
  var wizard = Wizard(format, window: (Int(size.0), Int(size.1)))
  _ = wizard.press("")
  for step in steps {
    _ = match step {
      :key(choice) => {
        events = wizard.session.active_events()
        wizard.session.send_event(events[choice % events.size])
        wizard.press("")
      }
      :touch(pose) => wizard.press(keys_to_add([:rpy(pose)], format))
      :check(pose) => wizard.press("c{robot.shown_in(format, :rpy(pose))}\r")
      :correct(pose) => wizard.press(keys_to_correct(robot.shown_in(format, :rpy(pose))))
      :whole_attempt => wizard.press("ny" + keys_to_touch_and_check(format))
    }

    expect saved_logbook() == wizard.app.logbook
  }
}
