// The state of the wizard, and what the user can do to it.
import ./pose { Pose }

pub type Mode = browsing | typing_touch

pub data App {
  touches: List<Pose> = [],
  mode: Mode = :browsing,
  selected: Size = 0,
  typed: Text = "",
  warning: Text = "",
}

pub fn App.switch_to(edit self, mode: Mode) {
  @mode = mode
  @typed.clear()
  @warning.clear()
}

// A line that's refused stays on the screen, to be corrected.
pub fn App.enter_touch(edit self) {
  touch = pose.parse(@typed) catch mistake {
    @warning = mistake.message()
    return
  }

  @selected = @touches.size
  @touches.push(touch)
  @switch_to(:browsing)
}
