// The state of the wizard, and what the user can do to it.
import ./pose
import ./record { Record, Tolerance, default_tolerance }

pub type Mode = browsing | typing_touch

pub data App {
  tolerance: Tolerance = default_tolerance,
  record: Record = Record.new(),
  mode: Mode = :browsing,
  selected: Size = 0,
  typed: Text = "",
  warning: Text = "",
}

pub fn App.switch_to(edit self, mode: Mode) {
  @mode = mode
  @typed.clear()
  @warning.clear()
}

// A line that's refused stays on the screen, to be corrected.
pub fn App.enter_touch(edit self) {
  touch = pose.parse(@typed) catch mistake {
    @warning = mistake.message()
    return
  }

  @record.add_touch(touch) catch refusal {
    @warning = refusal.message()
    return
  }

  @selected = @record.touches.size - 1
  @switch_to(:browsing)
}

// Excludes the selected touch, or puts it back in the fit.
pub fn App.toggle_exclusion(edit self) {
  touch = @record.touches.get(@selected) else return
  @record.set_excluded(@selected, not touch.is_excluded)
}
