// The state of the wizard, and what the user can do to it.
import ./pose
import ./record { Record, Tolerance, default_tolerance }
import ./verdict

pub type Mode = browsing | typing_touch | typing_check

pub data App {
  tolerance: Tolerance = default_tolerance,
  record: Record = Record.new(),
  mode: Mode = :browsing,
  selected: Size = 0,
  typed: Text = "",
  warning: Text = "",
}

pub fn App.switch_to(edit self, mode: Mode) {
  @mode = mode
  @typed.clear()
  @warning.clear()
}

// A check is only of use once the fit can be trusted.
pub fn App.begin_check(edit self) {
  if verdict.judge(@record, @tolerance).is_varied_enough() { return @switch_to(:typing_check) }
  @warning = "There's nothing to check yet. Add more varied touches first."
}

// Records the typed line. If that's refused, it stays on the screen to be corrected.
pub fn App.enter_pose(edit self) {
  @add_typed_pose() catch problem {
    @warning = match problem {
      pose.Mistake(mistake) => mistake.message()
      record.Refusal(refusal) => refusal.message()
    }

    return
  }

  @switch_to(:browsing)
}

// The table lists the checks below the touches.
fn App.add_typed_pose(edit self) {
  typed = pose.parse(@typed)
  if @mode is :typing_check {
    @record.add_check(typed)
    @selected = @record.touches.size + @record.checks.size - 1
  } else {
    @record.add_touch(typed)
    @selected = @record.touches.size - 1
  }
}

// Excludes the selected touch, or puts it back in the fit.
pub fn App.toggle_exclusion(edit self) {
  @warning.clear()
  touch = @record.touches.get(@selected) else {
    if not @record.checks.is_empty() { @warning = "A checking touch is never in the fit." }
    return
  }

  @record.set_excluded(@selected, not touch.is_excluded)
}
