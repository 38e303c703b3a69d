// The state of the wizard, and what the user can do to it.
import json
import ./calibration { Calibration }
import ./formats { Format }
import ./logbook { Action, Logbook }
import ./parser
import ./pose { Pose }
import ./preferences { Preferences }
import ./record { Record, Tolerance }
import ./storage
import ./verdict { Verdict }
import ./warnings

pub type Mode =
  | browsing
  | typing_touch
  | typing_check
  // The typed line is to replace the pose of the touch at this index.
  | correcting(index: Size)
  | confirming_restart
  // This is exactly what saving would add to the logbook.
  | reviewing(Calibration)
  // The saved calibration at this index is on show.
  | history(index: Size)

pub table Mode.has_prompt(self) -> Bool {
  :typing_touch or :typing_check or :correcting(_) or :confirming_restart => true
  :browsing or :reviewing(_) or :history(_)                               => false
}

// Whether what the mode shows is true of this logbook.
pub spec fn Mode.suits(self, logbook: Logbook, tolerance: Tolerance) -> Bool {
  match self {
    :reviewing(proposed) => logbook.leads_to(proposed) and proposed.tolerance == tolerance
    :history(index) => index < logbook.calibrations.size
    :correcting(index) => index < logbook.in_progress.touches.size
    :typing_check => verdict.judge(logbook.in_progress, tolerance).is_trusted()
    :browsing | :typing_touch | :confirming_restart => true
  }
}

// When another run changes the file, what the user was about to confirm is gone. A typed pose is
// still good, unless there's no longer a fit for it to check, or the same touch for it to correct.
fn Mode.outlasts_change(self, seen: Logbook, latest: Logbook, tolerance: Tolerance) -> Bool {
  match self {
    :typing_touch => true
    :correcting(index) => latest.calibrations.size == seen.calibrations.size
      and latest.abandoned.size == seen.abandoned.size
      and latest.in_progress.touches.get(index)?.pose == seen.in_progress.touches[index].pose
    :typing_check => verdict.judge(latest.in_progress, tolerance).is_trusted()
    else => false
  }
}

fn why_not_saved(state: Verdict, format: Format) -> Text {
  if state is :too_short {
    return "Nothing can be saved. {warnings.too_short_reason(format)}"
  }

  "Nothing can be saved until a checking touch has passed."
}

fn why_not_checked(state: Verdict, format: Format) -> Text {
  if state is :too_short {
    return "Nothing can be checked. {warnings.too_short_reason(format)}"
  }

  "There's nothing to check yet. Add more varied touches first."
}

pub type App {
  pub readonly file: Path,
  pub readonly preferences: Preferences,
  // A change shows here only once the file holds it, so there's never any unsaved work.
  pub readonly logbook: Logbook,
  pub readonly mode: Mode = :browsing,
  // The selected row of the record in progress. The history's tables have a selection of their own.
  pub selected: Size = 0,
  pub history_row: Size = 0,
  pub typed: Text = "",
  pub readonly warning: Text = "",
}
  claim every method { @preferences == old @preferences }
  claim @mode.suits(@logbook, @preferences.tolerance)

  // Only `switch_to` opens the question about starting again, and `begin_restart` by calling it.
  claim every method except [switch_to, begin_restart] {
    if @mode is :confirming_restart { old @mode is :confirming_restart }
  }

pub fn App.new(file: Path, preferences: Preferences, logbook: Logbook) -> App {
  claim result.preferences == preferences and result.logbook == logbook

  App { file, preferences, logbook }
}

pub fn App.record(self) -> read Record { @logbook.in_progress }

pub fn App.switch_to(edit self, mode: Mode) {
  proved require mode.suits(@logbook, @preferences.tolerance)

  @mode = mode
  @typed.clear()
  @warning.clear()
}

// Returns whether the action was done and safely saved, which ends whatever led up to it. If it
// wasn't, the warning says what happened.
fn App.perform(edit self, action: Action) -> Bool {
  @warning.clear()
  @logbook = storage.commit(@file, @logbook, action, @preferences) catch problem {
    @warning = match problem {
      record.Refusal(refusal) => refusal.message()
      calibration.NotReady(not_ready) => why_not_saved(not_ready.verdict, @preferences.format)
      storage.WriteFailure(failure) => match failure {
        :unwritten(error) => "That wasn't saved: {error}"
        :unknown(error) => "That may not have been saved: {error}"
        :unsynced(error, written) => {
          @switch_to(:browsing)
          @logbook = written
          "That's in the file, but a power cut could undo it: {error}"
        }
      }
      json.Error(error) => "That wasn't saved, as the file is damaged: {error}"
      storage.Outdated(outdated) => {
        if not @mode.outlasts_change(@logbook, outdated.latest, @preferences.tolerance) {
          @mode = :browsing
        }

        @logbook = outdated.latest
        "The file had changed, so that wasn't done. This is what it holds now."
      }
    }

    return false
  }

  @mode = :browsing
  @typed.clear()
  true
}

// A check is only of use once the fit can be trusted.
pub fn App.begin_check(edit self) {
  state = verdict.judge(@record(), @preferences.tolerance)
  if state.is_trusted() { return @switch_to(:typing_check) }
  @warning = why_not_checked(state, @preferences.format)
}

// Opens the prompt, with the selected touch's numbers.
pub fn App.begin_correction(edit self) {
  claim if @selected < @record().touches.size and @record().is_all_in(@preferences.format) {
    @mode == :correcting(old @selected)
  } else {
    @mode == old @mode
  }

  touch = @record().touches.get(@selected) else {
    if not @record().touches.is_empty() { @warning = "Only touches can be corrected." }
    return
  }

  // Another format's numbers would be misread.
  @record().refuse_other_format(@preferences.format) catch refusal {
    @warning = refusal.message()
    return
  }

  @switch_to(:correcting(@selected))
  @typed = touch.pose.line()
}

fn App.correct(edit self, index: Size, typed: Pose) {
  @selected = index
  if typed == @record().touches[index].pose { return @switch_to(:browsing) }
  _ = @perform(:correct(index, typed))
}

// Records the typed line. If that's refused, it stays on the screen to be corrected.
pub fn App.enter_pose(edit self) {
  typed = parser.parse(@typed, @preferences.format) catch mistake {
    @warning = mistake.message(@preferences.format)
    return
  }

  if @mode is :correcting(index) { return @correct(index, typed) }

  is_check = @mode is :typing_check
  if not @perform(if is_check { :add_check(typed) } else { :add_touch(typed) }) { return }

  // The table lists the checks below the touches.
  @selected = @record().touches.size + (if is_check { @record().checks.size } else { 0 }) - 1
}

// Excludes the selected touch, or puts it back in the fit.
pub fn App.toggle_exclusion(edit self) {
  touch = @record().touches.get(@selected) else {
    if not @record().checks.is_empty() { @warning = "A checking touch is never in the fit." }
    return
  }

  _ = @perform(:set_excluded(@selected, not touch.is_excluded))
}

pub fn App.begin_review(edit self, now: Moment) {
  proposed = @logbook.propose(@preferences.tolerance, now) catch not_ready {
    @warning = why_not_saved(not_ready.verdict, @preferences.format)
    return
  }

  @switch_to(:reviewing(proposed))
}

pub fn App.save_calibration(edit self, made_at: Moment) {
  if @perform(:calibrate(@preferences.tolerance, made_at)) { @show_latest() }
}

pub fn App.show_latest(edit self) {
  if @logbook.calibrations.is_empty() {
    @warning = "No calibration has been saved yet."
  } else {
    @switch_to(:history(@logbook.calibrations.size - 1))
  }
}

pub fn App.begin_restart(edit self) {
  if @record().format() is not none { @switch_to(:confirming_restart) }
}

pub fn App.restart(edit self) { _ = @perform(:start_over) }
