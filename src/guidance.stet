// The panels that say what the touches have found, and what to do next.
import extra/term_ui as ui
import ./fit { Fit }
import ./formats { Format }
import ./logbook { Logbook }
import ./pose
import ./record { Record, Tolerance }
import ./report
import ./styles
import ./suggestion
import ./suspects
import ./verdict { Verdict, max_error_gain, min_touches, too_short_reason }
import ./wording { decimal, exact, hundredths, xyz }

// Takes the place of the table until there's a touch.
pub fn introduction(logbook: Logbook, format: Format) {
  is_too_short = logbook.calibrations.last() is some(saved) and saved.is_too_short()

  // The smallest window only has room for the warning in place of the blank rows.
  gap = if is_too_short { 0 } else { 1 }
  ui.column(gap: gap, padding: (1, gap), () => {
    ui.text(format.explanation())
    ui.text("For example: {format.example()}", style: styles.muted)
    if logbook.calibrations.last() is some(latest) {
      tip = latest.tip
      ui.text("The saved tip is X {decimal(tip.x)}  Y {decimal(tip.y)}  Z {decimal(tip.z)} mm.")
    }

    if is_too_short { report.short_tip_warning(format) }
  })
}

pub fn show(record: Record, tolerance: Tolerance, format: Format) {
  state = verdict.judge(record, tolerance)
  ui.panel(
    "Tip offset from the wrist",
    padding: (1, 0),
    () => tip_summary(record.fit(), state, format),
  )

  // A long list of suspicious touches mustn't squeeze out the warning above.
  height: ui.Length = if state is :too_short { :at_most(5) } else { :auto }
  ui.panel("Next", height: height, padding: (1, 0), () => {
    suspicion(record, tolerance)
    next_step(record, tolerance, state)
    if state is not (:check_passed(_) | :too_short) { direction(record, format) }
  })
}

fn suspicion(record: Record, tolerance: Tolerance) {
  numbers = record.suspicious_numbers(tolerance)
  if numbers.is_empty() { return }
  advice = if suspects.can_one_explain_errors(record.fitted_poses(), pose.to_float(tolerance)) {
    wording.look_wrong(
      numbers,
      ". It stays in the fit unless you exclude it.",
      ". They stay in the fit unless you exclude them.",
    )
  } else {
    warning = ". No one touch explains the errors: add more before you exclude any, "
      + "or press n if the point has moved."
    wording.look_wrong(numbers, warning, warning)
  }

  ui.text(advice, style: styles.caution)
}

fn tip_summary(found: Fit?, state: Verdict, format: Format) {
  fit = found else return ui.label("Not determined yet.", style: styles.muted)
  if not state.is_trusted() {
    ui.label("{xyz(fit.tip)} mm  (not to be trusted yet)", style: styles.muted)
  } else {
    ui.label("{xyz(fit.tip)} mm", style: styles.strong)
  }

  if state is :too_short { ui.text(too_short_reason(format), style: styles.bad) }
  ui.text(
    "RMS error {hundredths(fit.rms_error)} mm. "
      + "An error of 1 mm can move the tip {hundredths(fit.error_gain)} mm (limit {max_error_gain})."
  )
}

fn next_step(record: Record, tolerance: Tolerance, state: Verdict) {
  match state {
    :too_short => ui.text("Exclude any wrong touches with x, or press n to start again.")
    :too_few => ui.text(
      "Touch the tip to one fixed point, and press a to type the wrist's pose.\n"
        + "You have {record.fitted_poses().size} of at least {min_touches} touches."
    )
    :undetermined => ui.text(
      "Too alike: with turns about one axis at most, the tip is undetermined.",
      style: styles.caution,
    )
    :too_alike => ui.text(
      "Too alike to trust, however small the errors look. Add a different touch.",
      style: styles.caution,
    )
    :rests_on(number) => ui.text(
      "Too alike: only touch {number} fixes one direction, so a slip in it could hide.",
      style: styles.caution,
    )
    :needs_check if record.checks.is_empty() => ui.text(
      "The poses are varied enough. Press c to check with one more touch.",
      style: styles.good,
    )
    :needs_check => ui.text("The fit has changed since the last check. Press c to check it again.")
    :check_failed(error) => ui.text(
      "The check missed by {hundredths(error)} mm, which is over the limit of {exact(tolerance)} mm.\n"
        + "Improve the touches, or press c to check again.",
      style: styles.bad,
    )
    :check_passed(error) => ui.text(
      "The check passed: it landed {hundredths(error)} mm from the point (limit {exact(tolerance)} mm).\n"
        + "Press s to review the calibration and save it.",
      style: styles.good,
    )
  }
}

fn direction(record: Record, format: Format) {
  next = suggestion.suggest(record.fitted_poses()) else return
  turns = next.turns.map(turn => "{turn.degrees}° about base {turn.axis.title}").join(", then ")
  ui.text(
    "Try {next.spelled_in(format)}.\n"
      + "From touch {record.fitted_numbers()[next.from]}, that's a turn of {turns}.",
    style: styles.hint,
  )
}
