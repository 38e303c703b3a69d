// The panels that say what the touches have found, and what to do next.
import extra/term_ui as ui
import extra/tui { Run, Style }
import ./decimals { exact }
import ./fit { Fit }
import ./formats { Format }
import ./layout
import ./logbook { Logbook }
import ./preferences { Preferences }
import ./record { Record, Tolerance }
import ./report
import ./styles
import ./suggestion
import ./suspects { Suspects }
import ./verdict { Verdict, max_error_gain, min_touches }
import ./warnings
import ./wording { decimal, hundredths, xyz }

// Takes the place of the table until there's a touch.
pub fn introduction(logbook: Logbook, format: Format) {
  is_too_short = logbook.calibrations.last() is some(saved) and saved.is_too_short()

  // Blank rows go between the paragraphs and around them. The smallest window only has room for the
  // warning in their place.
  blank_rows = if is_too_short { 0 } else { 1 }
  ui.column(gap: blank_rows, padding: (1, blank_rows), () => {
    ui.text(format.explanation())
    ui.text("For example: {format.example()}", style: styles.muted)
    if logbook.calibrations.last() is some(latest) {
      tip = latest.tip
      ui.text("The saved tip is X {decimal(tip.x)}  Y {decimal(tip.y)}  Z {decimal(tip.z)} mm.")
    }

    if is_too_short { report.short_tip_warning(format) }
  })
}

// Shows the tip, and as much of the advice as there's room for.
pub fn show(
  record: Record,
  suspects: Suspects?,
  preferences: Preferences,
  columns: Size,
  rows_below_table: Size,
) {
  state = verdict.judge(record, preferences.tolerance)
  summary = stacked(tip_summary(record.fit(), state, preferences.format))
  ui.panel("Tip offset from the wrist", padding: (1, 0), () => ui.styled_text(summary))

  tip_lines = tui.wrap(summary, layout.text_columns(columns)).size
  rows = layout.advice_rows(rows_below_table, tip_lines) else return
  ui.panel("Next", height: :at_most(rows), padding: (1, 0), () => {
    ui.styled_text(stacked(advice(record, suspects, state, preferences)))
  })
}

fn paragraph(text: Str, style: Style = styles.plain) -> Run { Run { text, style } }

// Makes one text of them, in which each starts a new row.
fn stacked(take paragraphs: List<Run>) -> List<Run> {
  for index in 1..paragraphs.size { paragraphs[index - 1].text.add("\n") }
  paragraphs
}

// What matters most comes first.
fn advice(
  record: Record,
  suspects: Suspects?,
  state: Verdict,
  preferences: Preferences,
) -> List<Run> {
  Preferences { format, tolerance } = preferences
  var paragraphs = List<Run>()
  if suspects is some(found) {
    paragraphs.push(paragraph(warnings.suspects_in_attempt(found), styles.caution))
  }

  paragraphs.push(next_step(record, tolerance, state))
  if state is not (:check_passed(_) | :too_short) and direction(record, format) is some(text) {
    paragraphs.push(paragraph(text, styles.hint))
  }

  paragraphs
}

fn tip_summary(found: Fit?, state: Verdict, format: Format) -> List<Run> {
  fit = found else return [paragraph("Not determined yet.", styles.muted)]
  tip = if state.is_trusted() {
    paragraph("{xyz(fit.tip)} mm", styles.strong)
  } else {
    paragraph("{xyz(fit.tip)} mm  (not to be trusted yet)", styles.muted)
  }

  errors = paragraph(
    "RMS error {hundredths(fit.rms_error)} mm. "
      + "An error of 1 mm can move the tip {hundredths(fit.error_gain)} mm (limit {max_error_gain})."
  )

  if state is :too_short {
    return [tip, paragraph(warnings.too_short_reason(format), styles.bad), errors]
  }

  [tip, errors]
}

fn next_step(record: Record, tolerance: Tolerance, state: Verdict) -> Run {
  match state {
    :too_short => paragraph("Exclude any wrong touches with x, or press n to start again.")
    :too_few => paragraph(
      "Touch the tip to one fixed point, and press a to type the wrist's pose.\n"
        + "You have {record.fitted_poses().size} of at least {min_touches} touches."
    )
    :undetermined => paragraph(
      "Too alike: with turns about one axis at most, the tip is undetermined.",
      style: styles.caution,
    )
    :too_alike => paragraph(
      "Too alike to trust, however small the errors look. Add a different touch.",
      style: styles.caution,
    )
    :rests_on(number) => paragraph(
      "Too alike: only touch {number} fixes one direction, so a slip in it could hide.",
      style: styles.caution,
    )
    :needs_check if record.checks.is_empty() => paragraph(
      "The poses are varied enough. Press c to check with one more touch.",
      style: styles.good,
    )
    :needs_check =>
      paragraph("The fit has changed since the last check. Press c to check it again.")
    :check_failed(error) => paragraph(
      "The check missed by {hundredths(error)} mm, which is over the limit of {exact(tolerance)} mm.\n"
        + "Improve the touches, or press c to check again.",
      style: styles.bad,
    )
    :check_passed(error) => paragraph(
      "The check passed: it landed {hundredths(error)} mm from the point (limit {exact(tolerance)} mm).\n"
        + "Press s to review the calibration and save it.",
      style: styles.good,
    )
  }
}

fn direction(record: Record, format: Format) -> Text? {
  next = try suggestion.suggest(record.fitted_poses())
  turns = next.turns.map(turn => "{turn.degrees}° about base {turn.axis.title}").join(", then ")
  "Try {next.spelled_in(format)}.\n"
    + "From touch {record.fitted_numbers()[next.from]}, that's a turn of {turns}."
}
