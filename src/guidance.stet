// The panels that say what the touches have found, and what to do next.
import extra/term_ui as ui
import ./fit { Fit }
import ./record { Record, Tolerance }
import ./styles
import ./suggestion
import ./verdict { Verdict, max_error_gain, min_touches }
import ./wording { hundredths, xyz }

pub fn show(record: Record, tolerance: Tolerance) {
  state = verdict.judge(record)
  ui.panel("Tip offset from the wrist", padding: (1, 0), () => tip_summary(record.fit(), state))
  ui.panel("Next", padding: (1, 0), () => {
    suspicion(record, tolerance)
    next_step(record, state)
    direction(record)
  })
}

fn suspicion(record: Record, tolerance: Tolerance) {
  numbers = record.suspicious_numbers(tolerance)
  if numbers.is_empty() { return }
  which = numbers.map(number => "{number}").join(" or ")
  ui.text(
    "Touch {which} looks wrong. It stays in the fit unless you exclude it.",
    style: styles.caution,
  )
}

fn tip_summary(found: Fit?, state: Verdict) {
  fit = found else return ui.label("Not determined yet.", style: styles.muted)
  if state is :too_few | :too_alike {
    ui.label("{xyz(fit.tip)} mm  (not to be trusted yet)", style: styles.muted)
  } else {
    ui.label("{xyz(fit.tip)} mm", style: styles.strong)
  }

  ui.text(
    "RMS error {hundredths(fit.rms_error)} mm. "
      + "An error of 1 mm can move the tip {hundredths(fit.error_gain)} mm (limit {max_error_gain})."
  )
}

fn next_step(record: Record, state: Verdict) {
  match state {
    :too_few => ui.text(
      "Touch the tip to one fixed point, and press a to type the wrist's pose. "
        + "You have {record.fitted_poses().size} of at least {min_touches} touches."
    )
    :undetermined => ui.text(
      "Too alike: with turns about one axis at most, the tip is undetermined.",
      style: styles.caution,
    )
    :too_alike => ui.text(
      "Too alike to trust, however small the errors look. Add a different touch.",
      style: styles.caution,
    )
    :needs_check => ui.text("The poses are varied enough.", style: styles.good)
  }
}

fn direction(record: Record) {
  next = suggestion.suggest(record.fitted_poses()) else return
  turns = next.turns.map(turn => "{turn.degrees}° about base {turn.axis.title}").join(", then ")
  angles = [next.roll, next.pitch, next.yaw].map(angle => angle.text().without_trailing_zeros())
  ui.text(
    "Try roll {angles[0]}, pitch {angles[1]}, yaw {angles[2]}.\n"
      + "From touch {record.fitted_numbers()[next.from]}, that's a turn of {turns}.",
    style: styles.hint,
  )
}
