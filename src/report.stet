// A calibration beside the one before it. It's shown before it's saved, and in the history.
import time
import extra/term_ui as ui
import ./calibration { Calibration }
import ./decimals { Number, exact }
import ./formats { Format }
import ./styles
import ./suspects { Suspects }
import ./touch_table
import ./warnings
import ./wording { decimal }

// Returns the row of the touches that's selected now.
pub fn show(
  title: Str,
  shown: Calibration,
  previous: read Calibration?,
  selected: Size,
  rows_below_table: Size,
) -> Size {
  suspected = suspects.find(shown.record, shown.tolerance)
  var now_selected = selected
  ui.panel("Its touches ({shown.format().units()})", height: :fill, () => {
    now_selected = touch_table.show(shown.record, suspected, selected)
  })

  ui.panel(title, height: :at_most(rows_below_table), padding: (1, 0), () => {
    comparison(shown, previous)
    cautions(shown, suspected)
  })

  now_selected
}

fn comparison(shown: Calibration, previous: read Calibration?) {
  change = shown.change_from_previous
  ui.label(line("mm", ["X", "Y", "Z", "RMS", "Check"]) + "  Made (UTC)", style: styles.muted)
  ui.label(summary("This", shown), style: styles.strong)
  if previous is some(before) and change is some(moved) {
    ui.label(summary("Previous", before))
    ui.label(line("Change", [moved.x, moved.y, moved.z].map(signed)))
    ui.text("The tip is {decimal(moved.distance)} mm from the previous calibration's.")
  } else {
    ui.text("There's no previous calibration to compare it with.")
  }
}

fn summary(name: Str, shown: Calibration) -> Text {
  numbers: [Number; 5] = [shown.tip.x, shown.tip.y, shown.tip.z, shown.rms_error, shown.check_error]
  made = time.format(shown.made_at).first_bytes(16).replace("T", " ")
  "{line(name, numbers.map(decimal))}  {made}"
}

fn line(name: Str, cells: [Text]) -> Text {
  name.pad_end(8) + cells.map(cell => " " + cell.pad_start(8)).join("")
}

fn signed(number: Number) -> Text {
  digits = decimal(number)
  if digits.starts_with("-") or digits == "0.00" { digits } else { "+{digits}" }
}

pub fn short_tip_warning(format: Format) {
  ui.text(
    "This calibration is not to be trusted. {warnings.too_short_reason(format)}",
    style: styles.bad,
  )
}

fn cautions(shown: Calibration, suspected: Suspects?) {
  if shown.is_too_short() { short_tip_warning(shown.format()) }
  ui.text(
    "The checking touch was within the limit of {exact(shown.tolerance)} mm.",
    style: styles.good,
  )
  earlier = shown.record.checks.size - 1
  if earlier > 0 {
    ui.text(
      "It came after {earlier.with_noun("other check", "other checks")}.",
      style: styles.caution,
    )
  }

  if suspected is some(found) {
    ui.text(warnings.suspects_in_calibration(found), style: styles.caution)
  }
}
