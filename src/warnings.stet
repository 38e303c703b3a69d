// The words of the warnings that are given in several places.
import ./formats { Format }
import ./suspects { Suspects }
import ./verdict { min_tip_length }

pub fn too_short_reason(format: Format) -> Text {
  "The tip is under {min_tip_length} mm from the wrist.\n"
    + "Positions must be the wrist's, in {format.unit.name}."
}

const max_named_touches = 5

// Says which touches look wrong, and what to do about them.
pub fn suspects_in_attempt(suspects: Suspects) -> Text {
  advice: Text = if not suspects.can_one_explain_errors() {
    "No one touch explains the errors: add more before you exclude any, "
      + "or press n if the point has moved."
  } else if are_counted(suspects) {
    "They stay in the fit unless you exclude them."
  } else {
    "It stays in the fit unless you exclude it."
  }

  "{which_look_wrong(suspects)}. {advice}"
}

pub fn suspects_in_calibration(suspects: Suspects) -> Text {
  verb: Str = if are_counted(suspects) { "are" } else { "is" }
  "{which_look_wrong(suspects)}, and {verb} in the fit."
}

fn which_look_wrong(suspects: Suspects) -> Text {
  if are_counted(suspects) { return "{suspects.numbers.size} touches look wrong" }
  either = suspects.numbers.map(number => "{number}").join(" or ")
  "Touch {either} looks wrong"
}

fn are_counted(suspects: Suspects) -> Bool { suspects.numbers.size > max_named_touches }
