// Decides whether a record's result can be trusted.
import ./record { Record }

// Three touches can determine the tip, but leave too little over to show which one is wrong.
pub const min_touches = 4

// Four touches meet this if they're tilted some 35° in different directions.
pub const max_error_gain = 2.0

pub type Verdict = too_few | undetermined | too_alike | needs_check

pub fn judge(record: Record) -> Verdict {
  if record.fitted_poses().size < min_touches { return :too_few }
  fit = record.fit() else return :undetermined
  if fit.error_gain <= max_error_gain { :needs_check } else { :too_alike }
}
