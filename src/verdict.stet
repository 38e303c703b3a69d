// Decides whether a record's result can be trusted.
import ./pose
import ./record { Record, Tolerance }

// Three touches can determine the tip, but leave too little over to show which one is wrong.
pub const min_touches = 4

// Four touches meet this if they're tilted some 35° in different directions.
pub const max_error_gain = 2.0

// A check's `error` is how far from the fixed point it landed, in millimetres.
pub type Verdict =
  | too_few
  | undetermined
  | too_alike
  | needs_check
  | check_failed(error: F64)
  | check_passed(error: F64)

pub table Verdict.is_varied_enough(self) -> Bool {
  :too_few or :undetermined or :too_alike              => false
  :needs_check or :check_failed(_) or :check_passed(_) => true
}

pub fn judge(record: Record, tolerance: Tolerance) -> Verdict {
  if record.fitted_poses().size < min_touches { return :too_few }
  fit = record.fit() else return :undetermined
  if not fit.error_gain <= max_error_gain { return :too_alike }
  error = fit.error_at(record.final_check() else return :needs_check)
  if error <= pose.to_float(tolerance) { :check_passed(error) } else { :check_failed(error) }
}
