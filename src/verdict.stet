// Decides whether a record's result can be trusted.
import ./fit
import ./pose { Pose }
import ./record { Record, Tolerance }

// Three touches can determine the tip, but leave too little over to show which one is wrong.
pub const min_touches = 4

// Four touches meet this if they're tilted 25° in different directions.
pub const max_error_gain = 2.0

// If one touch is the only evidence along some direction, the fit follows a slip in it, every error
// stays small and even a check may pass. So the others have to give a rough tip without it.
const max_gain_without_one = 5.0

// A check's `error` is how far from the fixed point it landed, in millimetres.
pub type Verdict =
  | too_few
  | undetermined
  | too_alike
  | rests_on(touch_number: Int)
  | needs_check
  | check_failed(error: F64)
  | check_passed(error: F64)

pub table Verdict.is_varied_enough(self) -> Bool {
  :too_few or :undetermined or :too_alike or :rests_on(_) => false
  :needs_check or :check_failed(_) or :check_passed(_)    => true
}

// The limits are written out, so that a change to one of the constants is noticed.
spec fn are_varied_enough(poses: [Pose]) -> Bool {
  poses.size >= 4
    and fit.solve(poses) is some(found)
    and found.error_gain <= 2.0
    and fit.find_indispensable(poses, 5.0) is none
}

spec fn passes_check(record: Record, tolerance: Tolerance) -> Bool {
  fit.solve(record.fitted_poses()) is some(found)
    and record.checks.last() is some(check)
    and check.of_touches == record.fitted_numbers()
    and found.error_at(check.pose) <= pose.to_float(tolerance)
}

pub fn judge(record: Record, tolerance: Tolerance) -> Verdict {
  // Good touches are never refused, and poor ones never accepted.
  claim result.is_varied_enough() == are_varied_enough(record.fitted_poses())
  claim (result is :check_passed(_))
    == (are_varied_enough(record.fitted_poses()) and passes_check(record, tolerance))

  poses = record.fitted_poses()
  if poses.size < min_touches { return :too_few }
  found = fit.solve(poses) else return :undetermined
  if not found.error_gain <= max_error_gain { return :too_alike }
  if fit.find_indispensable(poses, max_gain_without_one) is some(index) {
    return :rests_on(record.fitted_numbers()[index])
  }

  error = found.error_at(record.final_check() else return :needs_check)
  if error <= pose.to_float(tolerance) { :check_passed(error) } else { :check_failed(error) }
}
