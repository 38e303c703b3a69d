// Decides whether a record's result can be trusted.
import ./decimals { to_float }
import ./fit { Fit }
import ./pose { Pose }
import ./record { Record, Tolerance }

// Three touches can determine the tip, but leave too little over to show which one is wrong.
pub const min_touches = 4

// Four touches meet this if they're tilted 25° in different directions.
pub const max_error_gain = 2.0

// If one touch is the only evidence along some direction, the fit follows a slip in it, every error
// stays small and even a check may pass. So the others have to give a rough tip without it.
const max_gain_without_one = 5.0

// No tool is shorter, in millimetres. Positions in metres give such a tip, and so do the tip's own.
pub const min_tip_length = 5.0

// The solver can make a tip of exactly that length a hair shorter. This is more than its error, and
// less than any tip with four decimal places can fall short by.
const tip_length_allowance = 5e-10

// The floats can make an error of exactly the tolerance a hair larger. This many millimetres allows
// for that, and leaves room for them to err the other way within a millionth.
const tolerance_allowance = 9e-7

// A check's `error` is how far from the fixed point it landed, in millimetres.
pub type Verdict =
  | too_short
  | too_few
  | undetermined
  | too_alike
  | rests_on(touch_number: Int)
  | needs_check
  | check_failed(error: F64)
  | check_passed(error: F64)

pub table Verdict.is_trusted(self) -> Bool {
  :too_short or :too_few or :undetermined or :too_alike or :rests_on(_) => false
  :needs_check or :check_failed(_) or :check_passed(_)                  => true
}

// The spec functions write the limits out, so that a change to one of the constants is noticed.
spec fn are_varied_enough(poses: [Pose]) -> Bool {
  poses.size >= 4
    and fit.solve(poses) is some(found)
    and found.error_gain <= 2.0
    and fit.find_indispensable(poses, 5.0) is none
}

// The limit is 5 mm, less `tip_length_allowance`. A length that's NaN doesn't reach it.
spec fn give_short_tip(poses: [Pose]) -> Bool {
  fit.solve(poses) is some(found) and not found.tip.length() >= 4.999_999_999_5
}

spec fn can_be_trusted(poses: [Pose]) -> Bool {
  are_varied_enough(poses) and not give_short_tip(poses)
}

// The 0.000_000_9 mm is `tolerance_allowance`, which lets a miss of exactly the tolerance pass.
spec fn passes_check(record: Record, tolerance: Tolerance) -> Bool {
  fit.solve(record.fitted_poses()) is some(found)
    and record.checks.last() is some(check)
    and check.is_for(record)
    and found.error_at(check.pose) <= to_float(tolerance) + 0.000_000_9
}

// Each of these three says what's good enough, and is negated to refuse. Every comparison with NaN
// is false, so a figure that's NaN is refused, where the opposite comparison would let it through.
fn is_long_enough(found: Fit) -> Bool {
  found.tip.length() >= min_tip_length - tip_length_allowance
}

fn is_well_determined(found: Fit) -> Bool { found.error_gain <= max_error_gain }

pub fn is_within_tolerance(error: F64, tolerance: Tolerance) -> Bool {
  error <= to_float(tolerance) + tolerance_allowance
}

pub fn is_too_short(solved: Fit?) -> Bool { solved is some(found) and not is_long_enough(found) }

pub fn judge(record: Record, tolerance: Tolerance) -> Verdict {
  // Good touches are never refused, and poor ones never accepted.
  claim result.is_trusted() == can_be_trusted(record.fitted_poses())
  claim (result is :check_passed(_))
    == (can_be_trusted(record.fitted_poses()) and passes_check(record, tolerance))

  // A short tip is the reason that's given, whatever else is wrong.
  claim (result is :too_short) == give_short_tip(record.fitted_poses())

  poses = record.fitted_poses()
  solved = fit.solve(poses)
  if is_too_short(solved) { return :too_short }
  if poses.size < min_touches { return :too_few }
  found = solved else return :undetermined
  if not is_well_determined(found) { return :too_alike }
  if fit.find_indispensable(poses, max_gain_without_one) is some(index) {
    return :rests_on(record.fitted_numbers()[index])
  }

  error = found.error_at(record.final_check() else return :needs_check)
  if is_within_tolerance(error, tolerance) { :check_passed(error) } else { :check_failed(error) }
}
