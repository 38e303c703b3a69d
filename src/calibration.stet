// A finished calibration: the result, the touches behind it and how it differs from the last one.
import json { Json }
import vectors { vec3 }
import ./decimals { Number, to_float }
import ./fit
import ./formats { Format }
import ./geometry { Vector }
import ./record { Record, Tolerance }
import ./verdict { Verdict }

// No trusted fit comes near this limit. It keeps an edited file from overflowing a comparison.
type Length = Number where -1_000_000_000_000 <= it <= 1_000_000_000_000

// The tip's offset in the wrist's frame. All lengths here are in millimetres.
pub data Offset { x: Length, y: Length, z: Length }

// The new offset minus the previous one, and the distance between them.
pub data Change { x: Number, y: Number, z: Number, distance: Number }

pub type Calibration {
  pub readonly made_at: Moment,
  pub readonly tip: Offset,
  pub readonly rms_error: Number,
  pub readonly check_error: Number,
  pub readonly tolerance: Tolerance,
  pub readonly change_from_previous: Change?,
  pub readonly record: Record,
}

pub Calibration is Json

// Only a file that was edited by hand has a calibration with no touches.
pub fn Calibration.format(self) -> Format { @record.format() else :rpy }

// Only an older wizard could have saved such a tip. It's judged unrounded, as a new one is.
pub fn Calibration.is_too_short(self) -> Bool { verdict.is_too_short(@record.fit()) }

pub data NotReady { verdict: Verdict }

// What has to be true of a calibration, whatever `verdict.judge` says. So the limits are written
// out. Two of them allow for the floats' error, so that a tip of exactly 5 mm and a miss of exactly
// the tolerance are both sound.
pub spec fn Calibration.is_sound(self) -> Bool {
  poses = @record.fitted_poses()
  found = fit.solve(poses) else return false
  check = @record.checks.last() else return false
  poses.size >= 4
    and found.tip.length() >= 4.999_999_999_5  // 5 mm, less verdict's tip_length_allowance
    and found.error_gain <= 2.0
    and fit.find_indispensable(poses, 5.0) is none
    and check.is_for(@record)
    and found.error_at(check.pose) <= to_float(@tolerance) + 0.000_000_9  // its tolerance_allowance
    and rounds_to(found.tip.x, @tip.x)
    and rounds_to(found.tip.y, @tip.y)
    and rounds_to(found.tip.z, @tip.z)
    and rounds_to(found.rms_error, @rms_error)
    and rounds_to(found.error_at(check.pose), @check_error)
}

// Whether the saved comparison is with this tip. If there's none, nothing is compared.
pub spec fn Calibration.is_compared_with(self, previous: Offset?) -> Bool {
  before = previous else return @change_from_previous is none
  change = @change_from_previous else return false
  distance = vec3(to_float(change.x), to_float(change.y), to_float(change.z)).length()
  before.x + change.x == @tip.x
    and before.y + change.y == @tip.y
    and before.z + change.z == @tip.z
    and rounds_to(distance, change.distance)
}

spec fn rounds_to(value: F64, saved: Number) -> Bool {
  Number.from_float(value, :half_even) == some(saved)
}

pub fn conclude(
  record: Record,
  tolerance: Tolerance,
  previous: Offset?,
  now: Moment,
) -> Calibration {
  claim succeeds == (verdict.judge(record, tolerance) is :check_passed(_))
  claim if succeeds {
    result.is_sound() and result.record == record and result.tolerance == tolerance
  }

  claim if succeeds { result.made_at == now and result.is_compared_with(previous) }

  state = verdict.judge(record, tolerance)
  :check_passed(check_error) = state else fail NotReady { verdict: state }
  found = record.fit() else panic("a check can't pass without a fit")

  // A short tip has a verdict of its own. Without this step, the proof takes a long search.
  prove found.tip.length() >= 4.999_999_999_5

  // The verdict's error is the latest check's. This step saves a long search too.
  prove record.checks.last() is some(check) and identical(check_error, found.error_at(check.pose))
  tip = offset_of(found.tip)
  Calibration {
    made_at: now,
    tip,
    rms_error: rounded(found.rms_error),
    check_error: rounded(check_error),
    tolerance,
    change_from_previous: previous.map(before => change_between(before, tip)),
    record,
  }
}

fn change_between(before: Offset, after: Offset) -> Change {
  (x, y, z) = (after.x - before.x, after.y - before.y, after.z - before.z)
  Change { x, y, z, distance: rounded(vec3(to_float(x), to_float(y), to_float(z)).length()) }
}

fn offset_of(tip: Vector) -> Offset {
  Offset { x: rounded(tip.x), y: rounded(tip.y), z: rounded(tip.z) }
}

fn rounded(length: F64) -> Number {
  Number.from_float(length, :half_even) else panic("a trusted fit's lengths are moderate")
}
