// When two poses are too near each other: to be two touches, or for one to check the other.
import ./decimals { Number }
import ./geometry
import ./pose { Pose }

// Two readings of a wrist that hasn't moved may differ by this many millimetres along each axis.
const max_repeat_drift: Number = 0.1
const min_distinct_degrees = 1.0

// A checking touch that's fewer degrees than this from a fitted one would agree with it even if the
// tip were wrong.
pub const min_check_angle = 10.0

// A turn is rounded so that one of exactly a limit doesn't fall just short of it, and the two rules
// forgive different amounts. Nine places only forgive the floats' own error, since a turn that's
// typed as under 1° is a repeat, even 0.017453292 radians. Six also forgive the last digit of a
// quaternion or of radians, which can't spell exactly 10°, so such a check is taken in every
// format.
const repeat_places = 9
const check_places = 6

// Whether the wrist is in nearly the same place, and turned nearly the same way. Many angles spell
// one rotation, such as a roll of 180° and one of -180°.
pub fn are_repeats(a: Pose, b: Pose) -> Bool {
  claim if a == b { result }
  claim if result { is_within_a_tenth(a, b) }
  claim if is_within_a_tenth(a, b) and a != b { result == (turn_between(a, b, 9) < 1.0) }

  (here, there) = (a.millimetres(), b.millimetres())
  drifts = [here.0 - there.0, here.1 - there.1, here.2 - there.2]
  if drifts.any(drift => drift.abs() > max_repeat_drift) { return false }
  a == b or turn_between(a, b, repeat_places) < min_distinct_degrees
}

spec fn is_within_a_tenth(a: Pose, b: Pose) -> Bool {
  (ax, ay, az) = a.millimetres()
  (bx, by, bz) = b.millimetres()
  -0.1 <= ax - bx <= 0.1 and -0.1 <= ay - by <= 0.1 and -0.1 <= az - bz <= 0.1
}

pub fn are_too_near_to_check(a: Pose, b: Pose) -> Bool {
  turn_between(a, b, check_places) < min_check_angle
}

// Returns degrees, rounded to this many places.
fn turn_between(a: Pose, b: Pose, places: Int) -> F64 {
  geometry.degrees_between(a.orientation(), b.orientation()).round_to(places)
}
