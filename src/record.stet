// The record of one attempt at a calibration: every touch that the user has entered.
import ./fit { Fit }
import ./pose { Number, Pose }
import ./suspects

// How far from the fixed point a touch may land, in millimetres.
pub type Tolerance = Number where it > 0, "must be more than 0"

pub const default_tolerance: Tolerance = 1

pub data Touch { pose: Pose, is_excluded: Bool }

pub type Record { pub readonly touches: List<Touch> }
  // Every touch stays in the record, in its place and as it was entered.
  claim every method { keeps_touches(old @touches, @touches) }

  // Only `set_excluded` changes which touches are excluded, and a new touch never is.
  claim every method except [set_excluded] {
    every index, touch in @touches {
      touch.is_excluded == (index < old @touches.size and (old @touches)[index].is_excluded)
    }
  }

spec fn keeps_touches(before: [Touch], after: [Touch]) -> Bool {
  before.size <= after.size and every index, touch in before { after[index].pose == touch.pose }
}

pub type Refusal = repeats_touch(index: Size)

pub fn Refusal.message(self) -> Text {
  match self {
    :repeats_touch(index) => "Those are the numbers of touch {index + 1}. Make a new touch."
  }
}

pub fn Record.new() -> Record { Record { touches: [] } }

// The same numbers twice are one measurement, which would look like the evidence of two.
pub fn Record.add_touch(edit self, pose: Pose) {
  claim fails == (old @touches).any(touch => touch.pose == pose)
  claim if succeeds {
    @touches == old @touches + [Touch { pose, is_excluded: false }]
  }

  claim if fails { self == old self }

  if @touches.find_where(touch => touch.pose == pose) is some(index) {
    fail Refusal.repeats_touch(index)
  }

  @touches.push(Touch { pose, is_excluded: false })
}

pub fn Record.set_excluded(edit self, index: Size, is_excluded: Bool) {
  require index < @touches.size

  claim @touches.size == old @touches.size and @touches[index].is_excluded == is_excluded
  claim every other, touch in @touches { other == index or touch == (old @touches)[other] }

  @touches[index].is_excluded = is_excluded
}

// Returns the poses that go into the fit.
pub fn Record.fitted_poses(self) -> List<Pose> {
  claim every pose in result { @touches.has(Touch { pose, is_excluded: false }) }
  claim every touch in @touches { touch.is_excluded or result.has(touch.pose) }

  @touches.filter(touch => not touch.is_excluded).map(touch => touch.pose)
}

pub fn Record.fit(self) -> Fit? { fit.solve(@fitted_poses()) }

// Returns the numbers of the touches in the fit, counting from 1 as the user does.
pub fn Record.fitted_numbers(self) -> List<Int> {
  var numbers = List<Int>()
  for index, touch in @touches {
    if not touch.is_excluded { numbers.push(index + 1) }
  }

  numbers
}

// Returns the numbers of the touches in the fit that look wrong.
pub fn Record.suspicious_numbers(self, tolerance: Tolerance) -> List<Int> {
  is_suspicious = suspects.find(@fitted_poses(), pose.to_float(tolerance))
  var numbers = List<Int>()
  for index, number in @fitted_numbers() {
    if is_suspicious[index] { numbers.push(number) }
  }

  numbers
}
