// The record of one attempt at a calibration: every touch that the user has entered.
import json { Json }
import ./decimals { Number }
import ./fit { Fit }
import ./formats { Format }
import ./nearness { are_repeats, are_too_near_to_check, min_check_angle }
import ./pose { Pose, Rpy }

// How far from the fixed point a touch may land, in millimetres.
pub type Tolerance = Number where it > 0, "must be more than 0"

pub const default_tolerance: Tolerance = 1

pub data Touch {
  pose: Pose,
  is_excluded: Bool,
  // The poses that corrections have replaced, oldest first.
  replaced: List<Pose> = [],
}

// Whether this has every pose that had been entered for `before`, in the same order.
spec fn Touch.extends(self, before: Touch) -> Bool {
  @replaced.starts_with(before.replaced)
    and (@replaced.get(before.replaced.size) else @pose) == before.pose
}

fn Touch.first_pose(self) -> Pose { @replaced.first() else @pose }

// The number of a touch, and the pose that it had in place of its first.
pub data Correction { touch: Int, pose: Pose }

// A checking touch, and the fit that it was made to check: the numbers of the touches in it, and
// how those had been corrected by then.
pub data Check { pose: Pose, of_touches: List<Int>, of_corrections: List<Correction> = [] }

// Older files name no format, since every pose was in rpy.
data TouchV1 { pose: Rpy, is_excluded: Bool }
data CheckV1 { pose: Rpy, of_touches: List<Int> }

pub TouchV1 is Json
pub CheckV1 is Json

pub Touch is Json {
  version = 2
  fn upgrade(take old: TouchV1) -> Touch {
    Touch { pose: :rpy(old.pose), is_excluded: old.is_excluded }
  }
}

pub Check is Json {
  version = 2
  fn upgrade(take old: CheckV1) -> Check {
    Check { pose: :rpy(old.pose), of_touches: old.of_touches }
  }
}

pub type Record { pub readonly touches: List<Touch>, pub readonly checks: List<Check> }
  // No checking touch is among those that can be fitted.
  // allow(slow-guard): each touch and check is typed by hand, so there are few.
  claim every check in @checks {
    every touch in @touches { touch.pose != check.pose }
  }

  // All the touches and checks are in one format.
  claim every touch in @touches { format_of(@touches, @checks) == touch.pose.format() }
  claim every check in @checks { format_of(@touches, @checks) == check.pose.format() }

  // Every touch and every check stays in the record, in its place and as it was entered.
  claim every method { @extends(old self) }

  // Only `correct` changes a touch's pose.
  claim every method except [correct] {
    every index, touch in old @touches { @touches[index].pose == touch.pose }
  }

  // Only `set_excluded` changes which touches are excluded, and a new touch never is.
  claim every method except [set_excluded] {
    every index, touch in @touches {
      touch.is_excluded == (index < old @touches.size and (old @touches)[index].is_excluded)
    }
  }

pub Record is Json

pub spec fn Record.extends(self, before: Record) -> Bool {
  before.touches.size <= @touches.size
    and (every index, touch in before.touches { @touches[index].extends(touch) })
    and @checks.starts_with(before.checks)
}

pub type Refusal =
  | other_format(of_attempt: Format)
  | repeats_touch(index: Size)
  | repeats_check(index: Size)
  | too_near(index: Size)

pub fn Refusal.message(self) -> Text {
  match self {
    :other_format(format) =>
      "The attempt in progress is in {format.name} format. Finish that attempt, or start again."
    :repeats_touch(index) => "That's the pose of touch {index + 1}. Make a new touch."
    :repeats_check(index) => "That's the pose of check C{index + 1}. Make a new touch."
    :too_near(index) => "Too like touch {index + 1} to check anything. Turn {min_check_angle}° or more from every touch."
  }
}

pub fn Record.new() -> Record { Record { touches: [], checks: [] } }

// Returns none until there's a touch, or a check that an older wizard left without any.
pub fn Record.format(self) -> Format? { format_of(@touches, @checks) }

fn format_of(touches: [Touch], checks: [Check]) -> Format? {
  (touches.first()?.pose else checks.first()?.pose)?.format()
}

pub spec fn Record.is_all_in(self, format: Format) -> Bool {
  @touches.all(touch => touch.pose.format() == format)
    and @checks.all(check => check.pose.format() == format)
}

pub spec fn Record.is_blank(self) -> Bool { @touches.is_empty() and @checks.is_empty() }

pub spec fn Record.holds(self, pose: Pose) -> Bool {
  @touches.any(touch => are_repeats(touch.pose, pose))
    or @checks.any(check => are_repeats(check.pose, pose))
}

pub spec fn Record.can_take(self, pose: Pose) -> Bool {
  @is_all_in(pose.format()) and not @holds(pose)
}

pub spec fn Record.can_correct(self, corrected: Size, pose: Pose) -> Bool {
  @is_all_in(pose.format())
    and (every index, touch in @touches { index == corrected or not are_repeats(touch.pose, pose) })
    and not @checks.any(check => are_repeats(check.pose, pose))
}

// Whether the pose is turned far enough from every touch in the fit to check it.
pub spec fn Record.is_new_direction(self, pose: Pose) -> Bool {
  every touch in @touches {
    touch.is_excluded or not are_too_near_to_check(touch.pose, pose)
  }
}

pub fn Record.refuse_other_format(self, format: Format) {
  claim succeeds == @is_all_in(format)

  if @format() is some(fixed) and fixed != format { fail Refusal.other_format(fixed) }
}

// The same pose twice is one measurement, which would look like the evidence of two.
fn Record.refuse_repeat(self, pose: Pose, except_touch: Size? = none) {
  for index, touch in @touches {
    if except_touch != index and are_repeats(touch.pose, pose) { fail Refusal.repeats_touch(index) }
  }

  if @checks.find_where(check => are_repeats(check.pose, pose)) is some(index) {
    fail Refusal.repeats_check(index)
  }
}

pub fn Record.add_touch(edit self, pose: Pose) {
  claim succeeds == (old self).can_take(pose)
  claim if succeeds {
    @touches == old @touches + [Touch { pose, is_excluded: false }]
  }

  claim if fails { self == old self }

  @refuse_other_format(pose.format())
  @refuse_repeat(pose)
  @touches.push(Touch { pose, is_excluded: false })
}

pub fn Record.correct(edit self, index: Size, pose: Pose) {
  require index < @touches.size

  claim succeeds == (old self).can_correct(index, pose)
  claim if fails { self == old self }

  // No other touch changes.
  claim @touches.size == old @touches.size
  claim every other, touch in @touches { other == index or touch == (old @touches)[other] }

  @refuse_other_format(pose.format())
  @refuse_repeat(pose, except_touch: index)
  edit touch = @touches[index]
  touch.replaced.push(touch.pose)
  touch.pose = pose
}

pub fn Record.add_check(edit self, pose: Pose) {
  claim succeeds == ((old self).can_take(pose) and (old self).is_new_direction(pose))
  claim @touches == old @touches
  claim if succeeds { @checks == old @checks + [(old self).check_of_fit(pose)] }

  claim if fails { self == old self }

  @refuse_other_format(pose.format())
  @refuse_repeat(pose)
  if @touches.find_where(touch => not touch.is_excluded and are_too_near_to_check(touch.pose, pose))
      is some(index) {
    fail Refusal.too_near(index)
  }

  @checks.push(@check_of_fit(pose))
}

pub fn Record.check_of_fit(self, pose: Pose) -> Check {
  claim result.pose == pose and result.is_for(self)

  Check { pose, of_touches: @fitted_numbers(), of_corrections: @fitted_corrections() }
}

// Whether this was made for the fit that the record has now.
pub fn Check.is_for(self, record: Record) -> Bool {
  @of_touches == record.fitted_numbers() and @of_corrections == record.fitted_corrections()
}

// Whatever has been excluded or corrected since, a check never vouches for poses that it didn't
// check.
pub proof fn check_is_for_one_fit(check: Check, then: Record, now: Record, index: Size) {
  require now.extends(then) and check.is_for(then) and check.is_for(now)
  claim now.fitted_pose(index) == then.fitted_pose(index)

  prove now.fitted_numbers().has(index + 1) == then.fitted_numbers().has(index + 1)

  if index < then.touches.size {
    was = Correction { touch: index + 1, pose: then.touches[index].pose }
    latest = Correction { touch: index + 1, pose: now.touches[index].pose }
    prove now.touches[index].first_pose() == then.touches[index].first_pose()
    prove now.fitted_corrections().has(was) == then.fitted_corrections().has(was)
    prove now.fitted_corrections().has(latest) == then.fitted_corrections().has(latest)
  }
}

spec fn Record.fitted_pose(self, index: Size) -> Pose? {
  touch = try @touches.get(index)
  if touch.is_excluded { none } else { touch.pose }
}

// Returns the latest checking touch, unless the fit has changed since. Otherwise the user could
// exclude or correct touches until the check passed, and it would have shaped the fit after all.
pub fn Record.final_check(self) -> Pose? {
  latest = try @checks.last()
  if latest.is_for(self) { latest.pose } else { none }
}

pub fn Record.set_excluded(edit self, index: Size, is_excluded: Bool) {
  require index < @touches.size

  claim @touches.size == old @touches.size and @touches[index].is_excluded == is_excluded
  claim every other, touch in @touches { other == index or touch == (old @touches)[other] }

  @touches[index].is_excluded = is_excluded
}

// Returns the poses that go into the fit.
pub fn Record.fitted_poses(self) -> List<Pose> {
  claim every pose in result {
    @touches.any(touch => touch.pose == pose and not touch.is_excluded)
  }

  claim every check in @checks { not result.has(check.pose) }
  claim every touch in @touches { touch.is_excluded or result.has(touch.pose) }

  // No touch counts twice, toward the four that are needed or in the fit.
  claim result.size == @touches.count(touch => not touch.is_excluded)

  @touches.filter(touch => not touch.is_excluded).map(touch => touch.pose)
}

pub fn Record.fit(self) -> Fit? { fit.solve(@fitted_poses()) }

// Returns the numbers of the touches in the fit, counting from 1 as the user does.
pub fn Record.fitted_numbers(self) -> List<Int> {
  claim every number: Int {
    result.has(number) == (1 <= number <= @touches.size and not @touches[number - 1].is_excluded)
  }

  var numbers = List<Int>()
  for index, touch in @touches {
    if not touch.is_excluded { numbers.push(index + 1) }
  }

  numbers
}

// Returns how the touches in the fit differ from what was first entered.
fn Record.fitted_corrections(self) -> List<Correction> {
  claim every correction: Correction {
    result.has(correction)
      == (1 <= correction.touch <= @touches.size
        and not @touches[correction.touch - 1].is_excluded
        and correction.pose == @touches[correction.touch - 1].pose
        and correction.pose != @touches[correction.touch - 1].first_pose())
  }

  var corrections = List<Correction>()
  for index, touch in @touches {
    if not touch.is_excluded and touch.pose != touch.first_pose() {
      corrections.push(Correction { touch: index + 1, pose: touch.pose })
    }
  }

  corrections
}
