import vectors { vec3 }
import ./decimals
import ./parser
import ./robot { record_of, rpy_of, touch, true_tip, varied_touches }
import ./suspects

test "an excluded touch leaves the fit and stays in the record" {
  slipped = touch(150, 20, 100, vec3(8.0, 0.0, 0.0))
  var record = record_of(varied_touches() + [slipped])
  with_slip = record.fit() else panic("it's determined")
  expect (with_slip.tip - true_tip).length() > 1.0

  record.set_excluded(5, true)
  expect record.fit() == fit.solve(varied_touches())
  expect record.touches[5] == Touch { pose: slipped, is_excluded: true }

  record.set_excluded(5, false)
  expect record.fit() == with_slip
}

test "a touch can't be entered twice, even after it's excluded" {
  var record = record_of(varied_touches())
  expect record.add_touch(varied_touches()[1]) fails :repeats_touch(1)
  record.set_excluded(1, true)
  expect record.add_touch(varied_touches()[1]) fails :repeats_touch(1)
}

test "a check, however far off, leaves the fit exactly as it was" (check: Pose) {
  var record = record_of(varied_touches())
  record.add_check(check) catch _ { return }
  expect record.final_check() == check and record.fit() == fit.solve(varied_touches())
}

test "a check can't be entered again, as a touch or as a check" {
  var record = record_of(varied_touches())
  record.add_check(touch(150, 20, 100))
  expect record.add_touch(touch(150, 20, 100)) fails :repeats_check(0)
  expect record.add_check(touch(150, 20, 100)) fails :repeats_check(0)
}

test "a check can't join the fit by having its roll of 180° typed as -180°" {
  var record = record_of(varied_touches())
  check = touch(180, 20, 100)
  record.add_check(check)
  expect record.add_touch(Pose.rpy(Rpy { ..rpy_of(check), roll: -180 })) fails :repeats_check(0)
}

test "a slipped touch can't vouch for itself by being typed with other angles" {
  slipped = touch(90, 0, 0, vec3(0.0, 10.0, 10.0))
  var record = record_of([touch(0, 0, 0), touch(0, 0, 90), touch(0, 0, 180), slipped])
  expect record.add_touch(Pose.rpy(Rpy { ..rpy_of(slipped), roll: -270 })) fails :repeats_touch(3)
}

// Whether every part of a tool would be in the same place.
fn place_alike(a: Pose, b: Pose) -> Bool {
  [vec3(0.0, 0.0, 0.0), vec3(100.0, 0.0, 0.0), vec3(0.0, 100.0, 0.0)].all(
    part => (a.locate(part) - b.locate(part)).length() < 1e-6
  )
}

// Right angles spell only 24 rotations, in 729 ways, so drawn ones are often the same.
type Quarters = Int where -4 <= it <= 4
data Entry { angles: [Quarters; 3], is_raised: Bool, is_check: Bool }

test "a pose is refused as a repeat just when the wrist has been there, whatever its angles" (
  entries: List<Entry>,
) {
  var record = Record.new(), accepted = List<Pose>()
  for entry in entries {
    angles = entry.angles.map(quarters => Number.units(quarters * 900_000))
    z: Number = if entry.is_raised { 0.1001 } else { 0 }
    typed = Pose.rpy(Rpy { x: 0, y: 0, z, roll: angles[0], pitch: angles[1], yaw: angles[2] })
    is_repeat = accepted.any(earlier => place_alike(earlier, typed))
    (if entry.is_check { record.add_check(typed) } else { record.add_touch(typed) }) catch refusal {
      expect is_repeat == (refusal is :repeats_touch(_) | :repeats_check(_))
      continue
    }

    expect not is_repeat
    accepted.push(typed)
  }
}

fn half_turned(angle: Number) -> Number {
  if angle > 0 { angle - 180 } else { angle + 180 }
}

fn nudged(number: Number, step: Number) -> Number {
  if number > 0 { number - step } else { number + step }
}

test "any pose is a repeat by its other three angles, and is new if one number differs enough" (
  first: Rpy,
) {
  var record = record_of([Pose.rpy(first)])
  (roll, pitch, yaw) = (half_turned(first.roll), half_turned(-first.pitch), half_turned(first.yaw))
  expect record.add_touch(Pose.rpy(Rpy { ..first, roll, pitch, yaw })) fails :repeats_touch(0)

  for other in [
    Pose.rpy(Rpy { ..first, x: nudged(first.x, 0.1001) }),
    Pose.rpy(Rpy { ..first, y: nudged(first.y, 0.1001) }),
    Pose.rpy(Rpy { ..first, z: nudged(first.z, 0.1001) }),
    Pose.rpy(Rpy { ..first, roll: nudged(first.roll, 1) }),
    Pose.rpy(Rpy { ..first, pitch: nudged(first.pitch, 1) }),
    Pose.rpy(Rpy { ..first, yaw: nudged(first.yaw, 1) }),
  ] {
    expect record_of([Pose.rpy(first), other]) succeeds
  }
}

// How far a second reading is from the first, in ten-thousandths of a millimetre or a degree.
const drifts = [0, 1, -100, 1000, -1000, 999, 1001, -1001]
const turns = [0, 1, -5000, 9999, -9999, 10_000, -10_000, 10_001]

type Choice = Int where 0 <= it < 8
type Axis = Int where 0 <= it < 3

// Changing one of the three angles turns the wrist by just that much. Returns none if it would be
// out of range.
fn read_again(first: Rpy, drift: [Int], axis: Axis, turn: Int) -> Pose? {
  var angles: [Number; 3] = [first.roll, first.pitch, first.yaw]
  angles[axis] += Number.units(turn)
  :rpy(Rpy {
    x: try decimals.Coordinate.of(first.x + Number.units(drift[0])),
    y: try decimals.Coordinate.of(first.y + Number.units(drift[1])),
    z: try decimals.Coordinate.of(first.z + Number.units(drift[2])),
    roll: half_turned(angles[0]),
    pitch: half_turned(-angles[1]),
    yaw: half_turned(angles[2]),
  })
}

test "however a pose is entered, it's a repeat just when it's within 0.1 mm and under 1°" (
  first: Rpy,
  drift_choices: [Choice; 3],
  axis: Axis,
  format: Format,
  is_excluded: Bool,
) {
  drift = drift_choices.map(choice => drifts[choice])
  earlier = robot.converted(:rpy(first), format)
  elsewhere = robot.converted(:rpy(Rpy { ..first, x: if first.x > 0 { -1 } else { 1 } }), format)
  var touched = record_of([elsewhere, earlier]), checked = Record.new()
  touched.set_excluded(1, is_excluded)
  checked.add_check(earlier)
  checked.add_touch(elsewhere)

  for turn in turns {
    // Only degrees can spell a turn of exactly 1°. The next test has its neighbours in radians.
    if turn.abs() == 10_000 and format.rotation is not :degrees { continue }
    again = robot.converted(read_again(first, drift, axis, turn) else return, format)
    is_repeat = drift.all(units => units.abs() <= 1000) and turn.abs() < 10_000
    for (before, reason) in [
      (touched, Refusal.repeats_touch(1)),
      (checked, Refusal.repeats_check(0)),
    ] {
      var added = copy before, corrected = copy before, rechecked = copy before
      if is_repeat {
        expect refusal_of(() => added.add_touch(again)) == reason
        expect refusal_of(() => corrected.correct(0, again)) == reason
        expect refusal_of(() => rechecked.add_check(again)) == reason
      } else {
        expect added.add_touch(again) succeeds
        expect corrected.correct(0, again) succeeds
        expect rechecked.add_check(again) fails :too_near(0)
      }
    }
  }
}

fn refusal_of(enter: fn() fails Refusal) -> Refusal? {
  enter() catch refusal { return refusal }
  none
}

test "it's the whole turn that has to be under 1°, and not each angle" {
  var record = record_of([parser.parse("0 0 0 0 0 0", :rpy)])
  expect record.add_touch(parser.parse("0 0 0 0.7 0.7 0", :rpy)) fails :repeats_touch(0)
  expect record.add_touch(parser.parse("0 0 0 0.71 0.71 0", :rpy)) succeeds

  // A degree is 0.0174532925 radians.
  record = record_of([parser.parse("0 0 0 0 0 0", :ur)])
  expect record.add_touch(parser.parse("0 0 0 0.017453292 0 0", :ur)) fails :repeats_touch(0)
  expect record.add_touch(parser.parse("0 0 0 0.017453293 0 0", :ur)) succeeds
}

test "a check has to come from a new direction" {
  var record = record_of(varied_touches())
  expect record.add_check(touch(131, 0, 0)) fails :too_near(1)
  expect record.add_check(touch(130.0001, 0, 0)) fails :too_near(1)
  expect record.add_check(touch(-180, 0, 360, vec3(0.1001, 0.0, 0.0))) fails :too_near(0)
  record.add_check(touch(130, 0, 0))

  // An excluded touch's direction is free again, but not its numbers.
  record.set_excluded(1, true)
  expect record.add_check(varied_touches()[1]) fails :repeats_touch(1)
  record.add_check(touch(141, 0, 0))
}

test "a check's turn is judged to a millionth of a degree, so 10° in radians is enough" {
  // Ten degrees are 0.1745329252 radians.
  var record = record_of([parser.parse("0 0 0 0 0 0", :ur)])
  expect record.add_check(parser.parse("0 0 0 0.174532916 0 0", :ur)) fails :too_near(0)
  record.add_check(parser.parse("0 0 0 {each("0.174532917", "0.174532925")} 0 0", :ur))
}

test "the first touch fixes the attempt's format, even if it's excluded" {
  var record = record_of([parser.parse("588 66 206 0 0 180", :kuka)])
  record.set_excluded(0, each(true, false))
  expect record.add_touch(touch(90, 0, 0)) fails :other_format(:kuka)
  expect record.add_check(touch(90, 0, 0)) fails :other_format(:kuka)
  record.add_touch(parser.parse("588 256 84 0 0 90", :kuka))
}

test "a corrected touch gives the fit that it would have at first, and changes no other" (
  typo: Rpy,
  is_excluded: Bool,
) {
  index = each(0..5)
  var poses = varied_touches(), right = record_of(varied_touches())
  poses[index] = :rpy(typo)
  var record = record_of(poses) catch _ { return }
  record.set_excluded(index, is_excluded)
  right.set_excluded(index, is_excluded)

  record.correct(index, varied_touches()[index])
  expect record.fit() == right.fit() and suspects.find(record, 1) is none
  for other, touch in right.touches {
    replaced: List<Pose> = if other == index { [:rpy(typo)] } else { [] }
    expect record.touches[other] == Touch { ..touch, replaced }
  }
}

test "a correction is refused as a new touch is, but isn't compared with the touch itself" {
  var record = robot.checked_record()
  record.set_excluded(1, each(true, false))
  before = copy record
  expect record.correct(0, varied_touches()[1]) fails :repeats_touch(1)
  expect record.correct(0, robot.good_check()) fails :repeats_check(0)
  expect record.correct(0, parser.parse("1 2 3 4 5 6", :kuka)) fails :other_format(:rpy)
  expect record == before
  record.correct(0, touch(-180, 0, 0))
}

test "replaced poses are kept, oldest first, and aren't repeats" {
  typos: List<Pose> = [touch(10, 0, 0), touch(30, 0, 0), touch(50, 0, 0)]
  var record = record_of([typos[0], touch(180, 0, 0)])
  for pose in [typos[1], typos[2], touch(90, 0, 0)] { record.correct(0, pose) }
  record.add_touch(typos[0])
  record.correct(1, typos[1])
  record.add_check(typos[2])
  expect record.touches[0].replaced == typos
}
