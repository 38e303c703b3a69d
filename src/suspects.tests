import ./robot { Slip, four_touches, record_of, rounded, slipped, touch, varied_touches }

// Returns the numbers of the touches that look wrong.
fn suspicious(poses: [Pose], tolerance: F64) -> List<Int> {
  found = find(record_of(poses), rounded(tolerance)) else return []
  found.numbers
}

fn can_one_explain_errors(poses: [Pose], tolerance: F64) -> Bool {
  found = find(record_of(poses), rounded(tolerance)) else panic("a touch looks wrong")
  found.can_one_explain_errors()
}

fn squared_errors(poses: [Pose]) -> F64? {
  found = try fit.solve(poses)
  poses.sum(pose => found.error_at(pose).powi(2))
}

test "the shortcut agrees with fitting again without each touch" (slips: List<Slip>) {
  poses = slips.map(slip => slip.pose())
  drops = drops_without_each(poses) else return
  with_all = squared_errors(poses) else panic("there's a fit")
  for index, drop in drops {
    others = poses[..index] + poses[index + 1..]
    expect (with_all - (squared_errors(others) else continue) - drop).abs() < 0.001
  }
}

// Returns how much better the other touches agree without this one, by fitting them again.
fn gain_without(poses: [Pose], index: Size) -> F64 {
  with_all = squared_errors(poses) else panic("there's a fit")
  with_all - (squared_errors(poses[..index] + poses[index + 1..]) else panic("there still is"))
}

test "a touch is suspicious just when leaving it out gains more than the tolerance squared" {
  var poses = varied_touches()
  poses[0] = slipped(poses[0], vec3(0.0, each(0.3, 6.0), 0.0))
  limit = gain_without(poses, 0).sqrt()
  expect suspicious(poses, limit * 0.99).has(1)
  expect suspicious(poses, limit * 1.01).is_empty()
}

test "of two slips, the lesser shows too only if it's within the tolerance squared of the greater" {
  var poses = varied_touches() + [touch(150, 20, 100), touch(170, 0, 170)]
  poses[0] = slipped(poses[0], vec3(10.0, 0.0, 0.0))
  poses[5] = slipped(poses[5], vec3(0.0, 9.0, 0.0))
  limit = (gain_without(poses, 0) - gain_without(poses, 5)).sqrt()
  expect suspicious(poses, limit * 0.99) == [1]
  expect suspicious(poses, limit * 1.01) == [1, 6]
}

test "touches within the tolerance aren't suspicious" {
  var poses = varied_touches()
  expect suspicious(poses, 1.0).is_empty()
  poses[2] = slipped(poses[2], vec3(0.5, -0.5, 0.5))
  expect suspicious(poses, 1.0).is_empty()
  expect suspicious(poses, 0.1).has(3)
}

test "one slip is pinned on the touch that slipped, and on no other" {
  culprit = each(0..5)
  var poses = varied_touches()
  slip = each(vec3(10.0, 0.0, 0.0), vec3(0.0, -10.0, 0.0), vec3(0.0, 0.0, 10.0))
  poses[culprit] = slipped(poses[culprit], slip)
  expect suspicious(poses, 1.0) == [culprit + 1]
}

test "a slip is found even where another touch has the larger error" {
  // The last touch is far from the others, so the fit follows it closely.
  poses = [
    touch(0, 0, 0),
    touch(20, 0, 0),
    touch(0, 20, 0),
    touch(-20, 0, 0),
    touch(0, -80, 0, vec3(20.0, 0.0, 0.0)),
  ]

  found = fit.solve(poses) else panic("there's a fit")
  expect poses.find_max_by(pose => found.error_at(pose)) != 4
  expect suspicious(poses, 1.0) == [5]
}

test "when either of two touches could be wrong, both are suspicious" {
  // Only the last two say where the tip is along Z, and they disagree about just that.
  tilted = touch(90, 0, 0)
  poses = [
    touch(0, 0, 0),
    touch(0, 0, 90),
    touch(0, 0, 180),
    tilted,
    slipped(tilted, vec3(0.0, 5.0, 5.0)),
  ]
  expect suspicious(poses, 1.0) == [4, 5]
}

test "nothing is suspicious until there's a fit" {
  expect suspicious([], 1.0).is_empty()
  expect suspicious([touch(0, 0, 0), touch(0, 0, 0, vec3(50.0, 0.0, 0.0))], 1.0).is_empty()
}

test "one touch explains the errors even if the others leave the tip undetermined" {
  twists: List<Pose> = [touch(0, 0, 0), touch(0, 0, 90), touch(0, 0, 180)]
  var poses = twists + [touch(90, 0, 0, vec3(20.0, 0.0, 0.0))]
  expect suspicious(poses, 1.0).has(4) and can_one_explain_errors(poses, 1.0)

  // No tip can take up a slip along the twists' axis. This one leaves an RMS error of √18 mm.
  poses[0] = slipped(poses[0], vec3(0.0, 0.0, 9.0))
  expect can_one_explain_errors(poses, 4.25) and not can_one_explain_errors(poses, 4.24)
}

test "one wild typo explains the errors, at the tightest tolerance" {
  culprit = each(0..5)
  var poses = varied_touches()
  poses[culprit] = slipped(poses[culprit], vec3(900_000.0, 0.0, 0.0))
  expect can_one_explain_errors(poses, 0.0001)
}

test "others whose RMS error is exactly the tolerance are within it" {
  mm = each(0.1, 0.3, 1.0)
  shaky =
    four_touches().flat_map(pose => [mm, -mm].map(slip => slipped(pose, vec3(slip, 0.0, 0.0))))
  poses = shaky + [touch(0, 0, 0, vec3(30.0, 0.0, 0.0))]
  for ordered in [poses, poses.reversed()] {
    expect can_one_explain_errors(ordered, mm) and not can_one_explain_errors(ordered, mm - 0.0001)
  }
}
