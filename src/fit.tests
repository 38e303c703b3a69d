import vectors { vec3 }
import ./decimals { Degrees, to_float }
import ./parser
import ./pose { Rpy }
import ./robot { Angles, Slip, rounded, rpy_of, touch, true_point, true_tip, varied_touches }

fn solved(poses: [Pose]) -> Fit { solve(poses) else panic("the poses determine the tip") }

test "a case that was worked out by hand" {
  // A tool 100 mm along Z touches the origin from above, and from two sides.
  fit = solved(
    ["0 0 100 180 0 0", "0 100 0 90 0 0", "-100 0 0 0 90 0"].map(line => parser.parse(line, :rpy))
  )
  expect (fit.tip - vec3(0.0, 0.0, 100.0)).length() < 1e-9
  expect fit.point.length() < 1e-9 and fit.rms_error < 1e-9
}

test "exact touches give the true tip and point" (more: List<Angles>) {
  fit = solved(varied_touches() + more.map(each => touch(each.roll, each.pitch, each.yaw)))
  expect (fit.tip - true_tip).length() < 0.001 and (fit.point - true_point).length() < 0.001
}

// The sum of squares is convex, so it's least where its slope in all six unknowns is zero.
test "no other tip or point has a smaller sum of squared errors" (poses: List<Pose>) {
  fit = solve(poses) else return
  var by_tip = vec3(0.0, 0.0, 0.0), by_point = vec3(0.0, 0.0, 0.0), squares = 0.0
  for pose in poses {
    miss = pose.rotation().apply(fit.tip) + pose.position() - fit.point
    expect (fit.error_at(pose) - miss.length()).abs() < 1e-6
    by_tip += pose.rotation().transpose().apply(miss)
    by_point += miss
    squares += miss.length_squared()
  }

  expect by_tip.length() < 1e-5 and by_point.length() < 1e-5
  expect (fit.rms_error - (squares / F64(poses.size)).sqrt()).abs() < 1e-6
}

test "fewer than three rotations never determine the tip" (a: Pose, b: Pose, picks: List<Bool>) {
  expect solve(picks.map(pick => if pick { a } else { b })) is none
}

test "turns about a single axis never determine the tip" (
  start: Pose,
  axis: [i8; 3],
  turns: List<(Degrees, Rpy)>,
) {
  first = space.Quat.from_mat3(start.rotation()) else panic("it's a rotation")
  direction = vec3(F64(axis[0]), F64(axis[1]), F64(axis[2]))
  var poses = [start].map(pose => pose)
  for (degrees, place) in turns {
    turn = space.Quat.from_axis_angle(direction, to_float(degrees).to_radians()) else continue
    (yaw, pitch, roll) = turn.times(first).to_euler(:zyx)
    poses.push(:rpy(Rpy {
      ..place,
      roll: rounded(roll.to_degrees()),
      pitch: rounded(pitch.to_degrees()),
      yaw: rounded(yaw.to_degrees()),
    }))
  }

  expect solve(poses) is none
}

test "at a pitch of 90°, roll and yaw turn about the same axis" {
  expect solve([touch(0, 90, 0), touch(40, 90, 0), touch(0, 90, 70), touch(-50, 90, 30)]) is none
}

test "slips never move the tip further than the error gain says" (slips: List<Slip>) {
  poses = slips.map(slip => slip.pose())
  squares = slips.sum(slip => slip.miss().length_squared())
  fit = solve(poses) else return
  rounding = 0.0001 * F64(poses.size).sqrt()
  expect (fit.tip - true_tip).length() <= fit.error_gain * (squares.sqrt() + rounding)
}

fn tilted_each_way(tilt: Degrees) -> List<Pose> {
  [touch(tilt, 0, 0), touch(-tilt, 0, 0), touch(0, tilt, 0), touch(0, -tilt, 0)]
}

// Measures the gain without any eigenvalues: the tip is linear in the positions, so moving each of
// them in turn gives the whole map, and power iteration finds the most that it stretches.
test "some slips do move the tip as far as the error gain says" (angles: List<Angles>) {
  poses = angles.first_items(8).map(each => touch(each.roll, each.pitch, each.yaw))
  fit = solve(poses) else return
  var moves = List<Vector>()
  for index, pose in poses.map(rpy_of) {
    for moved in [
      Rpy { ..pose, x: pose.x + 1 },
      Rpy { ..pose, y: pose.y + 1 },
      Rpy { ..pose, z: pose.z + 1 },
    ] {
      moves.push(solved(poses[..index] + [Pose.rpy(moved)] + poses[index + 1..]).tip - fit.tip)
    }
  }

  var furthest = 0.0
  for start in [vec3(1.0, 0.0, 0.0), vec3(0.0, 1.0, 0.0), vec3(0.0, 0.0, 1.0)] {
    var direction = start
    for _ in 0..200 {
      stretched = vector_sum(moves.map(move => move * move.dot(direction)))
      furthest = max(furthest, stretched.length().sqrt())
      direction = stretched / stretched.length()
    }
  }

  expect (furthest / fit.error_gain - 1.0).abs() < 0.01
}

test "an error gain that was worked out by hand" {
  fit = solved(tilted_each_way(30))

  // Along X, the two pitches move the tip by ±sin 30°, and each touch is (1 - cos 30°) / 2 from the
  // mean.
  information = 2.0 * 0.25 + (1.0 - 0.75.sqrt()).powi(2)
  expect (fit.error_gain - 1.0 / information.sqrt()).abs() < 1e-9
}

// For a small tilt of t radians, the gain of these four poses is 1 / (t √2).
test "there's a fit only while 1 mm of error could move the tip by at most 100 mm" {
  expect solved(tilted_each_way(0.41)).error_gain.round() == 99.0
  expect solve(tilted_each_way(0.4)) is none
}

test "an indispensable pose is one that the fit is poor without" (poses: List<Pose>) {
  if poses.size < 2 { return }
  is_needed = List.filled_by(poses.size, index => {
    not (solve(poses[..index] + poses[index + 1..]) is some(rest) and rest.error_gain <= 5.0)
  })

  expect find_indispensable(poses, 5.0) == is_needed.find(true)
}
