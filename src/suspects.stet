// Finds the touches that look wrong. It only points them out: excluding one is up to the user.
//
// The fit leans toward a bad touch, so that touch needn't have the largest error. What gives it
// away is how much better the others agree without it.
import vectors { vec3 }
import extra/space
import ./fit
import ./pose { Pose }
import ./symmetric

// Along a direction with less freedom than this, a touch is the only evidence, and has no error.
const min_freedom = 1e-9

// Returns whether each pose is suspicious. That's the one that disagrees most with the rest, if it
// does so by more than the tolerance, and any other that would explain the errors about as well.
pub fn find(poses: [Pose], tolerance: F64) -> List<Bool> {
  drops = drops_without_each(poses) else return List.filled(poses.size, false)
  largest = drops.max_by(drop => drop) else panic("a fit has touches")
  noise = tolerance * tolerance
  drops.map(drop => drop > noise and drop >= largest - noise)
}

// Whether leaving out some one pose would give the others an RMS error within the tolerance. The
// poses must have a fit.
pub fn can_one_explain_errors(poses: [Pose], tolerance: F64) -> Bool {
  drops = drops_without_each(poses) else panic("the poses have a fit")
  worst = drops.find_max_by(drop => drop) else panic("a fit has touches")

  // Subtracting a wild typo's drop would leave too few digits, so the others are fitted again.
  fit.is_within(fit.least_rms_error(poses[..worst] + poses[worst + 1..]), tolerance)
}

// Returns how far the sum of squared errors would fall without each pose, or none if there's no
// fit. For a touch with the error e and the leverage H, that's eᵀ(I - H)⁻¹e, so nothing is fitted
// again.
fn drops_without_each(poses: [Pose]) -> List<F64>? {
  found = try fit.solve(poses)
  spread = fit.spread_of(poses)
  information = symmetric.eigenpairs(spread.information)

  // Each touch's share in the fixed point takes up 1/n of its freedom.
  rest = 1.0 - 1.0 / F64(poses.size)
  poses.map(pose => {
    deviation = pose.rotation() - spread.mean
    rows = deviation.transpose()
    pull_on_tip = space.Mat3 {
      x: symmetric.solve(information, rows.x),
      y: symmetric.solve(information, rows.y),
      z: symmetric.solve(information, rows.z),
    }

    freedom = space.Mat3.from_scale(vec3(rest, rest, rest)) - deviation.times(pull_on_tip)
    free = symmetric.eigenpairs(freedom).filter(pair => pair.value > min_freedom)
    error = pose.locate(found.tip) - found.point
    error.dot(symmetric.solve(free, error))
  })
}
