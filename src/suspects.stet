// Finds the touches that look wrong. It only points them out: excluding one is up to the user.
//
// The fit leans toward a bad touch, so that touch needn't have the largest error. What gives it
// away is how much better the others agree without it.
import vectors { vec3 }
import extra/space
import ./decimals { to_float }
import ./fit
import ./pose { Pose }
import ./record { Record, Tolerance }
import ./symmetric
import ./verdict

// Along a direction with less freedom than this, a touch is the only evidence, and has no error.
const min_freedom = 1e-9

pub type Suspects {
  // The numbers of the touches that look wrong, counting from 1 as the user does.
  pub readonly numbers: List<Int>,
  // The poses in the fit, without the one that disagrees most.
  others: List<Pose>,
  tolerance: Tolerance,
} where not numbers.is_empty()

// Finds the touch in the fit that disagrees most with the rest, if it does so by more than the
// tolerance, and any other that would explain the errors about as well.
pub fn find(record: Record, tolerance: Tolerance) -> Suspects? {
  var poses = record.fitted_poses()
  drops = try drops_without_each(poses)
  worst = drops.find_max_by(drop => drop) else panic("a fit has touches")
  noise = to_float(tolerance) * to_float(tolerance)
  var numbers = List<Int>()
  for index, number in record.fitted_numbers() {
    if drops[index] > noise and drops[index] >= drops[worst] - noise { numbers.push(number) }
  }

  if numbers.is_empty() { return none }
  _ = poses.remove(worst)
  Suspects { numbers, others: poses, tolerance }
}

// Whether leaving out some one touch would give the others an RMS error within the tolerance.
pub fn Suspects.can_one_explain_errors(self) -> Bool {
  // Subtracting a wild typo's drop would leave too few digits, so the others are fitted again.
  verdict.is_within_tolerance(fit.least_rms_error(@others), @tolerance)
}

// Returns how far the sum of squared errors would fall without each pose, or none if there's no
// fit. For a touch with the error e and the leverage H, that's eᵀ(I - H)⁻¹e, so nothing is fitted
// again.
fn drops_without_each(poses: [Pose]) -> List<F64>? {
  found = try fit.solve(poses)
  spread = fit.spread_of(poses)
  information = symmetric.eigenpairs(spread.information)

  // Each touch's share in the fixed point takes up 1/n of its freedom.
  rest = 1.0 - 1.0 / F64(poses.size)
  poses.map(pose => {
    deviation = pose.rotation() - spread.mean
    rows = deviation.transpose()
    pull_on_tip = space.Mat3 {
      x: symmetric.solve(information, rows.x),
      y: symmetric.solve(information, rows.y),
      z: symmetric.solve(information, rows.z),
    }

    freedom = space.Mat3.from_scale(vec3(rest, rest, rest)) - deviation.times(pull_on_tip)
    free = symmetric.eigenpairs(freedom).filter(pair => pair.value > min_freedom)
    error = pose.locate(found.tip) - found.point
    error.dot(symmetric.solve(free, error))
  })
}
