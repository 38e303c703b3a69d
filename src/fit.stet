// Finds the tip by least squares.
//
// Each touch, with rotation R and position p, says that R·tip + p is the same fixed point. For any
// tip, the best point is the mean of those, so taking away the means leaves three unknowns:
//
//     (R - mean R)·tip = -(p - mean p)
//
// The normal equations of that have the matrix Σ (R - mean R)ᵀ(R - mean R), which is called the
// information here. It's singular exactly when the rotations leave the tip undetermined.
import vectors
import extra/space
import ./geometry { Matrix, Vector }
import ./pose { Pose }
import ./symmetric

// With less information than this along some direction, 1 mm of error could move the tip by 100 mm,
// and the rounding of the typed angles could be all that determines it.
const min_information = 1e-4

// This little is just the floats' own error, where there's really none.
const no_information = 1e-9

// How varied some poses' rotations are. Their positions play no part in that.
pub data Spread { mean: Matrix, information: Matrix }

pub fn spread_of(poses: [Pose]) -> Spread {
  require not poses.is_empty()

  rotations = poses.map(pose => pose.rotation())
  mean = matrix_sum(rotations) / F64(poses.size)
  information = matrix_sum(rotations.map(rotation => squared(rotation - mean)))
  Spread { mean, information }
}

pub data Fit {
  // The tip's offset in the wrist's frame.
  tip: Vector,
  // The fixed point in the base's frame.
  point: Vector,
  // The furthest that errors in the touches can move the tip, for each millimetre of their root sum
  // of squares.
  error_gain: F64,
  rms_error: F64,
}

// Returns none if the poses leave the tip undetermined.
pub fn solve(poses: [Pose]) -> Fit? {
  if poses.is_empty() { return none }
  spread = spread_of(poses)
  pairs = symmetric.eigenpairs(spread.information)
  if pairs[0].value < min_information { return none }
  (tip, point, rms_error) = solve_along(pairs, spread.mean, poses)
  Fit { tip, point, error_gain: 1.0 / pairs[0].value.sqrt(), rms_error }
}

// Returns the least RMS error that any tip gives these poses, even if they leave it undetermined.
pub fn least_rms_error(poses: [Pose]) -> F64 {
  spread = spread_of(poses)
  pairs = symmetric.eigenpairs(spread.information).filter(pair => pair.value > no_information)
  (_, _, rms_error) = solve_along(pairs, spread.mean, poses)
  rms_error
}

// Returns the best tip along these directions of the information, its point and its RMS error.
fn solve_along(pairs: [symmetric.Eigenpair], mean: Matrix, poses: [Pose]) -> (Vector, Vector, F64) {
  center = vector_sum(poses.map(pose => pose.position())) / F64(poses.size)
  pulls = poses.map(pose => (pose.rotation() - mean).transpose().apply(center - pose.position()))
  tip = symmetric.solve(pairs, vector_sum(pulls))
  point = center + mean.apply(tip)
  squared_errors = poses.sum(pose => (pose.locate(tip) - point).length_squared())
  (tip, point, (squared_errors / F64(poses.size)).sqrt())
}

// Returns how far from the fixed point this pose puts the tip.
pub fn Fit.error_at(self, pose: Pose) -> F64 { (pose.locate(@tip) - @point).length() }

// Returns the index of a pose without which the error gain would be above the limit.
pub fn find_indispensable(poses: [Pose], max_gain: F64) -> Size? {
  require poses.size >= 2

  spread = spread_of(poses)

  // Taking a pose away also moves the mean, which this factor accounts for.
  weight = F64(poses.size) / F64(poses.size - 1)
  poses.find_where(pose => {
    rest = spread.information - squared(pose.rotation() - spread.mean) * weight
    symmetric.eigenpairs(rest)[0].value * max_gain * max_gain < 1.0
  })
}

fn squared(matrix: Matrix) -> Matrix { matrix.transpose().times(matrix) }

fn matrix_sum(matrices: [Matrix]) -> Matrix {
  var total: Matrix = space.Mat3.from_scale(vectors.Vec3.zero())
  for matrix in matrices { total += matrix }
  total
}

fn vector_sum(parts: [Vector]) -> Vector {
  var total: Vector = vectors.Vec3.zero()
  for part in parts { total += part }
  total
}
