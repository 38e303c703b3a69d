// The eigenvectors of a symmetric 3 by 3 matrix, and solving equations with them.
import vectors { vec3 }
import ./geometry { Matrix, Vector }

// The matrix multiplies `direction`, a unit vector, by `value`.
pub data Eigenpair { direction: Vector, value: F64 }

// Each sweep of Jacobi's method about doubles the correct digits, so this is more than enough.
const sweeps = 8

// Returns three perpendicular eigenvectors, the one with the smallest value first.
pub fn eigenpairs(matrix: Matrix) -> List<Eigenpair> {
  var basis: [Vector; 3] = [vec3(1.0, 0.0, 0.0), vec3(0.0, 1.0, 0.0), vec3(0.0, 0.0, 1.0)]
  for _ in 0..sweeps {
    for (i, j) in [(0, 1), (0, 2), (1, 2)] {
      (basis[i], basis[j]) = decoupled(matrix, basis[i], basis[j])
    }
  }

  var pairs = basis.map(direction => {
    Eigenpair { direction, value: direction.dot(matrix.apply(direction)) }
  })

  pairs.sort_by(pair => pair.value)
  pairs
}

// Turns two perpendicular vectors in their plane, until the matrix maps no part of one to the
// other.
fn decoupled(matrix: Matrix, a: Vector, b: Vector) -> (Vector, Vector) {
  coupling = a.dot(matrix.apply(b))
  if coupling == 0.0 { return (a, b) }
  angle = (2.0 * coupling / (a.dot(matrix.apply(a)) - b.dot(matrix.apply(b)))).atan() / 2.0
  (a * angle.cos() + b * angle.sin(), b * angle.cos() - a * angle.sin())
}

// Returns the vector that the matrix with these eigenpairs maps to `target`. It has no part along a
// direction that's left out of `pairs`.
pub fn solve(pairs: [Eigenpair], target: Vector) -> Vector {
  var solution: Vector = vectors.Vec3.zero()
  for pair in pairs {
    solution += pair.direction * (pair.direction.dot(target) / pair.value)
  }

  solution
}
