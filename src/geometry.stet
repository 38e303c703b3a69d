// Vectors and rotations, in floats.
import vectors
import extra/space
import ./decimals { Degrees, to_float }

pub type Vector = vectors.Vec3<F64>
pub type Matrix = space.Mat3<F64>
pub type Orientation = space.Quat<F64>

// Turns about the base's X axis, then about its Y, and last about its Z.
pub fn from_angles(roll: Degrees, pitch: Degrees, yaw: Degrees) -> Orientation {
  // extra/space turns about the moving axes, which is the same in the opposite order.
  space.Quat.from_euler(:zyx, radians(yaw), radians(pitch), radians(roll))
}

fn radians(angle: Degrees) -> F64 { to_float(angle).to_radians() }

// Returns the size of the smallest turn from one orientation to the other.
pub fn degrees_between(a: Orientation, b: Orientation) -> F64 {
  a.inverse().times(b).to_rotation_vector().length().to_degrees()
}
