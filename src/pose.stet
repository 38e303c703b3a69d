// A wrist pose in each format: the numbers that were typed, and where they put the wrist.
import json { Json }
import vectors { vec3 }
import extra/space
import ./decimals { Component, Coordinate, Degrees, MetreCoordinate, Number, exact, to_float }
import ./formats { Format }
import ./geometry { Matrix, Orientation, Vector, from_angles }

// The wrist's position in millimetres, and its rotation: first by `roll` about the base's X axis,
// then by `pitch` about the base's Y axis, and last by `yaw` about the base's Z axis.
pub data Rpy {
  x: Coordinate,
  y: Coordinate,
  z: Coordinate,
  roll: Degrees,
  pitch: Degrees,
  yaw: Degrees,
}

// A is the yaw, B is the pitch and C is the roll.
pub data Kuka { x: Coordinate, y: Coordinate, z: Coordinate, a: Degrees, b: Degrees, c: Degrees }

pub data Abb {
  x: Coordinate,
  y: Coordinate,
  z: Coordinate,
  qw: Component,
  qx: Component,
  qy: Component,
  qz: Component,
} where is_near_unit(qw, qx, qy, qz)

pub data Ros {
  x: MetreCoordinate,
  y: MetreCoordinate,
  z: MetreCoordinate,
  qx: Component,
  qy: Component,
  qz: Component,
  qw: Component,
} where is_near_unit(qw, qx, qy, qz)

// The rotation vector lies along the turn's axis, and its length is the angle in radians.
pub data Ur {
  x: MetreCoordinate,
  y: MetreCoordinate,
  z: MetreCoordinate,
  rx: Component,
  ry: Component,
  rz: Component,
} where is_within_full_turn(rx, ry, rz)

pub fn is_near_unit(w: Component, x: Component, y: Component, z: Component) -> Bool {
  square(0.99) <= square(w) + square(x) + square(y) + square(z) <= square(1.01)
}

pub fn is_within_full_turn(x: Component, y: Component, z: Component) -> Bool {
  square(x) + square(y) + square(z) <= square(6.2832)
}

// This is exact, where floats could refuse a length that's just at its limit.
fn square(number: Component) -> i128 { i128(number.units) * i128(number.units) }

// A pose keeps its format and its numbers as they were typed, in the file too.
pub type Pose = rpy(Rpy) | kuka(Kuka) | abb(Abb) | ros(Ros) | ur(Ur)

pub Pose is Json { tag = :member("format") }

pub table Pose.format(self) -> Format {
  :rpy(_)  => :rpy
  :kuka(_) => :kuka
  :abb(_)  => :abb
  :ros(_)  => :ros
  :ur(_)   => :ur
}

// Returns the numbers in the order and the units in which they were typed.
pub fn Pose.numbers(self) -> List<F64> {
  match self {
    :rpy(Rpy { x, y, z, roll, pitch, yaw }) => [x, y, z, roll, pitch, yaw].map(to_float)
    :kuka(Kuka { x, y, z, a, b, c }) => [x, y, z, a, b, c].map(to_float)
    :abb(Abb { x, y, z, qw, qx, qy, qz }) =>
      [x, y, z].map(to_float) + [qw, qx, qy, qz].map(to_float)
    :ros(Ros { x, y, z, qx, qy, qz, qw }) =>
      [x, y, z].map(to_float) + [qx, qy, qz, qw].map(to_float)
    :ur(Ur { x, y, z, rx, ry, rz }) => [x, y, z].map(to_float) + [rx, ry, rz].map(to_float)
  }
}

// Returns a line that's read as exactly this pose.
pub fn Pose.line(self) -> Text {
  words = match self {
    :rpy(Rpy { x, y, z, roll, pitch, yaw }) => [x, y, z, roll, pitch, yaw].map(exact)
    :kuka(Kuka { x, y, z, a, b, c }) => [x, y, z, a, b, c].map(exact)
    :abb(Abb { x, y, z, qw, qx, qy, qz }) => [x, y, z].map(exact) + [qw, qx, qy, qz].map(exact)
    :ros(Ros { x, y, z, qx, qy, qz, qw }) => [x, y, z].map(exact) + [qx, qy, qz, qw].map(exact)
    :ur(Ur { x, y, z, rx, ry, rz }) => [x, y, z].map(exact) + [rx, ry, rz].map(exact)
  }

  words.join(" ")
}

// Returns the wrist's exact position.
pub fn Pose.millimetres(self) -> (Number, Number, Number) {
  match self {
    :rpy(Rpy { x, y, z, .. }) | :kuka(Kuka { x, y, z, .. }) | :abb(Abb { x, y, z, .. }) => (x, y, z)
    :ros(Ros { x, y, z, .. }) | :ur(Ur { x, y, z, .. }) =>
      (Number.units(x.units), Number.units(y.units), Number.units(z.units))
  }
}

pub fn Pose.position(self) -> Vector {
  (x, y, z) = @millimetres()
  vec3(to_float(x), to_float(y), to_float(z))
}

pub fn Pose.orientation(self) -> Orientation {
  match self {
    :rpy(pose) => from_angles(pose.roll, pose.pitch, pose.yaw)
    :kuka(pose) => from_angles(pose.c, pose.b, pose.a)
    :abb(Abb { qw, qx, qy, qz, .. }) | :ros(Ros { qw, qx, qy, qz, .. }) => {
      typed = space.Quat { parts: [to_float(qx), to_float(qy), to_float(qz), to_float(qw)] }
      typed.normalize() else panic("a pose's quaternion is nearly of length 1")
    }
    :ur(Ur { rx, ry, rz, .. }) =>
      space.Quat.from_rotation_vector(vec3(to_float(rx), to_float(ry), to_float(rz)))
  }
}

// Turns a vector in the wrist's frame into one in the base's.
pub fn Pose.rotation(self) -> Matrix { space.Mat3.from_quat(@orientation()) }

// Returns where the tool's tip is in the base's frame, given its offset in the wrist's.
pub fn Pose.locate(self, tip: Vector) -> Vector { @position() + @rotation().apply(tip) }
