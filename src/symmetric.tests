import extra/space
import ./pose { Pose }

// Small whole values often repeat or are zero, which are the hard cases.
test "a matrix's eigenpairs are found, in order" (axes: Pose, values: [u8; 3]) {
  scale = space.Mat3.from_scale(vec3(F64(values[0]), F64(values[1]), F64(values[2])))
  matrix = axes.rotation().times(scale).times(axes.rotation().transpose())
  pairs = eigenpairs(matrix)
  for index, expected in values.sorted() {
    Eigenpair { direction, value } = pairs[index]
    expect (value - F64(expected)).abs() < 1e-11
    expect (direction.length() - 1.0).abs() < 1e-13
    expect direction.dot(pairs[(index + 1) % 3].direction).abs() < 1e-13
    expect (matrix.apply(direction) - direction * value).length() < 1e-11
  }
}
