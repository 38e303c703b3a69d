import ./decimals { Coordinate }
import ./parser

test "a printed tip has lost nothing: typed as a position, it's the very same" (
  x: Coordinate,
  y: Coordinate,
  z: Coordinate,
) {
  rotations: List<(Format, Str)> = [
    (:rpy, " 0 0 0"),
    (:kuka, " A 0 B 0 C 0"),
    (:abb, "[1,0,0,0]"),
    (:ros, " 0 0 0 1"),
    (:ur, ""),
  ]

  for (format, rotation) in rotations {
    typed = parser.parse(line(Offset { x, y, z }, format) + rotation, format)
    expect typed.millimetres() == (x, y, z)
  }
}
