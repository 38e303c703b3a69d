// The ways in which robots write a pose.

pub table Format | headings: Str {
  rpy            | "X Y Z Roll Pitch Yaw"
  kuka           | "X Y Z A B C"
}

// Returns the names of a pose's numbers, in the order that they're typed.
pub fn Format.names(self) -> Str {
  if self is :rpy { "X Y Z roll pitch yaw" } else { @headings }
}
