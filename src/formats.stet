// The ways in which robots write a pose.

// The table of touches shows a number with this many `places`, padded to this `width`.
pub table Unit | symbol: Str | places: Int | width: Size {
  millimetres  | "mm"        | 2           | 8
  metres       | "m"         | 4           | 7
}

pub table Rotation | places: Int | width: Size {
  degrees          | 2           | 7
  quaternion       | 3           | 6
  radians          | 4           | 7
}

pub table Format | unit: Unit   | rotation: Rotation | headings: Str {
  rpy            | :millimetres | :degrees           | "X Y Z Roll Pitch Yaw"
  kuka           | :millimetres | :degrees           | "X Y Z A B C"
  abb            | :millimetres | :quaternion        | "X Y Z QW QX QY QZ"
  ros            | :metres      | :quaternion        | "X Y Z QX QY QZ QW"
  ur             | :metres      | :radians           | "X Y Z RX RY RZ"
}

// Returns the names of a pose's numbers, in the order that they're typed.
pub fn Format.names(self) -> Str {
  if self is :rpy { "X Y Z roll pitch yaw" } else { @headings }
}

// Names the units in the table of touches.
pub table Format.units(self) -> Str {
  :rpy or :kuka => "mm and degrees"
  :abb          => "mm and a quaternion"
  :ros          => "metres and a quaternion, with errors in mm"
  :ur           => "metres and radians, with errors in mm"
}

pub fn Format.count_in_words(self) -> Str {
  if @rotation is :quaternion { "seven" } else { "six" }
}

// The smallest window has no room for one that's longer than rpy's.
pub fn Format.explanation(self) -> Text {
  rotation: Str = match self {
    :rpy => "roll, pitch and yaw in degrees about the base's fixed X, Y and Z axes, in that order"
    :kuka => "A, B and C in degrees, which are its yaw, pitch and roll"
    :abb => "rotation as a quaternion, in the order W X Y Z"
    :ros => "rotation as a quaternion, in the order X Y Z W"
    :ur => "rotation vector, RX, RY and RZ, in radians"
  }

  "A pose is {@count_in_words()} numbers: the wrist's X, Y and Z in {@unit.name}, then its {rotation}."
}

pub table Format.example(self) -> Str {
  :rpy  => "588.1 66.1 206 180 0 0"
  :kuka => `{X 588.1, Y 66.1, Z 206, A 0, B 0, C 180}`
  :abb  => "[[588.1,66.1,206],[0,1,0,0]]"
  :ros  => "0.5881 0.0661 0.206 1 0 0 0"
  :ur   => "p[0.5881, 0.0661, 0.206, 3.1415927, 0, 0]"
}
