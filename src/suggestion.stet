// Suggests the direction for the next touch.
//
// The wizard doesn't know what the robot can reach, so it only considers a short list of turns away
// from the most central touch. Each can be made with one or two of a pendant's jog keys.
import vectors { vec3 }
import extra/space
import ./decimals { Degrees, exact }
import ./fit { Spread }
import ./formats { Format }
import ./geometry { Orientation, Vector }
import ./pose { Pose, Rpy }
import ./symmetric
import ./wording { fixed }

// A direction within this many degrees of a touch isn't a new one.
const min_novelty = 15.0

// Added to the information in every direction, so that two choices can be compared even if both
// leave the tip undetermined.
const prior_information = 0.01

pub table Axis | title: Str | direction: Vector {
  x            | "X"        | vec3(1.0, 0.0, 0.0)
  y            | "Y"        | vec3(0.0, 1.0, 0.0)
  z            | "Z"        | vec3(0.0, 0.0, 1.0)
}

// A turn about one of the base's axes.
pub data Turn { axis: Axis, degrees: Int }

const tilts = [
  Turn { axis: :x, degrees: 40 },
  Turn { axis: :x, degrees: -40 },
  Turn { axis: :y, degrees: 40 },
  Turn { axis: :y, degrees: -40 },
]

const twists = [Turn { axis: :z, degrees: 60 }, Turn { axis: :z, degrees: -60 }]

// Making these turns from the pose at index `from` gives these angles, to the nearest degree.
pub data Suggestion { from: Size, turns: List<Turn>, roll: Degrees, pitch: Degrees, yaw: Degrees }

// Returns the new direction that would leave the tip least uncertain. Returns none if there's no
// touch to start from, or if every direction on the list has been used.
pub fn suggest(touches: [Pose]) -> Suggestion? {
  if touches.is_empty() { return none }
  poses = touches.map(in_degrees)
  spread = fit.spread_of(poses)
  from =
    poses.find_min_by(pose => without_noise(off_center(spread, pose))) else panic("there are poses")
  orientations = poses.map(pose => pose.orientation())
  moves()
    .map(turns => suggestion_of(from, orientations[from], turns))
    .filter(choice => is_new(choice.pose().orientation(), orientations))
    .min_by(choice => without_noise(uncertainty(poses[..] + [choice.pose()])))
}

// Rounds the rotation as if it had been typed in degrees. Otherwise the last digit of a number such
// as 3.1415927 would break a tie, and the suggestion would depend on the format.
fn in_degrees(touch: Pose) -> Pose {
  if touch.format().rotation is :degrees { return touch }
  (yaw, pitch, roll) = touch.orientation().to_euler(:zyx)
  turned_by(to_degrees(roll, 4), to_degrees(pitch, 4), to_degrees(yaw, 4))
}

fn is_new(orientation: Orientation, used: [Orientation]) -> Bool {
  used.all(other => geometry.degrees_between(other, orientation) >= min_novelty)
}

fn moves() -> List<List<Turn>> {
  var all = List<List<Turn>>()
  for turn in tilts { all.push([turn]) }
  for twist in twists {
    all.push([twist])
    for tilt in tilts { all.push([tilt, twist]) }
  }

  all
}

// Choices are often equal by symmetry. This makes those true ties, which the earlier one wins.
fn without_noise(score: F64) -> F64 { score.round_to(9) }

fn off_center(spread: Spread, pose: Pose) -> F64 {
  away = pose.rotation() - spread.mean
  away.x.length_squared() + away.y.length_squared() + away.z.length_squared()
}

fn suggestion_of(from: Size, start: Orientation, turns: [Turn]) -> Suggestion {
  var orientation = start
  for turn in turns {
    step = space.Quat.from_rotation_vector(turn.axis.direction * F64(turn.degrees).to_radians())
    orientation = step.times(orientation)
  }

  (yaw, pitch, roll) = orientation.to_euler(:zyx)
  Suggestion {
    from,
    turns: copy turns,
    roll: to_degrees(roll, 0),
    pitch: to_degrees(pitch, 0),
    yaw: to_degrees(yaw, 0),
  }
}

fn to_degrees(radians: F64, places: Int) -> Degrees {
  decimals.Number.from_float(radians.to_degrees().round_to(places), :half_even)
    else panic("an angle is finite")
}

// The position doesn't affect how much a touch adds.
fn turned_by(roll: Degrees, pitch: Degrees, yaw: Degrees) -> Pose {
  :rpy(Rpy { x: 0, y: 0, z: 0, roll, pitch, yaw })
}

fn Suggestion.pose(self) -> Pose { turned_by(@roll, @pitch, @yaw) }

// Returns the rotation's numbers, with their names, in the order that they're typed.
pub fn Suggestion.spelled_in(self, format: Format) -> Text {
  orientation = @pose().orientation()
  [x, y, z, w] = orientation.parts
  (qx, qy, qz, qw) = (fixed(x, 4), fixed(y, 4), fixed(z, 4), fixed(w, 4))
  turn = orientation.to_rotation_vector()
  match format {
    :rpy => "roll {exact(@roll)}, pitch {exact(@pitch)}, yaw {exact(@yaw)}"
    :kuka => "A {exact(@yaw)}, B {exact(@pitch)}, C {exact(@roll)}"
    :abb => "QW {qw}, QX {qx}, QY {qy}, QZ {qz}"
    :ros => "QX {qx}, QY {qy}, QZ {qz}, QW {qw}"
    :ur => "RX {fixed(turn.x, 4)}, RY {fixed(turn.y, 4)}, RZ {fixed(turn.z, 4)}"
  }
}

// The tip's variance, summed over three directions, for each unit of variance in the touches.
fn uncertainty(poses: [Pose]) -> F64 {
  pairs = symmetric.eigenpairs(fit.spread_of(poses).information)
  pairs.sum(pair => 1.0 / (pair.value + prior_information))
}
