// Suggests the direction for the next touch.
//
// The wizard doesn't know what the robot can reach, so it only considers a short list of turns away
// from the most central touch. Each can be made with one or two of a pendant's jog keys.
import vectors { vec3 }
import extra/space
import ./fit { Spread }
import ./pose { Degrees, Pose, Orientation, Rpy, Vector }
import ./symmetric

// A direction within this many degrees of a touch isn't a new one.
const min_novelty = 15.0

// Added to the information in every direction, so that two choices can be compared even if both
// leave the tip undetermined.
const prior_information = 0.01

pub table Axis | title: Str | direction: Vector {
  x            | "X"        | vec3(1.0, 0.0, 0.0)
  y            | "Y"        | vec3(0.0, 1.0, 0.0)
  z            | "Z"        | vec3(0.0, 0.0, 1.0)
}

// A turn about one of the base's axes.
pub data Turn { axis: Axis, degrees: Int }

const tilts = [
  Turn { axis: :x, degrees: 40 },
  Turn { axis: :x, degrees: -40 },
  Turn { axis: :y, degrees: 40 },
  Turn { axis: :y, degrees: -40 },
]

const twists = [Turn { axis: :z, degrees: 60 }, Turn { axis: :z, degrees: -60 }]

// Making these turns from the pose at index `from` gives these angles, to the nearest degree.
pub data Suggestion { from: Size, turns: List<Turn>, roll: Degrees, pitch: Degrees, yaw: Degrees }

// Returns the new direction that would leave the tip least uncertain. Returns none if there's no
// touch to start from, or if every direction on the list has been used.
pub fn suggest(poses: [Pose]) -> Suggestion? {
  if poses.is_empty() { return none }
  spread = fit.spread_of(poses)
  from =
    poses.find_min_by(pose => without_noise(off_center(spread, pose))) else panic("there are poses")
  orientations = poses.map(pose => pose.orientation())
  moves()
    .map(turns => suggestion_of(from, orientations[from], turns))
    .filter(choice => is_new(choice.pose().orientation(), orientations))
    .min_by(choice => without_noise(uncertainty(poses + [choice.pose()])))
}

fn is_new(orientation: Orientation, used: [Orientation]) -> Bool {
  used.all(other => pose.degrees_between(other, orientation) >= min_novelty)
}

fn moves() -> List<List<Turn>> {
  var all = List<List<Turn>>()
  for turn in tilts { all.push([turn]) }
  for twist in twists {
    all.push([twist])
    for tilt in tilts { all.push([tilt, twist]) }
  }

  all
}

// Choices are often equal by symmetry. This makes those true ties, which the earlier one wins.
fn without_noise(score: F64) -> F64 { score.round_to(9) }

fn off_center(spread: Spread, pose: Pose) -> F64 {
  away = pose.rotation() - spread.mean
  away.x.length_squared() + away.y.length_squared() + away.z.length_squared()
}

fn suggestion_of(from: Size, start: Orientation, turns: [Turn]) -> Suggestion {
  var orientation = start
  for turn in turns {
    step = space.Quat.from_rotation_vector(turn.axis.direction * F64(turn.degrees).to_radians())
    orientation = step.times(orientation)
  }

  (yaw, pitch, roll) = orientation.to_euler(:zyx)
  Suggestion {
    from,
    turns: copy turns,
    roll: whole_degrees(roll),
    pitch: whole_degrees(pitch),
    yaw: whole_degrees(yaw),
  }
}

fn whole_degrees(radians: F64) -> Degrees {
  pose.Number.from_float(radians.to_degrees().round(), :half_even) else panic("an angle is finite")
}

// The position doesn't affect how much a touch adds.
fn Suggestion.pose(self) -> Pose {
  :rpy(Rpy { x: 0, y: 0, z: 0, roll: @roll, pitch: @pitch, yaw: @yaw })
}

// The tip's variance, summed over three directions, for each unit of variance in the touches.
fn uncertainty(poses: [Pose]) -> F64 {
  pairs = symmetric.eigenpairs(fit.spread_of(poses).information)
  pairs.sum(pair => 1.0 / (pair.value + prior_information))
}
