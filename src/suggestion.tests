import ./decimals
import ./geometry
import ./nearness
import ./parser
import ./robot { converted, record_of, touch }
import ./verdict

fn suggested(poses: [Pose]) -> Pose {
  next = suggest(poses) else panic("there's a direction left")
  touch(next.roll, next.pitch, next.yaw)
}

test "from any first touch, three suggestions are enough to trust the fit" (first: Pose) {
  var poses: List<Pose> = [first]
  for _ in 0..3 { poses.push(converted(suggested(poses), first.format())) }
  expect verdict.judge(record_of(poses), 1) == :needs_check
}

test "touches that only twist are told to tilt, which determines the tip" {
  poses: List<Pose> = [touch(180, 0, 0), touch(180, 0, 90), touch(180, 0, 180), touch(180, 0, -90)]
  expect suggest(poses) is some(next) and next.turns[0].axis != :z
  once = poses + [suggested(poses)]
  expect verdict.judge(record_of(once), 1) == :rests_on(5)
  expect verdict.judge(record_of(once + [suggested(once)]), 1) == :needs_check
}

test "a suggestion makes the tip more certain" (poses: List<Pose>) {
  next = suggest(poses) else return
  before = fit.solve(poses) else return
  after = fit.solve(poses + [next.pose()]) else panic("a touch can't undo a fit")
  expect after.error_gain <= before.error_gain + 1e-9
  expect uncertainty(poses + [next.pose()]) < uncertainty(poses)
}

test "a suggestion is far enough from every touch to serve as a check" (poses: List<Pose>) {
  next = suggest(poses) else return
  for used in poses {
    expect geometry.degrees_between(used.orientation(), next.pose().orientation())
      >= nearness.min_check_angle
  }
}

test "directions that were only roughly followed aren't suggested again" {
  var poses: List<Pose> = [touch(180, 0, 0)]
  for turns in moves() {
    next = suggestion_of(0, poses[0].orientation(), turns)
    poses.push(touch(next.roll, next.pitch, next.yaw + 9))
  }

  expect suggest(poses) is none
}

test "the turns are about the base's axes, in order" {
  turns = [Turn { axis: :x, degrees: 40 }, Turn { axis: :z, degrees: -60 }]
  next = suggestion_of(0, touch(180, 0, 0).orientation(), turns)
  expect (next.roll, next.pitch, next.yaw) == (-140, 0, -60)
}

test "suggestions stay near the first touch, and run out rather than repeat" {
  var poses: List<Pose> = [touch(180, 0, 0)]
  while suggest(poses) is some(next) {
    expect poses.size < 40
    expect geometry.degrees_between(poses[0].orientation(), next.pose().orientation()) < 90.0
    poses.push(next.pose())
  }

  expect poses.size == 1 + 14
  expect suggest([]) is none
}

// Round angles make ties, and a pitch of 90°.
type Tens = Int where -18 <= it <= 18

test "the same touches get the same suggestion in every format" (drawn: List<[Tens; 3]>) {
  poses = drawn.first_items(6).map(tens => {
    angles = tens.map(count => decimals.Number.units(count * 100_000))
    touch(angles[0], angles[1], angles[2])
  })

  expected = suggest(poses) else return
  for format in Format.all {
    next = suggest(poses.map(given => converted(given, format))) else panic("rpy has one")
    expect next.from == expected.from and next.turns == expected.turns
    expect robot.are_same(next.pose(), expected.pose())
  }
}

test "the rounding of a half turn in radians doesn't change the suggestion" {
  first = parser.parse("0.588 0.066 0.206 {each("3.1415927", "3.1415926", "-3.1415927")} 0 0", :ur)
  expect suggest([first]) == suggest([touch(180, 0, 0)])
}

test "a suggestion's numbers can be typed in as they are, and give its rotation" (first: Rpy) {
  next = suggest([:rpy(first)]) else panic("there's a direction left")
  for format in Format.all {
    numbers = next.spelled_in(format).split(',').map(part => part.words().list()[1]).join(" ")
    typed = parser.parse("0 0 0 {numbers}", format)
    expect geometry.degrees_between(typed.orientation(), next.pose().orientation()) < 0.012
  }
}
