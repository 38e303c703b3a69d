// What the wizard says of touches that look wrong.
import io
import system { FakeDisk }
import vectors { vec3 }
import ../decimals { to_float }
import ../fit
import ../keyboard { down, keys_to_add, keys_to_touch_and_check, keys_to_type, up }
import ../logbook { Logbook }
import ../pose { Pose }
import ../record { Tolerance }
import ../robot { four_lines_with_typo, slipped, touch, varied_touches }
import ../suspects
import ../wizard { Wizard, file, plant, row_named, saved_logbook, smallest, unexplained, unwrapped }

with Fs, Disk, FileInfo, FileControl = FakeDisk.new()

// The first two are 10 mm out.
const with_two_slips: List<Str> = [
  "588 76 206 180 0 0",
  "675 171.9 177.2 180 40 60",
  "515.8 177.8 161.8 180 -40 -60",
  "484.6 47.2 147.6 -140 0 -60",
  "529.7 126.7 191.4 140 0 60",
]

type Slips = List<robot.Slip> where 1 <= it.size <= 4

test "a suspicious touch is pointed out, and stays in the fit until the user excludes it" {
  var wizard = Wizard()
  slipped = touch(150, 20, 100, vec3(8.0, 0.0, 0.0))
  _ = wizard.press(keys_to_add(varied_touches() + [slipped]) + up.repeat(5) + "x")

  // Excluding touch 1 doesn't renumber the others.
  screen = wizard.press(down.repeat(5))
  expect screen.contains("Touch 6 looks wrong") and row_named(screen, "6")[8..] == ["suspicious"]
  expect wizard.app.record().fitted_poses().has(slipped)
  expect not wizard.press("x").contains("looks wrong")
}

test "when either of two touches could be wrong, the screen names both, by a tight tolerance too" {
  var wizard = Wizard(tolerance: 0.1)
  twists: List<Pose> = [touch(0, 0, 0), touch(0, 0, 90), touch(0, 0, 180)]
  screen =
    wizard.press(keys_to_add(twists + [touch(90, 0, 0), touch(90, 0, 0, vec3(0.0, 0.5, 0.5))]))
  expect screen.contains("Touch 4 or 5 looks wrong")
}

test "up to five suspicious touches are named and more are counted, in the review and history too" {
  (count, opening, advice, caution): (Size, Str, Str, Str) = each(
    (5, "Touch 1 or 2 or 3 or 4 or 5 looks", "It stays in the fit unless you exclude it.", "is"),
    (6, "6 touches look", "They stay in the fit unless you exclude them.", "are"),
  )

  // These lie on a ring around the point, so that they're equally wrong.
  ring = List.filled_by(count, index => {
    angle = (360.0 * F64(index) / F64(count)).to_radians()
    touch(170, 0, 170, vec3(angle.cos(), angle.sin(), 0.0) * 1.2)
  })

  var wizard = Wizard(window: smallest)
  screen = wizard.press(keys_to_add(ring) + keys_to_touch_and_check())
  expect unwrapped(screen).contains("{opening} wrong. {advice}")
  for key in ["s", "y"] {
    expect wizard.press(key).contains("{opening} wrong, and {caution} in the fit.")
  }
}

test "when two bad touches get a good one blamed, I'm warned not to exclude it" {
  var wizard = Wizard(window: smallest)
  first = wizard.press(keys_to_type(with_two_slips))
  expect unwrapped(first).contains("Touch 5 looks wrong. {unexplained}")
  expect row_named(first, "5")[8..] == ["suspicious"] and not first.contains("stays in the fit")

  second = wizard.press("x{up}{up}")
  expect unwrapped(second).contains("Touch 3 looks wrong. {unexplained}")
  expect row_named(second, "3")[8..] == ["suspicious"]
}

test "there's no such warning if leaving out one touch brings the others within the tolerance" {
  var loose = Wizard(tolerance: 4, window: smallest)
  expect unwrapped(loose.press(keys_to_type(with_two_slips)))
    .contains("Touch 1 or 2 or 5 looks wrong. It stays in the fit unless you exclude it.")

  io.remove(file)
  var wizard = Wizard(window: smallest)
  wizard.add_and_select_second(four_lines_with_typo)
  screen = wizard.press("")
  expect screen.contains("RMS error 2.74 mm") and not screen.contains("No one touch")
  expect screen.contains("Touch 2 looks wrong. It stays in the fit unless you exclude it.")
}

test "that warning blocks nothing, and isn't in the review or the history" {
  var wizard = Wizard(window: smallest)
  slips = [5.0, -5.0].map(mm => touch(170, 0, 170, vec3(mm, 0.0, 0.0)))
  expect unwrapped(wizard.press(keys_to_add(slips) + keys_to_touch_and_check()))
    .contains(unexplained)
  for key in ["s", "y"] {
    screen = wizard.press(key)
    expect screen.contains("Touch 1 or 2 looks wrong, and is in the fit.")
    expect not screen.contains("No one touch")
  }

  expect saved_logbook().calibrations.size == 1
}

test "I'm warned just when a touch is suspicious, and no one exclusion would mend the fit" (
  slips: Slips,
  excludes_last: Bool,
) {
  var book = Logbook.new()
  for pose in varied_touches() { book.apply(:add_touch(pose)) }
  for slip in slips {
    book.apply(:add_touch(slip.pose())) catch record.Refusal(_) {}
  }

  book.apply(:set_excluded(book.in_progress.touches.size - 1, excludes_last))
  plant(book)
  poses = book.in_progress.fitted_poses()
  var least = F64.infinity()
  for index in 0..poses.size {
    others = fit.solve(poses[..index] + poses[index + 1..]) else panic("three are varied")
    least = min(least, others.rms_error)
  }

  for mm in [least - 0.001, least + 0.001, least / 2.0, least * 2.0] {
    tolerance = Tolerance.of(robot.rounded(mm)) else continue
    var wizard = Wizard(tolerance: tolerance)
    screen = unwrapped(wizard.press(""))
    has_suspect = suspects.find(book.in_progress, tolerance) is not none
    is_mended = least <= to_float(tolerance) + 9e-7
    expect screen.contains(unexplained) == (has_suspect and not is_mended)
    expect screen.contains("in the fit unless you exclude") == (has_suspect and is_mended)
  }
}
