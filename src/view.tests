import io
import system { FakeDisk }
import tasks
import vectors { vec3 }
import ./pose { Rpy }
import ./formats { Format }
import ./keyboard {
  backspace, clear_line, down, escape, home, keys_to_add, keys_to_check, keys_to_correct,
  keys_to_touch_and_check, keys_to_type, keys_with_suspect, left, pasted, right, up,
}
import ./old_files
import ./record { Tolerance }
import ./robot {
  four_lines, four_lines_with_typo, four_touches, good_check, shaky_touches, touch, touch_and_check,
  true_tip_on_screen, typed, varied_touches,
}
import ./wizard {
  Wizard, act_in_another_run, file, plant, row_named, saved_logbook, saved_touches, smallest,
  unexplained, unwrapped,
}
import ./wording

with Fs, Disk, FileInfo, FileControl = FakeDisk.new()

test "a touch that can't be saved isn't shown as entered, and can be tried again" {
  var wizard = Wizard()
  room = replace(edit Fs.free_bytes, 0)
  screen = wizard.press("a1 2 3 4 5 6\r")
  expect screen.contains("That wasn't saved") and screen.contains("You have 0")

  Fs.free_bytes = room
  expect wizard.press("\r").contains("You have 1") and wizard.app.warning.is_empty()
  expect wizard.press("a").contains("Touch 2:")
}

test "a review that another run has made stale isn't saved" {
  var wizard = Wizard()
  _ = wizard.press(keys_to_touch_and_check() + "s")
  _ = act_in_another_run(wizard.app.logbook, :set_excluded(0, true))
  screen = wizard.press("yy")
  expect screen.contains("The file had changed") and screen.contains("The fit has changed")
  expect saved_logbook().calibrations.is_empty()
}

test "a restart that another run has made stale has to be asked for again" {
  var wizard = Wizard()
  _ = wizard.press(keys_to_add(varied_touches()) + "n")
  latest = act_in_another_run(wizard.app.logbook, :add_check(good_check()))
  expect wizard.press("yy").contains("The file had changed")
  expect saved_logbook() == latest
}

test "a typed check outlasts another run's change, and is still a check" {
  var wizard = Wizard()
  _ = wizard.press(keys_to_add(varied_touches()) + "c{typed(good_check())}")
  _ = act_in_another_run(wizard.app.logbook, :set_excluded(0, true))
  expect wizard.press("\r").contains("The file had changed")
  expect wizard.press("\r").contains("The check passed")
  expect saved_logbook().in_progress.checks.map(check => check.of_touches) == [[2, 3, 4, 5]]
}

test "a typed check doesn't join the next attempt, if another run has ended this one" {
  var wizard = Wizard()
  _ = wizard.press(keys_to_add(varied_touches()) + "c{typed(good_check())}")
  latest = act_in_another_run(wizard.app.logbook, :start_over)
  expect wizard.press("\r").contains("The file had changed")
  _ = wizard.press("\r")
  expect saved_logbook() == latest
}

test "a save that fails says why, and stays in the review" {
  var wizard = Wizard()
  _ = wizard.press(keys_to_touch_and_check() + "s")
  contents = io.read(file)
  io.save(file, "[oops")
  screen = wizard.press("y")
  expect screen.contains("the file is damaged") and screen.contains("Save this calibration?")

  io.save(file, contents)
  expect wizard.press("y").contains("Saved calibration 1 of 1")
}

test "a calibration that reached the file before the disk failed isn't said to be unsaved" {
  var wizard = Wizard()
  _ = wizard.press(keys_to_touch_and_check() + "s")

  // The second sync is the folder's, after the new file has taken the old one's place.
  Fs.syncs_before_failure = 1
  screen = wizard.press("y")
  expect saved_logbook().calibrations.size == 1
  expect not screen.contains("wasn't saved")
  expect screen.contains("a power cut could undo it") and screen.contains("The saved tip is")
}

test "if the file can't be read after a failed write, the screen doesn't claim to know" {
  var wizard = Wizard()
  _ = wizard.press(keys_to_touch_and_check() + "s")
  Fs.denied = ["tool.json"]
  expect wizard.press("y").contains("may not have been saved")

  Fs.denied = []
  expect wizard.press("y").contains("Saved calibration 1 of 1")
}

test "whatever the disk does during an action, what the screen says of the file is true" {
  var before = Logbook.new()
  touch_and_check(edit before)
  plant(before)
  var wizard = Wizard()
  pose = typed(touch(170, 0, 170))
  keys: Text = each("a{pose}\r", "c{pose}\r", keys_to_correct(pose), "x", "sy", "ny")
  screen = simulate(() => wizard.press(keys))

  in_file = saved_logbook()
  if screen.contains("may not have been saved") {
    expect Fs.read.calls.any(call => call.result is not :ok(_))
  } else {
    expect wizard.app.logbook == in_file
    expect screen.contains("wasn't saved") == (in_file == before)
  }
}

test "n starts again after a y, and the old touches stay in the file" {
  var wizard = Wizard()
  expect wizard.press(keys_to_touch_and_check() + "n").contains("Start again")
  expect wizard.press(escape).contains("The check passed")
  expect wizard.press("ny").contains("You have 0")

  // With no touches, there's nothing to abandon.
  _ = wizard.press("ny")
  expect saved_logbook().abandoned == [robot.checked_record()]
}

test "a window that's too short for the touches or the review's warning says so" {
  var wizard = Wizard(window: (80, 12))
  expect wizard.press(keys_with_suspect()).contains("Window too small")
  expect wizard.press("s").contains("Window too small")

  wizard.session.resize((80, 20))
  review = wizard.press("")
  expect review.contains("Touch 1 looks wrong") and not review.contains("Window too small")
}

// Returns the words of the selected row and of all that's below the table, without the borders.
fn Wizard.essential_words(edit self) -> List<Text> {
  frame = @render()
  below_table = frame.text().cut_text("╯").1 else ""
  "{ui.highlighted_text(frame)} {below_table}".words()
    .map(word => "{word}")
    .filter(word => not word.contains("─") and word != "│")
}

type Columns = Int where 20 <= it <= 100
type Rows = Int where 4 <= it <= 30

test "a window of any size shows what a large one does, or says that it's too small" (
  drawn: (Columns, Rows),
) {
  var book = Logbook.new()
  touch_and_check(edit book)
  book.apply(:calibrate(1, Moment.from_ms(0)))
  for pose in [touch(170, 10, -20, vec3(0.0, 0.0, 2.5))] + varied_touches() {
    book.apply(:add_touch(pose))
  }

  for pose in [touch(150, 20, 100), good_check()] { book.apply(:add_check(pose)) }
  plant(book)

  // The fullest screens: a failed check with a refused line, and a review with every caution.
  screens: List<(Tolerance, Text)> = [(0.1, "a1\r"), (1, "s")]
  for (tolerance, keys) in screens {
    var wizard = Wizard(tolerance: tolerance, window: (120, 40))
    _ = wizard.press(keys)
    whole = wizard.essential_words()
    sizes: List<(Int, Int)> = [(drawn.0, drawn.1), (80, drawn.1), (drawn.0, 20)]
    for size in sizes {
      wizard.session.resize(size)
      expect wizard.press("").contains("Window too small") or wizard.essential_words() == whole
    }
  }
}

// Random keys seldom spell a pose, so some steps type a whole one.
type Step = key(choice: u8) | touch(Rpy) | check(Rpy) | correct(Rpy) | whole_attempt
type Steps = List<Step> where it.size <= 16

test "whatever is pressed, on a screen of any size, the file holds what's shown" (
  steps: Steps,
  size: (u8, u8),
  format: Format,
) {
  set_time_limit(120s)
  var wizard = Wizard(format, window: (Int(size.0), Int(size.1)))
  _ = wizard.press("")
  for step in steps {
    _ = match step {
      :key(choice) => {
        events = wizard.session.active_events()
        wizard.session.send_event(events[choice % events.size])
        wizard.press("")
      }
      :touch(pose) => wizard.press(keys_to_add([:rpy(pose)], format))
      :check(pose) => wizard.press("c{robot.shown_in(format, :rpy(pose))}\r")
      :correct(pose) => wizard.press(keys_to_correct(robot.shown_in(format, :rpy(pose))))
      :whole_attempt => wizard.press("ny" + keys_to_touch_and_check(format))
    }

    expect saved_logbook() == wizard.app.logbook
  }
}

const too_short = "under 5 mm from the wrist"

// Expects the warning, and that c and s are refused for that reason and leave the file alone.
fn Wizard.expect_too_short(edit self) {
  before = io.read(file)
  screen = @press("")
  expect screen.contains("not to be trusted") and screen.contains(too_short)
  expect screen.contains("must be the wrist's, in millimetres")
  expect not screen.contains("Press c") and not screen.contains("Press s")
  for keys in ["c", "sy"] {
    expect @press(keys).count(too_short) == 2 and @app.mode is :browsing
    expect @app.warning.contains(too_short)
  }

  expect io.read(file) == before
}

test "positions in metres are warned of from the third touch, and give no calibration" {
  var wizard = Wizard()
  screen = wizard.press(keys_to_type([
    "0.5881 0.0661 0.206 180 0 0",
    "0.6749 0.1618 0.1772 180 40 60",
    "0.5157 0.1777 0.1618 180 -40 -60",
  ]))
  expect screen.contains("X 0.01  Y -0.03  Z 0.16 mm")
  wizard.expect_too_short()

  _ = wizard.press(keys_to_type([
    "0.4846 0.0473 0.1476 -140 0 -60",
    "0.5298 0.1268 0.1916 140 0 60",
  ]))
  wizard.expect_too_short()
  saved = saved_logbook()
  expect saved.in_progress.touches.size == 5 and saved.calibrations.is_empty()
}

test "the tip's position, typed in place of the wrist's, gives no calibration" {
  var wizard = Wizard()
  lines = ["180 0 0", "90 0 0", "180 90 0", "180 0 90"].map(angles => "a600 100 50 {angles}\r")
  expect wizard.press(lines.join("")).contains("X 0.00  Y 0.00  Z 0.00 mm")
  wizard.expect_too_short()
}

// Their tip is (3, 0, 3.9), which is 4.92 mm long.
const just_too_short: List<Str> = [
  "597 100 53.9 180 0 0",
  "597 103.9 50 90 0 0",
  "603.9 100 53 180 90 0",
  "600 97 53.9 180 0 90",
]

// Their tip is (3, 0, 4.1), which is 5.08 mm long.
const just_long_enough: List<Str> = [
  "597 100 54.1 180 0 0",
  "597 104.1 50 90 0 0",
  "604.1 100 53 180 90 0",
  "600 97 54.1 180 0 90",
]

test "a tip that's just under 5 mm is refused at any tolerance" {
  var wizard = Wizard(tolerance: each(0.1, 1, 100))
  expect wizard.press(keys_to_type(just_too_short)).contains("X 3.00  Y 0.00  Z 3.90 mm")
  wizard.expect_too_short()
}

test "a tip that's just over 5 mm is saved, with no warning" {
  var wizard = Wizard()
  for keys in [keys_to_type(just_long_enough), "c595.9 100 47 180 -90 0\r", "s", "y", escape] {
    screen = wizard.press(keys)
    expect not screen.contains(too_short) and not screen.contains("not to be trusted")
  }

  expect saved_logbook().calibrations.map(saved => saved.tip)
    == [calibration.Offset { x: 3, y: 0, z: 4.1 }]
}

test "while the tip is too short, touches, x and n work, and the warning follows the fit" {
  var wizard = Wizard()
  expect wizard.press(keys_to_type(just_too_short)).contains(too_short)
  expect not wizard.press(keys_to_add([touch(140, 0, 0)])).contains(too_short)
  expect wizard.press("x").contains(too_short)
  expect not wizard.press("x").contains(too_short)
  expect not wizard.press("xny").contains(too_short)
  expect saved_logbook().abandoned.map(record => record.touches.size) == [5]
}

test "a typed check is dropped if another run has made the tip too short" {
  var wizard = Wizard()
  _ = wizard.press(keys_to_type(just_too_short) + keys_to_add([touch(140, 0, 0)]))
  expect wizard.press("c596.1 100 47 180 -90 0").contains("Checking touch:")
  _ = act_in_another_run(wizard.app.logbook, :set_excluded(4, true))
  expect wizard.press("\r").contains("The file had changed")
  wizard.expect_too_short()
}

test "the warning of a short tip is whole at 80 by 20, however many touches look wrong" {
  var book = Logbook.new()
  for yaw in 0..each(4, 150) {
    // Each pair misses the point by 3 mm to either side, and the tip is (0, 0, 0).
    for x in [597, 603] {
      book.apply(:add_touch(pose.parse("{x} 0 0 {yaw % 2 * 90} 0 {yaw}", :rpy)))
    }
  }

  plant(book)
  var wizard = Wizard(window: smallest)
  screen = wizard.press(each("", "c", "s", "n", "a1\r"))
  expect screen.contains("(not to be trusted yet)")
  expect screen.contains("{book.in_progress.suspicious_numbers(1).size} touches look wrong")
  expect screen.contains("│ The tip is under 5 mm from the wrist.")
  expect screen.contains("│ Positions must be the wrist's, in millimetres.")
  expect wizard.app.warning.lines().all(line => screen.contains("\n{line}"))
  expect wizard.highlighted_row() == "1"
}

test "a tip that's too short isn't saved from an old file in which its check had passed" {
  io.save(
    file,
    `{"calibrations": [], "abandoned": [], "in_progress": ` + old_files.short_record + "}",
  )
  var wizard = Wizard()
  wizard.expect_too_short()
}

test "an old calibration that's too short is shown with the warning, whole at 80 by 20" {
  io.save(file, old_files.short_calibration())
  var wizard = Wizard(window: smallest)
  introduction = wizard.press(each("", "a1\r"))
  _ = wizard.press(escape)
  past = wizard.press("h")
  expect introduction.contains("The saved tip is X 3.00  Y 0.00  Z 3.90 mm.")
  expect row_named(past, "This")[1..4] == ["3.00", "0.00", "3.90"]
  for screen in [introduction, past] {
    expect screen.contains("not to be trusted") and screen.contains(too_short)
    expect screen.contains("must be the wrist's, in millimetres")
  }
}

test "an old calibration that's too short stays, and the next is compared with it" {
  io.save(file, old_files.short_calibration())
  var wizard = Wizard()
  earlier = copy wizard.app.logbook.calibrations
  review = wizard.press(keys_to_type(just_long_enough) + "c595.9 100 47 180 -90 0\rs")
  expect review.contains("0.20 mm from the previous") and not review.contains(too_short)
  expect not wizard.press("y" + escape).contains(too_short)

  [first, second] = saved_logbook().calibrations else panic("both are kept")
  expect [first] == earlier
  expect second.change_from_previous == calibration.Change { x: 0, y: 0, z: 0.2, distance: 0.2 }
}

test "n puts away a check that an older wizard left without any touches" {
  _ = act_in_another_run(Logbook.new(), :add_check(good_check()))
  var wizard = Wizard()
  _ = wizard.press("ny")
  expect wizard.app.record().format() is none and wizard.app.logbook.abandoned.size == 1
}

test "the widest rows are whole at 80 by 20, whatever the table has shown before" {
  format = each(Format.all)
  far = vec3(-8600.0, -8100.0, -8050.0)
  poses = List.filled_by(12, index => {
    slips = [0.2, -0.2, 0.0]  // These cancel, so the fit is exact.
    robot.slipped(varied_touches()[index % 5], far + vec3(slips[index / 5], 0.0, 0.0))
  })

  // The earlier calibration is in another format, or has a wild typo.
  earlier: (Format, F64) = each((:rpy, 899.0), (format, 500_000.0))
  for (typed_in, miss) in [earlier, (format, 899.0)] {
    var book = saved_logbook()
    for pose in poses { book.apply(:add_touch(robot.converted(pose, typed_in))) }
    for slip in [far + vec3(0.0, miss, 0.0), far] {
      book.apply(:add_check(robot.converted(touch(-150, -120, -100, slip), typed_in)))
    }

    book.apply(:calibrate(1, Moment.from_ms(0)))
    plant(book)
  }

  var wizard = Wizard(format, window: smallest)
  for keys in ["h", down.repeat(20), left] { _ = wizard.press(keys) }
  screen = wizard.press(right)
  expect row_named(screen, "C1").last_items(3) == ["899.00", "check", "only"]
  expect not screen.contains("…")
}

test "a short tip's advice is about metres in the formats that have those" {
  format: Format = each(:ros, :ur)
  var wizard = Wizard(format, window: smallest)
  _ = wizard.press(keys_to_add(just_too_short.map(line => pose.parse(line, :rpy)), format))
  screen = wizard.press(each("c", "s"))
  expect screen.count(too_short) == 2 and screen.count("must be the wrist's, in metres.") == 2
}

test "a wide row that's added to a long table is in view and selected" {
  var wizard = Wizard(:abb, window: smallest)
  _ = wizard.press(keys_to_add(shaky_touches(), :abb))
  _ = wizard.press("a58810 66 206 0 1 0 0\r")
  expect wizard.highlighted_row() == "11"
}

test "e corrects a mistyped touch, and the tip, the errors and the suggestion follow" {
  var wizard = Wizard(window: smallest)
  wizard.add_and_select_second(four_lines_with_typo)
  before = wizard.press("")
  expect before.contains("X 12.83  Y -36.17  Z 158.83")
  expect row_named(before, "2")[8..] == ["suspicious"]
  expect wizard.press("e").contains("Correct touch 2: 588 265 84 90 0 0")

  after = wizard.press("{left.repeat(10)}{backspace.repeat(2)}56\r")
  expect saved_touches().size == 4 and wizard.highlighted_row() == "2"
  expect row_named(after, "2")[2] == "256.00" and after.contains(true_tip_on_screen)
  for number in 1..=4 { expect row_named(after, "{number}")[7] == "0.00" }
  expect row_named(after, "2")[8..] == ["corrected"]

  // Only the remark tells it from the screen of someone who made no mistake.
  io.remove(file)
  var careful = Wizard(window: smallest)
  careful.add_and_select_second(four_lines)
  expect after.replace("corrected", " ".repeat(9)) == careful.press("")
}

test "a correction that's refused, canceled or unchanged writes nothing" {
  var wizard = Wizard(window: smallest)
  wizard.add_and_select_second(four_lines)
  (screen, contents) = (wizard.press(""), io.read(file))
  refusals: List<(Str, Str)> = [
    ("588 66 206 -180 0 0", "the pose of touch 1"),
    ("588,5 256 84 90 0 0", "Decimals are written with a point"),
    ("588 256 84 90 0", "Type six numbers"),
  ]

  _ = wizard.press("e")
  for (line, reason) in refusals {
    refused = wizard.press("{clear_line}{line}\r")
    expect refused.contains(reason) and refused.contains("Correct touch 2: {line}")
  }

  for keys in [escape, "e\r", keys_to_correct("588.0, 256.00001, 84, 90, -0, 0")] {
    expect wizard.press(keys) == screen and io.read(file) == contents
  }

  expect wizard.press("a").contains("Touch 5: X Y Z roll pitch yaw, then Enter")
}

test "an unchanged line doesn't even store my options" {
  var other = Wizard(window: smallest)
  other.add_and_select_second(four_lines)
  before = io.read(file)
  var wizard = Wizard(tolerance: 0.5)
  _ = wizard.press("e\r")
  expect wizard.app.mode is :browsing and io.read(file) == before
}

test "a later run can correct a touch back, and the file has both replaced poses" {
  var first = Wizard(window: smallest)
  first.add_and_select_second(four_lines)
  expect first.press(keys_to_correct("588 257 84 90 0 0")).contains("X 12.09  Y -34.24  Z 156.31")

  var later = Wizard(window: smallest)
  screen = later.press(down + keys_to_correct("588 256 84 90 0 0"))
  expect screen.contains(true_tip_on_screen) and row_named(screen, "2")[8..] == ["corrected"]
  expect saved_touches()[1].replaced.map(pose => robot.rpy_of(pose).y) == [256, 257]
}

test "an excluded touch stays excluded when it's corrected" {
  var wizard = Wizard(window: smallest)
  wizard.add_and_select_second(four_lines)
  expect row_named(wizard.press("a588 143 -106 0 0 0\rx"), "5")[7..] == ["9.00", "excluded"]
  screen = wizard.press(keys_to_correct("588 134 -106 0 0 0"))
  expect row_named(screen, "5")[7..] == ["0.00", "excluded"] and screen.contains(true_tip_on_screen)
  expect row_named(wizard.press("x"), "5")[8..] == ["corrected"]
}

test "correcting one number leaves the others exactly as they were" {
  var wizard = Wizard(:ur, window: smallest)
  _ = wizard.press("ap[0.5158214, 0.1778015, 0.1617895, 2.310952812, -1.3342292, 0.8411180]\r")
  rest = "0.1778015 0.1617895 2.310952812 -1.3342292 0.841118"
  expect wizard.press("e").contains("Correct touch 1: 0.5158214 {rest}")
  _ = wizard.press("{home}{right.repeat(9)}{backspace.repeat(2)}41\r")
  expect saved_touches()[0].pose == :ur(pose.Ur {
    x: 0.5158241,
    y: 0.1778015,
    z: 0.1617895,
    rx: 2.310952812,
    ry: -1.3342292,
    rz: 0.841118,
  })
}

test "e refuses a check, and does nothing with no rows, in the review or in the history" {
  var empty = Wizard(window: smallest)
  expect empty.press("") == empty.press("e") and not io.exists(file)

  var wizard = Wizard(window: smallest)
  wizard.add_and_select_second(four_lines)
  expect wizard.press("{keys_to_check}e").contains("Only touches can be corrected.")
  expect wizard.app.mode is :browsing
  for key in ["s", "y"] { expect wizard.press(key) == wizard.press("e") }
  expect wizard.app.mode is :history(0)
}

test "a correction is for the touch that its prompt names, wherever the arrows have gone" {
  var wizard = Wizard(window: smallest)
  wizard.add_and_select_second(four_lines)
  _ = wizard.press("e{each(up, down)}.5\r")
  expect saved_touches().map(touch => touch.replaced.size) == [0, 1, 0, 0]
  expect wizard.highlighted_row() == "2"
}

test "after a correction, nothing is saved until there's a new check" {
  var wizard = Wizard(window: smallest)
  wizard.add_and_select_second(four_lines)
  screen = wizard.press(keys_to_check + up.repeat(3) + keys_to_correct("588 256.1 84 90 0 0"))
  expect screen.contains("The fit has changed since the last check")
  expect wizard.press("sy").contains("Nothing can be saved")
  expect wizard.press("c588 134 -106 0 0 0\rsy").contains("Saved calibration 1 of 1")
}

test "e is refused while the attempt is in another wizard's format" {
  var mine = Wizard(:kuka, window: smallest)
  var other = Wizard(window: smallest)
  other.add_and_select_second(four_lines)
  expect mine.press("a1 2 3 4 5 6\r").contains("The file had changed")
  _ = mine.press(escape)
  expect mine.press("e").contains("is in rpy format") and mine.app.mode is :browsing
}

test "the bottom line has every key at 80 columns" {
  var wizard = Wizard(window: smallest)
  wizard.add_and_select_second(four_lines)
  expect wizard.press("").lines()[19].words().list().join(" ")
    == "a add e correct x exclude/include c check s save h history n new q quit"
}

test "a corrected touch is marked unless it's suspicious, in the review and the history too" {
  (y, remark): (Str, Str) = each(("256", "corrected"), ("258", "suspicious"))
  var wizard = Wizard(window: smallest)
  wizard.add_and_select_second(four_lines_with_typo)
  wizard.session.resize((80, 24))
  for keys in [keys_to_correct("588 {y} 84 90 0 0"), "c566 112.5 206 180 0 -90\rs", "y"] {
    expect row_named(wizard.press(keys), "2")[8..] == [remark]
  }

  expect wizard.app.mode is :history(0)
}

test "a typed correction outlasts another run's change that leaves its touch's numbers alone" {
  var wizard = Wizard(window: smallest)
  wizard.add_and_select_second(four_lines)
  _ = wizard.press("e.5")
  action: logbook.Action = each(:set_excluded(1, true), :correct(0, good_check()))
  _ = act_in_another_run(wizard.app.logbook, action)
  expect wizard.press("\r").contains("The file had changed")
  _ = wizard.press("\r")
  expect saved_touches()[1].pose.line() == "588 256 84 90 0 0.5"
}

test "a typed correction is dropped if another run has corrected that touch" {
  var wizard = Wizard(window: smallest)
  wizard.add_and_select_second(four_lines)
  _ = wizard.press("e.5")
  latest = act_in_another_run(wizard.app.logbook, :correct(1, good_check()))
  expect wizard.press("\r\r").contains("The file had changed")
  expect saved_logbook() == latest
}

test "a typed correction doesn't reach the next attempt, even if that has the same touches" {
  var wizard = Wizard()
  _ = wizard.press(keys_to_touch_and_check() + up + "e.5")
  var other = Wizard()
  _ = other.press("{each("ny", "sy")}{escape}")
  _ = other.press(keys_to_add(varied_touches()[..each(0, 5)]))
  expect wizard.press("\r\r").contains("The file had changed")
  expect saved_logbook() == other.app.logbook
}

test "a letter closes the question about starting again, and does nothing else" {
  var wizard = Wizard(window: smallest)
  wizard.add_and_select_second(four_lines)
  (screen, contents) = (wizard.press(keys_to_check + up), io.read(file))
  for keys in ["nxy", "nq", "nYy"] {
    expect wizard.press(keys) == screen and io.read(file) == contents
    expect not wizard.session.has_quit()
  }
}

// Of the letters, these leave out those that open another prompt or screen. Alt-n is also what a
// quick Esc and n are read as.
const letters: List<Str> = ["n", "y", "N", "Y", "x", "j", "k", "g", "é", "н", "\x1bn", "\x1by"]
const other_keys: List<Str> = [up, down, "1", " ", "\r", "\t", clear_line]

test "an attempt is abandoned just by a y that's the first letter after the n that asked" (
  choices: [u8; 6],
) {
  var wizard = Wizard(window: smallest), is_asking = true
  _ = wizard.press("a1 2 3 4 5 6\rn")
  keys: List<Str> = letters + other_keys + [escape]
  for key in choices.map(choice => keys[choice % keys.size]) + ["y"] {
    screen = wizard.press(key)
    is_confirmed = is_asking and key == "y"
    expect saved_logbook().abandoned.is_empty() != is_confirmed
    if is_confirmed { return }
    if not other_keys.has(key) { is_asking = not is_asking and key == "n" }
    expect screen.contains("Start again") == is_asking
  }
}

test "every letter but y leaves the question as Esc does" {
  var wizard = Wizard(window: smallest)
  wizard.add_and_select_second(four_lines)
  _ = wizard.press(keys_to_check + up + up)
  (screen, contents) = (wizard.press("n{escape}"), io.read(file))
  for letter in "abcdefghijklmnopqrstuvwxzABCDEFGHIJKLMNOPQRSTUVWXYZßÑ否".chars {
    expect wizard.press("n{letter}") == screen and wizard.highlighted_row() == "3"
    expect io.read(file) == contents and not wizard.session.has_quit()
  }
}

// The four touches are made this many times, 0.2 mm apart in X, and then all again 3 mm higher.
fn touches_of_moved_point(rounds: Size) -> List<Pose> {
  var poses = List<Pose>()
  for z in [0.0, 3.0] {
    for round in 0..rounds {
      slip = vec3(F64(round) * 0.2, 0.0, z)
      poses += four_touches().map(pose => robot.slipped(pose, slip))
    }
  }

  poses
}

test "with 32 suspicious touches, the selected row, the tip and the RMS error stay in view" {
  var wizard = Wizard(window: smallest)
  checked = wizard.press(keys_to_add(touches_of_moved_point(4)) + keys_to_check)
  for keys in [up.repeat(3), "e", "{clear_line}1 2 3\r"] {
    screen = wizard.press(keys)
    expect wizard.highlighted_row() == "30"
    expect screen.contains(true_tip_on_screen) and screen.contains("RMS error 1.52 mm")
  }

  refused = wizard.press("")
  expect refused.contains("Correct touch 30: 1 2 3") and refused.contains("This line has 3.")
  for screen in [checked, refused] {
    expect unwrapped(screen).contains("32 touches look wrong. {unexplained}")
    expect screen.contains("missed by 1.53 mm")
  }
}

type Rounds = Int where 1 <= it <= 6
type Spare = Int where 0 <= it <= 6
type WordSize = Int where 1 <= it <= 1500

test "from 80 by 20 up, no advice or refusal hides the selected row, the tip or the RMS line" (
  rounds: Rounds,
  typo: Rpy?,
  is_checked: Bool,
  format: Format,
  spare: (Spare, Spare),
  word_size: WordSize,
  choice: u8,
) {
  set_time_limit(120s)
  var book = Logbook.new(), poses = touches_of_moved_point(rounds)
  if typo is some(numbers) and not poses.any(pose => pose.repeats(:rpy(numbers))) {
    poses.push(:rpy(numbers))
  }

  for pose in poses { book.apply(:add_touch(robot.converted(pose, format))) }
  if is_checked {
    book.apply(:add_check(robot.converted(good_check(), format))) catch record.Refusal(_) {}
  }

  found = book.in_progress.fit() else panic("the touches are varied")
  plant(book)
  var wizard = Wizard(format, window: (80 + spare.0, 20 + spare.1))
  wizard.app.selected = choice % poses.size
  number = wizard.app.selected + 1
  steps: List<(Text, Text)> = [
    ("", "q quit"),
    ("n", "Start again"),
    (escape, "q quit"),
    ("s", "Nothing can be saved"),
    ("e", "Correct touch {number}:"),
    (pasted("?".repeat(word_size)) + "\r", "\n\""),
  ]

  for (keys, shown) in steps {
    screen = wizard.press(keys)
    expect wizard.highlighted_row() == "{number}" and screen.contains(shown)
    expect screen.contains(wording.xyz(found.tip))
    expect screen.contains("RMS error {wording.hundredths(found.rms_error)} mm.")
    expect unwrapped(screen).contains("mm (limit 2).")
  }
}

test "as a refusal grows, the suggestion gives way first, and the suspicious touches last" {
  var wizard = Wizard(window: smallest)
  _ = wizard.press(keys_to_add(touches_of_moved_point(4)) + keys_to_check + "a")
  advice: List<Str> = [
    "32 touches", "has moved.", "missed by", "Improve the", "Try roll", "From touch",
  ]
  for rows in 1..=6 {
    screen = wizard.press("{clear_line}{"o".repeat(80 * rows - 40)} 2 3 4 5 6\r")
    expect advice.filter(line => screen.contains(line)) == advice[..7 - rows]
    expect screen.contains("isn't a number.") and screen.contains("Touch 33:")
    expect wizard.highlighted_row() == "C1"
  }
}

test "a long reason for a failed save doesn't hide the review's selected row or its tip" {
  io.save(file, old_files.short_calibration())
  var wizard = Wizard(window: smallest)
  _ = wizard.press(keys_with_suspect() + "c{typed(touch(150, 20, 100))}\r")

  // The reason quotes the file's path, which is ten rows long.
  name = "long".repeat(50)
  folder: Path = "./{name}/{name}/{name}/{name}"
  io.make_folders(folder)
  io.rename(file, "{folder}/tool.json")
  wizard = Wizard(window: smallest, path: "{folder}/tool.json")
  Fs.denied = ["{"{name}/".repeat(4)}tool.json"]
  screen = wizard.press("sy")
  expect screen.contains("may not have been saved") and wizard.highlighted_row() == "1"
  expect row_named(screen, "This").size == 8
}
