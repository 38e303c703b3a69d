import io
import system { FakeDisk }
import tasks
import vectors { vec3 }
import ./pose { Rpy }
import ./formats { Format }
import ./keyboard {
  clear_line, down, escape, keys_to_add, keys_to_check, keys_to_correct, keys_to_touch_and_check,
  keys_to_type, keys_with_suspect, left, pasted, right, up,
}
import ./old_files
import ./record { Tolerance }
import ./robot {
  four_lines, four_touches, good_check, shaky_touches, touch, touch_and_check, true_tip_on_screen,
  typed, varied_touches,
}
import ./wizard {
  Wizard, act_in_another_run, file, plant, row_named, saved_logbook, saved_touches, smallest,
  unexplained, unwrapped,
}
import ./wording

with Fs, Disk, FileInfo, FileControl = FakeDisk.new()

test "a review that another run has made stale isn't saved" {
  var wizard = Wizard()
  _ = wizard.press(keys_to_touch_and_check() + "s")
  _ = act_in_another_run(wizard.app.logbook, :set_excluded(0, true))
  screen = wizard.press("yy")
  expect screen.contains("The file had changed") and screen.contains("The fit has changed")
  expect saved_logbook().calibrations.is_empty()
}

test "a restart that another run has made stale has to be asked for again" {
  var wizard = Wizard()
  _ = wizard.press(keys_to_add(varied_touches()) + "n")
  latest = act_in_another_run(wizard.app.logbook, :add_check(good_check()))
  expect wizard.press("yy").contains("The file had changed")
  expect saved_logbook() == latest
}

test "a typed check outlasts another run's change, and is still a check" {
  var wizard = Wizard()
  _ = wizard.press(keys_to_add(varied_touches()) + "c{typed(good_check())}")
  _ = act_in_another_run(wizard.app.logbook, :set_excluded(0, true))
  expect wizard.press("\r").contains("The file had changed")
  expect wizard.press("\r").contains("The check passed")
  expect saved_logbook().in_progress.checks.map(check => check.of_touches) == [[2, 3, 4, 5]]
}

test "a typed check doesn't join the next attempt, if another run has ended this one" {
  var wizard = Wizard()
  _ = wizard.press(keys_to_add(varied_touches()) + "c{typed(good_check())}")
  latest = act_in_another_run(wizard.app.logbook, :start_over)
  expect wizard.press("\r").contains("The file had changed")
  _ = wizard.press("\r")
  expect saved_logbook() == latest
}

test "a window that's too short for the touches or the review's warning says so" {
  var wizard = Wizard(window: (80, 12))
  expect wizard.press(keys_with_suspect()).contains("Window too small")
  expect wizard.press("s").contains("Window too small")

  wizard.session.resize((80, 20))
  review = wizard.press("")
  expect review.contains("Touch 1 looks wrong") and not review.contains("Window too small")
}

// Returns the words of the selected row and of all that's below the table, without the borders.
fn Wizard.essential_words(edit self) -> List<Text> {
  frame = @render()
  below_table = frame.text().cut_text("╯").1 else ""
  "{ui.highlighted_text(frame)} {below_table}".words()
    .map(word => "{word}")
    .filter(word => not word.contains("─") and word != "│")
}

type Columns = Int where 20 <= it <= 100
type Rows = Int where 4 <= it <= 30

test "a window of any size shows what a large one does, or says that it's too small" (
  drawn: (Columns, Rows),
) {
  var book = Logbook.new()
  touch_and_check(edit book)
  book.apply(:calibrate(1, Moment.from_ms(0)))
  for pose in [touch(170, 10, -20, vec3(0.0, 0.0, 2.5))] + varied_touches() {
    book.apply(:add_touch(pose))
  }

  for pose in [touch(150, 20, 100), good_check()] { book.apply(:add_check(pose)) }
  plant(book)

  // The fullest screens: a failed check with a refused line, and a review with every caution.
  screens: List<(Tolerance, Text)> = [(0.1, "a1\r"), (1, "s")]
  for (tolerance, keys) in screens {
    var wizard = Wizard(tolerance: tolerance, window: (120, 40))
    _ = wizard.press(keys)
    whole = wizard.essential_words()
    sizes: List<(Int, Int)> = [(drawn.0, drawn.1), (80, drawn.1), (drawn.0, 20)]
    for size in sizes {
      wizard.session.resize(size)
      expect wizard.press("").contains("Window too small") or wizard.essential_words() == whole
    }
  }
}

// Random keys seldom spell a pose, so some steps type a whole one.
type Step = key(choice: u8) | touch(Rpy) | check(Rpy) | correct(Rpy) | whole_attempt
type Steps = List<Step> where it.size <= 16

test "whatever is pressed, on a screen of any size, the file holds what's shown" (
  steps: Steps,
  size: (u8, u8),
  format: Format,
) {
  set_time_limit(120s)
  var wizard = Wizard(format, window: (Int(size.0), Int(size.1)))
  _ = wizard.press("")
  for step in steps {
    _ = match step {
      :key(choice) => {
        events = wizard.session.active_events()
        wizard.session.send_event(events[choice % events.size])
        wizard.press("")
      }
      :touch(pose) => wizard.press(keys_to_add([:rpy(pose)], format))
      :check(pose) => wizard.press("c{robot.shown_in(format, :rpy(pose))}\r")
      :correct(pose) => wizard.press(keys_to_correct(robot.shown_in(format, :rpy(pose))))
      :whole_attempt => wizard.press("ny" + keys_to_touch_and_check(format))
    }

    expect saved_logbook() == wizard.app.logbook
  }
}

const too_short = "under 5 mm from the wrist"

// Expects the warning, and that c and s are refused for that reason and leave the file alone.
fn Wizard.expect_too_short(edit self) {
  before = io.read(file)
  screen = @press("")
  expect screen.contains("not to be trusted") and screen.contains(too_short)
  expect screen.contains("must be the wrist's, in millimetres")
  expect not screen.contains("Press c") and not screen.contains("Press s")
  for keys in ["c", "sy"] {
    expect @press(keys).count(too_short) == 2 and @app.mode is :browsing
    expect @app.warning.contains(too_short)
  }

  expect io.read(file) == before
}

test "positions in metres are warned of from the third touch, and give no calibration" {
  var wizard = Wizard()
  screen = wizard.press(keys_to_type([
    "0.5881 0.0661 0.206 180 0 0",
    "0.6749 0.1618 0.1772 180 40 60",
    "0.5157 0.1777 0.1618 180 -40 -60",
  ]))
  expect screen.contains("X 0.01  Y -0.03  Z 0.16 mm")
  wizard.expect_too_short()

  _ = wizard.press(keys_to_type([
    "0.4846 0.0473 0.1476 -140 0 -60",
    "0.5298 0.1268 0.1916 140 0 60",
  ]))
  wizard.expect_too_short()
  saved = saved_logbook()
  expect saved.in_progress.touches.size == 5 and saved.calibrations.is_empty()
}

test "the tip's position, typed in place of the wrist's, gives no calibration" {
  var wizard = Wizard()
  lines = ["180 0 0", "90 0 0", "180 90 0", "180 0 90"].map(angles => "a600 100 50 {angles}\r")
  expect wizard.press(lines.join("")).contains("X 0.00  Y 0.00  Z 0.00 mm")
  wizard.expect_too_short()
}

// Their tip is (3, 0, 3.9), which is 4.92 mm long.
const just_too_short: List<Str> = [
  "597 100 53.9 180 0 0",
  "597 103.9 50 90 0 0",
  "603.9 100 53 180 90 0",
  "600 97 53.9 180 0 90",
]

// Their tip is (3, 0, 4.1), which is 5.08 mm long.
const just_long_enough: List<Str> = [
  "597 100 54.1 180 0 0",
  "597 104.1 50 90 0 0",
  "604.1 100 53 180 90 0",
  "600 97 54.1 180 0 90",
]

test "a tip that's just under 5 mm is refused at any tolerance" {
  var wizard = Wizard(tolerance: each(0.1, 1, 100))
  expect wizard.press(keys_to_type(just_too_short)).contains("X 3.00  Y 0.00  Z 3.90 mm")
  wizard.expect_too_short()
}

test "a tip that's just over 5 mm is saved, with no warning" {
  var wizard = Wizard()
  for keys in [keys_to_type(just_long_enough), "c595.9 100 47 180 -90 0\r", "s", "y", escape] {
    screen = wizard.press(keys)
    expect not screen.contains(too_short) and not screen.contains("not to be trusted")
  }

  expect saved_logbook().calibrations.map(saved => saved.tip)
    == [calibration.Offset { x: 3, y: 0, z: 4.1 }]
}

test "while the tip is too short, touches, x and n work, and the warning follows the fit" {
  var wizard = Wizard()
  expect wizard.press(keys_to_type(just_too_short)).contains(too_short)
  expect not wizard.press(keys_to_add([touch(140, 0, 0)])).contains(too_short)
  expect wizard.press("x").contains(too_short)
  expect not wizard.press("x").contains(too_short)
  expect not wizard.press("xny").contains(too_short)
  expect saved_logbook().abandoned.map(record => record.touches.size) == [5]
}

test "a typed check is dropped if another run has made the tip too short" {
  var wizard = Wizard()
  _ = wizard.press(keys_to_type(just_too_short) + keys_to_add([touch(140, 0, 0)]))
  expect wizard.press("c596.1 100 47 180 -90 0").contains("Checking touch:")
  _ = act_in_another_run(wizard.app.logbook, :set_excluded(4, true))
  expect wizard.press("\r").contains("The file had changed")
  wizard.expect_too_short()
}

test "the warning of a short tip is whole at 80 by 20, however many touches look wrong" {
  var book = Logbook.new()
  for yaw in 0..each(4, 150) {
    // Each pair misses the point by 3 mm to either side, and the tip is (0, 0, 0).
    for x in [597, 603] {
      book.apply(:add_touch(pose.parse("{x} 0 0 {yaw % 2 * 90} 0 {yaw}", :rpy)))
    }
  }

  plant(book)
  var wizard = Wizard(window: smallest)
  screen = wizard.press(each("", "c", "s", "n", "a1\r"))
  expect screen.contains("(not to be trusted yet)")
  expect screen.contains("{book.in_progress.suspicious_numbers(1).size} touches look wrong")
  expect screen.contains("│ The tip is under 5 mm from the wrist.")
  expect screen.contains("│ Positions must be the wrist's, in millimetres.")
  expect wizard.app.warning.lines().all(line => screen.contains("\n{line}"))
  expect wizard.highlighted_row() == "1"
}

test "a tip that's too short isn't saved from an old file in which its check had passed" {
  io.save(
    file,
    `{"calibrations": [], "abandoned": [], "in_progress": ` + old_files.short_record + "}",
  )
  var wizard = Wizard()
  wizard.expect_too_short()
}

test "an old calibration that's too short is shown with the warning, whole at 80 by 20" {
  io.save(file, old_files.short_calibration())
  var wizard = Wizard(window: smallest)
  introduction = wizard.press(each("", "a1\r"))
  _ = wizard.press(escape)
  past = wizard.press("h")
  expect introduction.contains("The saved tip is X 3.00  Y 0.00  Z 3.90 mm.")
  expect row_named(past, "This")[1..4] == ["3.00", "0.00", "3.90"]
  for screen in [introduction, past] {
    expect screen.contains("not to be trusted") and screen.contains(too_short)
    expect screen.contains("must be the wrist's, in millimetres")
  }
}

test "an old calibration that's too short stays, and the next is compared with it" {
  io.save(file, old_files.short_calibration())
  var wizard = Wizard()
  earlier = copy wizard.app.logbook.calibrations
  review = wizard.press(keys_to_type(just_long_enough) + "c595.9 100 47 180 -90 0\rs")
  expect review.contains("0.20 mm from the previous") and not review.contains(too_short)
  expect not wizard.press("y" + escape).contains(too_short)

  [first, second] = saved_logbook().calibrations else panic("both are kept")
  expect [first] == earlier
  expect second.change_from_previous == calibration.Change { x: 0, y: 0, z: 0.2, distance: 0.2 }
}

test "the widest rows are whole at 80 by 20, whatever the table has shown before" {
  format = each(Format.all)
  far = vec3(-8600.0, -8100.0, -8050.0)
  poses = List.filled_by(12, index => {
    slips = [0.2, -0.2, 0.0]  // These cancel, so the fit is exact.
    robot.slipped(varied_touches()[index % 5], far + vec3(slips[index / 5], 0.0, 0.0))
  })

  // The earlier calibration is in another format, or has a wild typo.
  earlier: (Format, F64) = each((:rpy, 899.0), (format, 500_000.0))
  for (typed_in, miss) in [earlier, (format, 899.0)] {
    var book = saved_logbook()
    for pose in poses { book.apply(:add_touch(robot.converted(pose, typed_in))) }
    for slip in [far + vec3(0.0, miss, 0.0), far] {
      book.apply(:add_check(robot.converted(touch(-150, -120, -100, slip), typed_in)))
    }

    book.apply(:calibrate(1, Moment.from_ms(0)))
    plant(book)
  }

  var wizard = Wizard(format, window: smallest)
  for keys in ["h", down.repeat(20), left] { _ = wizard.press(keys) }
  screen = wizard.press(right)
  expect row_named(screen, "C1").last_items(3) == ["899.00", "check", "only"]
  expect not screen.contains("…")
}

test "a short tip's advice is about metres in the formats that have those" {
  format: Format = each(:ros, :ur)
  var wizard = Wizard(format, window: smallest)
  _ = wizard.press(keys_to_add(just_too_short.map(line => pose.parse(line, :rpy)), format))
  screen = wizard.press(each("c", "s"))
  expect screen.count(too_short) == 2 and screen.count("must be the wrist's, in metres.") == 2
}

test "a wide row that's added to a long table is in view and selected" {
  var wizard = Wizard(:abb, window: smallest)
  _ = wizard.press(keys_to_add(shaky_touches(), :abb))
  _ = wizard.press("a58810 66 206 0 1 0 0\r")
  expect wizard.highlighted_row() == "11"
}

test "e is refused while the attempt is in another wizard's format" {
  var mine = Wizard(:kuka, window: smallest)
  var other = Wizard(window: smallest)
  other.add_and_select_second(four_lines)
  expect mine.press("a1 2 3 4 5 6\r").contains("The file had changed")
  _ = mine.press(escape)
  expect mine.press("e").contains("is in rpy format") and mine.app.mode is :browsing
}

test "the bottom line has every key at 80 columns" {
  var wizard = Wizard(window: smallest)
  wizard.add_and_select_second(four_lines)
  expect wizard.press("").lines()[19].words().list().join(" ")
    == "a add e correct x exclude/include c check s save h history n new q quit"
}

test "a typed correction outlasts another run's change that leaves its touch's numbers alone" {
  var wizard = Wizard(window: smallest)
  wizard.add_and_select_second(four_lines)
  _ = wizard.press("e.5")
  action: logbook.Action = each(:set_excluded(1, true), :correct(0, good_check()))
  _ = act_in_another_run(wizard.app.logbook, action)
  expect wizard.press("\r").contains("The file had changed")
  _ = wizard.press("\r")
  expect saved_touches()[1].pose.line() == "588 256 84 90 0 0.5"
}

test "a typed correction is dropped if another run has corrected that touch" {
  var wizard = Wizard(window: smallest)
  wizard.add_and_select_second(four_lines)
  _ = wizard.press("e.5")
  latest = act_in_another_run(wizard.app.logbook, :correct(1, good_check()))
  expect wizard.press("\r\r").contains("The file had changed")
  expect saved_logbook() == latest
}

test "a typed correction doesn't reach the next attempt, even if that has the same touches" {
  var wizard = Wizard()
  _ = wizard.press(keys_to_touch_and_check() + up + "e.5")
  var other = Wizard()
  _ = other.press("{each("ny", "sy")}{escape}")
  _ = other.press(keys_to_add(varied_touches()[..each(0, 5)]))
  expect wizard.press("\r\r").contains("The file had changed")
  expect saved_logbook() == other.app.logbook
}

// The four touches are made this many times, 0.2 mm apart in X, and then all again 3 mm higher.
fn touches_of_moved_point(rounds: Size) -> List<Pose> {
  var poses = List<Pose>()
  for z in [0.0, 3.0] {
    for round in 0..rounds {
      slip = vec3(F64(round) * 0.2, 0.0, z)
      poses += four_touches().map(pose => robot.slipped(pose, slip))
    }
  }

  poses
}

test "with 32 suspicious touches, the selected row, the tip and the RMS error stay in view" {
  var wizard = Wizard(window: smallest)
  checked = wizard.press(keys_to_add(touches_of_moved_point(4)) + keys_to_check)
  for keys in [up.repeat(3), "e", "{clear_line}1 2 3\r"] {
    screen = wizard.press(keys)
    expect wizard.highlighted_row() == "30"
    expect screen.contains(true_tip_on_screen) and screen.contains("RMS error 1.52 mm")
  }

  refused = wizard.press("")
  expect refused.contains("Correct touch 30: 1 2 3") and refused.contains("This line has 3.")
  for screen in [checked, refused] {
    expect unwrapped(screen).contains("32 touches look wrong. {unexplained}")
    expect screen.contains("missed by 1.53 mm")
  }
}

type Rounds = Int where 1 <= it <= 6
type Spare = Int where 0 <= it <= 6
type WordSize = Int where 1 <= it <= 1500

test "from 80 by 20 up, no advice or refusal hides the selected row, the tip or the RMS line" (
  rounds: Rounds,
  typo: Rpy?,
  is_checked: Bool,
  format: Format,
  spare: (Spare, Spare),
  word_size: WordSize,
  choice: u8,
) {
  set_time_limit(120s)
  var book = Logbook.new(), poses = touches_of_moved_point(rounds)
  if typo is some(numbers) and not poses.any(pose => pose.repeats(:rpy(numbers))) {
    poses.push(:rpy(numbers))
  }

  for pose in poses { book.apply(:add_touch(robot.converted(pose, format))) }
  if is_checked {
    book.apply(:add_check(robot.converted(good_check(), format))) catch record.Refusal(_) {}
  }

  found = book.in_progress.fit() else panic("the touches are varied")
  plant(book)
  var wizard = Wizard(format, window: (80 + spare.0, 20 + spare.1))
  wizard.app.selected = choice % poses.size
  number = wizard.app.selected + 1
  steps: List<(Text, Text)> = [
    ("", "q quit"),
    ("n", "Start again"),
    (escape, "q quit"),
    ("s", "Nothing can be saved"),
    ("e", "Correct touch {number}:"),
    (pasted("?".repeat(word_size)) + "\r", "\n\""),
  ]

  for (keys, shown) in steps {
    screen = wizard.press(keys)
    expect wizard.highlighted_row() == "{number}" and screen.contains(shown)
    expect screen.contains(wording.xyz(found.tip))
    expect screen.contains("RMS error {wording.hundredths(found.rms_error)} mm.")
    expect unwrapped(screen).contains("mm (limit 2).")
  }
}

test "as a refusal grows, the suggestion gives way first, and the suspicious touches last" {
  var wizard = Wizard(window: smallest)
  _ = wizard.press(keys_to_add(touches_of_moved_point(4)) + keys_to_check + "a")
  advice: List<Str> = [
    "32 touches", "has moved.", "missed by", "Improve the", "Try roll", "From touch",
  ]
  for rows in 1..=6 {
    screen = wizard.press("{clear_line}{"o".repeat(80 * rows - 40)} 2 3 4 5 6\r")
    expect advice.filter(line => screen.contains(line)) == advice[..7 - rows]
    expect screen.contains("isn't a number.") and screen.contains("Touch 33:")
    expect wizard.highlighted_row() == "C1"
  }
}

test "a long reason for a failed save doesn't hide the review's selected row or its tip" {
  io.save(file, old_files.short_calibration())
  var wizard = Wizard(window: smallest)
  _ = wizard.press(keys_with_suspect() + "c{typed(touch(150, 20, 100))}\r")

  // The reason quotes the file's path, which is ten rows long.
  name = "long".repeat(50)
  folder: Path = "./{name}/{name}/{name}/{name}"
  io.make_folders(folder)
  io.rename(file, "{folder}/tool.json")
  wizard = Wizard(window: smallest, path: "{folder}/tool.json")
  Fs.denied = ["{"{name}/".repeat(4)}tool.json"]
  screen = wizard.press("sy")
  expect screen.contains("may not have been saved") and wizard.highlighted_row() == "1"
  expect row_named(screen, "This").size == 8
}
