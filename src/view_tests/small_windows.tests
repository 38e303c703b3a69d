// What stays in view when there's little room.
import io
import system { FakeDisk }
import vectors { vec3 }
import extra/term_ui as ui
import ../formats { Format }
import ../keyboard {
  clear_line, down, escape, keys_to_add, keys_to_check, keys_with_suspect, left, pasted, right, up,
}
import ../logbook { Logbook }
import ../nearness { are_repeats }
import ../old_files
import ../parser
import ../pose { Pose, Rpy }
import ../record { Tolerance }
import ../robot {
  four_lines, four_touches, good_check, shaky_touches, touch, touch_and_check, true_tip_on_screen,
  typed, varied_touches,
}
import ../suspects
import ../wizard { Wizard, file, plant, row_named, saved_logbook, smallest, unexplained, unwrapped }
import ../wording

with Fs, Disk, FileInfo, FileControl = FakeDisk.new()

type Columns = Int where 20 <= it <= 100
type Rows = Int where 4 <= it <= 30
type Rounds = Int where 1 <= it <= 6
type Spare = Int where 0 <= it <= 6
type WordSize = Int where 1 <= it <= 1500

// Returns the words of the selected row and of all that's below the table, without the borders.
fn Wizard.essential_words(edit self) -> List<Text> {
  frame = @render()
  below_table = frame.text().cut_text("╯").1 else ""
  "{ui.highlighted_text(frame)} {below_table}".words()
    .map(word => "{word}")
    .filter(word => not word.contains("─") and word != "│")
}

// The four touches are made this many times, 0.2 mm apart in X, and then all again 3 mm higher.
fn touches_of_moved_point(rounds: Size) -> List<Pose> {
  var poses = List<Pose>()
  for z in [0.0, 3.0] {
    for round in 0..rounds {
      slip = vec3(F64(round) * 0.2, 0.0, z)
      poses += four_touches().map(pose => robot.slipped(pose, slip))
    }
  }

  poses
}

test "a window that's too short for the touches or the review's warning says so" {
  var wizard = Wizard(window: (80, 12))
  expect wizard.press(keys_with_suspect()).contains("Window too small")
  expect wizard.press("s").contains("Window too small")

  wizard.session.resize((80, 20))
  review = wizard.press("")
  expect review.contains("Touch 1 looks wrong") and not review.contains("Window too small")
}

test "a window of any size shows what a large one does, or says that it's too small" (
  drawn: (Columns, Rows),
) {
  var book = Logbook.new()
  touch_and_check(edit book)
  book.apply(:calibrate(1, Moment.from_ms(0)))
  for pose in [touch(170, 10, -20, vec3(0.0, 0.0, 2.5))] + varied_touches() {
    book.apply(:add_touch(pose))
  }

  for pose in [touch(150, 20, 100), good_check()] { book.apply(:add_check(pose)) }
  plant(book)

  // The fullest screens: a failed check with a refused line, and a review with every caution.
  screens: List<(Tolerance, Text)> = [(0.1, "a1\r"), (1, "s")]
  for (tolerance, keys) in screens {
    var wizard = Wizard(tolerance: tolerance, window: (120, 40))
    _ = wizard.press(keys)
    whole = wizard.essential_words()
    sizes: List<(Int, Int)> = [(drawn.0, drawn.1), (80, drawn.1), (drawn.0, 20)]
    for size in sizes {
      wizard.session.resize(size)
      expect wizard.press("").contains("Window too small") or wizard.essential_words() == whole
    }
  }
}

test "the bottom line has every key at 80 columns" {
  var wizard = Wizard(window: smallest)
  wizard.add_and_select_second(four_lines)
  expect wizard.press("").lines()[19].words().list().join(" ")
    == "a add e correct x exclude/include c check s save h history n new q quit"
}

test "the widest rows are whole at 80 by 20, whatever the table has shown before" {
  format = each(Format.all)
  far = vec3(-8600.0, -8100.0, -8050.0)
  poses = List.filled_by(12, index => {
    slips = [0.2, -0.2, 0.0]  // These cancel, so the fit is exact.
    robot.slipped(varied_touches()[index % 5], far + vec3(slips[index / 5], 0.0, 0.0))
  })

  // The earlier calibration is in another format, or has a wild typo.
  earlier: (Format, F64) = each((:rpy, 899.0), (format, 500_000.0))
  for (typed_in, miss) in [earlier, (format, 899.0)] {
    var book = saved_logbook()
    for pose in poses { book.apply(:add_touch(robot.converted(pose, typed_in))) }
    for slip in [far + vec3(0.0, miss, 0.0), far] {
      book.apply(:add_check(robot.converted(touch(-150, -120, -100, slip), typed_in)))
    }

    book.apply(:calibrate(1, Moment.from_ms(0)))
    plant(book)
  }

  var wizard = Wizard(format, window: smallest)
  for keys in ["h", down.repeat(20), left] { _ = wizard.press(keys) }
  screen = wizard.press(right)
  expect row_named(screen, "C1").last_items(3) == ["899.00", "check", "only"]
  expect not screen.contains("…")
}

test "a wide row that's added to a long table is in view and selected" {
  var wizard = Wizard(:abb, window: smallest)
  _ = wizard.press(keys_to_add(shaky_touches(), :abb))
  _ = wizard.press("a58810 66 206 0 1 0 0\r")
  expect wizard.highlighted_row() == "11"
}

test "the warning of a short tip is whole at 80 by 20, however many touches look wrong" {
  var book = Logbook.new()
  for yaw in 0..each(4, 150) {
    // Each pair misses the point by 3 mm to either side, and the tip is (0, 0, 0).
    for x in [597, 603] {
      book.apply(:add_touch(parser.parse("{x} 0 0 {yaw % 2 * 90} 0 {yaw}", :rpy)))
    }
  }

  plant(book)
  var wizard = Wizard(window: smallest)
  screen = wizard.press(each("", "c", "s", "n", "a1\r"))
  expect screen.contains("(not to be trusted yet)")
  suspected = suspects.find(book.in_progress, 1) else panic("some touches look wrong")
  expect screen.contains("{suspected.numbers.size} touches look wrong")
  expect screen.contains("│ The tip is under 5 mm from the wrist.")
  expect screen.contains("│ Positions must be the wrist's, in millimetres.")
  expect wizard.app.warning.lines().all(line => screen.contains("\n{line}"))
  expect wizard.highlighted_row() == "1"
}

test "with 32 suspicious touches, the selected row, the tip and the RMS error stay in view" {
  var wizard = Wizard(window: smallest)
  checked = wizard.press(keys_to_add(touches_of_moved_point(4)) + keys_to_check)
  for keys in [up.repeat(3), "e", "{clear_line}1 2 3\r"] {
    screen = wizard.press(keys)
    expect wizard.highlighted_row() == "30"
    expect screen.contains(true_tip_on_screen) and screen.contains("RMS error 1.52 mm")
  }

  refused = wizard.press("")
  expect refused.contains("Correct touch 30: 1 2 3") and refused.contains("This line has 3.")
  for screen in [checked, refused] {
    expect unwrapped(screen).contains("32 touches look wrong. {unexplained}")
    expect screen.contains("missed by 1.53 mm")
  }
}

test "from 80 by 20 up, no advice or refusal hides the selected row, the tip or the RMS line" (
  rounds: Rounds,
  typo: Rpy?,
  is_checked: Bool,
  format: Format,
  spare: (Spare, Spare),
  word_size: WordSize,
  choice: u8,
) {
  set_time_limit(120s)
  var book = Logbook.new(), poses = touches_of_moved_point(rounds)
  if typo is some(numbers) and not poses.any(pose => are_repeats(pose, :rpy(numbers))) {
    poses.push(:rpy(numbers))
  }

  for pose in poses { book.apply(:add_touch(robot.converted(pose, format))) }
  if is_checked {
    book.apply(:add_check(robot.converted(good_check(), format))) catch record.Refusal(_) {}
  }

  found = book.in_progress.fit() else panic("the touches are varied")
  plant(book)
  var wizard = Wizard(format, window: (80 + spare.0, 20 + spare.1))
  wizard.app.selected = choice % poses.size
  number = wizard.app.selected + 1
  steps: List<(Text, Text)> = [
    ("", "q quit"),
    ("n", "Start again"),
    (escape, "q quit"),
    ("s", "Nothing can be saved"),
    ("e", "Correct touch {number}:"),
    (pasted("?".repeat(word_size)) + "\r", "\n\""),
  ]

  for (keys, shown) in steps {
    screen = wizard.press(keys)
    expect wizard.highlighted_row() == "{number}" and screen.contains(shown)
    expect screen.contains(wording.xyz(found.tip))
    expect screen.contains("RMS error {wording.hundredths(found.rms_error)} mm.")
    expect unwrapped(screen).contains("mm (limit 2).")
  }
}

test "as a refusal grows, the suggestion gives way first, and the suspicious touches last" {
  var wizard = Wizard(window: smallest)
  _ = wizard.press(keys_to_add(touches_of_moved_point(4)) + keys_to_check + "a")
  advice: List<Str> = [
    "32 touches", "has moved.", "missed by", "Improve the", "Try roll", "From touch",
  ]
  for rows in 1..=6 {
    screen = wizard.press("{clear_line}{"o".repeat(80 * rows - 40)} 2 3 4 5 6\r")
    expect advice.filter(line => screen.contains(line)) == advice[..7 - rows]
    expect screen.contains("isn't a number.") and screen.contains("Touch 33:")
    expect wizard.highlighted_row() == "C1"
  }
}

test "a long reason for a failed save doesn't hide the review's selected row or its tip" {
  io.save(file, old_files.short_calibration())
  var wizard = Wizard(window: smallest)
  _ = wizard.press(keys_with_suspect() + "c{typed(touch(150, 20, 100))}\r")

  // The reason quotes the file's path, which is ten rows long.
  name = "long".repeat(50)
  folder: Path = "./{name}/{name}/{name}/{name}"
  io.make_folders(folder)
  io.rename(file, "{folder}/tool.json")
  wizard = Wizard(window: smallest, path: "{folder}/tool.json")
  Fs.denied = ["{"{name}/".repeat(4)}tool.json"]
  screen = wizard.press("sy")
  expect screen.contains("may not have been saved") and wizard.highlighted_row() == "1"
  expect row_named(screen, "This").size == 8
}
