// These tests run the real main on a simulated machine, where waiting takes no time.
import json
import sockets { FakeSignals }
import system { FakeDisk, FakeEnv, FakeLog, FakeStdin, FakeStdout }
import unix { FakeTerminal }
import extra/tui
import server/scenarios {
  HostProcess, becomes_true, read_file, run_command, start_command, write_file,
}
import ./keyboard {
  clear_line, down, escape, interrupt, keys_to_add, keys_to_check, keys_to_touch_and_check,
  keys_to_type, left, up,
}
import ./old_files
import ./robot {
  converted, four_lines, four_lines_with_typo, four_touches, true_tip_on_screen, typed,
  varied_touches,
}

fn with_wizard(scene: fn()) { scenarios.run(main, autostart: false, scene) }

fn screen(wizard: HostProcess) -> Text {
  var pane = tui.Pane.new(80, 24, 0)
  _ = pane.push(wizard.terminal_output().bytes)
  pane.frame(0).text()
}

// Types the keys, and waits for the screen to show the text.
fn press(wizard: HostProcess, keys: Str, expected: Str) {
  wizard.type_text(keys)
  expect becomes_true(10s, () => screen(wizard).contains(expected))
}

fn start(arguments: Str = "tool.json") -> HostProcess {
  wizard = start_command(arguments, has_terminal: true)
  press(wizard, "", "Tool Tip Wizard")
  wizard
}

fn saved() -> Logbook {
  json.decode<Logbook>(read_file("tool.json") else panic("there's no file"))
}

test "however the wizard ends, the next run carries on from its touches" with scenarios {
  with_wizard(() => {
    wizard = start()
    press(wizard, keys_to_add(varied_touches()), "5  ")
    press(wizard, "x", "excluded")
    match each(0..4) {
      0 => {
        wizard.type_text("q")
        expect wizard.wait_for_exit(1s) == 0
      }
      1 => {
        wizard.type_text(interrupt)
        expect wizard.wait_for_exit(1s) == 130
      }
      2 => wizard.signal(:term)
      else => wizard.signal(:kill)
    }

    next = start()
    press(next, "", true_tip_on_screen)
    expect screen(next).contains("excluded")
  })
}

test "--tolerance decides whether a check passes, and is saved with the calibration"
    with scenarios {
  with_wizard(() => {
    strict = start("tool.json --tolerance 0.4")
    press(strict, keys_to_touch_and_check(), "missed by 0.50 mm, which is over the limit of 0.4 mm")
    press(strict, "sy", "Nothing can be saved")
    expect saved().calibrations.is_empty()

    (option, tolerance): (Str, Tolerance) = each((" --tolerance 1", 1), (" --tolerance 0.6", 0.6))
    press(start("tool.json{option}"), "sy", "Saved calibration 1 of 1")
    expect saved().calibrations.map(calibration => calibration.tolerance) == [tolerance]
  })
}

test "two wizards that add a touch at once don't lose either" with scenarios {
  with_wizard(() => {
    (first, second) = (start(), start())
    first.type_text("a111 0 0 0 0 0\r")
    second.type_text("a222 0 0 0 0 0\r")
    expect becomes_true(10s, () => "{screen(first)}{screen(second)}".contains("file had changed"))
    expect saved().in_progress.touches.size == 1

    // The one that lost still has its line, and only needs Enter.
    press(
      if screen(first).contains("file had changed") { first } else { second },
      "\r",
      "You have 2",
    )
    expect saved().in_progress.touches.map(touch => robot.rpy_of(touch.pose).x).sorted()
      == [111, 222]
  })
}

test "a damaged file stops the wizard from starting, and is left alone" with scenarios {
  with_wizard(() => {
    write_file("tool.json", "[oops")
    result = run_command("tool.json")
    expect result.exit_code == 1 and result.stderr.contains("doesn't hold a logbook")
    expect read_file("tool.json") == "[oops"
  })
}

test "a file that can't be read isn't taken for an empty logbook" with scenarios {
  with_wizard(() => {
    write_file("tool.json/other", "")
    result = run_command("tool.json")
    expect result.exit_code == 1 and result.stderr.contains("tool.json")
    expect not result.stderr.contains("terminal")
  })
}

test "it needs a file, a tolerance above zero and a terminal" with scenarios {
  with_wizard(() => {
    expect run_command("").exit_code == 2
    expect run_command("tool.json --tolerance 0").exit_code == 2

    result = run_command("tool.json")
    expect result.exit_code == 1 and result.stderr.contains("can't use the terminal")
  })
}

test "the terminal is put back after q or SIGTERM"
    with Env = FakeEnv { vars: Map(), arguments: ["tool.json"] },
      Fs, Disk, FileInfo, FileControl = FakeDisk.new(),
      Log = FakeLog.new(),
      Signals = FakeSignals.new(),
      Stdin = FakeStdin { input: [], stays_open: true },
      Stdout, Console = FakeStdout.new(),
      Terminal = FakeTerminal.new() {
  run_as_written()  // If the key or the signal were lost, the program would rightly keep running.
  if each(true, false) {
    Stdin.after(1s, "q")
    expect main() == 0
  } else {
    Signals.after(1s, :term)
    _ = main()
    expect Signals.exit_signal == :term
  }

  expect Terminal.mode is :normal
}

fn top_line(wizard: HostProcess) -> Text { screen(wizard).lines()[0] }

fn quit(wizard: HostProcess) {
  wizard.type_text("q")
  expect wizard.wait_for_exit(1s) == 0
}

fn expect_kept_out(format: Str, of_attempt: Str) {
  result = run_command("tool.json --format {format}")
  expect result.exit_code == 2 and result.stderr.contains("in {of_attempt} format")
  expect result.stderr.contains("Finish that attempt, or start again.")
}

// Returns the keys that add the four touches in kuka: the first with its letters, and the rest
// bare.
fn kuka_touches() -> Text {
  bare = four_touches()[1..].map(pose => "a{typed(converted(pose, :kuka))}\r")
  keys_to_add(four_touches()[..1], :kuka) + bare.join("")
}

test "actions store the options for later runs, and just starting stores nothing" with scenarios {
  with_wizard(() => {
    first = start("tool.json --format kuka --tolerance 0.25")
    press(first, "{kuka_touches()}c444.8 66 38 0 -90 180\r", "missed by 0.80 mm")
    quit(first)
    before = read_file("tool.json")

    second = start()
    expect top_line(second).contains("Format kuka, tolerance 0.25 mm")
    press(second, "", "missed by 0.80 mm")
    press(second, "s", "Nothing can be saved")
    loose = start("tool.json --tolerance 1")
    press(loose, "", "The check passed")
    quit(loose)

    last = start()
    press(last, "", "missed by 0.80 mm")
    expect_kept_out("ur", "kuka")
    expect read_file("tool.json") == before

    attempt = saved().in_progress
    press(last, "ny", "You have 0")
    expect top_line(start()).contains("Format kuka, tolerance 0.25 mm")
    expect top_line(start("tool.json --format ur")).contains("Format ur, tolerance 0.25 mm")
    expect saved().abandoned == [attempt] and attempt.format() == :kuka
  })
}

test "of two wizards in different formats, only the one that begins the attempt can add to it"
    with scenarios {
  with_wizard(() => {
    (kuka, rpy) = (start("tool.json --format kuka"), start("tool.json --format rpy"))
    kuka.type_text("a588 66 206 0 0 180\r")
    is_race = each(false, true)
    if not is_race { press(kuka, "", "You have 1") }
    rpy.type_text("a588 256 84 90 0 0\r")
    expect becomes_true(10s, () => "{screen(kuka)}{screen(rpy)}".contains("file had changed"))

    winner = saved().preferences.format
    expect is_race or winner == :kuka
    press(if winner is :kuka { rpy } else { kuka }, "\r", "is in {winner.name} format")
    expect saved().in_progress.touches.size == 1
  })
}

test "a wizard opens in the attempt's format, even if one in another format wrote last"
    with scenarios {
  with_wizard(() => {
    other = start("tool.json --format ur")
    press(start("tool.json --format kuka"), kuka_touches(), "varied enough")
    press(other, "a0 0 0 0 0 0\r", "file had changed")
    press(other, escape, "a add")
    press(other, "x", "excluded")
    expect saved().preferences.format == :ur and top_line(start()).contains("Format kuka")
  })
}

test "an older file opens as rpy, with a tolerance of 1 and the same history" with scenarios {
  with_wizard(() => {
    write_file("tool.json", old_files.before_formats)
    wizard = start()
    expect top_line(wizard).contains("Format rpy, tolerance 1 mm")
    press(wizard, "h", "This        11.93   -34.11   155.77     0.11     0.27")
    expect_kept_out("abb", "rpy")
    expect read_file("tool.json") == old_files.before_formats
  })
}

test "the top line has the format and the tolerance, however long the file's name" with scenarios {
  with_wizard(() => {
    wizard = start("{"long-".repeat(30)}.json --format abb --tolerance 1234.5678")
    expect top_line(wizard).contains("Format abb, tolerance 1234.5678 mm")
    expect top_line(start()).contains("Format rpy, tolerance 1 mm")
    expect run_command("tool.json --format fanuc").exit_code == 2
  })
}

fn expect_printed(options: Str, line: Str) {
  before = read_file("tool.json")
  result = run_command("tool.json --print{options}")
  expect result.exit_code == 0 and result.stdout == "{line}\n" and result.stderr == ""
  expect read_file("tool.json") == before
}

fn calibrate_in_kuka() {
  wizard = start("tool.json --format kuka")
  press(wizard, "a\{X 588, Y 256, Z 84, C 90, B 0, A 0}\r", "X Y Z A B C in that order")
  press(wizard, escape, "a add")
  press(wizard, "{kuka_touches()}c444 66 38 0 -90 180\r", "The check passed")
  press(wizard, "sy", "Saved calibration 1 of 1")
  quit(wizard)
}

test "the walk-through in README.md gives the answer that it shows" with scenarios {
  with_wizard(() => {
    wizard = start()
    touches = keys_to_type([
      "588.1 66.1 206 180 0 0",
      "674.9 161.8 177.2 180 40 60",
      "515.7 177.7 161.8 180 -40 -60",
      "484.6 47.3 147.6 -140 0 -60",
      "532.7 129.7 194.2 140 0 60",
      "529.8 126.8 191.6 140 0 60",
    ])

    press(wizard, touches, "Touch 5 looks wrong")
    press(wizard, "{up}xc574.7 -11.8 161.9 180 -40 60\r", "it landed 0.27 mm from the point")
    press(wizard, "sy", "Saved calibration 1 of 1")
    quit(wizard)
    expect_printed("", "11.9260 -34.1116 155.7711")
  })
}

test "--print gives the saved tip in the stored format, or in any other" with scenarios {
  with_wizard(() => {
    calibrate_in_kuka()
    expect_printed("", `{X 12.0000, Y -34.0000, Z 156.0000}`)
    expect_printed(" --format rpy --tolerance 7", "12.0000 -34.0000 156.0000")
    expect_printed(" --format abb", "[12.0000,-34.0000,156.0000]")
    expect_printed(" --format ros", "0.0120000 -0.0340000 0.1560000")
    expect_printed(" --format ur", "p[0.0120000, -0.0340000, 0.1560000, 0, 0, 0]")
  })
}

test "ur poses are precise enough to give the very tip, at a tolerance of 0.001" with scenarios {
  with_wizard(() => {
    wizard = start("tool.json --format ur --tolerance 0.001")
    touches = "ap[0.588, 0.066, 0.206, 3.1415927, 0, 0]\r"
      + "a0.674986 0.1618796 0.1772164 2.3109528 1.3342292 -0.841118\r"
      + "a0.5158214 0.1778015 0.1617895 2.3109528 -1.3342292 0.841118\r"
      + "a0.4846033 0.0472321 0.1476482 3.1891634 -1.8412643 0.6701654\r"
      + "a0.5297155 0.1267224 0.1913577 2.1643071 1.2495633 0.4548038\r"
    press(wizard, "{touches}a0.588 0.066 0.206 180 0 0\r", "rotation vector's length")
    press(wizard, escape, "a add")
    press(wizard, "a1000.1 0 0 0 0 0\r", "1000.1 m is more than a kilometre")
    press(wizard, escape, "a add")
    press(wizard, "c0.588 0.134 -0.106 0 0 0\r", "The check passed")
    press(wizard, "sy", "Saved calibration 1 of 1")
    expect_printed("", "p[0.0120000, -0.0340000, 0.1560000, 0, 0, 0]")
  })
}

test "a tip that's 50 m long is saved with no warning, and printed" with scenarios {
  with_wizard(() => {
    wizard = start()
    touches = keys_to_type([
      "0 0 50000 180 0 0",
      "0 50000 0 90 0 0",
      "50000 0 0 180 90 0",
      "0 0 50000 180 0 90",
    ])

    steps: List<(Text, Str)> = [
      ("{touches}c0 0 -50000 0 0 0\r", "The check passed"),
      ("s", "Save this calibration?"),
      ("y", "Saved calibration 1 of 1"),
    ]

    for (keys, shown) in steps {
      press(wizard, keys, shown)
      expect not screen(wizard).contains("trusted") and not screen(wizard).contains("wrong")
    }

    quit(wizard)
    expect_printed("", "0.0000 0.0000 50000.0000")
  })
}

test "a new fit, in another format, is only printed once it's saved" with scenarios {
  with_wizard(() => {
    calibrate_in_kuka()
    wizard = start("tool.json --format ros")
    touches = "a(0.588, 0.066, 0.208) (1, 0, 0, 0)\r"
      + "a0.588 0.258 0.084 0.707107 0 0 0.707107\r"
      + "a0.758 0.066 0.062 0.707107 0 -0.707107 0\r"
      + "a0.634 0.088 0.208 0.707107 0.707107 0 0\r"
    press(wizard, "{touches}c0.442 0.066 0.038 0.707107 0 0.707107 0\r", "The check passed")
    expect_printed("", "0.0120000 -0.0340000 0.1560000")
    expect_printed(" --format abb", "[12.0000,-34.0000,156.0000]")

    press(wizard, "sy", "Saved calibration 2 of 2")
    expect screen(wizard).contains("Change       0.00     0.00    +2.00")
    expect_printed("", "0.0120000 -0.0340000 0.1580000")
    press(wizard, left, "Z       A       B       C")
    expect screen(wizard).contains("1   588.00    66.00   206.00    0.00    0.00  180.00")
  })
}

test "--print gives an older file's tip in any format, whatever is in progress" with scenarios {
  with_wizard(() => {
    write_file("tool.json", old_files.before_formats)
    expect_printed("", "11.9260 -34.1116 155.7711")
    expect_printed(" --format abb", "[11.9260,-34.1116,155.7711]")
  })
}

fn expect_no_tip(reason: Str) {
  before = read_file("tool.json")
  result = run_command("tool.json --print")
  expect result.exit_code == 1 and result.stdout == "" and result.stderr.contains(reason)
  expect read_file("tool.json") == before
}

test "--print gives only the reason if there's no saved tip to trust" with scenarios {
  with_wizard(() => {
    expect_no_tip("no calibration")
    press(start("tool.json --format abb"), keys_to_touch_and_check(:abb), "The check passed")
    expect_no_tip("no calibration")
    write_file("tool.json", old_files.short_calibration())
    expect_no_tip("under 5 mm from the wrist")
    write_file("tool.json", "[oops")
    expect_no_tip("doesn't hold a logbook")
  })
}

test "a corrected touch gives the printed tip, and is saved with its replaced pose" with scenarios {
  with_wizard(() => {
    wizard = start()
    touches = keys_to_type(four_lines_with_typo)
    press(wizard, "{touches}{up}{up}e", "Correct touch 2: 588 265 84 90 0 0")
    press(wizard, "{clear_line}{four_lines[1]}\r{keys_to_check}", "The check passed")
    press(wizard, "sy", "Saved calibration 1 of 1")
    expect screen(wizard).contains("corrected")
    expect_printed("", "12.0000 -34.0000 156.0000")
    replaced = saved().calibrations[0].record.touches[1].replaced
    expect replaced.map(pose => pose.line()) == ["588 265 84 90 0 0"]
  })
}

test "two wizards that correct different touches at once don't lose either" with scenarios {
  with_wizard(() => {
    write_file("tool.json", old_files.before_corrections)
    (first, second) = (start(), start())
    first.type_text("e.1\r")
    second.type_text("{down}e.2\r")
    expect becomes_true(10s, () => "{screen(first)}{screen(second)}".contains("file had changed"))

    loser = if screen(first).contains("file had changed") { first } else { second }
    press(loser, "\r", "a add")
    expect saved().in_progress.touches[..2].map(touch => touch.pose.line())
      == ["588 66 206 0 0 180.1", "588 256 84 0 0 90.2"]
  })
}

test "n by accident, n for no, and then s and y save the attempt" with scenarios {
  with_wizard(() => {
    wizard = start()
    press(wizard, keys_to_type(four_lines) + keys_to_check, "The check passed")
    press(wizard, "nnsy", "Saved calibration 1 of 1")
    expect_printed("", "12.0000 -34.0000 156.0000")

    press(wizard, escape, "a add")
    press(wizard, "a{four_lines[0]}\r", "You have 1")
    press(wizard, "ny", "You have 0")
    expect saved().abandoned.map(attempt => attempt.touches.size) == [1]
  })
}

test "Ctrl-C quits at the question about starting again" with scenarios {
  with_wizard(() => {
    wizard = start()
    press(wizard, "a{four_lines[0]}\rn", "Start again")
    wizard.type_text(interrupt)
    expect wizard.wait_for_exit(1s) == 130
  })
}
