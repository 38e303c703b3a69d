// These tests run the real main on a simulated machine, where waiting takes no time.
import json
import sockets { FakeSignals }
import system { FakeDisk, FakeEnv, FakeLog, FakeStdin, FakeStdout }
import unix { FakeTerminal }
import extra/tui
import server/scenarios {
  HostProcess, becomes_true, read_file, run_command, start_command, write_file,
}
import ./logbook { Logbook }
import ./robot { keys_to_add, keys_to_touch_and_check, varied_touches }

fn with_wizard(scene: fn()) { scenarios.run(main, autostart: false, scene) }

fn screen(wizard: HostProcess) -> Text {
  var pane = tui.Pane.new(80, 24, 0)
  _ = pane.push(wizard.terminal_output().bytes)
  pane.frame(0).text()
}

// Types the keys, and waits for the screen to show the text.
fn press(wizard: HostProcess, keys: Str, expected: Str) {
  wizard.type_text(keys)
  expect becomes_true(10s, () => screen(wizard).contains(expected))
}

fn start(arguments: Str = "tool.json") -> HostProcess {
  wizard = start_command(arguments, has_terminal: true)
  press(wizard, "", "Tool Tip Wizard")
  wizard
}

fn saved() -> Logbook {
  json.decode<Logbook>(read_file("tool.json") else panic("there's no file"))
}

test "however the wizard ends, the next run carries on from its touches" with scenarios {
  with_wizard(() => {
    wizard = start()
    press(wizard, keys_to_add(varied_touches()), "5  ")
    press(wizard, "x", "excluded")
    match each(0..4) {
      0 => {
        wizard.type_text("q")
        expect wizard.wait_for_exit(1s) == 0
      }
      1 => {
        wizard.type_text("\x03")
        expect wizard.wait_for_exit(1s) == 130
      }
      2 => wizard.signal(:term)
      else => wizard.signal(:kill)
    }

    next = start()
    press(next, "", "X 12.00  Y -34.00  Z 156.00 mm")
    expect screen(next).contains("excluded")
  })
}

test "--tolerance decides whether a check passes, and is saved with the calibration"
    with scenarios {
  with_wizard(() => {
    strict = start("tool.json --tolerance 0.4")
    press(strict, keys_to_touch_and_check(), "missed by 0.50 mm, which is over the limit of 0.4 mm")
    press(strict, "sy", "Nothing can be saved")
    expect saved().calibrations.is_empty()

    (option, tolerance): (Str, Tolerance) = each(("", 1), (" --tolerance 0.6", 0.6))
    press(start("tool.json{option}"), "sy", "Saved calibration 1 of 1")
    expect saved().calibrations.map(calibration => calibration.tolerance) == [tolerance]
  })
}

test "two wizards that add a touch at once don't lose either" with scenarios {
  with_wizard(() => {
    (first, second) = (start(), start())
    first.type_text("a111 0 0 0 0 0\r")
    second.type_text("a222 0 0 0 0 0\r")
    expect becomes_true(10s, () => "{screen(first)}{screen(second)}".contains("file had changed"))
    expect saved().in_progress.touches.size == 1

    // The one that lost still has its line, and only needs Enter.
    press(
      if screen(first).contains("file had changed") { first } else { second },
      "\r",
      "You have 2",
    )
    expect saved().in_progress.touches.map(touch => robot.rpy_of(touch.pose).x).sorted()
      == [111, 222]
  })
}

test "a damaged file stops the wizard from starting, and is left alone" with scenarios {
  with_wizard(() => {
    write_file("tool.json", "[oops")
    result = run_command("tool.json")
    expect result.exit_code == 1 and result.stderr.contains("doesn't hold a logbook")
    expect read_file("tool.json") == "[oops"
  })
}

test "a file that can't be read isn't taken for an empty logbook" with scenarios {
  with_wizard(() => {
    write_file("tool.json/other", "")
    result = run_command("tool.json")
    expect result.exit_code == 1 and result.stderr.contains("tool.json")
    expect not result.stderr.contains("terminal")
  })
}

test "it needs a file, a tolerance above zero and a terminal" with scenarios {
  with_wizard(() => {
    expect run_command("").exit_code == 2
    expect run_command("tool.json --tolerance 0").exit_code == 2

    result = run_command("tool.json")
    expect result.exit_code == 1 and result.stderr.contains("can't use the terminal")
  })
}

test "the terminal is put back after q or SIGTERM"
    with Env = FakeEnv { vars: Map(), arguments: ["tool.json"] },
      Fs, Disk, FileInfo, FileControl = FakeDisk.new(),
      Log = FakeLog.new(),
      Signals = FakeSignals.new(),
      Stdin = FakeStdin { input: [], stays_open: true },
      Stdout, Console = FakeStdout.new(),
      Terminal = FakeTerminal.new() {
  run_as_written()  // If the key or the signal were lost, the program would rightly keep running.
  if each(true, false) {
    Stdin.after(1s, "q")
    expect main() == 0
  } else {
    Signals.after(1s, :term)
    _ = main()
    expect Signals.exit_signal == :term
  }

  expect Terminal.mode is :normal
}
