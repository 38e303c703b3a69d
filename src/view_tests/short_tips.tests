// A tip that's under 5 mm from the wrist.
import io
import system { FakeDisk }
import ../calibration
import ../formats { Format }
import ../keyboard { escape, keys_to_add, keys_to_type }
import ../old_files
import ../parser
import ../robot { touch }
import ../wizard { Wizard, act_in_another_run, file, row_named, saved_logbook, smallest }

with Fs, Disk, FileInfo, FileControl = FakeDisk.new()

const too_short = "under 5 mm from the wrist"

// Their tip is (3, 0, 3.9), which is 4.92 mm long.
const just_too_short: List<Str> = [
  "597 100 53.9 180 0 0",
  "597 103.9 50 90 0 0",
  "603.9 100 53 180 90 0",
  "600 97 53.9 180 0 90",
]

// Their tip is (3, 0, 4.1), which is 5.08 mm long.
const just_long_enough: List<Str> = [
  "597 100 54.1 180 0 0",
  "597 104.1 50 90 0 0",
  "604.1 100 53 180 90 0",
  "600 97 54.1 180 0 90",
]

// Expects the warning, and that c and s are refused for that reason and leave the file alone.
fn Wizard.expect_too_short(edit self) {
  before = io.read(file)
  screen = @press("")
  expect screen.contains("not to be trusted") and screen.contains(too_short)
  expect screen.contains("must be the wrist's, in millimetres")
  expect not screen.contains("Press c") and not screen.contains("Press s")
  for keys in ["c", "sy"] {
    expect @press(keys).count(too_short) == 2 and @app.mode is :browsing
    expect @app.warning.contains(too_short)
  }

  expect io.read(file) == before
}

test "positions in metres are warned of from the third touch, and give no calibration" {
  var wizard = Wizard()
  screen = wizard.press(keys_to_type([
    "0.5881 0.0661 0.206 180 0 0",
    "0.6749 0.1618 0.1772 180 40 60",
    "0.5157 0.1777 0.1618 180 -40 -60",
  ]))
  expect screen.contains("X 0.01  Y -0.03  Z 0.16 mm")
  wizard.expect_too_short()

  _ = wizard.press(keys_to_type([
    "0.4846 0.0473 0.1476 -140 0 -60",
    "0.5298 0.1268 0.1916 140 0 60",
  ]))
  wizard.expect_too_short()
  saved = saved_logbook()
  expect saved.in_progress.touches.size == 5 and saved.calibrations.is_empty()
}

test "the tip's position, typed in place of the wrist's, gives no calibration" {
  var wizard = Wizard()
  lines = ["180 0 0", "90 0 0", "180 90 0", "180 0 90"].map(angles => "a600 100 50 {angles}\r")
  expect wizard.press(lines.join("")).contains("X 0.00  Y 0.00  Z 0.00 mm")
  wizard.expect_too_short()
}

test "a tip that's just under 5 mm is refused at any tolerance" {
  var wizard = Wizard(tolerance: each(0.1, 1, 100))
  expect wizard.press(keys_to_type(just_too_short)).contains("X 3.00  Y 0.00  Z 3.90 mm")
  wizard.expect_too_short()
}

test "a tip that's just over 5 mm is saved, with no warning" {
  var wizard = Wizard()
  for keys in [keys_to_type(just_long_enough), "c595.9 100 47 180 -90 0\r", "s", "y", escape] {
    screen = wizard.press(keys)
    expect not screen.contains(too_short) and not screen.contains("not to be trusted")
  }

  expect saved_logbook().calibrations.map(saved => saved.tip)
    == [calibration.Offset { x: 3, y: 0, z: 4.1 }]
}

test "while the tip is too short, touches, x and n work, and the warning follows the fit" {
  var wizard = Wizard()
  expect wizard.press(keys_to_type(just_too_short)).contains(too_short)
  expect not wizard.press(keys_to_add([touch(140, 0, 0)])).contains(too_short)
  expect wizard.press("x").contains(too_short)
  expect not wizard.press("x").contains(too_short)
  expect not wizard.press("xny").contains(too_short)
  expect saved_logbook().abandoned.map(record => record.touches.size) == [5]
}

test "a short tip's advice is about metres in the formats that have those" {
  format: Format = each(:ros, :ur)
  var wizard = Wizard(format, window: smallest)
  _ = wizard.press(keys_to_add(just_too_short.map(line => parser.parse(line, :rpy)), format))
  screen = wizard.press(each("c", "s"))
  expect screen.count(too_short) == 2 and screen.count("must be the wrist's, in metres.") == 2
}

test "a typed check is dropped if another run has made the tip too short" {
  var wizard = Wizard()
  _ = wizard.press(keys_to_type(just_too_short) + keys_to_add([touch(140, 0, 0)]))
  expect wizard.press("c596.1 100 47 180 -90 0").contains("Checking touch:")
  _ = act_in_another_run(wizard.app.logbook, :set_excluded(4, true))
  expect wizard.press("\r").contains("The file had changed")
  wizard.expect_too_short()
}

test "a tip that's too short isn't saved from an old file in which its check had passed" {
  io.save(
    file,
    `{"calibrations": [], "abandoned": [], "in_progress": ` + old_files.short_record + "}",
  )
  var wizard = Wizard()
  wizard.expect_too_short()
}

test "an old calibration that's too short stays, and the next is compared with it" {
  io.save(file, old_files.short_calibration())
  var wizard = Wizard()
  earlier = copy wizard.app.logbook.calibrations
  review = wizard.press(keys_to_type(just_long_enough) + "c595.9 100 47 180 -90 0\rs")
  expect review.contains("0.20 mm from the previous") and not review.contains(too_short)
  expect not wizard.press("y" + escape).contains(too_short)

  [first, second] = saved_logbook().calibrations else panic("both are kept")
  expect [first] == earlier
  expect second.change_from_previous == calibration.Change { x: 0, y: 0, z: 0.2, distance: 0.2 }
}

test "an old calibration that's too short is shown with the warning, whole at 80 by 20" {
  io.save(file, old_files.short_calibration())
  var wizard = Wizard(window: smallest)
  introduction = wizard.press(each("", "a1\r"))
  _ = wizard.press(escape)
  past = wizard.press("h")
  expect introduction.contains("The saved tip is X 3.00  Y 0.00  Z 3.90 mm.")
  expect row_named(past, "This")[1..4] == ["3.00", "0.00", "3.90"]
  for screen in [introduction, past] {
    expect screen.contains("not to be trusted") and screen.contains(too_short)
    expect screen.contains("must be the wrist's, in millimetres")
  }
}
