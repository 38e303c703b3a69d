// The tip in use, as a line to paste into a robot's program.
import ./calibration { Offset }
import ./decimals { Metres, Number }
import ./formats { Format }
import ./logbook { Logbook }

pub table NoTip | message: LogLine {
  unsaved       | "no calibration has been saved yet"
  too_short     | "the latest calibration is too short to trust: its tip is under 5 mm from the wrist"
}

pub fn tip_in_use(logbook: Logbook) -> Offset {
  claim succeeds == (logbook.calibrations.last() is some(saved) and not saved.is_too_short())
  claim if succeeds { logbook.calibrations.last()?.tip == some(result) }

  latest = logbook.calibrations.last() else fail NoTip.unsaved
  if latest.is_too_short() { fail NoTip.too_short }
  latest.tip
}

pub fn line(tip: Offset, format: Format) -> Text {
  Offset { x, y, z } = tip
  match format {
    :rpy => "{x} {y} {z}"
    :kuka => "\{X {x}, Y {y}, Z {z}}"
    :abb => "[{x},{y},{z}]"
    :ros => "{metres(x)} {metres(y)} {metres(z)}"
    :ur => "p[{metres(x)}, {metres(y)}, {metres(z)}, 0, 0, 0]"
  }
}

fn metres(millimetres: Number) -> Metres { Metres.units(millimetres.units) }
