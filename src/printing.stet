// The tip in use, as a line to paste into a robot's program.
import ./calibration { Offset }
import ./decimals { Metres, Number }
import ./formats { Format }
import ./logbook { Logbook }
import ./verdict { min_tip_length }

pub type NoTip = unsaved | too_short

pub fn NoTip.message(self) -> LogLine {
  match self {
    :unsaved => "no calibration has been saved yet"
    :too_short => "the latest calibration is too short to trust: its tip is under {min_tip_length} mm from the wrist"
  }
}

pub fn tip_in_use(logbook: Logbook) -> Offset {
  claim succeeds == (logbook.calibrations.last() is some(saved) and not saved.is_too_short())
  claim if succeeds { logbook.calibrations.last()?.tip == some(result) }

  latest = logbook.calibrations.last() else fail NoTip.unsaved
  if latest.is_too_short() { fail NoTip.too_short }
  latest.tip
}

pub fn line(tip: Offset, format: Format) -> Text {
  Offset { x, y, z } = tip
  match format {
    :rpy => "{x} {y} {z}"
    :kuka => "\{X {x}, Y {y}, Z {z}}"
    :abb => "[{x},{y},{z}]"
    :ros => "{metres(x)} {metres(y)} {metres(z)}"
    :ur => "p[{metres(x)}, {metres(y)}, {metres(z)}, 0, 0, 0]"
  }
}

fn metres(millimetres: Number) -> Metres { Metres.units(millimetres.units) }
