// All that's known about one tool: its calibrations, and the touches that led to none.
import json { Json }
import ./calibration { Calibration, Offset }
import ./pose { Pose }
import ./record { Record, Tolerance }

// All that the user can do to a logbook.
pub type Action =
  | add_touch(Pose)
  | add_check(Pose)
  | set_excluded(index: Size, is_excluded: Bool)
  | calibrate(tolerance: Tolerance, now: Moment)
  | start_over

pub type Logbook {
  // The oldest comes first.
  pub readonly calibrations: List<Calibration>,
  pub readonly abandoned: List<Record>,
  pub readonly in_progress: Record,
}
  // No calibration is lost or changed.
  claim every method { @calibrations.starts_with(old @calibrations) }

  // Every calibration that's added is sound.
  claim every method {
    every index in old @calibrations.size..@calibrations.size { @calibrations[index].is_sound() }
  }

  // No touch is lost: the record in progress only grows, until it's put away whole.
  claim every method { @abandoned.starts_with(old @abandoned) }
  claim every method {
    @in_progress.extends(old @in_progress)
      or @abandoned.last() == some(old @in_progress)
      or (@calibrations.last() is some(latest) and latest.record == old @in_progress)
  }

pub Logbook is Json { is_saved = true }

pub fn Logbook.new() -> Logbook {
  Logbook { calibrations: [], abandoned: [], in_progress: Record.new() }
}

// Returns the calibration that the record in progress would be saved as.
pub fn Logbook.propose(self, tolerance: Tolerance, now: Moment) -> Calibration {
  previous: Offset? = @calibrations.last()?.tip
  calibration.conclude(@in_progress, tolerance, previous, now)
}

pub fn Logbook.apply(edit self, action: Action) {
  claim if fails { self == old self }

  // A touch is excluded only if it was already, or this action asks for just that.
  claim every index, touch in @in_progress.touches {
    if touch.is_excluded {
      action == :set_excluded(index, true) or (old @in_progress).touches.get(index) == some(touch)
    }
  }

  match action {
    :add_touch(pose) => @in_progress.add_touch(pose)
    :add_check(pose) => @in_progress.add_check(pose)
    :set_excluded(index, is_excluded) => @in_progress.set_excluded(index, is_excluded)
    :calibrate(tolerance, now) => {
      @calibrations.push(@propose(tolerance, now))
      @in_progress = Record.new()
    }
    :start_over => @abandoned.push(replace(edit @in_progress, Record.new()))
  }
}
