// All that's known about one tool: its calibrations, and the touches that led to none.
import json { Json }
import ./calibration { Calibration, Offset }
import ./formats { Format }
import ./pose { Pose }
import ./preferences { Preferences }
import ./record { Record, Tolerance, Touch }
import ./verdict

// All that the user can do to a logbook.
pub type Action =
  | add_touch(Pose)
  | add_check(Pose)
  | correct(index: Size, Pose)
  | set_excluded(index: Size, is_excluded: Bool)
  | calibrate(tolerance: Tolerance, now: Moment)
  | start_over

pub type Logbook {
  // The oldest comes first.
  pub readonly calibrations: List<Calibration>,
  pub readonly abandoned: List<Record>,
  pub readonly in_progress: Record,
  pub readonly preferences: Preferences = Preferences {},
}
  // No calibration is lost or changed.
  claim every method { @calibrations.starts_with(old @calibrations) }

  // Every calibration that's added is sound.
  claim every method {
    every index in old @calibrations.size..@calibrations.size { @calibrations[index].is_sound() }
  }

  // Each one that's added is compared with the one just before it.
  claim every method {
    every index in old @calibrations.size..@calibrations.size {
      @calibrations[index].is_compared_with(@calibrations.get(index - 1)?.tip)
    }
  }

  // No touch is lost: the record in progress only grows, until it's put away whole.
  claim every method { @abandoned.starts_with(old @abandoned) }
  claim every method {
    @in_progress.extends(old @in_progress)
      or @abandoned == old @abandoned + [old @in_progress]
      or @calibrations.get(old @calibrations.size)?.record == some(old @in_progress)
  }

pub Logbook is Json { is_saved = true }

pub fn Logbook.new() -> Logbook {
  Logbook { calibrations: [], abandoned: [], in_progress: Record.new() }
}

// Returns what a wizard that starts with these options runs with.
pub fn Logbook.choose(self, format: Format?, tolerance: Tolerance?) -> Preferences {
  claim fails == (format is some(named) and not @in_progress.is_all_in(named))
  claim if succeeds {
    result.tolerance == (tolerance else @preferences.tolerance)
      and result.format == (format else @in_progress.format() else @preferences.format)
  }

  // A wizard never starts in a format in which it couldn't add to the attempt.
  claim if succeeds { @in_progress.is_all_in(result.format) }

  chosen = format else @in_progress.format() else @preferences.format
  @in_progress.refuse_other_format(chosen)
  Preferences { format: chosen, tolerance: tolerance else @preferences.tolerance }
}

pub fn Logbook.remember(edit self, preferences: Preferences) {
  claim self == Logbook { ..old self, preferences }

  @preferences = preferences
}

// Whether this is the calibration for the record in progress. Only its time and tolerance are left
// open.
pub spec fn Logbook.leads_to(self, next: Calibration) -> Bool {
  next.record == @in_progress
    and next.is_sound()
    and next.is_compared_with(@calibrations.last()?.tip)
}

// Returns the calibration that the record in progress would be saved as.
pub fn Logbook.propose(self, tolerance: Tolerance, now: Moment) -> Calibration {
  claim if succeeds {
    @leads_to(result) and result.tolerance == tolerance and result.made_at == now
  }

  previous: Offset? = @calibrations.last()?.tip
  calibration.conclude(@in_progress, tolerance, previous, now)
}

pub spec fn Logbook.allows(self, action: Action) -> Bool {
  match action {
    :add_touch(pose) => @in_progress.can_take(pose)
    :add_check(pose) => @in_progress.can_take(pose) and @in_progress.is_new_direction(pose)
    :correct(index, pose) => @in_progress.can_correct(index, pose)
    :calibrate(tolerance, _) => verdict.judge(@in_progress, tolerance) is :check_passed(_)
    :set_excluded(..) | :start_over => true
  }
}

// Whether this is the logbook `before` with the action done, and nothing else changed but perhaps
// the preferences.
pub spec fn Logbook.follows_from(self, before: Logbook, action: Action) -> Bool {
  (was, now) = (before.in_progress, @in_progress)
  is_history_same = @calibrations == before.calibrations and @abandoned == before.abandoned
  match action {
    :add_touch(pose) => is_history_same
      and now.touches == was.touches + [Touch { pose, is_excluded: false }]
      and now.checks == was.checks
    :add_check(pose) => is_history_same
      and now.touches == was.touches
      and now.checks == was.checks + [was.check_of_fit(pose)]
    :correct(chosen, pose) => is_history_same
      and now.checks == was.checks
      and now.touches.size == was.touches.size
      and every index, touch in was.touches {
        after = now.touches[index]
        if index == chosen {
          after.pose == pose
            and after.replaced == touch.replaced + [touch.pose]
            and after.is_excluded == touch.is_excluded
        } else {
          after == touch
        }
      }
    :set_excluded(chosen, is_excluded) => is_history_same
      and now.checks == was.checks
      and now.touches.size == was.touches.size
      and every index, touch in was.touches {
        now.touches[index] == if index == chosen { Touch { ..touch, is_excluded } } else { touch }
      }
    :calibrate(tolerance, made_at) => now.is_blank()
      and @abandoned == before.abandoned
      and @calibrations.last() is some(added)
      and @calibrations == before.calibrations + [added]
      and before.leads_to(added)
      and added.tolerance == tolerance
      and added.made_at == made_at
    :start_over => now.is_blank()
      and @calibrations == before.calibrations
      and @abandoned == before.abandoned + [was]
  }
}

pub fn Logbook.apply(edit self, action: Action) {
  claim if fails { self == old self }
  claim @preferences == old @preferences

  // A touch is excluded only if it was already, or this action asks for just that.
  claim every index, touch in @in_progress.touches {
    if touch.is_excluded {
      action == :set_excluded(index, true)
        or (old @in_progress).touches.get(index)?.is_excluded == some(true)
    }
  }

  // A pose only joins the touches, which are all that can be fitted, if it's entered as a touch
  // or as that touch's correction.
  claim every index, touch in @in_progress.touches {
    action == :add_touch(touch.pose)
      or action == :correct(index, touch.pose)
      or (old @in_progress).touches.get(index)?.pose == some(touch.pose)
  }

  // Each action is done whenever the rules allow it, and then does just what it says.
  claim succeeds == (old self).allows(action)
  claim if succeeds { @follows_from(old self, action) }

  match action {
    :add_touch(pose) => @in_progress.add_touch(pose)
    :add_check(pose) => @in_progress.add_check(pose)
    :correct(index, pose) => @in_progress.correct(index, pose)
    :set_excluded(index, is_excluded) => @in_progress.set_excluded(index, is_excluded)
    :calibrate(tolerance, now) => {
      @calibrations.push(@propose(tolerance, now))
      @in_progress = Record.new()
    }
    :start_over => @abandoned.push(replace(edit @in_progress, Record.new()))
  }
}
