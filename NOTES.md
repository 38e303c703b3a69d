# Notes

## Open questions
- What's "the others' own fit" if leaving a touch out leaves the tip undetermined? For the warning
  that no one touch explains the errors, the wizard takes the least RMS error that any tip gives them.

## Rules that must always hold
1. Poses that leave the offset undetermined, or are too alike to trust, never give me a saved
   calibration.
2. Nothing is saved as a calibration until a final touch has checked that very fit, and passed.
3. My checking touch is never used in the fit.
4. A touch is excluded only when I say so, and every touch stays in the record as I entered it.
   If I correct one, the pose that it had stays with it.
5. The tip that I'm shown, and that's saved, is the least-squares answer for the touches in the fit.
6. Saving never loses or changes an earlier calibration.
7. What's saved is what I reviewed: judged by my tolerance, with its true errors, and compared with
   the calibration just before it.
8. A tip that's under 5 mm from the wrist never becomes a new calibration. Its length never stops
   any other tip from being saved.
9. A line that's refused changes nothing in my file.
10. Every touch and check stays in the record with the numbers and format that I entered, as its
    pose or as one that I replaced. No option changes what it means.
11. The same poses give the same tip, errors and verdict in every format, apart from rounding.
12. What's printed is exactly the latest saved tip, and never an unsaved fit.
13. An attempt has one format.
14. Just opening a file, or printing its tip, never changes it.
15. After a correction, the tip and the touches' errors are what they'd be if I had typed the touch
    that way at first.
16. A correction changes no other touch.
17. A pose that repeats another in my attempt is never taken.
18. An attempt is only abandoned by y, with no other letter pressed since the n that asked.
19. A check within the tolerance passes, even at exactly the tolerance. One that's over it by more
    than a millionth of a millimetre never does.

## Other rules
- The wizard wants four touches, varied enough that 1 mm of error in the touches can move the tip by
  at most 2 mm, and by at most 5 mm with any one touch left out. Many alike touches may make up for
  few varied ones, so 70 that are tilted by only 5° are trusted.
- The comparison with the previous calibration is both shown and saved.
- A calibration may be saved with a suspicious touch in the fit, after the warning.
- The tolerance limits how far a touch may miss, and not the tip's error. A check needn't be tilted.
- A position is within a kilometre of the base, and an angle within ±360°. Millimetres and degrees
  are rounded to four decimal places, metres to seven and the rest to nine. A typed pose's limits
  apply to those rounded numbers, exactly.
- A pasted tab counts as a space, also in the rule about decimal commas.
- Other limits apply to unrounded figures, so a check shown as 1.00 mm can be over a limit of 1.
- A check may be 0.0000009 mm over the tolerance, which allows for the floats' error. So may the
  others' RMS error, before the warning that no one touch explains the errors.
- A tip of exactly 5 mm is long enough. So that the solver's floats can't refuse it, the limit
  allows for 0.0000000005 mm of their error. Rounding can leave a saved tip just under 5 mm.
- While the tip is too short, that's the only reason given for refusing c or s, and there's no
  suggestion or advice about alike poses.
- Whether a saved tip is too short is judged by fitting its touches again, for `--print` too.
- A short saved tip is marked on its own page of the history, with advice in its own units, and on
  the first screen while it's in use, with advice in mine. It isn't marked as a Previous row.
- If another wizard has begun an attempt in another format, mine shows its touches in that format,
  and refuses my touches, checks and corrections until it has ended. x, s and n still work.
- Without `--format`, the wizard opens in the attempt's format, even if another is stored. `--print`
  uses the stored one.
- An older wizard could leave a check in an attempt with no touches. That fixes the format as a touch
  would, and n puts it away.
- At n's question, a letter is one of any alphabet, with Alt too, so Y and Alt-y close it. Keys with
  Ctrl, pastes, digits and arrows leave it open.
- A touch can't be deleted.
- A correction is for the touch that its prompt names, even if the arrows have moved the selection.
  Other numbers for the same rotation, such as -180 for 180, count as a correction.
- A pose repeats another if their X, Y and Z each differ by at most 0.1 mm, and their rotations are
  under 1° apart, however they're spelled. That turn is rounded to a billionth of a degree, so that
  one of exactly 1° is new. If a file already has a touch and its repeat, both count.
- No tip or errors are shown while 1 mm of error could move the tip by over 100 mm.
- A touch is suspicious if leaving it out would lower the sum of squared errors by more than the
  tolerance squared, and no other touch would do clearly better.
- If a touch is suspicious, and the others' own fit would have an RMS error over the tolerance
  whichever one touch is left out, the advice is to add more before excluding any. That warning blocks
  nothing, and isn't in the review or the history.
- A checking touch has to be turned at least 10° from every touch in the fit.
- Only the latest check counts, and only while the fit has the touches that it was made for. Failed
  checks stay in the record, and the review says how many checks came before the last.
- So correcting a touch in the fit calls for a new check, and correcting an excluded one doesn't. If
  the touch is corrected back to the numbers that were checked, the check counts again.
- Every row's error is measured against the current fit, even for an excluded touch or an old check.
- The history judges a calibration's touches by the tolerance that it was saved with.
- Suggestions are turns of 40° and 60° from the most central touch, and ignore the robot's reach.
  They stop once all 14 have been used. In every format, they're chosen from the touches' roll, pitch
  and yaw to four places, and are whole degrees of those.
- At 80×20 or more, the selected row, the tip and the RMS line stay in view. If room runs out, the
  advice is cut from its end, where the suggestion is. A refusal is cut at six rows, plus one for each
  row that the window has over 20.
- In a window under 80×20, the top line warns that things may be hidden. The keys still work.
- An action that can't be written to the file isn't done. If another program has changed the file,
  the wizard shows what it holds now, and the action has to be repeated. A typed check is dropped
  if there's no longer a fit to check, and a typed correction if that touch's numbers have changed or
  its attempt has ended.
- If the disk fails after the file has changed, the action stands, with a warning that a power cut
  could undo it. If the wizard can't tell whether it changed, it says so.
- The exit code is 0 after q, 130 after Ctrl-C, 1 if the file can't be read or the terminal can't be
  used, and 2 for a wrong command line. A file that can't be written is only noticed at an action.
- `--tolerance` has no effect on `--print`.
