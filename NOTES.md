# Notes

## Rules that must always hold
1. Poses that leave the offset undetermined, or are too alike to trust, never give me a saved
   calibration.
2. A tip that's under 5 mm from the wrist never becomes a new calibration. No other tip is refused
   for its length.
3. Nothing is saved as a calibration until a final touch has checked that very fit, and passed. A
   check passes if it's within the tolerance, even exactly at it, and never if it's over by more than
   a millionth of a millimetre.
4. My checking touch is never used in the fit.
5. A pose that repeats another in my attempt is never taken.
6. A touch is excluded only when I say so. Every touch and check stays in the record with the numbers
   and format that I entered, as its pose or as one that I replaced. No option changes what it means.
7. The tip that I'm shown, and that's saved, is the least-squares answer for the touches in the fit.
8. A correction changes no other touch. After it, the tip and the errors are what they'd be if I had
   typed the touch that way at first.
9. An attempt has one format, and the same poses give the same tip, errors and verdict in every
   format, apart from rounding.
10. What's saved is what I reviewed: judged by my tolerance, with its true errors, and compared with
    the calibration just before it. Saving never loses or changes an earlier calibration.
11. What's printed is exactly the latest saved tip, and never an unsaved fit.
12. My file is never changed by opening it, by printing its tip or by a line that's refused.
13. An attempt is only abandoned by y, with no other letter pressed since the n that asked.

## Other rules
These are the rules that neither SPEC.md nor README.md gives.

### Numbers and rounding
- A position is within a kilometre of the base, and an angle within ±360°. Millimetres and degrees
  are rounded to four decimal places, metres to seven and the rest to nine. A typed pose's limits
  apply to those rounded numbers, exactly.
- The turn between two poses is rounded, so that one of exactly the limit is enough: to a billionth
  of a degree for a repeat's 1°, and to a millionth for a check's 10°.
- Other limits apply to unrounded figures. So a check shown as 1.00 mm can be over a limit of 1, and
  rounding can leave a saved tip just under 5 mm.
- To allow for the floats' error, a tip may be 0.0000000005 mm under 5 mm, and a check may be
  0.0000009 mm over the tolerance. So may the others' RMS error, when one touch is left out.

### The fit and the check
- Many alike touches may make up for few varied ones, so 70 that are tilted by only 5° are trusted.
- No tip or errors are shown while 1 mm of error could move the tip by over 100 mm.
- Every row's error is measured against the current fit, even for an excluded touch or an old check.
- A check counts whenever the fit has the touches and numbers that it was made for. So it counts
  again once a change is undone, and correcting an excluded touch calls for no new one.
- The review and the history say how many checks came before the last.
- A correction is for the touch that its prompt names, even if the arrows have moved the selection.
  Other numbers for the same rotation, such as -180 for 180, count as a correction.

### Advice
- A touch is suspicious if leaving it out would lower the sum of squared errors by more than the
  tolerance squared, and no other touch would do clearly better. The history judges that by the
  tolerance that the calibration was saved with.
- When one touch is left out, the others' RMS error is the least that any tip gives them, even if
  they leave the tip undetermined.
- The warning that no one touch explains the errors is only given while a touch is suspicious. It
  blocks nothing, and isn't in the review or the history.
- Suggestions are turns of 40° and 60° from the most central touch, and ignore the robot's reach.
  They stop once all 14 have been used. In every format, they're chosen from the touches' roll, pitch
  and yaw to four places, and are whole degrees of those.

### A short tip
- While the tip is too short, that's the only reason given for refusing c or s, and there's no
  suggestion or advice about alike poses.
- Whether a saved tip is too short is judged by fitting its touches again, for `--print` too.
- A short saved tip is marked on its own page of the history, with advice in its own units, and on
  the first screen while it's in use, with advice in mine. It isn't marked as a Previous row.

### The screen and the keys
- At 80×20 or more, the selected row, the tip and the RMS line stay in view. If room runs out, the
  advice is cut from its end, where the suggestion is. A refusal is cut at six rows, plus one for each
  row that the window has over 20.
- In a smaller window, the top line warns that things may be hidden, and every key works.
- At n's question, a letter is one of any alphabet, with Alt too, so Y and Alt-y close it. Keys with
  Ctrl, pastes, digits and arrows leave it open.

### The file and the options
- An action that can't be written to the file isn't done, and it's only at an action that the wizard
  notices such a file.
- If the disk fails after the file has changed, the action stands, with a warning that a power cut
  could undo it. If the wizard can't tell whether it changed, it says so.
- If another program has changed the file, the wizard shows what it holds now, and the action has to
  be repeated. A typed check is dropped if there's no longer a fit to check, and a typed correction if
  that touch's numbers have changed or its attempt has ended.
- If another wizard has begun an attempt in another format, mine shows its touches in that format.
  Until it has ended, mine refuses my touches, checks and corrections, but takes x, s and n.
- An older wizard could leave a check in an attempt with no touches. That fixes the format as a touch
  would, and n puts it away.
- Without `--format`, the wizard opens in the attempt's format, even if another is stored. `--print`
  uses the stored one, and ignores `--tolerance`.
