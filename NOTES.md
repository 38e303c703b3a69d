# Notes

## Open questions
- **Which rotation convention?** The spec names none. The wizard takes millimetres, and roll, pitch
  and yaw in degrees about the base's fixed X, Y and Z axes. Quaternions and rotation vectors have
  to be converted first.
- **How alike is too alike?** The spec gives no number. The wizard wants four touches, varied enough
  that 1 mm of error in the touches can move the tip by at most 2 mm, and by at most 5 mm with
  any one touch left out.
- **Is the comparison only shown, or saved too?** The spec can be read both ways, so it's both.
- **May a calibration be saved with a suspicious touch still in the fit?** Yes, after a warning, if
  the check passes. Refusing would take the choice away from the user.

## Rules that must always hold
1. Poses that leave the offset undetermined, or are too alike to trust, never give me a saved
   calibration.
2. Nothing is saved as a calibration until a final touch has checked that very fit, and passed.
3. My checking touch is never used in the fit.
4. A touch is excluded only when I say so, and every touch stays in the record as I entered it.
5. The tip that I'm shown, and that's saved, is the least-squares answer for the touches in the fit.
6. Saving never loses or changes an earlier calibration.
