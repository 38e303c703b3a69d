# Reviews

## 2027-01-07, at 1e9cc27
I found two small bugs. Neither loses data or saves a wrong tip.

I tried these on the built program, in a terminal:
- 60 random sessions of adding, correcting, excluding, checking and saving, in all five formats, with
  920 corrections. The file, the tips, the errors and the remarks matched a separate model's.
- Suggestions at and near a pitch of ±90°, the limits on numbers, a check at just 10°, pasted and odd
  text, the prompt's cursor, very wide rows, many ties, and a correction among 10,000 touches.
- A file from the wizard before corrections, and files that were empty, cut short, doubled, piped in,
  linked, damaged or removed while in use, or shared by two wizards.

Below, the format is rpy and the window is 80×20. "The four touches" are `588 66 206 180 0 0`,
`588 256 84 90 0 0`, `756 66 62 180 90 0` and `634 88 206 180 0 90`, for a tip of (12, -34, 156).

### Bug 1: many suspicious touches hide the whole table
- **Input:** Add the four touches four times, with 0, 0.1, 0.2 and 0.3 added to X. Add those 16 again
  with 3 added to Z, as if the fixed point had moved. Enter the check `444 66 38 180 -90 0`, which
  fails. Press ↑ three times, and then x.
- **Right answer:** At least the selected row stays in view. SPEC.md says that each touch's error is
  shown, and NOTES.md only allows for hidden rows in a window under 80×20, with a warning.
- **What it did:** "Touch 1 or 2 or … or 32 looks wrong" takes four lines, and the table has its
  headings and a "…" but no rows. The top line gives no warning. The arrows move a selection that
  can't be seen, and x excludes touch 30. With e's prompt open, the rows vanish even before the
  check. With a failed check and that prompt, 20 suspicious touches were enough.

### Bug 2: a pose is judged against touches that the file no longer has
- **Input:** Add the four touches in wizard A. In wizard B, on the same file, correct touch 2 to
  `588 265 84 90 0 0`. In A, add `588 256 84 90 0 0`, and press Enter again.
- **Right answer:** The first Enter shows what the file holds now, and the second takes the touch.
  NOTES.md says so of a file that another program has changed, and replaced poses aren't repeats.
- **What it did:** Every Enter gives "That's the pose of touch 2. Make a new touch.", and A keeps
  showing the old touches. Old poses are refused in the same way after B starts again with n and y.
  And if A presses e and Enter on touch 2, the prompt closes without a word, with 256 on the screen
  and 265 in the file. A catches up only when it tries to write.

### For the owner to decide
These follow the rules as they're written, but could hurt a user.
1. **A nearly identical touch counts as new evidence.** Add `588 66 206 180 0 0`,
   `634 88 206 180 0 90`, `612 134 206 180 0 180` and the bad touch `588 276 64 90 0 0`. The wizard
   rightly says that a slip in touch 4 could hide. Add `588.01 276 64 90 0 0`, as from reading the
   pendant again without moving, and the poses are trusted. The untilted check
   `566 112 206 180 0 -90` passes, and a tip that's 20 mm out is saved, with no error over 0.01 mm.
   Should so near a pose be a repeat?
2. **Wrong units still save a tip with no warning.** The four touches and bug 1's check, in inches,
   save (0.4724, -1.3386, 6.1417). In ur, with millimetres for metres, they save a tool that's 160 m
   long, and `--print` gives `p[12.0000000, -34.0000000, 156.0000000, 0, 0, 0]`. Should a tip have a
   greatest length?
3. **Decimal commas without spaces are read as more numbers.** The position `588,1,66,1,206,5` is
   taken as the pose `588 1 66 1 206 5`. It can now be corrected with e. Is that enough?

## 2027-01-07, a second review, at 23ef53a
I found two more small bugs. Neither loses data or saves a wrong tip. The code hasn't changed since
the review above, so its bugs and questions are still open, and the numbers carry on from there.

I tried these on the built program, in a terminal:
- 120 sessions that follow the wizard's suggestions, with noise and up to two slips. Four touches were
  always varied enough, and the 40 tips that passed with no warning were within 0.3 mm.
- 880 random steps in tables that scroll, with resizes down to one row or column, wide rows and
  corrections. The selection stayed in view, and x always changed the highlighted touch.
- Three wizards writing one file at once, by three paths, and killed at a random time, in 60 rounds.
  The file was always whole, and never lost or doubled a touch that it had held.
- Checks just at the tolerance, a tip of just 5 mm far from the base, odd options and file names, a
  folder that's missing or moved, a limit on the file's size, the number pad, and Ctrl-Z in a prompt.

The format, the window and "the four touches" are as above.

### Bug 3: once a tip is saved, the explanation of a pose is cut off
- **Input:** Add the four touches and the check `444 66 38 180 -90 0`. Press s, y, Esc and then a.
- **Right answer:** The whole explanation, as with a new file. NOTES.md only allows for hidden text in
  a window under 80×20, with a warning. No other screen says which axes the angles turn about.
- **What it did:** It shows only "A pose is six numbers: the wrist's X, Y and Z in millimetres, then
  its roll…", in a panel with four blank rows, and the top line gives no warning. All five formats are
  cut to one line, so kuka doesn't say what A, B and C are. In rpy, the last word is also lost before
  a is pressed, and with the prompt open at 80×21.

### Bug 4: a check that misses by exactly the tolerance passes or fails by chance
- **Input:** Add the four touches, which fit with no error. Enter the check `444 65 38 180 -90 0`,
  which is exactly 1 mm out.
- **Right answer:** It passes, since the tolerance is "how far a touch may miss". NOTES.md lets a check
  that only rounds to 1.00 fail, but this one's unrounded error is 1.
- **What it did:** "The check missed by 1.00 mm, which is over the limit of 1 mm.", and s is refused.
  With 67 for 65, which is 1 mm the other way, it passes. The two verdicts swap if the check's roll is
  typed as -180, or if the touches are added in reverse order. In abb, both pass. Tolerances of 0.5
  and 0.1 do the same. It takes round numbers, as in an exercise, so a real robot would rarely meet it.

### For the owner to decide
4. **With two bad touches, the wizard can blame every good one, and never a bad one.** Add
   `588 76 206 180 0 0` and `675 171.9 177.2 180 40 60`, which are both 10 mm out in Y, as if the
   fixed point was then nudged. Add the good `515.8 177.8 161.8 180 -40 -60`,
   `484.6 47.2 147.6 -140 0 -60` and `529.7 126.7 191.4 140 0 60`. Touch 5 alone "looks wrong". Exclude
   it, and it's touch 3, and then touch 4. After that, each good touch in the suggested direction is
   blamed, and once it's excluded that direction is suggested again. I stopped at touch 23. Adding a
   sixth touch before excluding any does point to touch 1. With two slips among four touches, 7 of 40
   random sessions named only a good touch. This follows the rule in NOTES.md, but not its promise,
   "So bad touches show one at a time". Should the wizard say when excluding the touch that it names
   would still leave the others in disagreement?
5. **Nothing that's put away can be brought back.** After n and y, the attempt is in the file, but no
   key shows or restores it, so every touch has to be typed again. It can happen by mistake: with a
   passed check, press n by accident, n again for "no", and then s and y to save. The question stays
   open until that y, which abandons the attempt. Nor can an earlier calibration be put back in use,
   or given by `--print`, after a bad one is saved. Should there be a way back?
