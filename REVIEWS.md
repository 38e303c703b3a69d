# Reviews

## 2027-01-07, at 1e9cc27
I found two small bugs. Neither loses data or saves a wrong tip.

I tried these on the built program, in a terminal:
- 60 random sessions of adding, correcting, excluding, checking and saving, in all five formats, with
  920 corrections. The file, the tips, the errors and the remarks matched a separate model's.
- Suggestions at and near a pitch of ±90°, the limits on numbers, a check at just 10°, pasted and odd
  text, the prompt's cursor, very wide rows, many ties, and a correction among 10,000 touches.
- A file from the wizard before corrections, and files that were empty, cut short, doubled, piped in,
  linked, damaged or removed while in use, or shared by two wizards.

Below, the format is rpy and the window is 80×20. "The four touches" are `588 66 206 180 0 0`,
`588 256 84 90 0 0`, `756 66 62 180 90 0` and `634 88 206 180 0 90`, for a tip of (12, -34, 156).

### Bug 1: many suspicious touches hide the whole table
- **Input:** Add the four touches four times, with 0, 0.1, 0.2 and 0.3 added to X. Add those 16 again
  with 3 added to Z, as if the fixed point had moved. Enter the check `444 66 38 180 -90 0`, which
  fails. Press ↑ three times, and then x.
- **Right answer:** At least the selected row stays in view. SPEC.md says that each touch's error is
  shown, and NOTES.md only allows for hidden rows in a window under 80×20, with a warning.
- **What it did:** "Touch 1 or 2 or … or 32 looks wrong" takes four lines, and the table has its
  headings and a "…" but no rows. The top line gives no warning. The arrows move a selection that
  can't be seen, and x excludes touch 30. With e's prompt open, the rows vanish even before the
  check. With a failed check and that prompt, 20 suspicious touches were enough.

### Bug 2: a pose is judged against touches that the file no longer has
- **Input:** Add the four touches in wizard A. In wizard B, on the same file, correct touch 2 to
  `588 265 84 90 0 0`. In A, add `588 256 84 90 0 0`, and press Enter again.
- **Right answer:** The first Enter shows what the file holds now, and the second takes the touch.
  NOTES.md says so of a file that another program has changed, and replaced poses aren't repeats.
- **What it did:** Every Enter gives "That's the pose of touch 2. Make a new touch.", and A keeps
  showing the old touches. Old poses are refused in the same way after B starts again with n and y.
  And if A presses e and Enter on touch 2, the prompt closes without a word, with 256 on the screen
  and 265 in the file. A catches up only when it tries to write.

### For the owner to decide
These follow the rules as they're written, but could hurt a user.
1. **A nearly identical touch counts as new evidence.** Add `588 66 206 180 0 0`,
   `634 88 206 180 0 90`, `612 134 206 180 0 180` and the bad touch `588 276 64 90 0 0`. The wizard
   rightly says that a slip in touch 4 could hide. Add `588.01 276 64 90 0 0`, as from reading the
   pendant again without moving, and the poses are trusted. The untilted check
   `566 112 206 180 0 -90` passes, and a tip that's 20 mm out is saved, with no error over 0.01 mm.
   Should so near a pose be a repeat?
2. **Wrong units still save a tip with no warning.** The four touches and bug 1's check, in inches,
   save (0.4724, -1.3386, 6.1417). In ur, with millimetres for metres, they save a tool that's 160 m
   long, and `--print` gives `p[12.0000000, -34.0000000, 156.0000000, 0, 0, 0]`. Should a tip have a
   greatest length?
3. **Decimal commas without spaces are read as more numbers.** The position `588,1,66,1,206,5` is
   taken as the pose `588 1 66 1 206 5`. It can now be corrected with e. Is that enough?
