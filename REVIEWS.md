# Reviews

## 2027-01-06, at 053d610
One small bug, a refusal of a good file. No wrong verdict, wrong time or panic was found.

Unless a case says otherwise, it uses examples/stages.csv (135 to 70 in 2h, 70 to 41 in 4h) and
`--max-gap 1h`.

### What was tried
- 90,000 random batches, hours long, against a separate model in exact fractions, with and without
  `--brief`. They had cooks, reheats, duplicates, readings exactly at a threshold, shuffled rows,
  mixed UTC offsets, and stages that overlap or lie apart. Every verdict and Took agreed, and each
  full report listed every reading once.
- Odd times (24:00, second 60, week dates, both changes of the clocks), temperatures, lengths of
  time, zones, options and look-alike names.
- Files with a byte-order mark, CRLF, another encoding, stray quotes or the same content twice. Files
  cut short, linked or piped in, a report fed back in, and a full or closed output.
- A million readings: all at one time, each its own batch, or each after a wide gap with 30 stages
  and 9 reheats. Also a 300 MB log, and 100,000 columns. None took over 3 seconds or 1 GB.

### Bug: an empty spreadsheet row above the headings gets the file refused
Input, as a spreadsheet saves a sheet whose top row is empty:

    ,,
    batch,time,temperature
    a,2027-01-05 14:00Z,140
    a,2027-01-05 15:00Z,68
    a,2027-01-05 16:00Z,40

- **Right answer:** PASS, and exit 0. NOTES.md says that empty rows are passed over. The same `,,`
  is passed over below the headings, and so is an empty line above them.
- **What it did:** exit 2, with "the first row has no heading called batch". A stages file that
  begins with `,,` is refused in the same way.

### For the owner to decide
These follow the rules as they're written, but could hurt a user.

Not yet in README.md or NOTES.md:
1. **A brief report can fail a batch without saying why.** With the stages 135 to 80 in 2h and 70 to
   41 in 4h, take 140 at 12:00, 78 at 13:00, 72 at 16:00 and 40 at 17:00. It reads "FAIL (unproven)"
   over two rows that both say "in time". The gap lies between the stages, so only the table of
   readings shows it.
2. **A batch that never got to `--cooked` passes under the heading "Cooked at 165".** 140, 68 and 40,
   an hour apart, is judged as one cooling, as README.md says. But nothing in the brief report says
   that it was never hot, so whoever signs may take the cook as checked.
3. **Around a change of the clocks, a crossing can show a time that the kitchen's clock didn't.** In
   America/Chicago on 2027-11-07, take 140 at 00:50, 100 at 01:50-05:00, 60 at 01:40-06:00 and 40 at
   02:30. Stage 2 starts at "02:27:30 -05:00" and finishes at "02:27:30 -06:00". Both moments and
   the Took of 1h are right, but the clock read 01:27:30 at the start.

Limits that README.md or NOTES.md already gives, each of which earned a PASS:

4. **One false hot reading saves a slow pot.** With `--cooked 165 --max-heating 2h --reheats 1`, take
   135 at 08:00, 120 at 09:00, 110 at 09:59, 110 at 09:59:02, 90 at 10:59, 70 at 11:50 and 40 at
   12:50. Stage 1 takes 3h 50m, and fails. Add 999999 at 09:59:01, and it passes as reheated.
   `--coldest` guards against a failed probe that reads low, but nothing does for one that reads high.
5. **A last line that's cut short is believed.** 140, 110 and 75, an hour apart, passes if the 75 is
   cut to 7 and `--coldest` is left out.
6. **A cooling that's logged late passes as a cook.** With `--cooked 165 --max-heating 4h`, take 130
   at 08:00, 100 at 11:59, 170 at 12:00 and then a quick cooling. The four unlogged hours are
   "in time".
7. **A name that looks the same can still make a second batch.** "soup" passes on 140, 68, 50 and 40,
   though a 90 before the last of them is logged under "soup" with an invisible U+2060 after it. The
   second batch fails. A soft hyphen splits a batch too, and so do "mom's" and "mom’s".
8. **A second reading can hide a slow reheat.** With `--cooked 165 --max-heating 30m --reheats 1`,
   take 170 at 12:00, 135 at 12:30, 69 at 13:00, 170 at 14:00 and then a quick cooling. It's too
   slow, but passes once a 72 is added at 13:00.
9. **Once food is cold, a gap before a reheat fails nothing, even if the food is warm after it.** With
   3h for stage 1 and `--cooked 165 --max-heating 2h --reheats 1`, take 135 at 08:00, 40 at 08:30,
   80 at 10:00, 60 at 10:05, 170 at 10:20 and then a quick cooling. Only `--max-heating` limits it.
