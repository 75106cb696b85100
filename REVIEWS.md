# Reviews

## 2027-01-06, at 053d610
One small bug, a refusal of a good file. No wrong verdict, wrong time or panic was found.

Unless a case says otherwise, it uses examples/stages.csv (135 to 70 in 2h, 70 to 41 in 4h) and
`--max-gap 1h`.

### What was tried
- 90,000 random batches, hours long, against a separate model in exact fractions, with and without
  `--brief`. They had cooks, reheats, duplicates, readings exactly at a threshold, shuffled rows,
  mixed UTC offsets, and stages that overlap or lie apart. Every verdict and Took agreed, and each
  full report listed every reading once.
- Odd times (24:00, second 60, week dates, both changes of the clocks), temperatures, lengths of
  time, zones, options and look-alike names.
- Files with a byte-order mark, CRLF, another encoding, stray quotes or the same content twice. Files
  cut short, linked or piped in, a report fed back in, and a full or closed output.
- A million readings: all at one time, each its own batch, or each after a wide gap with 30 stages
  and 9 reheats. Also a 300 MB log, and 100,000 columns. None took over 3 seconds or 1 GB.

### Bug: an empty spreadsheet row above the headings gets the file refused
Input, as a spreadsheet saves a sheet whose top row is empty:

    ,,
    batch,time,temperature
    a,2027-01-05 14:00Z,140
    a,2027-01-05 15:00Z,68
    a,2027-01-05 16:00Z,40

- **Right answer:** PASS, and exit 0. NOTES.md says that empty rows are passed over. The same `,,`
  is passed over below the headings, and so is an empty line above them.
- **What it did:** exit 2, with "the first row has no heading called batch". A stages file that
  begins with `,,` is refused in the same way.

### For the owner to decide
These follow the rules as they're written, but could hurt a user.

Not yet in README.md or NOTES.md:
1. **A brief report can fail a batch without saying why.** With the stages 135 to 80 in 2h and 70 to
   41 in 4h, take 140 at 12:00, 78 at 13:00, 72 at 16:00 and 40 at 17:00. It reads "FAIL (unproven)"
   over two rows that both say "in time". The gap lies between the stages, so only the table of
   readings shows it.
2. **A batch that never got to `--cooked` passes under the heading "Cooked at 165".** 140, 68 and 40,
   an hour apart, is judged as one cooling, as README.md says. But nothing in the brief report says
   that it was never hot, so whoever signs may take the cook as checked.
3. **Around a change of the clocks, a crossing can show a time that the kitchen's clock didn't.** In
   America/Chicago on 2027-11-07, take 140 at 00:50, 100 at 01:50-05:00, 60 at 01:40-06:00 and 40 at
   02:30. Stage 2 starts at "02:27:30 -05:00" and finishes at "02:27:30 -06:00". Both moments and
   the Took of 1h are right, but the clock read 01:27:30 at the start.

Limits that README.md or NOTES.md already gives, each of which earned a PASS:

4. **One false hot reading saves a slow pot.** With `--cooked 165 --max-heating 2h --reheats 1`, take
   135 at 08:00, 120 at 09:00, 110 at 09:59, 110 at 09:59:02, 90 at 10:59, 70 at 11:50 and 40 at
   12:50. Stage 1 takes 3h 50m, and fails. Add 999999 at 09:59:01, and it passes as reheated.
   `--coldest` guards against a failed probe that reads low, but nothing does for one that reads high.
5. **A last line that's cut short is believed.** 140, 110 and 75, an hour apart, passes if the 75 is
   cut to 7 and `--coldest` is left out.
6. **A cooling that's logged late passes as a cook.** With `--cooked 165 --max-heating 4h`, take 130
   at 08:00, 100 at 11:59, 170 at 12:00 and then a quick cooling. The four unlogged hours are
   "in time".
7. **A name that looks the same can still make a second batch.** "soup" passes on 140, 68, 50 and 40,
   though a 90 before the last of them is logged under "soup" with an invisible U+2060 after it. The
   second batch fails. A soft hyphen splits a batch too, and so do "mom's" and "mom’s".
8. **A second reading can hide a slow reheat.** With `--cooked 165 --max-heating 30m --reheats 1`,
   take 170 at 12:00, 135 at 12:30, 69 at 13:00, 170 at 14:00 and then a quick cooling. It's too
   slow, but passes once a 72 is added at 13:00.
9. **Once food is cold, a gap before a reheat fails nothing, even if the food is warm after it.** With
   3h for stage 1 and `--cooked 165 --max-heating 2h --reheats 1`, take 135 at 08:00, 40 at 08:30,
   80 at 10:00, 60 at 10:05, 170 at 10:20 and then a quick cooling. Only `--max-heating` limits it.

## 2027-01-06, a second review, at c30fa6e
No new bug was found. The code is as it was, so the bug above is still there. Cases use the same
stages and gap as above, and their numbers carry on from that list.

### What was tried
- 85,000 local times in every zone, most of them around a change of the clocks from 2024 to 2100,
  against Python's zoneinfo. All agreed, apart from 14 names in Canada, Cuba, Moldova, Morocco and
  Western Sahara. Python's zone data (2025b) is older than the program's (2026f), which probably
  explains those, but there was no newer copy to check them against.
- 10,000 random pots under five sets of options, changing one thing at a time. No verdict changed
  with another scale, a date in 1970, or stages that were reordered and repeated. More time for a
  stage or for heating never failed a batch, but more `--reheats` did (case 11).
- In those reports, each Took against the start and the finish that the table of readings shows, and
  the order of its rows, its gaps and its "back above" notes.
- A second reading at one time, on 90,000 pots. Without `--cooked` it never saved one. With it, see
  case 12.
- A log that was appended to, replaced or overwritten while it was read. Odd file names, and an
  output pipe that was slow and non-blocking.
- Text that resembles a time, a number or a length of time, spaces around quotes, names in other
  scripts, cells of megabytes, and 20 million empty lines.

### For the owner to decide
These too follow the rules as they're written. Cases 10 to 15 each earned a PASS, with no warning.

10. **A pot that was never logged cooling passes, if its name is used again.** "rice" reads 170 at
    14:00 and 150 at 14:30, and then its logger stops. Alone, that's unproven. Add the next day's
    "rice", with 170 at 14:00, 135 at 14:30, 68 at 15:30 and 40 at 16:30, and there's one batch, which
    passes. The 23h 30m with no reading count as hot holding, where gaps fail nothing, and neither
    report marks them. A later pot that's only logged once it's cold is hidden in the same way.
11. **A reheat that isn't allowed is neither failed nor timed.** With `--cooked 165 --max-heating
    30m`, take 140 at 12:00, 69 at 12:20, 170 at 13:20, 60 at 13:50 and 40 at 14:20. It passes under
    the heading "allowing up to 30m of heating and 0 reheats", though it was reheated, and that took
    1h. With `--reheats 1` it's too slow, so the stricter setting is the one that passes it.
12. **Readings that disagree about being hot can count in a batch's favor.** NOTES.md names only a
    disagreement about a target as an exception to rule 6. With `--cooked 165 --max-heating 30m
    --reheats 1`:
    - Case 11's pot passes once a 164 is added beside its 170.
    - Take 135 at 12:00, 100 at 12:50, 170 at 13:20, 100 at 14:20, 69 at 15:00 and 40 at 16:00. It's
      too slow with a 69 at 12:20, and too slow with a 170 there instead, but passes with both.
13. **A range of times is read as a UTC offset.** With `--zone America/Chicago`, take 135 at
    `2027-01-05 07:00-07:30`, 100 at 08:45, 70 at 09:45 and 40 at 10:45. The first is taken as 08:30
    in Chicago, so stage 1 passes in 1h 15m. The batch fails from either 07:00 or 07:30. Offsets that
    no place has, as in `14:00-15:00`, are accepted too.
14. **A second probe's column is passed over.** Under `batch,time,temperature,temperature 2`, readings
    of 140, 68 and 40, an hour apart, pass beside 150, 120 and 100. The same readings as rows of
    their own would count.
15. **A decimal comma can drop a reading's fraction.** Under `batch,time,temperature,note`, take 140
    and 68, and then `a,2027-01-05 16:00Z,41,9`, typed without its empty note. That's read as 41 with
    the note "9", and passes, where 41.9 fails.
16. **A pot that's reheated and then served fails, with a puzzling reason.** With `--cooked 165
    --max-heating 30m --reheats 1`, take 170 at 12:00, 68 at 13:00, 40 at 14:00 and 170 at 14:25.
    Both stages and the reheat are in time. It's unproven, since the last cooling has to finish, and
    the report says "log never gets down to 135" of a log that got down to 40.
17. **A space beside a quoted cell gets the file refused.** `2027-01-05 14:00Z, "rice, brown", 140`
    exits with 2, as "an unquoted cell contains a quote". That's strict CSV, but NOTES.md says that
    spaces around a cell are dropped, and doesn't make this exception.
