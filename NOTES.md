# Notes

## Open questions about the spec
None.

## Rules that must always hold
Rules 1 to 7 hold for each cooling, apart from the exceptions under "Cooks and reheats".
1. Food that took longer than a stage allows never passes.
2. An estimate never makes cooling look quicker than the straight line between the readings does.
3. A gap wider than allowed during cooling fails the batch as unproven.
4. Food that warms back above a target hasn't finished that stage.
5. A batch passes only if its log shows the start and the finish of every stage.
6. No reading is ignored, and readings that disagree never count in the batch's favor.
7. A batch that met every limit, with readings to show it, passes.
8. No verdict rests on a reading colder than `--coldest` or hotter than `--hottest`.
9. Two batches in one report never have names that differ only in case, spaces or an accent's
   encoding.
10. Every row that's typed is read as a row of its own, or the file is refused.
11. A reheat never saves food that had run out of time: in a passing batch, every stage that started
    was finished, or the food was hot again, within its allowed time.
12. Clocks restart only at a logged hot reading, never an estimate, and at most `--reheats` times.
13. Without `--cooked`, a batch's whole log is one cooling, and the report has nothing on heating.
14. `--brief` changes no verdict, Result or exit code, and leaves out no batch or row of a stage
    table.
15. Took never reads shorter than the time that was judged. `--brief` rounds it up to a whole minute
    in every row, including a cook, a reheat and a time that's only "logged".
16. No batch in a report has a gap longer than `--max-hot-gap` between two times whose readings are
    all above the highest start.
17. Empty rows above the headings change nothing but line numbers.

### Cooks and reheats
- A reading at or above `--cooked` is hot. Of readings at one time, the coldest decides whether food
  is hot or a stage has started, and the warmest decides the rest.
  - So 130 and 140 at a log's first time begin no cook, and the batch can't pass.
  - And 69 and 72 at one time haven't reached 70, so they start no heating's clock, and that stage
    is timed until the reheat. With a short `--max-heating`, that can pass where the 69 alone is too
    slow, which is an exception to rule 6.
  - And 170 and 164 at one time aren't hot, so they're no reheat and end no heating. That too can
    pass where the 170 alone is too slow, which is another exception to rule 6.
- A batch that begins below the highest start and has a hot reading is cooking until the first one,
  where its first cooling begins. Gaps in a cook fail nothing, though rule 16 holds there too.
- Once a cooling has started a stage, the next hot reading is a reheat, which ends that cooling and
  begins another. Only the first `--reheats` count. The last cooling has no exceptions.
- In an earlier cooling:
  - A stage that never started is left out.
  - A stage with a reading at or below its target is judged as if the log ended at the last one.
  - Any other stage is timed until the reheat, and needn't finish.
  - If any target was reached, heating is timed from the last reading at or below the lowest one
    reached, to the reheat.
  - Gaps count until the reheat or, if the lowest target of all was reached, as if the log ended at
    the last reading at or below it. So in 135, 40, a wide gap, 80, 60 and a reheat, the gap fails
    nothing and marks no stage, though stage 1 runs on to the 60.
- A cook or heating that's longer than `--max-heating` is too slow. One verdict covers the batch.

## Other rules that a user would notice
- Warming that isn't a counted reheat restarts no clock. A stage runs from the first time in its
  cooling that the food falls to its starting temperature.
- A cooling that begins below a stage's starting temperature fails, even if the food gets hotter
  later. It's timed from its first reading, and is too slow if that's over, or else unproven. So
  without `--cooked`, leave the readings from cooking out of the log.
- A log that begins exactly at the highest start has started a stage, and isn't cooking.
- A cook or heating is timed between two readings, with no rounding, and may take exactly
  `--max-heating`. Its row's Start is the warmest reading at the time that it's timed from.
- The reading that ends a cook is noted "cooked", and a counted reheat "reheated", in place of "back
  above", on the first row at that time. Nothing in a cook is noted "back above".
- `--reheats 0` needs `--cooked` and `--max-heating`, as any other number does.
- "During cooling" runs from the last reading before the food falls to the highest starting
  temperature, to the reading from which it stays at or below the lowest target. Gaps in hot holding
  before that, or in cold storage after it, fail nothing.
- A log that's refused for `--max-hot-gap` is told of the earliest such gap in the first batch that
  has one. Where several rows share a time, the message gives the first of them.
- A reading's time and temperature are taken as written, so 14:05 is 14:05:00. A margin for the
  thermometer's error belongs in the limits.
- Rounding adds under two seconds, and may fail a batch that was just in time, since rule 7 is
  judged on the rounded times. Readings exactly at both thresholds, at 14:00:00.5 and 16:00:00.5,
  are timed as 2h 1s.
- Result goes by the time before `--brief` rounds it, so a Took of `1h 31m` can be in time for an
  Allowed of `1h 30m 45s`.
- A stage may take exactly the time allowed, and a gap may be exactly as wide as the limit.
- Time spent exactly at a starting temperature counts. Food exactly at a target has reached it.
- Each stage is timed by itself, so stages may overlap, and unused time doesn't carry over. A dip
  below a shared threshold starts the next stage's clock while the earlier one keeps running.
- A batch with a wide gap is unproven even if it also looks too slow. Its stage shows both findings.
- A log that misses a stage's start or finish is too slow if the part it covers is already over.
- Readings at one time are listed warmest first. That one is noted as "back above" a target if any
  reading at the time before was at or below it.
- A crossing is shown in the UTC offset of the reading before it. So around a change of the clocks,
  it can show the right moment as a time that the kitchen's clock never read.
- Spaces around a cell are dropped, including those around a batch's name. But a space beside a
  quoted cell is refused, as in `14:00, "rice, brown"`.
- When names are compared, a space is any of Unicode's, including a tab, a no-break space and the
  two with no width (U+200B, U+FEFF). Case follows Unicode's default rules, so "ß" clashes with
  "SS". Turkish capitals count as a misspelling, so "KIYMA" and "kıyma" are two batches.
- Headings may be in any order and case, but no two may be the same. Other columns and empty rows
  are passed over. Below the headings, any line with something on it needs a cell for each heading,
  so a line of spaces is refused there.
- A log's second heading that begins with "temperature" is refused even if its column is empty or
  holds no readings, as `temperature unit` would.
- A CR with no LF after it counts as a line break in a cell, so a file whose lines end that way is
  refused.
- Nothing that's read is rounded in a batch's favor. A temperature with more than 6 decimal places
  is refused, and so is a time that has no minutes or is finer than a microsecond.
- `--zone` refuses CET, EET, EST, GMT, HST and MST, since the places that use each of them change
  their clocks differently, and the wrong one could hide an hour.
- `-00:00` has a minus sign, so `23:30-00:00` is refused unless `--zone` was at UTC then.
- A time that falls outside the years 0 to 9999 in UTC is refused.
- A temperature below -459.67 or above 1,000,000 is refused, in either file or as an option.
- `--coldest` and `--hottest` apply to readings alone, so a stage or `--cooked` may lie beyond them.
  Neither is in the report, and nor is `--max-hot-gap`.
- A file's final line break is optional.
- A file with no stages or no readings is refused.
