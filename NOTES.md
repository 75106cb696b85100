# Notes

## Open questions about the spec
None.

## Rules that must always hold
Rules 1 to 7 hold for each cooling, apart from the exceptions under "Cooks and reheats", here and in
README.md.
1. Food that took longer than a stage allows never passes.
2. An estimate never makes cooling look quicker than the straight line between the readings does.
3. A gap wider than allowed during cooling fails the batch as unproven.
4. Food that warms back above a target hasn't finished that stage.
5. A batch passes only if its log shows the start and the finish of every stage.
6. No reading is ignored, and readings that disagree never count in the batch's favor.
7. A batch that met every limit, with readings to show it, passes.
8. A reheat never saves food that had run out of time: in a passing batch, every stage that started
   was finished, or the food was hot again, within its allowed time.
9. Clocks restart only at a logged hot reading, never an estimate, and at most `--reheats` times.
10. No verdict rests on a reading colder than `--coldest` or hotter than `--hottest`.
11. Two batches in one report never have names that differ only in case, spaces or an accent's
    encoding.
12. No batch in a report has a gap longer than `--max-hot-gap` between two times whose readings are
    all above the highest start.
13. Every row that's typed is read as a row of its own, or the file is refused. Empty rows above the
    headings change nothing but line numbers.
14. `--brief` changes no verdict, Result or exit code, and leaves out no batch or row of a stage
    table.
15. Took never reads shorter than the time that was judged, in any row of either report.

## Other rules that a user would notice

### Timing a cooling
- A stage, a cook, a heating or a gap may last exactly as long as its limit.
- Time spent exactly at a starting temperature counts. Food exactly at a target has reached it.
- Each stage is timed by itself, so stages may overlap, and unused time doesn't carry over. A dip
  below a shared threshold starts the next stage's clock while the earlier one keeps running.
- A log that misses a stage's start or finish is too slow if the part it covers is already over. A
  cooling that begins below a start has missed it, even if the food gets hotter later, and is timed
  from its first reading.
- "During cooling" runs from the last reading before the food falls to the highest starting
  temperature, to the reading from which it stays at or below the lowest target. Gaps in hot holding
  before that, or in cold storage after it, fail nothing.
- A batch with a wide gap is unproven even if it also looks too slow. Its stage shows both findings.
- Rule 7 is judged on the rounded times. Readings exactly at both thresholds, at 14:00:00.5 and
  16:00:00.5, are timed as 2h 1s.

### Cooks and reheats
- Of readings at one time, the coldest decides whether food is hot or a stage has started, and the
  warmest decides the rest. So 130 and 140 at a log's first time begin no cook, and the batch can't
  pass. It also makes two exceptions to rule 6, each of which can pass a batch that the first reading
  alone would make too slow:
  - 69 and 72 at one time haven't reached 70, so they start no heating's clock, and that stage is
    timed until the reheat.
  - 170 and 164 at one time aren't hot at `--cooked 165`, so they aren't a reheat, and no heating is
    timed up to them.
- A log that begins exactly at the highest start has started a stage, and isn't cooking.
- Before a reheat, a stage can run on after gaps have stopped counting. In 135, 40, a wide gap, 80,
  60 and a reheat, the gap marks no stage, though stage 1 runs on to the 60.
- A cook or heating is timed between two readings, with no rounding. Its row's Start is the warmest
  reading at the time that it's timed from.

### The report
- Readings at one time are listed warmest first. That one is noted as "back above" a target if any
  reading at the time before was at or below it.
- The reading that ends a cook is noted "cooked", and a counted reheat "reheated", in place of "back
  above", on the first row at that time. Nothing in a cook is noted "back above".
- A crossing is shown in the UTC offset of the reading before it. So around a change of the clocks,
  it can show the right moment as a time that the kitchen's clock didn't read.
- Result goes by the time before `--brief` rounds it, so a Took of `1h 31m` can be in time for an
  Allowed of `1h 30m 45s`.
- `--coldest`, `--hottest` and `--max-hot-gap` aren't in the report.

### Rows and cells
- Headings may be in any order and case, but no two may be the same.
- A log's second heading that begins with "temperature" is refused even if its column is empty or
  holds no readings, as `temperature unit` would.
- Below the headings, empty rows are passed over too. But any line with something on it needs a cell
  for each heading, so a line of spaces is refused there.
- Spaces around a cell are dropped, including those around a batch's name. But a space beside a
  quoted cell is refused, as in `14:00, "rice, brown"`.
- When names are compared, a space is any of Unicode's, including a tab, a no-break space and the
  two with no width (U+200B, U+FEFF). Case follows Unicode's default rules, so "ß" clashes with
  "SS". Turkish capitals count as a misspelling, so "KIYMA" and "kıyma" are two batches.
- A CR with no LF after it counts as a line break in a cell, so a file whose lines end that way is
  refused. A file's final line break is optional.
- A file with no stages or no readings is refused.
- A log that's refused for `--max-hot-gap` is told of the earliest such gap in the first batch that
  has one. Where several rows share a time, the message gives the first of them.

### Times and temperatures
- A reading is taken as written, so 14:05 is 14:05:00, and a margin for the thermometer's error
  belongs in the limits. Nothing that's read is rounded in a batch's favor: a temperature with more
  than 6 decimal places is refused, and so is a time that has no minutes or is finer than a
  microsecond.
- `--zone` refuses CET, EET, EST, GMT, HST and MST, since the places that use each of them change
  their clocks differently, and the wrong one could hide an hour.
- `-00:00` has a minus sign, so `23:30-00:00` is refused by a `--zone` that wasn't at UTC then.
- A time that falls outside the years 0 to 9999 in UTC is refused.
- A temperature below -459.67 or above 1,000,000 is refused, in either file or as an option.
- `--coldest` and `--hottest` apply to readings alone, so a stage or `--cooked` may lie beyond them.
