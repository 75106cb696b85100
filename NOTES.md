# Notes

## Open questions about the spec
- **Should Turkish capitals clash?** Here I is the capital of i, as in most languages. So "KIYMA"
  and "kıyma" are two batches, as are "PİLAV" and "pilav", which can favor one as a misspelling can.
  The alternative is to treat i, ı and İ as one letter, which would refuse some different words.

## Rules that must always hold
1. Food that took longer than a stage allows never passes.
2. An estimate never makes cooling look quicker than the straight line between the readings does.
3. A gap wider than allowed during cooling fails the batch as unproven.
4. Food that warms back above a target hasn't finished that stage.
5. A batch passes only if its log shows the start and the finish of every stage.
6. No reading is ignored, and readings that disagree never count in the batch's favor.
7. A batch that met every limit, with readings to show it, passes.
8. No verdict rests on a reading colder than `--coldest`.
9. Two batches in one report never have names that differ only in case, spaces or an accent's
   encoding.
10. Every row that's typed is read as a row of its own, or the file is refused.

## Other rules that a user would notice
- Reheating doesn't restart the clock. A stage runs from the first time the food falls to its
  starting temperature, so a batch that was reheated and cooled again needs a new name.
- A log that begins below a stage's starting temperature fails, even if the food gets hotter later.
  It's timed from its first reading, and is too slow if that's over, or else unproven. So leave the
  readings from cooking out of the log.
- "During cooling" runs from the last reading before the food falls to the highest starting
  temperature, to the reading from which it stays at or below the lowest target. Gaps in hot holding
  before that, or in cold storage after it, fail nothing.
- A reading's time and temperature are taken as written, so 14:05 is 14:05:00. A margin for the
  thermometer's error belongs in the limits.
- Rounding adds under two seconds, and may fail a batch that was just in time, since rule 7 is
  judged on the rounded times. Readings exactly at both thresholds, at 14:00:00.5 and 16:00:00.5,
  are timed as 2h 1s.
- A stage may take exactly the time allowed, and a gap may be exactly as wide as the limit.
- Time spent exactly at a starting temperature counts. Food exactly at a target has reached it.
- Each stage is timed by itself, so stages may overlap, and unused time doesn't carry over. A dip
  below a shared threshold starts the next stage's clock while the earlier one keeps running.
- A batch with a wide gap is unproven even if it also looks too slow. Its stage shows both findings.
- A log that misses a stage's start or finish is too slow if the part it covers is already over.
- Readings at one time are listed warmest first. That one is noted as "back above" a target if any
  reading at the time before was at or below it.
- Spaces around a cell are dropped, including those around a batch's name.
- When names are compared, a space is any of Unicode's, including a tab, a no-break space and the
  two with no width (U+200B, U+FEFF). Case follows Unicode's default rules, so "ß" clashes with
  "SS".
- Headings may be in any order and case, but no two may be the same. Other columns and empty rows
  are passed over. Any other row needs a cell for each heading, so a line of spaces is refused.
- A CR with no LF after it counts as a line break in a cell, so a file whose lines end that way is
  refused.
- Nothing that's read is rounded in a batch's favor. A temperature with more than 6 decimal places
  is refused, and so is a time that has no minutes or is finer than a microsecond.
- `--zone` refuses CET, EET, EST, GMT, HST and MST, since the places that use each of them change
  their clocks differently, and the wrong one could hide an hour.
- A time that falls outside the years 0 to 9999 in UTC is refused.
- A temperature below -459.67 or above 1,000,000 is refused, in either file or as `--coldest`.
- `--coldest` applies to readings alone, so a stage may go below it. It isn't in the report.
- A file's final line break is optional.
- A file with no stages or no readings is refused.
