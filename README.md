# Food Cooling Audit

Checks cooked-food temperature logs against staged cooling limits. For each batch it reports pass or
fail, the time that each stage took, and the readings behind the verdict.

    stet build -o tmp/cooling-audit
    tmp/cooling-audit examples/log.csv --stages examples/stages.csv --max-gap 1h --zone America/Chicago

That prints [examples/report.txt](examples/report.txt), in which one batch reads:

    Batch rice: FAIL (too slow)
      Stage  Start  Target  Took       Allowed  Result
          1    135      70  2h 7m 42s  2h       too slow
          2     70      41  2h 58m     4h       in time

      Line  Time                        Temperature  Note
         3  2027-01-05 14:10:00 -06:00          140
            2027-01-05 14:14:48 -06:00          135  stage 1 starts
         5  2027-01-05 15:00:00 -06:00           88
            2027-01-05 15:27:00 -06:00           70  stage 2 starts
         7  2027-01-05 15:30:00 -06:00           68
         8  2027-01-05 16:00:00 -06:00           74  back above 70
            2027-01-05 16:22:30 -06:00           70  stage 1 finishes
        ...

Rows with a line number come from the log, and the others are worked out from them. It exits with 0
if every batch passes, 1 if any fails, 2 if the input can't be used, and 3 if the report couldn't be
written. One bad row stops the whole audit, with a message that gives its line.

## Input
Both files are UTF-8 CSV. Use Fahrenheit or Celsius, but the same in both. No cooling limit is
built in.

| Stages | Log, with rows in any order |
|-|-|
| `start,target,allowed` | `batch,time,temperature` |
| `135,70,2h` | `rice,2027-01-05 14:10,140` |
| `70,41,4h` | `rice,2027-01-05T15:00:00-06:00,88.5` |

`--max-gap` is the longest acceptable time between readings. A time with no UTC offset needs
`--zone`, so that a change of the clocks can't hide an hour, and a local time that came twice or was
skipped is refused. Without `--cooked`, a batch's log should cover one cooling, and begin while the
food is still hot.

`--coldest` is the lowest reading to believe, in the log's own scale, and is -100 if left out. A log
with a colder one, such as an unplugged probe's -196.6, is refused. A wrong reading at or above
`--coldest` is believed, so set it close: `--coldest 25` also catches a 75 that was cut short to 7.

A log is refused if two names differ only in case, spaces or how an accent is encoded, as "Pot 1"
and "pot1" do. A name that's misspelled in any other way makes a second batch, and the first is
judged without those readings. "puree" and "purée" are two batches.

In either file, a cell with a line break is refused, in any column or heading, since stray quotes
such as ditto marks could otherwise join two rows. So a note has to fit on one line. A quoted cell
may have commas and doubled quotes.

## How a batch is judged
- A stage starts the **first** time the food is down to its starting temperature, and finishes the
  **last** time it comes down to its target.
- Crossings are estimated on a straight line. A start is rounded down to the second, and a finish up.
- Of readings at the same time, the coldest is used for starts and the warmest for finishes.
- A batch fails as **too slow** if a stage took longer than allowed. It fails as **unproven** if it
  has too wide a gap during cooling, or if its log misses a stage's start or finish.

## Cooks and reheats
If the probe stays in from the stove onward, give `--cooked`, a temperature above every stage's
start, and `--max-heating`. Each needs the other. `--reheats`, from 0 to 9, needs both, and is 0 if
left out.

    tmp/cooling-audit examples/pots.csv --stages examples/stages.csv --max-gap 1h \
      --zone America/Chicago --cooked 165 --max-heating 2h --reheats 1

That prints [examples/pots_report.txt](examples/pots_report.txt), for a slow pot that was caught in
time:

    Cooked at 165, allowing up to 2h of heating and 1 reheat

    Batch stew: PASS
      Stage  Start  Target  Took    Allowed  Result
       cook     40     165  1h 20m  2h       in time
          1    135      70  1h 50m  2h       reheated in time
          1    135      70  1h      2h       in time
          2     70      41  1h      4h       in time

      Line  Time                        Temperature  Note
         2  2027-01-05 12:00:00 -06:00           40
         3  2027-01-05 12:40:00 -06:00          120
         4  2027-01-05 13:20:00 -06:00          185  cooked
         5  2027-01-05 14:00:00 -06:00          135
            2027-01-05 14:00:00 -06:00          135  stage 1 starts
         6  2027-01-05 15:00:00 -06:00          105
         7  2027-01-05 15:20:00 -06:00           98
         8  2027-01-05 15:50:00 -06:00          170  reheated
        ...

- A reading at or above `--cooked` is **hot**. A batch that begins below the highest start is
  **cooking** until its first hot reading. One that's never hot is judged as one cooling.
- Once a stage has started, the next hot reading is a **reheat**, which begins a new cooling with
  fresh clocks. Only the first `--reheats` count, and the last cooling has to finish every stage.
- A stage that hadn't reached its target is timed until the reheat. If any had, the heating is timed
  too, from the last reading at or below the lowest target that was reached. So log a reading as
  food comes out of the cooler.
- A cook or heating that's longer than `--max-heating` is too slow.

There are two limits to what this can show:
- **One hot reading is believed.** A probe that touches the pan can end a cook or restart the
  clocks, and nothing checks how long the food stayed hot.
- **In a log that begins cool, whatever precedes the first hot reading is taken as cooking.** If it
  was really a cooling that was logged late, only `--max-heating` limits it, and its gaps fail
  nothing.

[NOTES.md](NOTES.md) has the finer points.

## A short report
For a sign-off sheet, add `--brief`, which works with every other option. It leaves out the tables of
readings, and rounds Took **up** to a whole minute.

    tmp/cooling-audit examples/log.csv --stages examples/stages.csv --max-gap 1h \
      --zone America/Chicago --brief

That prints [examples/brief_report.txt](examples/brief_report.txt), in which the rice's 2h 7m 42s
reads:

    Batch rice: FAIL (too slow)
      Stage  Start  Target  Took    Allowed  Result
          1    135      70  2h 8m   2h       too slow
          2     70      41  2h 58m  4h       in time

Even `2h 1s` reads `2h 1m`, so a time that's over its limit never looks within it. Allowed keeps its
seconds, and every verdict, Result and exit code is that of the full report.

## What's proved, and what's tested
**Proved,** for any readings and limits, once they've been read. "The line" is the straight line from
one reading to the next, through any choice of readings that share a time.

Of a batch's last cooling, which without `--cooked` is its whole log:
- In a cooling that passes, neither a reading nor the line is above a stage's target more than the
  allowed time after one was at or below its starting temperature.
- A cooling that passes begins at or above every start, and ends at or below every target.
- Each start and finish is the line's crossing, rounded outward to a whole second. A start is never
  after the line is down to its temperature, and a finish is after every moment above its target.
- A stage's time is never negative. If the log misses an end, it's just the part that the log covers.
- Sorting the readings and merging duplicates keeps the coldest and the warmest at each moment.
- The gaps that are found are exactly those that are too wide during cooling, each once and in order.
  A stage is marked with a gap exactly when one falls in that stage.
- A cooling with such a gap is unproven. Without one, it's too slow if a stage's time is over its
  limit, passes if every stage starts and finishes within the log and in time, and is otherwise
  unproven.
- A cooling does pass if it has no such gap, its log shows both ends of every stage, and the line
  finishes each with two seconds to spare. Any closer than that, rounding may fail it.

Of cooks and reheats:
- Without `--cooked`, the whole log is one cooling, and its verdict is the batch's.
- A reheat never saves food that had run out of time. In a batch that passes, take any reading after
  the cook that's at or below a stage's start. Either the food is hot within the stage's allowed
  time, or it gets down to the target with no reading above that overdue, or it had already got
  there and is hot within `--max-heating` of a reading there.
- Clocks restart only where every reading at that time is hot, and for at most `--reheats` reheats.
- The cook and the reheats are just those described above, and each cooling has all of its readings.
- An earlier cooling leaves out just the stages that never started. A stage's time is that of a
  whole log that ends at the last reading at or below its target, or else at the reheat. So are the
  gaps, going by the lowest target. Heating is timed as described above. Which of these stages a gap
  marks is only tested.
- A batch with a wide gap in any cooling is unproven. Without one, it's too slow if a cook, a heating
  or a stage is over its limit. It passes if none is, its last cooling passes and no earlier one
  misses a start, and is otherwise unproven.

Of `--brief`:
- The report's form is brief just when that's asked for, and the verdicts and the exit code don't
  depend on it.
- A stage table has the same rows in either form, and only the cells under Took differ.
- The rounding gives the first whole minute that's no shorter than the time. That each row's Took
  goes through it, and how a batch's lines are laid out, are only tested.

Of the whole command:
- No verdict rests on a reading below `--coldest`. That such a log is refused, and that no other is
  refused for being too cold, is only tested.
- No two batches in a report have the same key, which is the name with its case, spaces and the
  encoding of its accents set aside. Working out that key is only tested.
- The report has one section for each batch, in order, made from the audit of all of its readings.
- Once the report is written, the exit code is 0 if every batch passed, and 1 if not. It's 2 if
  reading the files fails, and 3 if writing the report does, unless a closed pipe ends it first.
- No index, sum or requirement in this program's own code can fail. That leaves out its libraries,
  and running out of memory.

**The proofs stop** at the text on either side. These are only tested:
- Reading the command line, the files and their times, refusing bad input, gathering every row
  into its batch, and handing the stages and the other limits on as they were given.
- The words and numbers in the report: the printed verdicts, times, readings, gaps and final counts.
- That a wrong command line exits with 2, and a closed pipe with 141.

For the first two, the command is run on drawn files, and all that it prints, apart from padding, is
compared with a second-by-second model, as is its exit code, with and without `--brief`. The drawn
logs have fractions of seconds and of degrees, duplicates, rewarming, cooks, reheats, mixed batches
and a change of the clocks, but last only a minute or so. Longer ones are tried by examples, and the
built program is run on a million readings. Drawn sheets with stray quotes and short rows have to be
read in full or refused, and those with a line break in a cell have to be refused at that row. Drawn
names are typed in many ways, and a log has to be refused just when two of them clash.

**Checked at run time,** by stopping the program: that a row has the three cells that were asked for.
