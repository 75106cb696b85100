# Food Cooling Audit

Cooked food has to cool quickly, and kitchens log its temperature to show that it did. This command
checks such a log against your cooling stages, such as 135 to 70 degrees in two hours and then 70 to
41 in four. For each batch it reports pass or fail, the time that each stage took, and the readings
behind the verdict. No cooling limit is built in.

Before you sign a report, read
[How a batch can pass when it shouldn't](#how-a-batch-can-pass-when-it-shouldnt).

## Running an audit
From the project's top folder, build the program and run it on the example:

    stet build -o tmp/cooling-audit
    tmp/cooling-audit examples/log.csv --stages examples/stages.csv --max-gap 1h --zone America/Chicago

That prints [examples/report.txt](examples/report.txt), in which one batch reads:

    Batch rice: FAIL (too slow)
      Stage  Start  Target  Took       Allowed  Result
          1    135      70  2h 7m 42s  2h       too slow
          2     70      41  2h 58m     4h       in time

      Line  Time                        Temperature  Note
         3  2027-01-05 14:10:00 -06:00          140
            2027-01-05 14:14:48 -06:00          135  stage 1 starts
         5  2027-01-05 15:00:00 -06:00           88
            2027-01-05 15:27:00 -06:00           70  stage 2 starts
         7  2027-01-05 15:30:00 -06:00           68
         8  2027-01-05 16:00:00 -06:00           74  back above 70
            2027-01-05 16:22:30 -06:00           70  stage 1 finishes
        ...

Rows with a line number come from the log, and the others are worked out from them. The command exits
with 0 if every batch passes, 1 if any fails, 2 if the input can't be used, and 3 if the report
couldn't be written.

## Options
Name the log, and give `--stages` and `--max-gap`. The rest are optional. A length of time is written
as `2h`, `90m` or `1h30m`.

| Option | What it gives | If it's left out |
|-|-|-|
| `--stages FILE` | The cooling stages | It's required. |
| `--max-gap TIME` | The longest time between readings during cooling | It's required. |
| `--zone NAME` | The kitchen's time zone, such as `America/Chicago` | Every time needs a UTC offset. |
| `--max-hot-gap TIME` | The longest time between readings above the highest start | It's 4h. |
| `--coldest TEMP` | The lowest reading to believe | It's -100. |
| `--hottest TEMP` | The highest reading to believe | It's 500. |
| `--cooked TEMP` | The temperature at which food is [hot](#cooks-and-reheats) | A batch's whole log is one cooling, and no heating is reported. |
| `--max-heating TIME` | The longest time to get food up to `--cooked` | It's required with `--cooked`. |
| `--reheats N` | How many reheats may restart a batch's clocks, from 0 to 9 | It's 0. |
| `--brief` | [A short report](#a-short-report) | The report lists the readings. |
| `--help` | A list of these options | The audit runs. |

## Input
Both files are UTF-8 CSV with a row of headings, which may have empty rows above it. Other columns
are passed over. Use Fahrenheit or Celsius, but the same in both files and in the options.

| Stages | Log, with rows in any order |
|-|-|
| `start,target,allowed` | `batch,time,temperature` |
| `135,70,2h` | `rice,2027-01-05 14:10,140` |
| `70,41,4h` | `rice,2027-01-05T15:00:00-06:00,88.5` |

Give each pot its own name, and each reading its own row. Without `--cooked`, a batch's log should
cover one cooling, and begin while the food is still hot.

One bad row stops the whole audit, with a message that gives its line. These are refused too, since
each could hide slow cooling:

| What's refused | Why |
|-|-|
| A time with no UTC offset and no `--zone`, or a local time that came twice or was skipped | A change of the clocks could hide an hour. |
| An offset with a minus sign that `--zone` didn't have at that moment | It may be a range, such as `07:00-07:30`. |
| A reading below `--coldest` or above `--hottest` | A failed probe writes values such as -196.6 and 999.9. |
| Two names that differ only in case, spaces or how an accent is encoded, as "Pot 1" and "pot1" do | One pot's readings would be split between two batches. |
| A gap longer than `--max-hot-gap`, where every reading on both sides is above the highest start. This holds anywhere in a batch, whatever `--max-gap` is. | A logger may have stopped, and its pot's name been used again the next day. |
| In the log, a heading besides `temperature` that begins with "temperature", in any case | A second probe would be passed over. |
| In either file, a line break in any cell or heading. A quoted cell may have commas and doubled quotes. | Stray quotes, such as ditto marks, could join two rows. |

## How a batch is judged
- A stage starts the **first** time the food is down to its starting temperature, and finishes the
  **last** time it comes down to its target.
- Crossings are estimated on a straight line. A start is rounded down to the second, and a finish up.
- Of readings at the same time, the coldest is used for starts and the warmest for finishes.
- A batch fails as **too slow** if a stage took longer than allowed. It fails as **unproven** if it
  has too wide a gap during cooling, or if its log misses a stage's start or finish.

## Cooks and reheats
If the probe stays in from the stove onward, give `--cooked`, a temperature above every stage's
start, and `--max-heating`. Each needs the other, and `--reheats` needs both, even if it's 0.

    tmp/cooling-audit examples/pots.csv --stages examples/stages.csv --max-gap 1h \
      --zone America/Chicago --cooked 165 --max-heating 2h --reheats 1

That prints [examples/pots_report.txt](examples/pots_report.txt), for a slow pot that was caught in
time:

    Cooked at 165, allowing up to 2h of heating and 1 reheat

    Batch stew: PASS
      Stage  Start  Target  Took    Allowed  Result
       cook     40     165  1h 20m  2h       in time
          1    135      70  1h 50m  2h       reheated in time
          1    135      70  1h      2h       in time
          2     70      41  1h      4h       in time

      Line  Time                        Temperature  Note
         2  2027-01-05 12:00:00 -06:00           40
         3  2027-01-05 12:40:00 -06:00          120
         4  2027-01-05 13:20:00 -06:00          185  cooked
         5  2027-01-05 14:00:00 -06:00          135
            2027-01-05 14:00:00 -06:00          135  stage 1 starts
         6  2027-01-05 15:00:00 -06:00          105
         7  2027-01-05 15:20:00 -06:00           98
         8  2027-01-05 15:50:00 -06:00          170  reheated
        ...

- A reading at or above `--cooked` is **hot**. A batch that begins below the highest start is
  **cooking** until its first hot reading, where its first cooling begins. Gaps in a cook fail
  nothing, though `--max-hot-gap` still applies. A batch that's never hot is judged as one cooling.
- Once a stage has started, the next hot reading is a **reheat**, which begins a new cooling with
  fresh clocks. Only the first `--reheats` count.
- Before a reheat, a stage that never started is left out, and one that hadn't reached its target is
  timed until the reheat. If any had, the heating is timed too, from the last reading at or below the
  lowest target that was reached. So log a reading as food comes out of the cooler.
- A cook or heating that's longer than `--max-heating` is too slow. One verdict covers the batch.
- The last cooling has to finish every stage. So a pot that's reheated and then served is unproven,
  and its log should end before the reheat.

[NOTES.md](NOTES.md) has the finer points.

## A short report
For a sign-off sheet, add `--brief`, which works with every other option. It leaves out the tables of
readings, and rounds Took **up** to a whole minute.

    tmp/cooling-audit examples/log.csv --stages examples/stages.csv --max-gap 1h \
      --zone America/Chicago --brief

That prints [examples/brief_report.txt](examples/brief_report.txt), in which the rice's 2h 7m 42s
reads:

    Batch rice: FAIL (too slow)
      Stage  Start  Target  Took    Allowed  Result
          1    135      70  2h 8m   2h       too slow
          2     70      41  2h 58m  4h       in time

Even `2h 1s` reads `2h 1m`, so a time that's over its limit never looks within it. Allowed keeps its
seconds, and every verdict, Result and exit code is that of the full report.

A gap between stages that lie apart, such as 135 to 80 and 70 to 41, shows only in the full report.
So a short one can call a batch unproven while each of its rows says "in time".

## How a batch can pass when it shouldn't
The audit can only go by the log, and it can't catch these.

**A wrong value can be believed.**
- Any reading from `--coldest` to `--hottest` is believed, so set them close. `--coldest 25` also
  catches a 75 that was cut short to 7.
- One hot reading can end a cook or restart the clocks, even if the probe had failed or touched the
  pan. Nothing checks how long the food stayed hot.
- A range of times can pass for an offset that's accepted, as `05:30-06:00` does in a Chicago winter,
  or any range does without `--zone`.
- A decimal comma in a row that's one cell short loses its fraction. Under the headings
  `batch,time,temperature,note`, a row that ends in `41,9` is read as 41 with the note "9".

**Readings can be missed, or given to the wrong pot.**
- A name that's misspelled in a way that isn't refused makes a second batch, and the first is judged
  without those readings. "puree" and "purée" are two batches.
- A name that's used again can hide a pot that was never logged cooling, if the next pot comes within
  `--max-hot-gap` or is only logged once it's cold.
- A probe under a heading such as `probe 2` or `core temperature` is ignored.

**A cook or a reheat can go unchecked.**
- A PASS with no `cook` row has had no cook checked, even under the heading "Cooked at 165".
- In a log that begins cool, whatever precedes the first hot reading is taken as cooking. If it was
  really a cooling that was logged late, only `--max-heating` limits it, and its gaps fail nothing.
- A reheat beyond `--reheats` isn't timed as heating, and doesn't itself fail a batch. The stages'
  clocks just keep running.
- After the last reading at or below the lowest target, a gap before a counted reheat fails nothing,
  even if the food is warm after it. Only `--max-heating` limits it.
- Readings at one time that disagree about being hot, or about reaching a target, can hide a slow
  reheat.

## What's proved, and what's tested
The judging is proved, for any readings and limits. Reading the files and writing the report's text
are only tested, so "passes" below means the verdict that's worked out, and not the printed word.

### Proved
"The line" is the straight line from one reading to the next. Where readings share a time, the rules
hold for a line through any of them.

Of a batch's last cooling, which without `--cooked` is its whole log:
- Food that took too long never passes. Once a reading or the line is down to a stage's start,
  neither may be above the target after the allowed time is up.
- A cooling that passes begins at or above every start, and ends at or below every target.
- Each start and finish is where the line crosses, rounded to a whole second. Neither that rounding
  nor readings that disagree can make a stage look quicker than the line does.
- A stage's time is never negative. If the log misses an end, it's just the part that the log covers.
- Sorting the readings and merging duplicates keeps the coldest and the warmest at each moment.
- Every gap that's too wide during cooling is found, once and in order, and no other is. A stage is
  marked with a gap exactly when one falls in that stage.
- A cooling with such a gap is unproven. Otherwise it's too slow if a stage's time is over its limit,
  unproven if the log misses a stage's start or finish, and passes if neither is so.
- A good cooling does pass: one with no such gap, whose log shows both ends of every stage, and whose
  line finishes each with two seconds to spare. Any closer than that, rounding may fail it.

Of cooks and reheats:
- Without `--cooked`, the whole log is one cooling, and its verdict is the batch's.
- A reheat never saves food that had run out of time. In a batch that passes, one of these is true
  of each reading, after any cook, that's at or below a stage's start:
  - The food is hot again within the stage's allowed time.
  - It goes on to reach the target, and until then no reading is above it after that time is up.
  - It had already reached the target, and is hot within `--max-heating` of a reading there.
- Clocks restart only where every reading at that time is hot, and for at most `--reheats` reheats.
- The cook and the reheats are found, and heating is timed, as "Cooks and reheats" describes. Each
  cooling has all of its readings.
- A cooling that ends in a reheat leaves out only the stages that never started. Each other stage is
  timed as if the log ended at its last reading at or below the target, or at the reheat if there's
  none. Gaps count up to the same point for the lowest target. Which of these stages a gap marks is
  only tested.
- A batch with a wide gap that counts in any cooling is unproven. Otherwise it's too slow if a cook,
  a heating or a stage is over its limit. Failing that, it passes just when its last cooling passes
  and no earlier one misses a start, and is unproven if not.

Of `--brief`:
- It changes no verdict or exit code.
- The stage table is built with the same rows, and only the cells under Took differ.
- Its rounding gives the first whole minute that's no shorter than the time. That each Took is
  rounded this way, and that the readings are left out, are only tested.

Of the whole command:
- No verdict rests on a reading below `--coldest` or above `--hottest`. That such a log is refused,
  and that no other is refused for being too cold or too hot, is only tested.
- No batch in a report has a gap longer than `--max-hot-gap` between two times whose readings are all
  above the highest start. The check refuses no other batch. Its message is only tested.
- No two batches have the same name once case, spaces and the encoding of accents are set aside.
  Setting those aside correctly is only tested.
- Each batch is judged on all of the readings that were gathered for it, and is reported once and in
  order.
- Once the report is written, the exit code is 0 if every batch passed, and 1 if not. It's 2 if
  reading the files fails, and 3 if writing the report does, unless a closed pipe ends it first.
- This program's own code can't crash on an overflow, a bad index or a broken requirement. That
  leaves out its libraries, and running out of memory.

### Only tested
These jobs have tests, but no proof:
- **The input:** reading the command line, the files and their times, refusing bad input, gathering
  every row into its batch, and handing on the stages and the other limits as they were given.
- **All that the report says:** the printed verdicts, times, readings, gaps and final counts, and
  that each stage, cook and reheat gets its row.
- **Two exit codes:** that a wrong command line exits with 2, and a closed pipe with 141.

The tests run the command on random files, with and without `--brief`. They compare its exit code and
all that it prints, apart from padding, with a model that works second by second. Those logs have
fractions of seconds and of degrees, duplicates, rewarming, cooks, reheats, mixed batches and a change
of the clocks, but last only a minute or so. Longer ones are tried by examples, and the built program
is run on a million readings.

Random files with stray quotes and short rows have to be read in full or refused, and one with a line
break in a cell has to be refused at that row. Random names are typed in many ways, and a log has to
be refused just when two of them clash.

Three more rules are only tested: the refusal of a second temperature heading, on random headings;
the refusal of an offset that `--zone` didn't have, on each side of a change of the clocks; and that
empty rows above the headings change nothing but line numbers, on random files, both good and broken.

## Working on the code
`stet prove` proves the claims, and `stet test --scripts` runs the tests. The modules are in src/.

| Job | Modules |
|-|-|
| The command line | main |
| The shared types | units, limits, batch |
| Reading the files | sheet, stages_file, and log_file with log_times, probe, batch_names and hot_gaps |
| Judging one cooling | audit, with curve, crossing, timing and gaps |
| Following cooks and reheats | history, reheat, heating |
| Giving the verdict | cooling |
| Writing the report | report, timeline, wording |

A module's longer proofs are in its parts, such as audit_guarantees.stet. Tests of the whole command
use the harness in command.tests. The slow models are in model.tests, history_model.tests and
drawn_files.tests, and must stay apart from the code that they check.
