# Notes

## Open questions about the spec
Each is settled for now on the side that fails a batch, unless it says otherwise.

- **Does reheating restart the clock?** Here it doesn't. A stage runs from the first time the food
  falls to its starting temperature, so a batch that was reheated and cooled again needs a new name.
- **What if a log begins below a stage's starting temperature?** Here the batch is unproven, even if
  the food gets hotter later, since cooling may have begun before the log did. So leave the readings
  from cooking out of the log.
- **When does "during cooling" begin and end?** Here it runs from the last reading before the food
  falls to the highest starting temperature, to the reading from which it stays at or below the
  lowest target. Gaps in hot holding before that, or in cold storage after it, fail nothing.
- **How exact is a reading?** Here its time and temperature are taken as written, so 14:05 is
  14:05:00. A margin for the thermometer's error belongs in the limits.

## Rules that must always hold
1. Food that took longer than a stage allows never passes.
2. An estimate never makes cooling look quicker than the straight line between the readings does.
3. A gap wider than allowed during cooling fails the batch as unproven.
4. Food that warms back above a target hasn't finished that stage.
5. A batch passes only if its log shows the start and the finish of every stage.
6. No reading is ignored, and readings that disagree never count in the batch's favor.
7. A batch that met every limit, with readings to show it, passes.
