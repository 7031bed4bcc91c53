# Notes

## Open questions
- **Is a sensor that has failed outright "suspect" or "unfamiliar"?** It puts the reading far from
  every remembered state, and SPEC.md says that such readings are unfamiliar, so they are. If that
  sensor alone is to blame and it lasts, a suspect sensor episode runs beside the unfamiliar one.
- **How far is "far"?** SPEC.md doesn't say. A reading is far from a state if any one sensor differs
  from it by more than that sensor's reach, which is a share of its healthy range.
- **Do the defaults suit a real turbine?** SPEC.md gives no sizes, rates or data, so they were chosen
  on simulated machines.
- **Should a `persistence` of 1 be allowed?** It lets a single odd reading raise an alarm, against
  rule 5. It's allowed, as the caller has asked for just that.
- **What should be said of two probes that disagree, when little else can settle it?** No label means
  "one of these two". Twins are a wider change, which can't blame the wrong one, but bends rule 6.
  For a pair that's less closely tied the furthest is named. At a drift of about 4 spreads, that was
  the healthy one in up to 16% of simulated readings, and in almost none from 8 spreads.
- **Should learning refuse or drop an instrument's glitches?** It takes every row as healthy, and has
  to remember the extremes, so spikes get into the expected values. With spikes in 0.2% of a year's
  rows, 7% of the next year's readings were false faults, against 0.1%. The caller has to clean them.
- **Should spreads differ with the way of running?** Each sensor has one. If the machine is stopped,
  with quiet sensors, for 90% of the history, they're too narrow, and 15 to 33% of a running year's
  readings were false faults. At 70% it was under 1%. The caller has to thin such rows.
- **Should watching go on with two dead sensors, or a dead condition?** Every reading is then
  unfamiliar, and no fault is found or sensor accused until they're mended.

## Rules that must always hold
1. A sensor's own reading never influences its expected value, not even in the last bit.
2. The memory never has more rows than its limit.
3. The memory includes every sensor's lowest and highest healthy reading.
4. A reading that's far from all remembered states is labeled unfamiliar, and never healthy.
5. A difference that persists is reported, and a single odd reading accuses nothing.
6. One drifting instrument is named, and isn't taken for a change in the machine.
7. Every reading that isn't healthy is part of an episode with its label.
8. The answers are the same to the last bit, whichever rows are skipped and however many cores run.
9. A sensor that's far off in `persistence` readings, with never `persistence` other readings in a
   row between them, is reported.

## Other rules
- A row limit that's too small for the rows with the extremes is refused, with the number needed.
- Copies of a remembered state aren't remembered again, so the memory may be under its limit.
- An expected value is always within its sensor's healthy range.
- A value that's NaN, or more than its reach outside the healthy range, is left out of the other
  sensors' comparisons.
- Within a hundred-thousandth of a sensor's range from the edge of its reach, rounding decides
  whether a reading is familiar.
- When some sensor is beyond the slack, the others are judged with the furthest one set aside. So
  sensors that take turns at being furthest off may go unreported while they're barely beyond it.
- A reading that's only just inside the slack wears down earlier differences slowly, so one odd
  reading can complete an alarm that those had nearly raised.
- Any move in a sensor that never moved in the history is unfamiliar.
- A spread is a root mean square that leaves out errors of more than 8 spreads, and counts a
  remembered state once however often it was logged. So a stop or a trip doesn't set it, unless the
  history has under about 64 rows for each. It's at least a thousandth of the healthy range.
- Conditions are familiar if they're within their ranges, and no farther from a remembered state's
  than those of a sample of the history were. A state that stands alone, more than 3 typical gaps
  from the rest, doesn't widen that. In a long history, the odd row that wasn't sampled is unfamiliar.
- Time is counted in readings, from 0. A fault's episode begins when the alarm is raised, which is
  later than the fault did, and ends when it clears.
- While no state is within reach on all sensors but one, or the conditions are unfamiliar, alarms
  neither build nor clear by either rule, and an open fault stays open. That includes while a
  condition's sensor is dead.
- A sensor that's alarmed by its sum, by its far-off readings or by both has one alarm.
- An unfamiliar episode begins with one reading, and ends after `persistence` familiar ones in a row.
- Two sensors that are off at once are a wider change.
- A sensor that relies on the furthest one is allowed the wider spread that it has without it, if
  that one is dead, or is still beyond the slack without this one.
- Otherwise, if they're twins, they're a wider change. Sensors are twins if one's spread is over 3
  times as wide without the other. So a drifting twin is named once a third sensor can settle it.
- A slow change in the machine may be a suspect sensor until a second sensor shows it. A change of
  label ends one episode and begins another.
- A wider change turns into a suspect sensor only after that sensor has been the only one alarmed for
  more than `persistence` readings.
