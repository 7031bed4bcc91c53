# Notes

## Open questions
None.

## Rules that must always hold
1. A sensor's own reading never influences its expected value, not even in the last bit.
2. The memory never has more rows than its limit.
3. The memory includes every sensor's lowest and highest healthy reading, even if its row has blanks.
4. A reading that's far from all remembered states is labeled unfamiliar, and never healthy.
5. A difference that persists is reported. So is a sensor that's far off in `persistence` readings,
   with never `persistence` other readings in a row between them. A single odd reading accuses
   nothing, unless the caller has set `persistence` to 1.
6. One drifting or failed instrument is named, and isn't taken for a change in the machine. Stops,
   trips and rows with blanks don't hide one that the rest of the history would name.
7. A healthy turbine isn't accused because its history was mostly spent in another way of running,
   because that has stops, trips or blanks, or because sensors are out of service. README.md gives
   the limits of this rule and the one before.
8. Every reading that isn't healthy is part of an episode with its label.
9. The value of a sensor that's out of service changes no label, expected value or episode, not even
   in the last bit, then or after it's put back. Rules 1, 4, 5 and 6 hold for the sensors in service.
10. No remembered state, range, spread or expected value is ever NaN.
11. The answers are the same to the last bit, whichever rows are skipped and however many cores run.

## Other rules
- Every row of a history is taken as healthy, so the caller removes glitches. One may be found odd.
- A history with blanks is learned from its complete rows, and those are what the row counts here
  and in README.md refer to. The only other rows that are used are those that rule 3 needs: the
  first with each extreme that no complete row has.
- Such a row's blanks are filled in from the most similar state that the complete rows alone give.
  It counts toward the row limit, and sets `low` or `high`, but it isn't *trusted*. If the complete
  rows are all the same, or the limit leaves room for under two of them, every state is trusted.
- Nor is an *odd* state trusted. Two rows are linked if no sensor differs by over 8 rough spreads,
  and links join the states into groups. A group is odd if each of its states is within that of a
  common group's state on most of the sensors that can differ so much. The rarest go first, up to
  one sampled row in 64 between them. Rows that are linked to them aren't measured.
- So a reading like a trip is unfamiliar. If it lasts, and just one sensor that isn't a condition
  makes it odd, that sensor is a suspect.
- Only trusted states are blended or make a reading familiar. Wherever a rule below speaks of a state
  or a sensor's range, it means those that are trusted and its range in them.
- Too few complete rows is refused before anything that's wrong with the options.
- A history in which only the blanks differ is refused as one that never changes.
- A reading is "far" from a state if any one sensor differs from it by more than that sensor's reach.
- A failed sensor makes its readings unfamiliar. If it alone is to blame, and that lasts or keeps
  recurring, a suspect sensor episode runs beside the unfamiliar one.
- Two failed sensors, or a failed condition, make readings unfamiliar too, and stop fault finding
  until the caller takes them out of service.
- The defaults are those in README.md. They were chosen on simulated machines.
- A `persistence` of 1 is allowed.
- No label means "one of these two probes". Twins that nothing can settle are a wider change, despite
  rule 6. Of a pair that's less closely tied, the furthest is named.
- A row limit that's too small for the rows with the extremes is refused, with the number needed.
- Copies of a remembered state aren't remembered again, so the memory may be under its limit.
- An expected value is always within its sensor's healthy range.
- A value that's NaN, or more than its reach outside the healthy range, is left out of the other
  sensors' comparisons.
- Within a hundred-thousandth of a sensor's range from the edge of its reach, rounding decides
  whether a reading is familiar.
- When some sensor is beyond the slack, the others are judged with the furthest one set aside, in
  the way of running that they show. So sensors that take turns at being furthest off may go
  unreported while they're barely beyond it.
- A reading that's only just inside the slack wears down earlier differences slowly, so one odd
  reading can complete an alarm that those had nearly raised.
- Any move in a sensor that never moved in the history is unfamiliar.
- A spread is a root mean square that leaves out errors of more than 8 spreads, and counts a
  remembered state once however often it was logged. So a stop or a trip doesn't set it, unless the
  history has under about 64 rows for each. It's at least a thousandth of the healthy range.
- A history of over 1,000 rows is divided into ways of running. A sensor's `spread` is pooled from
  the ways within 3 times of the noisiest that isn't rare. Noisy ways are rare if together they have
  under one row in 75 or under 667 rows, unless that's an eighth of the history.
- What's similar is first guessed from each sensor's range, less a jump: a stretch that has no more
  than a sixteenth of the sampled rows, divides them as another sensor's does, and is most of
  either's range.
- The ways of running share one memory, whose blends are no finer than the noisiest way allows.
- A reading is judged by the spreads of the nearest way, or by the sensors' own if two or more of its
  values are unusual for that way. So a change in the machine can widen the spreads it's judged by.
- A way's spread is at least 0.3 of its sensor's. It's no wider than is reached in three eighths of
  the rows above, which is one in 200 of a long history, so starts that are rarer may be accused.
- A drift pulls the other expected values, so no sensor in a way is watched much more closely than
  the rest. If one has its whole spread there, every other has at least 0.6 of its own.
- The states are in separate groups, such as stopped and running, wherever a condition has a gap so
  wide that its middle is unfamiliar. Each group has its own ranges, from its states and a sample.
- Conditions are familiar if they're all within one group's ranges, and no farther from a
  remembered state's than those of a sample of the history were. A state that stands alone, more than
  3 typical gaps from the rest, doesn't widen that. In a long history, the odd row that wasn't
  sampled is unfamiliar.
- Time is counted in readings, from 0. A fault's episode begins when the alarm is raised, which is
  later than the fault did, and ends when it clears.
- While no state is within reach on all sensors but one, or the conditions are unfamiliar, alarms
  neither build nor clear by either rule, and an open fault stays open. That includes while a
  condition's sensor is dead and in service.
- A sensor that's alarmed by its sum, by its far-off readings or by both has one alarm.
- An unfamiliar episode begins with one reading, and ends after `persistence` familiar ones in a row.
- Two sensors that are off at once are a wider change.
- A sensor that relies on the furthest one is allowed the wider spread that it has without it, if
  that one is dead, or is still beyond the slack without this one.
- Otherwise, if they're twins, they're a wider change. Sensors are twins if one's errors without the
  other are over 3 times its spread in that way of running. So a drifting twin is named once a third
  sensor can settle it.
- A slow change in the machine may be a suspect sensor until a second sensor shows it. A change of
  label ends one episode and begins another.
- A wider change turns into a suspect sensor only after that sensor has been the only one alarmed for
  more than `persistence` readings.
- Only the caller takes a sensor out of service, and that changes nothing but that monitor. An
  unknown sensor is refused, and so is leaving fewer than two in service. Asking twice changes
  nothing.
- A sensor that's out still gets an expected value. It's never alarmed or added to an episode, but it
  stays in an episode that had it already.
- Familiarity and the way of running go by the sensors in service, with the reaches as they were.
- A sensor that's harder to predict without those that are out gets a wider spread. One that's
  predicted about as well is watched about as closely. No spread gets narrower, and the spreads
  depend only on which sensors are out.
- A way of running also gets the spreads of any other from which one row in 32 now falls into it. So
  rule 7 comes before close watching, where a quiet way can't be told from a noisy one.
- If a sensor's spread has more than doubled, overall and in a way, that way's is widened until none
  of its remembered states is over 2.5 spreads off. `spreads()` doesn't show that. A level that only
  a few dozen rows of the history had can still be accused if it lasts, despite rule 7.
- With fewer sensors a drift pulls the others further, so with two of eight out, the least share of
  a sensor's spread that a way may have is up to 0.84, and not 0.6.
- A drift that the sensors in service can't pin on one of them is a wider change, as with twins.
- Taking a sensor out clears all that was held against it, and nothing against the others. If no
  alarm is left, the open fault finishes at once, at the last reading it had. Otherwise the label
  follows the remaining alarms from the next reading that's judged.
- A sensor that's put back starts with nothing against it.
