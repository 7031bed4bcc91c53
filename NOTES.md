# Notes

## Open questions
None.

## Rules that must always hold
1. A sensor's own reading never influences its expected value, not even in the last bit.
2. The memory never has more rows than its limit.
3. The memory includes every sensor's lowest and highest healthy reading, even if its row has
   blanks.
4. A reading that's far from all remembered states is labeled unfamiliar, and never healthy.
5. A difference that persists is reported. So is a sensor that's far off in `persistence` readings,
   with never `persistence` other readings in a row between them. A single odd reading accuses
   nothing, unless the caller has set `persistence` to 1.
6. One drifting or failed instrument is named, and isn't taken for a change in the machine. Stops,
   trips and rows with blanks don't hide one that the rest of the history would name.
7. A healthy turbine isn't accused because its history was mostly spent in another way of running,
   because that has stops, trips or blanks, or because sensors are out of service. README.md gives
   the limits of this rule and the one before.
8. Every reading that isn't healthy is part of an episode with its label.
9. The value of a sensor that's out of service changes no label, expected value or episode, not even
   in the last bit, then or after it's put back. Rules 1, 4, 5 and 6 hold for the sensors in
   service.
10. No remembered state, range, spread or expected value is ever NaN.
11. The answers are the same to the last bit, whichever rows are skipped and however many cores run.

## Other rules
README.md explains the words. Below, a state is a trusted one, a range is a trusted range, and a
count of rows means the complete ones, as it does in README.md's limits.

### Refusals
- Too few complete rows is refused first, then an unknown condition, and then a row limit that's too
  small for the rows with the extremes. That refusal gives the number needed.
- A history that never changes is refused, and so is one in which only the blanks differ.
- Naming a condition twice is the same as naming it once.

### What's remembered and trusted
- Copies of a remembered row aren't remembered again, so the memory may be under its limit.
- Of the incomplete rows that share an extreme, the first is the one that's filled in.
- If under two of the remembered rows would be trusted, they all are.
- Two rows are linked if no sensor differs by over 8 rough spreads, and links join the chosen rows
  into groups. A group is odd if each of its rows is within that of a common group's row on most of
  the sensors that can differ so much. The rarest go first, up to one sampled row in 64 between
  them. Rows that are linked to them aren't measured.
- What's similar is first guessed from each sensor's range, less a jump. That's a stretch that has
  no more than a sixteenth of the sampled rows, divides them as another sensor's does, and is most
  of either's range.

### Expected values and spreads
- An expected value is always within its sensor's range.
- A value that's missing or dead is left out of the other sensors' comparisons.
- A spread is a root mean square that leaves out errors of more than 8 spreads, and counts a state
  once however often it was logged. So a stop or a trip doesn't set it, unless the history has under
  about 64 rows for each.
- A history of over 1,000 rows is divided into ways of running. A sensor's `spread` is pooled from
  the ways within 3 times of the noisiest that isn't rare. Noisy ways are rare if together they have
  under one row in 75 or under 667 rows, unless that's an eighth of the history.
- A reading is judged by the spreads of the nearest way, or by the sensors' own if two or more of
  its values are unusual for that way. So a change in the machine can widen the spreads it's judged
  by.
- A way's spread is at least 0.3 of its sensor's. It's no wider than is reached in three eighths of
  the rows that make a way not rare, which is one in 200 of a long history, so starts that are rarer
  may be accused.
- A drift pulls the other expected values, so no sensor in a way is watched much more closely than
  the rest. If one has its whole spread there, every other has at least 0.6 of its own. That share
  rises as sensors are taken out of service, to 0.84 with two of eight out.

### What's familiar
- Any move in a sensor that never moved in the history is unfamiliar.
- The states are in separate groups, such as stopped and running, wherever a condition has a gap so
  wide that its middle is unfamiliar. Each group has its own ranges, from its states and a sample.
- Conditions are familiar if they're all within one group's ranges, and no farther from a state's
  than those of a sample of the history were. A state that stands alone, more than 3 typical gaps
  from the rest, doesn't widen that. In a long history, a stray row that wasn't sampled is
  unfamiliar.

### Alarms and episodes
- A fault's episode begins when the alarm is raised, which is later than the fault did, and ends
  when it clears. A change of label ends one episode and begins another.
- An unfamiliar episode begins with one reading, and ends after `persistence` familiar ones in a
  row. It lists the sensors that were outside their ranges.
- If one sensor that isn't a condition is alone to blame for unfamiliar readings, and that lasts or
  keeps recurring, a suspect sensor episode runs beside the unfamiliar one. That goes for a failed
  sensor, and for a reading that's like an odd row.
- While no state is within reach on all sensors but one, or the conditions are unfamiliar, alarms
  neither build nor clear, and an open fault stays open.
- A sensor that's alarmed by its sum, by its far-off readings or by both has one alarm.
- A reading that's only just inside the slack wears down earlier differences slowly, so one odd
  reading can complete an alarm that those had nearly raised.
- Once the furthest sensor is set aside, the others are judged in the way of running that they show.
  Sensors that take turns at being furthest off may go unreported while they're barely beyond the
  slack.
- Two sensors that are off at once are a wider change, so a slow change in the machine may be a
  suspect sensor until a second sensor shows it. A wider change turns into a suspect sensor only
  after that sensor has been the only one alarmed for more than `persistence` readings.
- A sensor that relies on the furthest one is allowed the wider spread that it has without it, if
  that one is dead, or is still beyond the slack without this one.
- Otherwise, if they're twins, they're a wider change, despite rule 6, as no label means "one of
  these two". Sensors are twins if one's errors without the other are over 3 times its spread in
  that way of running. So a drifting twin is named once a third sensor in service can settle it. Of
  a pair that's less closely tied, the furthest is named.

### Sensors that are out of service
- Only the caller takes a sensor out. That clears all that was held against it, but it stays in an
  episode that had it already. If any alarm is left, the label follows the remaining alarms from the
  next reading that's judged.
- Familiarity and the way of running go by the sensors in service, with the reaches as they were.
- No spread gets narrower, and the spreads depend only on which sensors are out.
- A way of running also gets the spreads of any other from which one row in 32 now falls into it. So
  rule 7 comes before close watching.
- If a sensor's spread has more than doubled, overall and in a way, that way's is widened until none
  of its states is over 2.5 spreads off. `spreads()` doesn't show that. A level that only a few
  dozen rows of the history had can still be accused if it lasts, despite rule 7.
