# Notes

## Open questions
- **Is a sensor that has failed outright "suspect" or "unfamiliar"?** It puts the reading far from
  every remembered state, and SPEC.md says that such readings are unfamiliar, so they are. If that
  sensor alone is to blame and it lasts, a suspect sensor episode runs beside the unfamiliar one.
- **How far is "far"?** SPEC.md doesn't say. A reading is far from a state if any one sensor differs
  from it by more than that sensor's reach, which is a share of its healthy range.

## Rules that must always hold
1. A sensor's own reading never influences its expected value, not even in the last bit.
2. The memory never has more rows than its limit.
3. The memory includes every sensor's lowest and highest healthy reading.
4. A reading that's far from all remembered states is labeled unfamiliar, and never healthy.
5. A difference that persists is reported, and a single odd reading accuses nothing.
6. One drifting instrument is named, and isn't taken for a change in the machine.
7. Every reading that isn't healthy is part of an episode with its label.
