# Reviews

## 2027-01-09, at d203186
I called the package from optimized programs that aren't committed. I tried:
- Histories with blanks beside their complete rows alone, including rows that lack nearly everything.
- Stops, trips, on/off flags, coarse sensors and uneven ways of running.
- Drifts of 5 to 300 spreads in each of the demo plant's sensors, and 52 sets of them out of service.
- Years of 64 sensors that were sorted, rounded, repeated, binary or pure noise. Each gave up to
  1,024 states in under 0.7 s.
- 12,000 drawn histories with blanks, huge and tiny values, the least row limit and sensors going in
  and out of service. None gave a panic or a NaN, or let a reading change its own expected value.

I found four bugs. Below, every model has `conditions: [0, 1]` and the other defaults. The *year* is
`Plant.new(1).run(52_560)`, from demo/plant.stet. The *running rows* are `running.rows(edit rng,
2500)` with `rng = random.new(1)`, and `steady` is the steady row, both from tests/peaker.stet.

### 1. One row that's mostly blank makes a failed sensor look healthy, or like a changed machine
**Input.** The year, and one row from a stop in which only shaft speed was logged: sensor 11 is 0, and
the rest are NaN. Watch the plant's next 1,000 readings, with 100 added to sensor 11.

**Right answer.** Suspect sensor 11 from 11 to 999, which the year alone gives. So does the year with
a whole stopped row. The ticket lets a row lack any number of its values, and asks that the model
judge about as well as the complete rows alone. NOTES.md says that such a row isn't measured for the
spreads, and its rule 6 that a drifting instrument isn't taken for a change in the machine.

**What it did.** Sensor 11's spread went from 1.35 to 226, and it was never named. 399 readings were
healthy, 592 a wider change, and 9 accused sensors 1 or 9. Seeds 2 to 5 were alike. A stop in which
only load (0) and air (15) were logged took load's spread from 0.70 to 4.10.

### 2. One row that's mostly blank gets a healthy sensor accused, though conditions are named
**Input.** The running rows, and one row from a stop in which sensor 4 is 15 and the rest are NaN.
Watch 100 readings of `[82, 2, 464, 464, 464, 464, 464, 464]`, which is exactly on the machine's line.

**Right answer.** All healthy, with about 464 expected for sensor 4, as the running rows alone give.
README.md warns of accusations from a filled-in state only if no conditions are named, and only of a
sensor that was missing. Sensor 4 is the one that wasn't.

**What it did.** It expected 411, and reported suspect sensor 4 from 11 to 99. Seeds 2 and 3 gave the
same episode. When sensor 4 really did read 411, it blamed sensor 3 and then a wider change.

### 3. One trip in a history with no blanks sets a spread, and gets a healthy turbine accused
**Input.** The running rows, and one copy of `steady` with load 0: the breaker has opened, and the
thermocouples are still hot. Watch 100 steady readings.

**Right answer.** All healthy, with about 120 expected for load and its spread near 2.34, as without
that row. No instrument glitched. README.md says that a few rows from stops and starts don't change a
spread, and NOTES.md that a trip doesn't set it.

**What it did.** Load's spread was 4.86, its expected value was 103.6, and there was a wider change
from 24 to 99. The spread about doubled in all of seeds 1 to 5, and four had a false fault. Adding to
the year a copy of its row 1,000 with load 0 took load's spread from 0.70 to 10.5.

### 4. A way of running that one logger missed is reported as a fault, though conditions are named
**Input.** A machine with two fuels. Extend each running row with gas flow, oil flow and oil pressure,
as `[load / 20, 0, 0]`. Draw 200 more for burning oil, and extend those with `[0, load / 20, 40]`.
Learn from both, with gas flow (8) missing from the oil rows. Watch those 200 rows, with it present.

**Right answer.** Unfamiliar, and no fault episode, which is what the complete rows alone give.
README.md says that a way of running that one logger missed altogether is unfamiliar.

**What it did.** The labels were unfamiliar, but it also reported suspect sensor 8 from 36 to 41 and a
wider change in sensors 1 to 8 from 42 to 196. Seeds 2 and 3 were alike.

### For the owner to decide
README.md or NOTES.md names each of these gaps. I tried them, and each could hurt a user.
- **One stop blunts a steady sensor,** since a spread is at least a thousandth of the range. With a
  shaft speed of 3,000 ± 1, one stopped row took its spread from 0.65 to 3.0, with or without a blank
  in the row. A lasting 3,008 was then healthy, where it had been named from reading 11. README.md
  says that a few rows from stops don't change a spread.
- **One glitch in the history both hides and invents faults.** After one steady row with 9,999 in
  sensor 4, a drift of 25 there was healthy, and steady readings accused that sensor.
- **A dead condition, or two dead sensors, stop fault finding** until they're taken out. A drift of 14
  beside them gave only unfamiliar readings.
- **A noisy way inside a quiet one is accused.** Take loads of 120 to 125 with noise of 3, among running
  rows with noise of 0.1, and hold each reading for 25. About three quarters were accused if that way
  had one row in 50, and 6 to 14% even if it had one in 10. Readings that weren't held passed.
- **A missed way of running that's within reach isn't unfamiliar.** With every thermocouple 15 hotter
  in rows that lack sensor 4, nearly all such readings were faults, as with the complete rows alone.
  With no conditions named, a heat wave that sensor 4 missed was about three quarters faults, a
  little more than with the complete rows alone.
- **With air out of service, a heat wave is a wider change,** in 424 of 500 readings at 40 degrees.
- **Of two loosely tied probes, the healthy one can be named,** for over 400 readings of 500, with
  the other 4 or 5 spreads low and the true value near the top of its range.
- **A loose wire that's off once in 13 readings isn't reported,** when it's off by 18, or 9 spreads.
