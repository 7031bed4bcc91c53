# Reviews

## 2027-01-09, at d203186
I called the package from optimized programs that aren't committed. I tried:
- Histories with blanks beside their complete rows alone, including rows that lack nearly everything.
- Stops, trips, on/off flags, coarse sensors and uneven ways of running.
- Drifts of 5 to 300 spreads in each of the demo plant's sensors, and 52 sets of them out of service.
- Years of 64 sensors that were sorted, rounded, repeated, binary or pure noise. Each gave up to
  1,024 states in under 0.7 s.
- 12,000 drawn histories with blanks, huge and tiny values, the least row limit and sensors going in
  and out of service. None gave a panic or a NaN, or let a reading change its own expected value.

I found four bugs. Below, every model has `conditions: [0, 1]` and the other defaults. The *year* is
`Plant.new(1).run(52_560)`, from demo/plant.stet. The *running rows* are `running.rows(edit rng,
2500)` with `rng = random.new(1)`, and `steady` is the steady row, both from tests/peaker.stet.

### 1. One row that's mostly blank makes a failed sensor look healthy, or like a changed machine
**Input.** The year, and one row from a stop in which only shaft speed was logged: sensor 11 is 0, and
the rest are NaN. Watch the plant's next 1,000 readings, with 100 added to sensor 11.

**Right answer.** Suspect sensor 11 from 11 to 999, which the year alone gives. So does the year with
a whole stopped row. The ticket lets a row lack any number of its values, and asks that the model
judge about as well as the complete rows alone. NOTES.md says that such a row isn't measured for the
spreads, and its rule 6 that a drifting instrument isn't taken for a change in the machine.

**What it did.** Sensor 11's spread went from 1.35 to 226, and it was never named. 399 readings were
healthy, 592 a wider change, and 9 accused sensors 1 or 9. Seeds 2 to 5 were alike. A stop in which
only load (0) and air (15) were logged took load's spread from 0.70 to 4.10.

### 2. One row that's mostly blank gets a healthy sensor accused, though conditions are named
**Input.** The running rows, and one row from a stop in which sensor 4 is 15 and the rest are NaN.
Watch 100 readings of `[82, 2, 464, 464, 464, 464, 464, 464]`, which is exactly on the machine's line.

**Right answer.** All healthy, with about 464 expected for sensor 4, as the running rows alone give.
README.md warns of accusations from a filled-in state only if no conditions are named, and only of a
sensor that was missing. Sensor 4 is the one that wasn't.

**What it did.** It expected 411, and reported suspect sensor 4 from 11 to 99. Seeds 2 and 3 gave the
same episode. When sensor 4 really did read 411, it blamed sensor 3 and then a wider change.

### 3. One trip in a history with no blanks sets a spread, and gets a healthy turbine accused
**Input.** The running rows, and one copy of `steady` with load 0: the breaker has opened, and the
thermocouples are still hot. Watch 100 steady readings.

**Right answer.** All healthy, with about 120 expected for load and its spread near 2.34, as without
that row. No instrument glitched. README.md says that a few rows from stops and starts don't change a
spread, and NOTES.md that a trip doesn't set it.

**What it did.** Load's spread was 4.86, its expected value was 103.6, and there was a wider change
from 24 to 99. The spread about doubled in all of seeds 1 to 5, and four had a false fault. Adding to
the year a copy of its row 1,000 with load 0 took load's spread from 0.70 to 10.5.

### 4. A way of running that one logger missed is reported as a fault, though conditions are named
**Input.** A machine with two fuels. Extend each running row with gas flow, oil flow and oil pressure,
as `[load / 20, 0, 0]`. Draw 200 more for burning oil, and extend those with `[0, load / 20, 40]`.
Learn from both, with gas flow (8) missing from the oil rows. Watch those 200 rows, with it present.

**Right answer.** Unfamiliar, and no fault episode, which is what the complete rows alone give.
README.md says that a way of running that one logger missed altogether is unfamiliar.

**What it did.** The labels were unfamiliar, but it also reported suspect sensor 8 from 36 to 41 and a
wider change in sensors 1 to 8 from 42 to 196. Seeds 2 and 3 were alike.

### For the owner to decide
README.md or NOTES.md names each of these gaps. I tried them, and each could hurt a user.
- **One stop blunts a steady sensor,** since a spread is at least a thousandth of the range. With a
  shaft speed of 3,000 ± 1, one stopped row took its spread from 0.65 to 3.0, with or without a blank
  in the row. A lasting 3,008 was then healthy, where it had been named from reading 11. README.md
  says that a few rows from stops don't change a spread.
- **One glitch in the history both hides and invents faults.** After one steady row with 9,999 in
  sensor 4, a drift of 25 there was healthy, and steady readings accused that sensor.
- **A dead condition, or two dead sensors, stop fault finding** until they're taken out. A drift of 14
  beside them gave only unfamiliar readings.
- **A noisy way inside a quiet one is accused.** Take loads of 120 to 125 with noise of 3, among running
  rows with noise of 0.1, and hold each reading for 25. About three quarters were accused if that way
  had one row in 50, and 6 to 14% even if it had one in 10. Readings that weren't held passed.
- **A missed way of running that's within reach isn't unfamiliar.** With every thermocouple 15 hotter
  in rows that lack sensor 4, nearly all such readings were faults, as with the complete rows alone.
  With no conditions named, a heat wave that sensor 4 missed was about three quarters faults, a
  little more than with the complete rows alone.
- **With air out of service, a heat wave is a wider change,** in 424 of 500 readings at 40 degrees.
- **Of two loosely tied probes, the healthy one can be named,** for over 400 readings of 500, with
  the other 4 or 5 spreads low and the true value near the top of its range.
- **A loose wire that's off once in 13 readings isn't reported,** when it's off by 18, or 9 spreads.

## 2027-01-09, at 0b65201
The code is as it was in the review above, so its bugs stand, and I looked elsewhere. I called the
package from optimized programs that aren't committed. These showed no bug, though 24 states, or
eight of twelve sensors out, let large faults pass:
- README.md's examples, in a new program that got the package by `stet add`.
- Row limits from the least to beyond the history, reaches from 1e-9 to 1, other slacks and
  persistences, and conditions that were repeated or took in every sensor.
- A history that was doubled, reversed, sorted, free of noise or frozen for a month, and one sensor
  logged twice in different units.
- Each of the demo plant's sensors stuck, zeroed, halved, missing or at either end of its range,
  while running and stopped. Offsets, zeros and blanks in 28 smaller sets of its sensors, and the
  first two with 50 sets out of service.
- Twin probes that move in just one way of running, and taking one out after they disagreed.

I also tried plants that start and stop in time order, with metal that warms and cools slowly, and
sensors that have nothing to do with load. I found two bugs. The *year*, the *running rows* and
`steady` are as above, as are the options. Seeds 1 to 5 all show both.

### 1. Time spent stopped hides a faulty thermocouple, if some sensors are unrelated to load
**Input.** The running rows and 47,500 of `stopped`, from tests/peaker.stet. Extend every row with six
sensors that each read their own `rng.float()`, as tank levels or filter pressures might. Watch 100
steady readings with those at 0.5, and sensor 4 at 527.

**Right answer.** Suspect sensor 4 from 11 to 99. The same rows without the stopped ones give that,
and so does the whole history without the six sensors. README.md says that each way of running is
judged by its own spreads, however much of the history the others took. Its warning about a noisier
way doesn't apply, since running is the noisier one here.

**What it did.** All 100 were healthy, and sensor 4's spread went from 2.1 to 5.2. It gets worse with
more such sensors. With 56, which makes 64 in all, a running turbine whose sensor 4 read **15 in place
of 515 was healthy** in all 100. It expected 297, with a spread of 160. Without the stopped rows it
expected 519, called those readings unfamiliar, and named sensor 4 from 11 to 99.

### 2. Once the history has a stop, a load it never ran at is a changed machine
**Input.** The year, with the second half of each day's 144 rows replaced by a stopped row,
`[0, air, air, 1, 0, air, air, air, air, air, air, 0]`. Its lowest running load is 79.1. Watch 200
healthy readings from the plant's `read_at(76.0, 12.0)`.

**Right answer.** Unfamiliar, with no fault episode, which is what the running half alone gives. No
row has a load between 0 and 79. README.md says that conditions unlike any in the history are
unfamiliar, and that naming them keeps them from looking like a changed machine. NOTES.md's rule on
familiar conditions lets these readings in, but the machine is healthy, and is accused only because
its history has stops, which is the harm that rule 10 is there to prevent.

**What it did.** None was unfamiliar, and it reported a wider change in eight sensors from 11 to 199.
The whole year and just one stopped row, with air at 12, gave such an episode too.

It also shows in ordinary use. With the plant stopped on 19 days in 20, a healthy next year of running
had 33 false episodes, where the running rows alone gave 10. Four seeds of five had two to five times
as many readings accused.

### For the owner to decide
README.md or NOTES.md names the first three gaps, and neither names the last.
- **Daily warm-ups blunt a sensor all day.** In three rows of each day of the year, I put the load
  under 80 and the bearing anywhere between the air and its usual temperature. Its spread went from
  0.38 to 17.7. On load, a bearing that ran 12 degrees hot was then healthy, where 2 had been named
  from reading 11. README.md speaks only of "small drifts".
- **A turbine that seldom runs isn't watched while it does.** With 400 running rows in 50,000, over
  99% of healthy running readings were unfamiliar. With 600 it was 10%, and 900 were enough.
- **Cooling down in a new season is a fault.** I learned a year in which the plant ran only in summer,
  and then ran it daily all year. About 40% of the readings in which it was stopped and still warm
  were accused, since being stopped in that weather was familiar.
- **Unrelated sensors blunt the rest, even with no stops.** With 20 of bug 1's sensors beside the
  running rows alone, the thermocouples' spreads went from 2 to 10. One that read 30 above the five
  others was healthy. README.md could tell callers to leave such sensors out.
