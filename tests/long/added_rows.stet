// Draws machines, and adds healthy rows of other kinds to a history of their running. Whatever the
// running rows alone get right has to stay right.
import random
import ../../demo/plant { Plant }
import ../../turbine { Monitor }
import ../checks { Misjudged, failures_of, learned, watch }
import ../machines { shifted }
import ../peaker

type Engine = peaker | plant

// What the sensors that have nothing to do with load are like.
type Gauge = level | noise | flag

data Machine { engine: Engine, gauge: Gauge, gauge_count: Size }

fn any_machine(edit rng: random.Rng) -> Machine {
  Machine {
    engine: Engine.all[rng.below(2)],
    gauge: Gauge.all[rng.below(3)],
    gauge_count: [0, 0, 1, 3, 6, 12, 24, 52][rng.below(8)],
  }
}

fn Machine.with_gauges(self, edit rng: random.Rng, row: [F32]) -> List<F32> {
  row + List.filled_by(@gauge_count, _ => match @gauge {
    :level => F32(rng.float())
    :noise => F32(rng.normal())
    :flag => F32(rng.below(2))
  })
}

fn Machine.at(self, edit rng: random.Rng, load: F64, air: F64) -> List<F32> {
  var machine = Plant.new(rng.below(1 << 32))
  row = match @engine {
    :peaker => peaker.running.row_at(edit rng, load, air)
    :plant => machine.read_at(load, air)
  }

  @with_gauges(edit rng, row)
}

fn Machine.running(self, edit rng: random.Rng) -> List<F32> {
  (load, air) = (80.0 + 90.0 * rng.float(), 30.0 * rng.float())
  @at(edit rng, load, air)
}

// It has been stopped in weather that it never ran in.
fn Machine.stopped(self, edit rng: random.Rng) -> List<F32> {
  air = 40.0 * rng.float() - 5.0
  row = match @engine {
    :peaker => peaker.stopped.row_at(edit rng, 0.0, air)
    :plant => plant.at_rest(F32(air))
  }

  @with_gauges(edit rng, row)
}

// The machine stays at one load, in weather that the history has plenty of.
fn Machine.spell(self, edit rng: random.Rng) -> List<List<F32>> {
  (load, air) = (90.0 + 70.0 * rng.float(), 4.0 + 22.0 * rng.float())
  List.filled_by(30, _ => @at(edit rng, load, air))
}

// The machine stays just beyond the load or the weather that it has run in.
fn Machine.new_spell(self, edit rng: random.Rng) -> List<List<F32>> {
  var load = 80.0 + 90.0 * rng.float(), air = 30.0 * rng.float()
  beyond = 3.0 + 2.0 * rng.float()
  match rng.below(4) {
    0 => load = 80.0 - beyond
    1 => load = 170.0 + beyond
    2 => air = 1.0 - beyond
    else => air = 29.0 + beyond
  }

  List.filled_by(30, _ => @at(edit rng, load, air))
}

fn is_named(monitor: Monitor, readings: [List<F32>], sensor: Size) -> Bool {
  watch(monitor, readings).faults.map(fault => fault.label) == [:suspect_sensor(sensor)]
}

// A sensor drifts by ten spreads, or falls to what it reads when the machine is stopped. Either
// model can be unlucky at one load, so two misses in 60 are let pass.
fn check_faults(edit rng: random.Rng, machine: Machine, alone: Monitor, mixed: Monitor) {
  var hidden = List<(Size, F32)>()
  for _ in 0..60 {
    healthy = machine.spell(edit rng)
    sensor: Size = 2 + rng.below(healthy[0].size - machine.gauge_count - 2)

    // README.md gives this limit, which a stop puts on a shaft speed.
    least = 0.001 * F64(mixed.model.sensors[sensor].high - mixed.model.sensors[sensor].low)
    spread = max(alone.model.sensors[sensor].spread, least)
    drift = F32(spread * if rng.chance(0.5) { 10.0 } else { -10.0 })
    fall = machine.stopped(edit rng)[sensor] - healthy[0][sensor]
    offset = if fall.abs() > drift.abs() and rng.chance(0.5) { fall } else { drift }
    readings = shifted(healthy, sensor, offset)
    if is_named(alone, readings, sensor) and not is_named(mixed, readings, sensor) {
      hidden.push((sensor, offset))
    }
  }

  if hidden.size > 2 {
    fail Misjudged { what: "{machine} has these faults hidden: {hidden}" }
  }
}

fn check_health(edit rng: random.Rng, machine: Machine, alone: Monitor, mixed: Monitor) {
  spells = List.filled_by(100, _ => machine.spell(edit rng))
  accused = spells.count(readings => {
    watch(alone, readings).faults.is_empty() and not watch(mixed, readings).faults.is_empty()
  })

  if accused > 1 {
    fail Misjudged { what: "{machine} is accused in {accused} healthy spells" }
  }

  unseen = List.filled_by(20, _ => machine.new_spell(edit rng))
  judged =
    unseen.count(readings => watch(mixed, readings).labels.any(label => label != :unfamiliar))
  if judged > 0 {
    fail Misjudged { what: "{machine} is familiar in {judged} new spells" }
  }
}

// Takes a function that draws the rows to add.
fn check_added(seed: Int, added: fn(edit random.Rng, Machine) -> List<List<F32>>) {
  var rng = random.new(seed)
  machine = any_machine(edit rng)
  var history = List.filled_by(2500, _ => machine.running(edit rng))
  alone = Monitor.new(learned(history))
  history.append(added(edit rng, machine))
  rng.shuffle(edit history)
  mixed = Monitor.new(learned(history))
  check_faults(edit rng, machine, alone, mixed)
  check_health(edit rng, machine, alone, mixed)
}

fn stops(edit rng: random.Rng, machine: Machine) -> List<List<F32>> {
  List.filled_by([1, 25, 300, 2500, 47_500][rng.below(5)], _ => machine.stopped(edit rng))
}

// Running rows in which load has fallen, and perhaps some other sensors with it. A logger that
// freezes repeats one. README.md gives the limits: trips have to be rare, and a fall has to be of
// about 20 spreads, which many gauges widen.
fn trips(edit rng: random.Rng, machine: Machine) -> List<List<F32>> {
  fallen = [0]
    + List.filled_by(if machine.gauge_count <= 6 { rng.below(3) } else { 0 }, _ => 2 + rng.below(6))
  count: Size = [1, 1, 3, 5, 10][rng.below(5)]
  is_partial = machine.gauge_count <= 1 and rng.chance(0.4)
  rows = List.filled_by(count, _ => {
    var row = machine.running(edit rng)
    rest = machine.stopped(edit rng)
    share = F32(if is_partial { 0.5 + 0.5 * rng.float() } else { 1.0 })
    for at in fallen { row[at] += share * (rest[at] - row[at]) }
    row
  })

  rows + List.filled(if rng.chance(0.2) { 4 } else { 0 }, rows[0])
}

fn everything(edit rng: random.Rng, machine: Machine) -> List<List<F32>> {
  var rows = stops(edit rng, machine)
  rows.append(trips(edit rng, machine))
  rows.append(blanks(edit rng, machine))
  rows
}

// Rows from running or from stops, that lack one value, some, or nearly all.
fn blanks(edit rng: random.Rng, machine: Machine) -> List<List<F32>> {
  List.filled_by([1, 25, 300, 2500][rng.below(4)], _ => {
    var row = if rng.chance(0.5) { machine.running(edit rng) } else { machine.stopped(edit rng) }
    machines.blank_some(edit rng, edit row)
    row
  })
}

fn main() -> u8 {
  failures = [
    failures_of("stops", 100, seed => check_added(seed, stops)),
    failures_of("blanks", 50, seed => check_added(seed, blanks)),
    failures_of("trips", 100, seed => check_added(seed, trips)),
    failures_of("all three", 100, seed => check_added(seed, everything)),
  ]

  if failures.sum() == 0 { 0 } else { 1 }
}
