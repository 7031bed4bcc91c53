// Accumulates each sensor's differences from its expected value, and says what they add up to.
import ./vectors { limited }

// A sensor is far off in a reading if it's this many spreads or more beyond the slack.
const far_excess = 5.0

pub type Label = healthy | suspect_sensor(Size) | wider_change | unfamiliar

pub type Slack = F64 where 0.0 <= it < F64.infinity()
pub type Persistence = u32 where it >= 1

pub data Thresholds {
  // A difference of up to this many spreads is normal.
  slack: Slack = 3.0,
  // The fewest readings in which a difference can raise an alarm, or an alarm can clear.
  persistence: Persistence = 12,
}

// A sensor's far-off readings, as from a loose wire, whose good ones would keep its level down.
pub data Tally {
  // This stops at the persistence, and the sensor is alarmed while it's there.
  count: u32 = 0,
  // How many more readings in a row that aren't far off will put the count back to 0.
  readings_left: u32 = 0,
}

pub type Evidence {
  pub readonly thresholds: Thresholds,
  // A cumulative sum of each sensor's differences beyond the slack. A reading moves it by at most
  // 1, so a spike counts for little however high it is.
  pub readonly levels: List<F64>,
  // The level at which each alarm will turn. It's on from when its level is full until it's empty.
  turning_levels: List<F64>,
  pub readonly tallies: List<Tally>,
  // The sensors that are alarmed by their level, their tally or both, in order.
  pub readonly alarmed: List<Size> = [],
  pub readonly diagnosis: Label = :healthy,
  // For how many readings in a row the same alarm has been the only one.
  lone_readings: Int = 0,
}
  claim @diagnosis != :unfamiliar
  claim (@diagnosis == :healthy) == @alarmed.is_empty()
  claim if @diagnosis is :suspect_sensor(sensor) { @alarmed == [sensor] }
  claim @turning_levels.size == @levels.size and every sensor in @alarmed { sensor < @levels.size }
  claim @tallies.size == @levels.size
  claim every tally in @tallies { tally.readings_left <= @thresholds.persistence }
  claim every at in 0..@levels.size {
    @alarmed.has(at)
      == (@turning_levels[at] == 0.0 or @tallies[at].count >= @thresholds.persistence)
  }

  claim every at, level in @levels {
    if @turning_levels[at] == 0.0 {
      0.0 < level <= F64(@thresholds.persistence)
    } else {
      @turning_levels[at] == F64(@thresholds.persistence)
        and 0.0 <= level < F64(@thresholds.persistence)
    }
  }

// Says what one reading can do to a level, given how far its deviation is beyond the slack.
pub spec fn is_step(before: F64, after: F64, excess: F64, full: F64) -> Bool {
  0.0 <= after <= full
    and after <= before + 1.0
    and (if excess >= 1.0 { after >= before + 1.0 or after == full })
    and (if excess <= 0.0 { after <= before })
    and (if excess <= -1.0 { after <= before + -1.0 or after == 0.0 })
}

// Says what one reading does to a tally.
pub spec fn is_counted(before: Tally, after: Tally, is_far_off: Bool, persistence: Int) -> Bool {
  if is_far_off {
    after.count == min(before.count + 1, persistence) and after.readings_left == persistence
  } else if before.readings_left > 1 {
    after.count == before.count and after.readings_left == before.readings_left - 1
  } else {
    after.count == 0 and after.readings_left == 0
  }
}

pub fn Evidence.new(sensor_count: Size, thresholds: Thresholds) -> Evidence {
  claim result.levels.size == sensor_count and every level in result.levels { level == 0.0 }
  claim every tally in result.tallies { tally.count == 0 }
  claim identical(result.thresholds, thresholds) and result.diagnosis == :healthy

  turning_levels = List.filled(sensor_count, F64(thresholds.persistence))
  tallies = List.filled(sensor_count, Tally {})
  Evidence { thresholds, levels: List.filled(sensor_count, 0.0), turning_levels, tallies }
}

// Takes how far each sensor was from its expected value, in spreads and without a sign.
pub fn Evidence.add(edit self, deviations: [F64]) {
  claim identical(@thresholds, old @thresholds)
  claim @levels.size == deviations.size and @levels.size == (old @levels).size
  claim every at, level in @levels {
    is_step(
      (old @levels)[at],
      level,
      deviations[at] - @thresholds.slack,
      F64(@thresholds.persistence),
    )
  }

  claim every at, tally in @tallies {
    is_counted(
      (old @tallies)[at],
      tally,
      not (deviations[at] - @thresholds.slack < 5.0),
      @thresholds.persistence,
    )
  }

  // A level raises an alarm only when it's full, and clears it only when it's empty.
  claim every at, level in @levels {
    (@turning_levels[at] == 0.0)
      == if (old @turning_levels)[at] == 0.0 {
        level > 0.0
      } else {
        level == F64(@thresholds.persistence)
      }
  }

  claim if old @diagnosis == :healthy
      and (every level in @levels { level < F64(@thresholds.persistence) })
      and (every tally in @tallies { tally.count < @thresholds.persistence }) {
    @diagnosis == :healthy
  }

  full = F64(@thresholds.persistence)
  has_level_turned = accumulate(deviations, @thresholds.slack, full, @turning_levels, edit @levels)
  has_tally_turned = count_far_off(deviations, @thresholds, edit @tallies)
  if has_level_turned or has_tally_turned {
    alarmed = turn_alarms(@levels, @tallies, @thresholds.persistence, edit @turning_levels)
    if alarmed != @alarmed { @lone_readings = 0 }
    @alarmed = alarmed
  }

  @lone_readings = if @alarmed.size == 1 { @lone_readings + 1 } else { 0 }

  // As a wider change passes, some sensor is the last to clear, and that's no reason to accuse it.
  is_passing = @diagnosis == :wider_change and @lone_readings <= @thresholds.persistence
  @diagnosis = match @alarmed {
    [] => :healthy
    [sensor] if not is_passing => :suspect_sensor(sensor)
    else => :wider_change
  }
}

// Drops all that's held against a sensor. If other alarms remain, the diagnosis catches up with
// them at the next reading.
pub fn Evidence.clear(edit self, sensor: Size) {
  claim identical(@thresholds, old @thresholds) and @levels.size == (old @levels).size
  claim every at, level in @levels {
    identical(level, if at == sensor { 0.0 } else { (old @levels)[at] })
      and @tallies[at] == (if at == sensor { Tally {} } else { (old @tallies)[at] })
      and @alarmed.has(at) == (at != sensor and (old @alarmed).has(at))
  }

  claim @diagnosis == if @alarmed.is_empty() { :healthy } else { old @diagnosis }

  @levels[sensor] = 0.0
  @turning_levels[sensor] = F64(@thresholds.persistence)
  @tallies[sensor] = Tally {}
  if @alarmed.has(sensor) {
    @alarmed.retain(other => other != sensor)
    @lone_readings = 0
    if @alarmed.is_empty() { @diagnosis = :healthy }
  }
}

// Turns each alarm whose level has reached its turning level, and lists the sensors that are then
// alarmed for either reason.
fn turn_alarms(
  levels: [F64],
  tallies: [Tally],
  persistence: u32,
  edit turning_levels: [F64],
) -> List<Size> {
  claim every at, turning in turning_levels {
    identical(turning, turned((old turning_levels)[at], levels[at], F64(persistence)))
      and result.has(at) == (turning == 0.0 or tallies[at].count >= persistence)
  }

  claim every sensor in result { sensor < turning_levels.size }

  var alarmed = List<Size>()
  for at, edit turning in turning_levels {
    invariant every sensor in alarmed { sensor < at }

    turning = turned(turning, levels[at], F64(persistence))
    if tallies[at].count >= persistence or turning == 0.0 { alarmed.push(at) }
  }

  alarmed
}

inline fn turned(turning: F64, level: F64, full: F64) -> F64 {
  if level != turning { turning } else if turning == 0.0 { full } else { 0.0 }
}

inline fn stepped(level: F64, excess: F64, full: F64) -> F64 {
  claim if 0.0 <= level <= full <= 1e10 { is_step(level, result, excess, full) }

  // An excess that's NaN counts in full. If it got into the level, no alarm would ever turn again.
  step = if excess < 1.0 {
    if excess > -1.0 { excess } else { -1.0 }
  } else {
    1.0
  }

  limited(level + step, 0.0, full)
}

// Adds to the levels, and says whether any alarm turns.
simd fn accumulate(
  deviations: [F64],
  slack: F64,
  full: F64,
  turning_levels: [F64],
  edit levels: [F64],
) -> Bool {
  require deviations.size == levels.size, turning_levels.size == levels.size

  claim every at, level in levels {
    identical(level, stepped((old levels)[at], deviations[at] - slack, full))
  }

  claim if not result {
    every at, level in levels { level != turning_levels[at] }
  }

  var turns: u64 = 0
  for at in 0..levels.size {
    level = stepped(levels[at], deviations[at] - slack, full)
    levels[at] = level
    turns |= if level == turning_levels[at] { 1 } else { 0 }
  }

  turns != 0
}

// An excess that's NaN is far off, just as it counts in full toward a level.
inline fn counted(tally: Tally, excess: F64, persistence: Persistence) -> Tally {
  if not (excess < far_excess) {
    Tally { count: min(tally.count, persistence - 1) + 1, readings_left: persistence }
  } else if tally.readings_left > 1 {
    Tally { ..tally, readings_left: tally.readings_left - 1 }
  } else {
    Tally {}
  }
}

// Adds to the tallies, and says whether any has reached the persistence or dropped from it.
simd fn count_far_off(deviations: [F64], thresholds: Thresholds, edit tallies: [Tally]) -> Bool {
  require deviations.size == tallies.size

  claim every at, tally in tallies {
    tally == counted((old tallies)[at], deviations[at] - thresholds.slack, thresholds.persistence)
  }

  claim if not result {
    every at, tally in tallies {
      (tally.count >= thresholds.persistence) == ((old tallies)[at].count >= thresholds.persistence)
    }
  }

  Thresholds { slack, persistence } = thresholds
  var turns: u64 = 0
  for at in 0..tallies.size {
    tally = counted(tallies[at], deviations[at] - slack, persistence)
    turns |= if (tally.count >= persistence) != (tallies[at].count >= persistence) { 1 } else { 0 }
    tallies[at] = tally
  }

  turns != 0
}
