// Accumulates each sensor's differences from its expected value, and says what they add up to.
import ./vectors { limited }

pub type Label = healthy | suspect_sensor(Size) | wider_change | unfamiliar

pub type Slack = F64 where 0.0 <= it < F64.infinity()
pub type Persistence = u32 where it >= 1

pub data Thresholds {
  // A difference of up to this many spreads is normal.
  slack: Slack = 3.0,
  // The fewest readings in which a difference can raise an alarm, or an alarm can clear.
  persistence: Persistence = 12,
}

pub type Evidence {
  pub readonly thresholds: Thresholds,
  // A cumulative sum of each sensor's differences beyond the slack. A reading moves it by at most
  // 1, so a spike counts for little however high it is.
  pub readonly levels: List<F64>,
  // The level at which each alarm will turn. It's on from when its level is full until it's empty.
  turning_levels: List<F64>,
  // The sensors whose alarms are on, in order.
  pub readonly alarmed: List<Size> = [],
  pub readonly diagnosis: Label = :healthy,
  // For how many readings in a row the same alarm has been the only one.
  lone_readings: Int = 0,
}
  claim @diagnosis != :unfamiliar
  claim (@diagnosis == :healthy) == @alarmed.is_empty()
  claim if @diagnosis is :suspect_sensor(sensor) { @alarmed == [sensor] }
  claim @turning_levels.size == @levels.size and every sensor in @alarmed { sensor < @levels.size }
  claim every at, level in @levels {
    if @alarmed.has(at) {
      @turning_levels[at] == 0.0 and 0.0 < level <= F64(@thresholds.persistence)
    } else {
      @turning_levels[at] == F64(@thresholds.persistence)
        and 0.0 <= level < F64(@thresholds.persistence)
    }
  }

// Says what one reading can do to a level, given how far its deviation is beyond the slack.
pub spec fn is_step(before: F64, after: F64, excess: F64, full: F64) -> Bool {
  0.0 <= after <= full
    and after <= before + 1.0
    and (if excess >= 1.0 { after >= before + 1.0 or after == full })
    and (if excess <= 0.0 { after <= before })
    and (if excess <= -1.0 { after <= before + -1.0 or after == 0.0 })
}

pub fn Evidence.new(sensor_count: Size, thresholds: Thresholds) -> Evidence {
  claim result.levels.size == sensor_count and every level in result.levels { level == 0.0 }
  claim identical(result.thresholds, thresholds) and result.diagnosis == :healthy

  turning_levels = List.filled(sensor_count, F64(thresholds.persistence))
  Evidence { thresholds, levels: List.filled(sensor_count, 0.0), turning_levels }
}

// Takes how far each sensor was from its expected value, in spreads and without a sign.
pub fn Evidence.add(edit self, deviations: [F64]) {
  claim identical(@thresholds, old @thresholds)
  claim @levels.size == deviations.size and @levels.size == (old @levels).size
  claim every at, level in @levels {
    is_step(
      (old @levels)[at],
      level,
      deviations[at] - @thresholds.slack,
      F64(@thresholds.persistence),
    )
  }

  // An alarm is raised only by a full level, and cleared only by an empty one.
  claim every at, level in @levels {
    @alarmed.has(at)
      == if (old @alarmed).has(at) { level > 0.0 } else { level == F64(@thresholds.persistence) }
  }

  claim if old @diagnosis == :healthy
      and every level in @levels { level < F64(@thresholds.persistence) } {
    @diagnosis == :healthy
  }

  full = F64(@thresholds.persistence)
  if accumulate(deviations, @thresholds.slack, full, @turning_levels, edit @levels) {
    @alarmed = turn_alarms(@levels, full, edit @turning_levels)
    @lone_readings = 0
  }

  @lone_readings = if @alarmed.size == 1 { @lone_readings + 1 } else { 0 }

  // As a wider change passes, some sensor is the last to clear, and that's no reason to accuse it.
  is_passing = @diagnosis == :wider_change and @lone_readings <= @thresholds.persistence
  @diagnosis = match @alarmed {
    [] => :healthy
    [sensor] if not is_passing => :suspect_sensor(sensor)
    else => :wider_change
  }
}

// Turns each alarm whose level has reached its turning level, and lists those that are then on.
fn turn_alarms(levels: [F64], full: F64, edit turning_levels: [F64]) -> List<Size> {
  claim every at, turning in turning_levels {
    identical(turning, turned((old turning_levels)[at], levels[at], full))
      and result.has(at) == (turning == 0.0)
  }

  claim every sensor in result { sensor < turning_levels.size }

  var alarmed = List<Size>()
  for at, edit turning in turning_levels {
    invariant every sensor in alarmed { sensor < at }

    turning = turned(turning, levels[at], full)
    if turning == 0.0 { alarmed.push(at) }
  }

  alarmed
}

inline fn turned(turning: F64, level: F64, full: F64) -> F64 {
  if level != turning { turning } else if turning == 0.0 { full } else { 0.0 }
}

inline fn stepped(level: F64, excess: F64, full: F64) -> F64 {
  claim if 0.0 <= level <= full <= 1e10 { is_step(level, result, excess, full) }

  // An excess that's NaN counts in full. If it got into the level, no alarm would ever turn again.
  step = if excess < 1.0 {
    if excess > -1.0 { excess } else { -1.0 }
  } else {
    1.0
  }

  limited(level + step, 0.0, full)
}

// Adds to the levels, and says whether any alarm turns.
simd fn accumulate(
  deviations: [F64],
  slack: F64,
  full: F64,
  turning_levels: [F64],
  edit levels: [F64],
) -> Bool {
  require deviations.size == levels.size, turning_levels.size == levels.size

  claim every at, level in levels {
    identical(level, stepped((old levels)[at], deviations[at] - slack, full))
  }

  claim if not result {
    every at, level in levels { level != turning_levels[at] }
  }

  var turns: u64 = 0
  for at in 0..levels.size {
    level = stepped(levels[at], deviations[at] - slack, full)
    levels[at] = level
    turns |= if level == turning_levels[at] { 1 } else { 0 }
  }

  turns != 0
}
