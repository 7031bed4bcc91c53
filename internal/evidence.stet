// Accumulates each sensor's differences from its expected value, and says what they add up to.
import ./vectors { limited }

pub type Label = healthy | suspect_sensor(Size) | wider_change | unfamiliar

pub type Slack = F64 where 0.0 <= it < F64.infinity()
pub type Persistence = u32 where it >= 1

pub data Thresholds {
  // A difference of up to this many spreads is normal.
  slack: Slack = 3.0,
  // The fewest readings in which a difference can raise an alarm, or an alarm can clear.
  persistence: Persistence = 12,
}

pub type Evidence {
  pub readonly thresholds: Thresholds,
  // A cumulative sum of each sensor's differences beyond the slack. A reading moves it by at most
  // 1, so a spike counts for little however high it is.
  levels: List<F64>,
  // The level at which each alarm will turn. It's on from when its level is full until it's empty.
  turning_levels: List<F64>,
  // The sensors whose alarms are on, in order.
  pub readonly alarmed: List<Size> = [],
  pub readonly diagnosis: Label = :healthy,
  // How many readings in a row have had exactly one alarm.
  lone_readings: Int = 0,
}
  claim @diagnosis != :unfamiliar

pub fn Evidence.new(sensor_count: Size, thresholds: Thresholds) -> Evidence {
  turning_levels = List.filled(sensor_count, F64(thresholds.persistence))
  Evidence { thresholds, levels: List.filled(sensor_count, 0.0), turning_levels }
}

// Takes how far each sensor was from its expected value, in spreads and without a sign.
pub fn Evidence.add(edit self, deviations: [F64]) {
  full = F64(@thresholds.persistence)
  if accumulate(deviations, @thresholds.slack, full, @turning_levels, edit @levels) {
    @alarmed.clear()
    for at, edit turning in @turning_levels {
      if @levels[at] == turning { turning = full - turning }
      if turning == 0.0 { @alarmed.push(at) }
    }
  }

  @lone_readings = if @alarmed.size == 1 { @lone_readings + 1 } else { 0 }

  // As a wider change passes, some sensor is the last to clear, and that's no reason to accuse it.
  is_passing = @diagnosis == :wider_change and @lone_readings <= @thresholds.persistence
  @diagnosis = match @alarmed {
    [] => :healthy
    [sensor] if not is_passing => :suspect_sensor(sensor)
    else => :wider_change
  }
}

// Adds to the levels, and says whether any alarm turns.
simd fn accumulate(
  deviations: [F64],
  slack: F64,
  full: F64,
  turning_levels: [F64],
  edit levels: [F64],
) -> Bool {
  require deviations.size == levels.size, turning_levels.size == levels.size

  var turns: u64 = 0
  for at in 0..levels.size {
    level = limited(levels[at] + limited(deviations[at] - slack, -1.0, 1.0), 0.0, full)
    levels[at] = level
    turns |= if level == turning_levels[at] { 1 } else { 0 }
  }

  turns != 0
}
