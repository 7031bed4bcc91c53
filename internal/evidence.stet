// Accumulates each sensor's differences from its expected value, and says what they add up to.

pub type Label = healthy | suspect_sensor(Size) | wider_change | unfamiliar

pub type Slack = F64 where 0.0 <= it < F64.infinity()
pub type Persistence = u32 where it >= 1

pub data Thresholds {
  // A difference of up to this many spreads is normal.
  slack: Slack = 3.0,
  // The fewest readings in which a difference can raise an alarm, or an alarm can clear.
  persistence: Persistence = 12,
}

// A cumulative sum of one sensor's differences beyond the slack. A reading moves it by at most 1,
// so a spike counts for little however high it is. The alarm is on from when it's full until it's
// empty.
type Tally { level: F64 = 0.0, is_alarmed: Bool = false }

fn Tally.add(edit self, deviation: F64, thresholds: Thresholds) {
  full = F64(thresholds.persistence)
  @level = (@level + (deviation - thresholds.slack).clamp(-1.0, 1.0)).clamp(0.0, full)
  if @level == full { @is_alarmed = true }
  if @level == 0.0 { @is_alarmed = false }
}

pub type Evidence {
  pub readonly thresholds: Thresholds,
  tallies: List<Tally>,
  pub readonly diagnosis: Label = :healthy,
  // How many readings in a row have had exactly one alarm.
  lone_readings: Int = 0,
}
  claim @diagnosis != :unfamiliar

pub fn Evidence.new(sensor_count: Size, thresholds: Thresholds) -> Evidence {
  Evidence { thresholds, tallies: List.filled(sensor_count, Tally {}) }
}

// Takes how far each sensor was from its expected value, in spreads and without a sign.
pub fn Evidence.add(edit self, deviations: [F64]) {
  require deviations.size == @tallies.size

  for at, deviation in deviations { @tallies[at].add(deviation, @thresholds) }
  alarmed = @alarmed()
  @lone_readings = if alarmed.size == 1 { @lone_readings + 1 } else { 0 }

  // As a wider change passes, some sensor is the last to clear, and that's no reason to accuse it.
  is_passing = @diagnosis == :wider_change and @lone_readings <= @thresholds.persistence
  @diagnosis = match alarmed {
    [] => :healthy
    [sensor] if not is_passing => :suspect_sensor(sensor)
    else => :wider_change
  }
}

pub fn Evidence.alarmed(self) -> List<Size> {
  var alarmed = List<Size>()
  for at, tally in @tallies {
    if tally.is_alarmed { alarmed.push(at) }
  }

  alarmed
}
