// Turns a survey's errors into spreads: one for each sensor, and one for it in each way of running.
import parallel
import ./sensor { Sensor }
import ./survey { Errors, Survey }
import ./typical
import ./ways { Ways }

// No way's spread is under this share of its sensor's. The memory counts in the sensors' spreads,
// so a blend can be off by that much, and a drift in one sensor could put another more spreads off.
const narrowest_share = 0.3

// A way's own spreads affect no other, so it needs only this many eighths of the rows that it takes
// to set a sensor's. That comes to a quarter of the rarest way that README.md covers, whose
// noisiest part is then still allowed its noise. With no such floor, a few rows from starts hid a
// drift while running. The exact size isn't critical, as the tests also pass with 8.
const eighths_for_own_spreads = 3

// A sensor's own spread comes from the noisiest ways that aren't rare.
pub fn measured(surveyed: Survey, errors: Errors, sensor: Size) -> F64 {
  surveyed.widest(errors.map(way => way[sensor]))
}

// Gives each sensor its spread, and a reach of this share of its trusted range.
pub fn calibrated(sensors: [Sensor], surveyed: Survey, reach: F64) -> List<Sensor> {
  require 0.0 < reach <= 1.0

  claim sensor.have_same_units(result, sensors)
  claim every each in result { each.has_reach_of(reach) }

  found = List.filled_by(sensors.size, at => measured(surveyed, surveyed.errors, at))
  List.filled_by(sensors.size, at => sensors[at].calibrated(found[at], reach))
}

// Gives each way of running its own spreads, once the sensors have theirs.
pub fn by_way(sensors: [Sensor], surveyed: Survey) -> Ways {
  by_sensor = parallel.filled_by(sensors.size, at => in_each_way(sensors[at], Size(at), surveyed))
  spreads = List.filled_by(surveyed.ways.size, way => by_sensor.map(each => each[way]))
  var found = Ways.new(sensors, surveyed.ways, spreads)
  found.allow_for_pull(sensors, sensors, [])
  found
}

fn in_each_way(known: Sensor, at: Size, surveyed: Survey) -> List<F64> {
  errors = surveyed.errors.map(way => way[at])
  most = surveyed.reached(errors, surveyed.enough * eighths_for_own_spreads / 8)
  List.filled_by(errors.size, way => {
    // One way's sample is small, so it isn't taken to be quieter than those that are like it.
    own = max(errors[way], typical.pooled(errors, errors[way]))
    least = known.spread * if surveyed.ways[way].is_well_sampled() { narrowest_share } else { 1.0 }
    known.spread_for(max(min(own, most), least))
  })
}
