// Settles which of the chosen states are remembered, and which of those are trusted.
import ./choosing { Choice }
import ./extremes { guessed_sensors, required_rows }
import ./history { are_among, has_a_change }
import ./sensor { Sensor }

pub type States {
  pub readonly remembered: List<List<F32>>,
  // Readings are compared with just these.
  pub readonly trusted: List<List<F32>>,
  // These have the extremes of the first list and the trusted ranges of the second, and their
  // units.
  pub readonly sensors: List<Sensor>,
}
  claim are_among(@trusted, @remembered)
  claim every state in @remembered { sensor.is_in_extremes(state, @sensors) }
  claim every state in @trusted { sensor.is_in_trusted_ranges(state, @sensors) }

pub fn States.of(choice: Choice, row_limit: Size) -> States {
  proved require history.is_well_formed(choice.states), history.are_complete(choice.states)

  claim if succeeds {
    result.remembered.size <= row_limit
      and are_among(result.remembered, choice.states)
      and have_extremes(result.remembered, result.sensors, choice.states)
  }

  claim if has_a_change(choice.states) and row_limit >= 2 * choice.states[0].size { succeeds }

  extremes = history.summarize(choice.states).extremes
  kept = within_limit(choice.states.size, required_rows(extremes, row_limit), row_limit)
  remembered = kept.map(at => choice.states[at])
  whole = guessed_sensors(choice.states, extremes)
  prove are_among(remembered, choice.states)
  prove have_extremes(remembered, whole, choice.states)

  // It takes two states to measure anything.
  usual = kept.filter(at => choice.are_trusted[at]).map(at => choice.states[at])
  trusted = if usual.size < 2 { copy remembered } else { usual }
  sensors = with_trusted_ranges(whole, trusted, choice.sensors)
  States { remembered, trusted, sensors }
}

// Says which of so many states to keep. If they don't all fit, the last that aren't required go.
fn within_limit(count: Size, required: [Size], limit: Size) -> List<Size> {
  proved require required.size <= limit, every at in required { at < count }

  claim result.size <= limit and every at in required { result.has(at) }
  claim every at in result { at < count }

  if count <= limit {
    all: List<Size> = List.filled_by(count, at => at)
    prove every at in required { all[at] == at }
    return all
  }

  var kept = copy required
  for at in 0..count {
    if kept.size < limit { kept.push_unique(at) }
  }

  kept
}

// Gives the `whole` sensors their ranges in the trusted states, and the units of the `counted`
// ones.
fn with_trusted_ranges(whole: [Sensor], trusted: [List<F32>], counted: [Sensor]) -> List<Sensor> {
  proved require trusted.size > 0, whole.size >= 2
  proved require every state in trusted { sensor.is_in_extremes(state, whole) }

  claim succeeds and result.size == whole.size and every at, each in result {
    identical(each.low, whole[at].low) and identical(each.high, whole[at].high)
  }

  claim succeeds and every state in trusted { sensor.is_in_trusted_ranges(state, result) }

  prove history.is_well_formed(trusted) and history.incomplete_count(trusted) == 0
  own = guessed_sensors(trusted, history.summarize(trusted).extremes)
  List.filled_by(whole.size, at => {
    own[at].counted_in(counted[at].unit).with_extremes(whole[at].low, whole[at].high)
  })
}

// Says that each sensor's `low` and `high` bound its values in the rows, and are in some state.
pub spec fn have_extremes(states: [List<F32>], sensors: [Sensor], rows: [List<F32>]) -> Bool {
  history.is_well_formed(rows)
    and sensors.size == rows[0].size
    and (every state in states { state.size == sensors.size })
    and every at, each in sensors {
      (every row in rows { row[at].is_nan() or each.low <= row[at] <= each.high })
        and (any state in states { state[at] == each.low })
        and (any state in states { state[at] == each.high })
    }
}
