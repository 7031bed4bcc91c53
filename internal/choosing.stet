// Chooses the rows of a history that are worth remembering, and says which of them to trust.
part proofs/choosing

import parallel
import ./blanks
import ./extremes { guessed_sensors, required_rows }
import ./gauges { Gauges }
import ./history { Extremes, are_among, has_a_change }
import ./oddities
import ./options { Options }
import ./sampling { Samples }
import ./selection
import ./sensor { Sensor }
import ./units

pub data Choice {
  // Any that were filled in come last, and may take the count past the row limit.
  states: List<List<F32>>,
  // A state isn't trusted if it's odd, or was filled in.
  are_trusted: List<Bool>,
  // These have the units that the states were chosen in.
  sensors: List<Sensor>,
  // The rows to measure the model on. None of them is odd.
  samples: Samples,
}

pub fn from_complete_rows(rows: [List<F32>], extremes: [Extremes], options: Options) -> Choice {
  proved require history.are_extremes(extremes, rows), history.are_complete(rows)

  claim if succeeds {
    blanks.stand_for(result.states, rows) and are_among(result.states, rows)
  }

  claim if has_a_change(rows) and options.row_limit >= 2 * rows[0].size { succeeds }

  required = required_rows(extremes, options.row_limit)
  guessed = guessed_sensors(rows, extremes)
  var samples = Samples.of(rows, guessed, required)
  sensors = units.measured(rows, samples, guessed, required, options)

  chosen = selection.choose(rows, Gauges.new(sensors), required, options.row_limit)
  odd = oddities.screen(rows, chosen, sensors, edit samples)
  states = chosen.map(row => rows[row])
  proof states_stand_in(states, rows, extremes)
  Choice { states, are_trusted: chosen.map(row => not odd.has(row)), sensors, samples }
}

// Chooses from the complete rows, and leaves room to fill in any others that have an extreme. It
// also returns the rows that it chose from, since the samples go by their numbers.
pub fn from_rows_with_blanks(
  rows: [List<F32>],
  extremes: [Extremes],
  options: Options,
) -> (Choice, List<List<F32>>) {
  proved require history.are_extremes(extremes, rows), history.is_half_complete(rows)

  claim if succeeds { blanks.stand_for(result.0.states, rows) }
  claim if has_a_change(rows) and options.row_limit >= 2 * rows[0].size { succeeds }

  complete = parallel.filter(rows, row => history.is_complete(row))
  proof some_are_complete(complete, rows)
  complete_extremes = history.summarize(complete).extremes
  needed = blanks.needed_rows(rows, extremes, complete, complete_extremes)
  if needed.is_empty() {
    proof blanks.carries_over(complete, rows)
    return (from_complete_rows(complete, complete_extremes, options), complete)
  }

  // If the complete rows are all the same, there's nothing to measure without the others.
  if complete.all(row => row == complete[0]) {
    proof blanks.still_needed(needed, rows, complete, complete[..1])
    few = blanks.added(complete[..1], guessed_sensors(complete, complete_extremes), rows, needed)
    proof blanks.carries_over(few, rows)
    return (from_complete_rows(few, history.summarize(few).extremes, options), few)
  }

  // Their own extremes may take more room than is left.
  room = max(options.row_limit - needed.size, 2 * extremes.size)
  prove has_a_change(complete)
  var choice =
    from_complete_rows(complete, complete_extremes, Options { ..options, row_limit: room })
  proof blanks.still_needed(needed, rows, complete, choice.states)
  choice.states = blanks.added(choice.states, choice.sensors, rows, needed)
  choice.are_trusted.grow_by(needed.size, false)
  (choice, complete)
}
