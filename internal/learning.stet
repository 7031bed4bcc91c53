// Makes a model from a healthy history, in these steps:
//
// 1. history.stet checks the rows, and finds each sensor's extremes.
// 2. choosing.stet chooses states, and finds those that are odd or have to be filled in.
// 3. states.stet settles which are remembered, and which of those are trusted.
// 4. survey.stet measures how well the trusted ones predict each way of running.
// 5. spreads.stet, dependents.stet and coverage.stet work out from that how readings are judged.
part proofs/learning

import ./blanks
import ./choosing { Choice }
import ./coverage { Coverage }
import ./dependents
import ./history { HistoryError, has_a_change }
import ./judging { Judge }
import ./model { Model }
import ./options { Options, UnknownCondition }
import ./predictor { Predictor }
import ./spreads
import ./states { States, have_extremes }
import ./survey { Survey }

pub fn learn(rows: [List<F32>], options: Options) -> Model {
  claim if succeeds {
    keeps_to(result, options) and blanks.are_drawn_from(result.states, rows)
  }

  claim if succeeds { have_extremes(result.states, result.sensors, rows) }
  claim if succeeds {
    result.missing_counts.size == rows[0].size
      and every at, count in result.missing_counts { count == history.missing_count(rows, at) }
  }

  claim if history.is_well_formed(rows) and not history.is_half_complete(rows) {
    fails HistoryError.too_few_complete_rows(at) and history.is_first_most_missing(rows, at)
  }

  claim if not history.is_well_formed(rows) { fails }
  claim if history.is_well_formed(rows)
      and history.is_half_complete(rows)
      and has_a_change(rows)
      and suit(options, rows[0].size) {
    succeeds
  }

  summary = history.summarize(rows)
  if options.conditions.first_where(at => at >= summary.extremes.size) is some(unknown) {
    fail UnknownCondition { sensor: unknown }
  }

  if summary.incomplete_rows == 0 {
    choice = choosing.from_complete_rows(rows, summary.extremes, options)
    proof carries_over(choice.states, rows)
    return model_of(choice, rows, options, summary.missing_counts)
  }

  (choice, complete) = choosing.from_rows_with_blanks(rows, summary.extremes, options)
  proof carries_over(choice.states, rows)
  model_of(choice, complete, options, summary.missing_counts)
}

// Takes the rows that the states were chosen from. Each step relies on those before it.
fn model_of(choice: Choice, rows: [List<F32>], options: Options, missing_counts: [Size]) -> Model {
  proved require history.is_well_formed(choice.states), history.are_complete(choice.states)

  claim if succeeds {
    history.are_among(result.states, choice.states)
      and have_extremes(result.states, result.sensors, choice.states)
  }

  claim if succeeds {
    keeps_to(result, options) and result.missing_counts == missing_counts
  }

  claim if has_a_change(choice.states) and options.row_limit >= 2 * choice.states[0].size {
    succeeds
  }

  kept = States.of(choice, options.row_limit)
  var known = Predictor.new(kept.sensors, kept.trusted)
  surveyed = Survey.of(known, rows, choice.samples)
  known.recalibrate(spreads.calibrated(known.sensors, surveyed, options.reach))
  ways = spreads.by_way(known.sensors, surveyed)
  relying = dependents.find(known, ways, surveyed.ways, surveyed.errors)
  covered = if options.conditions.is_empty() {
    none
  } else {
    overall = survey.thinned_sample(known, rows, choice.samples.overall)
    some(Coverage.of(options.conditions, known, overall, surveyed))
  }

  judge = Judge { predictor: known, ways, dependents: relying }
  model.new(kept.remembered, judge, options.conditions, covered, surveyed, missing_counts)
}

spec fn keeps_to(known: Model, options: Options) -> Bool {
  known.states.size <= options.row_limit
    and known.conditions == options.conditions
    and every each in known.sensors { each.has_reach_of(options.reach) }
}

spec fn suit(options: Options, sensor_count: Int) -> Bool {
  options.row_limit >= 2 * sensor_count and every at in options.conditions { at < sensor_count }
}
