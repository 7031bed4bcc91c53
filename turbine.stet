// Predicts each of a turbine's sensors from remembered healthy states, and tells one drifting
// instrument from a change in the machine itself.

pub module

import ./internal/blanks
import ./internal/episodes
import ./internal/evidence
import ./internal/history
import ./internal/learning
import ./internal/memory
import ./internal/model
import ./internal/monitor
import ./internal/options
import ./internal/sensor

pub type Options = options.Options
pub type Share = options.Share
pub type Model = model.Model
pub type Sensor = sensor.Sensor

pub type Monitor = monitor.Monitor
pub type Thresholds = evidence.Thresholds
pub type Slack = evidence.Slack
pub type Persistence = evidence.Persistence
pub type Verdict = monitor.Verdict
pub type Label = evidence.Label
pub type Episode = episodes.Episode

pub type HistoryError = history.HistoryError
pub type RowLimitTooSmall = options.RowLimitTooSmall
pub type UnknownCondition = options.UnknownCondition
pub type WrongReadingSize = model.WrongReadingSize
pub type ServiceError = monitor.ServiceError

// Only claims use this.
pub type Workspace = memory.Workspace

// Learns from readings that were taken while the machine and its sensors were healthy. Each row has
// one value for each sensor, which is NaN if it's missing. At least half of the rows have to be
// complete. The same history and options always give the same model.
pub fn learn(rows: [List<F32>], options: Options = Options {}) -> Model
    fails HistoryError | RowLimitTooSmall | UnknownCondition {
  // The memory keeps to its limit, and holds only rows of the history. Any blanks are filled in
  // with what that sensor read at other times, and only in a row that has an extreme.
  claim if succeeds { result.states.size <= options.row_limit }
  claim if succeeds { blanks.are_drawn_from(result.states, rows) }
  claim if succeeds and history.incomplete_count(rows) == 0 {
    every state in result.states {
      any row in rows { identical(state, row) }
    }
  }

  // It includes every sensor's lowest and highest reading, which are that sensor's healthy range.
  claim if succeeds { result.sensors.size == rows[0].size }
  claim if succeeds {
    every at, each in result.sensors {
      (every row in rows { row[at].is_nan() or each.low <= row[at] <= each.high })
        and (any row in rows { row[at] == each.low })
        and (any row in rows { row[at] == each.high })
        and (any state in result.states { state[at] == each.low })
        and (any state in result.states { state[at] == each.high })
    }
  }

  // No blank gets into a state or a range, and every one is counted.
  claim if succeeds {
    every at, each in result.sensors {
      each.low.is_finite()
        and each.high.is_finite()
        and every state in result.states { state[at].is_finite() }
    }
  }

  claim if succeeds {
    result.missing_counts.size == rows[0].size
      and every at, count in result.missing_counts { count == history.missing_count(rows, at) }
  }

  // What counts as far is no farther than the options say.
  claim if succeeds {
    every each in result.sensors {
      each.reach <= max(options.reach * (F64(each.high) - F64(each.low)), 8.0 * each.spread)
    }
  }

  claim if succeeds { result.conditions == options.conditions }

  // Too few complete rows are refused, naming the first of the sensors that are missing most often.
  claim if history.is_well_formed(rows) and not history.is_half_complete(rows) {
    fails HistoryError.too_few_complete_rows(at) and history.is_first_most_missing(rows, at)
  }

  // Nothing is refused that can be learned from.
  claim if history.is_well_formed(rows)
      and history.is_half_complete(rows)
      and history.has_a_change(rows)
      and options.row_limit >= 2 * rows[0].size
      and (every at in options.conditions { at < rows[0].size }) {
    succeeds
  }

  learning.learn(rows, options)
}
