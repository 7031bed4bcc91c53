// Predicts each of a turbine's sensors from remembered healthy states, and tells one drifting
// instrument from a change in the machine itself.

pub module

import ./internal/episodes
import ./internal/evidence
import ./internal/history
import ./internal/learning
import ./internal/model
import ./internal/monitor
import ./internal/sensor
import ./internal/memory

pub type Workspace = memory.Workspace

pub type Options = learning.Options
pub type Share = learning.Share
pub type Model = model.Model
pub type Sensor = sensor.Sensor

pub type Monitor = monitor.Monitor
pub type Thresholds = evidence.Thresholds
pub type Slack = evidence.Slack
pub type Persistence = evidence.Persistence
pub type Verdict = monitor.Verdict
pub type Label = evidence.Label
pub type Episode = episodes.Episode

pub type HistoryError = history.HistoryError
pub type RowLimitTooSmall = learning.RowLimitTooSmall
pub type UnknownCondition = learning.UnknownCondition
pub type WrongReadingSize = model.WrongReadingSize
pub type ServiceError = monitor.ServiceError

// Learns from readings that were taken while the machine and its sensors were healthy. Each row has
// one value for each sensor. The same history and options always give the same model.
pub fn learn(rows: [List<F32>], options: Options = Options {}) -> Model
    fails HistoryError | RowLimitTooSmall | UnknownCondition {
  // The memory keeps to its limit, and holds only rows of the history.
  claim if succeeds { result.states.size <= options.row_limit }
  claim if succeeds {
    every state in result.states {
      any row in rows { identical(state, row) }
    }
  }

  // It includes every sensor's lowest and highest reading, which are that sensor's healthy range.
  claim if succeeds { result.sensors.size == rows[0].size }
  claim if succeeds {
    every at, each in result.sensors {
      (every row in rows { each.low <= row[at] <= each.high })
        and (any state in result.states { state[at] == each.low })
        and (any state in result.states { state[at] == each.high })
    }
  }

  // What counts as far is no farther than the options say.
  claim if succeeds {
    every each in result.sensors {
      each.reach <= max(options.reach * (F64(each.high) - F64(each.low)), 8.0 * each.spread)
    }
  }

  claim if succeeds { result.conditions == options.conditions }

  // Nothing is refused that can be learned from.
  claim if history.is_well_formed(rows)
      and (any row in rows { row != rows[0] })
      and options.row_limit >= 2 * rows[0].size
      and (every at in options.conditions { at < rows[0].size }) {
    succeeds
  }

  learning.learn(rows, options)
}
