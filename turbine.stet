// Predicts each of a turbine's sensors from remembered healthy states, and tells one drifting
// instrument from a change in the machine itself.

pub module

import ./internal/episodes
import ./internal/evidence
import ./internal/history
import ./internal/learning
import ./internal/model
import ./internal/monitor
import ./internal/sensor

pub type Options = learning.Options
pub type Share = learning.Share
pub type Model = model.Model
pub type Sensor = sensor.Sensor

pub type Monitor = monitor.Monitor
pub type Thresholds = evidence.Thresholds
pub type Slack = evidence.Slack
pub type Persistence = evidence.Persistence
pub type Verdict = monitor.Verdict
pub type Label = evidence.Label
pub type Episode = episodes.Episode

pub type HistoryError = history.HistoryError
pub type RowLimitTooSmall = learning.RowLimitTooSmall
pub type UnknownCondition = learning.UnknownCondition
pub type WrongReadingSize = model.WrongReadingSize

// Learns from readings that were taken while the machine and its sensors were healthy. Each row has
// one value for each sensor. The same history and options always give the same model.
pub fn learn(rows: [List<F32>], options: Options = Options {}) -> Model
    fails HistoryError | RowLimitTooSmall | UnknownCondition {
  learning.learn(rows, options)
}
