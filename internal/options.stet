// What a caller can ask of learning, and what it refuses.

pub type Share = F64 where 0.0 < it <= 1.0

pub data Options {
  // The most states to remember. Twice the number of sensors is always enough to learn with.
  row_limit: Size = 512,
  // How far one sensor can be from a state that the reading resembles, as a share of its range.
  reach: Share = 0.2,
  // The sensors that say how the machine is being run, such as load and air temperature. While they
  // are unlike any in the history, operation is unfamiliar and nothing is blamed on the machine.
  conditions: List<Size> = [],
}

pub data RowLimitTooSmall { needed: Size }

RowLimitTooSmall is Shown {
  fn text(self) -> Text {
    "row_limit has to be at least {@needed}, to hold the sensors' extremes"
  }
}

pub data UnknownCondition { sensor: Size }

UnknownCondition is Shown {
  fn text(self) -> Text {
    "conditions names sensor {@sensor}, which the history doesn't have"
  }
}
