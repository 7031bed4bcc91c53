import random

fn fresh() -> Evidence { Evidence.new(3, Thresholds { slack: 3.0, persistence: 4 }) }

// Adds the same deviations several times, and returns the diagnosis after each.
fn Evidence.repeat(edit self, deviations: [F64], times: Size) -> List<Label> {
  List.filled_by(times, _ => {
    @add(deviations)
    @diagnosis
  })
}

const quiet = [0.0, 0.0, 0.0]

test "a difference has to persist, however large it is, and so does a recovery" {
  var evidence = fresh()
  suspect = Label.suspect_sensor(1)
  deviations = [0.0, each(4.0, 1e9, F64.infinity()), 0.0]
  expect evidence.repeat(deviations, 5) == [:healthy, :healthy, :healthy, suspect, suspect]
  expect evidence.repeat(quiet, 4) == [suspect, suspect, suspect, :healthy]
}

test "a small difference adds up, and one within the slack never does" {
  var evidence = fresh()
  expect evidence.repeat([3.0, 3.0, 3.0], 100).all(label => label == :healthy)
  expect evidence.repeat([3.25, 0.0, 0.0], 20).find(:suspect_sensor(0)) == 15
}

test "scattered spikes raise no alarm, if they aren't far off or are far apart" {
  var evidence = fresh()
  (spike, gap) = each((7.999, 1), (1e9, 4))
  for _ in 0..20 {
    labels = evidence.repeat([spike, spike, 0.0], 1) + evidence.repeat(quiet, gap)
    expect labels.all(label => label == :healthy)
  }
}

test "spikes that are 5 spreads beyond the slack add up, and clear as any alarm does" {
  var evidence = fresh()
  (spike, suspect) = ([0.0, each(8.0, F64.infinity(), F64.nan()), 0.0], Label.suspect_sensor(1))
  for count in 1..=6 {
    expect evidence.repeat(spike, 1) + evidence.repeat(quiet, 3)
      == List.filled(4, if count < 4 { Label.healthy } else { suspect })
  }

  expect evidence.repeat(quiet, 1) + evidence.repeat(spike, 1) == [:healthy, :healthy]
}

test "a sensor that's alarmed by both rules has one alarm, until both have cleared" {
  var evidence = fresh()
  _ = evidence.repeat([9.0, 0.0, 0.0], 4)

  // The first keeps up just the level, and the second just the tally.
  deviations = each([4.0, 4.0, 4.0], [0.0, 0.0, 9.0])
  for at in 0..30 {
    expect evidence.alarmed == [0] and evidence.diagnosis == :suspect_sensor(0)
    evidence.add([deviations[at % 3], 0.0, 0.0])
  }

  expect evidence.repeat(quiet, 4).find(:healthy) == 3
}

test "a loose wire beside a drift is a wider change" {
  var evidence = fresh()
  for _ in 0..4 {
    _ = evidence.repeat([4.0, 0.0, 0.0], 2) + evidence.repeat([4.0, 0.0, 9.0], 1)
  }

  expect evidence.diagnosis == :wider_change and evidence.alarmed == [0, 2]
}

test "a second alarm makes it a wider change" {
  var evidence = fresh()
  expect evidence.repeat([9.0, 0.0, 0.0], 4).last() == :suspect_sensor(0)
  expect evidence.repeat([9.0, 0.0, 9.0], 4).last() == :wider_change
  expect evidence.alarmed == [0, 2]
}

test "the last sensor to recover from a wider change is only accused if it stays off" {
  var evidence = fresh()
  _ = evidence.repeat([9.0, 9.0, 9.0], 4)
  if each(true, false) {
    labels = evidence.repeat([9.0, 0.0, 0.0], 2) + evidence.repeat(quiet, 4)
    expect labels == List.filled(5, Label.wider_change) + [:healthy]
  } else {
    expect evidence.repeat([9.0, 0.0, 0.0], 8).find(:suspect_sensor(0)) == 7
  }
}

test "a deviation that's NaN counts as a difference, and doesn't silence its sensor" {
  var evidence = fresh()
  expect evidence.repeat([F64.nan(), 0.0, 0.0], 1) + evidence.repeat(quiet, 1)
    == [:healthy, :healthy]

  // It was far off too, so three more such readings are enough.
  (deviation, at) = each((4.0, 3), (9.0, 2), (F64.nan(), 2))
  expect evidence.repeat([deviation, 0.0, 0.0], 4).find(:suspect_sensor(0)) == at
  expect evidence.levels[0] == 4.0
}

test "a sensor whose alarm comes on just as another's clears hasn't been alone for long" {
  var evidence = fresh()
  _ = evidence.repeat([9.0, 9.0, 0.0], 4) + evidence.repeat([9.0, 0.0, 0.0], 2)
  expect evidence.repeat([0.0, 0.0, 9.0], 4).last() == :wider_change and evidence.alarmed == [2]
  expect evidence.repeat([0.0, 0.0, 9.0], 4).find(:suspect_sensor(2)) == 3
}

test "a wider change names a sensor once it has been alone for more than the persistence" (
  seed: u32,
) {
  var evidence = fresh(), rng = random.new(seed), alarms = List<List<Size>>()
  for _ in 0..100 {
    deviations = List.filled_by(3, _ => if rng.chance(0.4) { 9.0 } else { 0.0 })
    for _ in 0..1 + rng.below(6) {
      was_wider = evidence.diagnosis == :wider_change
      evidence.add(deviations)
      alarms.push(evidence.alarmed)
      if was_wider and evidence.alarmed is [sensor] {
        is_long_alone = alarms.last_items(5).all(alarmed => alarmed == [sensor])
        expect evidence.diagnosis
          == if is_long_alone { :suspect_sensor(sensor) } else { :wider_change }
      }
    }
  }
}
