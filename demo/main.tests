test "each of the demo's episodes is put in words" {
  episode = Episode { label: :suspect_sensor(6), first: 72, last: 288, sensors: [6] }
  expect describe(episode) == "day 0.5 to 2.0: suspect sensor: exhaust 2"
  wider = Episode { ..episode, label: :wider_change, sensors: [2, 3] }
  expect describe(wider) == "day 0.5 to 2.0: wider change in 2 sensors"
  expect describe(Episode { ..episode, label: :unfamiliar }).ends_with("unfamiliar operation")
}
