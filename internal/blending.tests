// The shortlist has margins of its own, which would hide a cutoff that's a little too low.
test "weight runs out at the cutoff, to within rounding" (distance: u32, count: u8) {
  (nearest, sensor_count) = (F32(distance) / 64.0, 2 + Int(count))
  (least, slope) = (vectors.all(nearest), vectors.all(slope_for(nearest, sensor_count)))
  limit = cutoff(nearest, sensor_count)
  expect weight_at(vectors.all(1.000001 * limit), least, slope) == zeros
  expect weight_at(vectors.all(0.99999 * limit), least, slope)[0] > 0.0
}
