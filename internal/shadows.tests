import random

// A score is the difference of two large numbers, which is at its worst for shadows that are close
// together and far from the center.
test "a shadow at exactly the distance is listed, wherever the two are" (seed: u32) {
  var rng = random.new(seed)
  used_axes = 1 + rng.below(axis_count)
  middle = List.filled_by(used_axes, _ => 5000.0 * rng.normal())
  all = List.filled_by(2 + rng.below(140), _ => {
    var shadow = [F32(0); axis_count]
    size = 10.0.powi(rng.below(6) - 2)
    for axis, at in middle { shadow[axis] = F32(at + size * rng.normal()) }
    shadow
  })

  var shadows = Shadows.new(used_axes)
  for shadow in all { shadows.add(shadow, squared_length(shadow)) }
  var listed = List<Size>.filled(shadows.list_size(), 0)
  for row, shadow in all {
    var square = 0.0
    for axis, at in shadow { square += (F64(at) - F64(all[0][axis])).powi(2) }
    count = shadows.list_within(all[0], F32(square), edit listed)
    expect listed[..count].has(row)
  }
}
