test "a ceiling is never below its number, and is zero only for zero" (value: F32, count: u8) {
  bound = if value.is_nan() { 0.0 } else { value.abs() }
  var ceilings = Ceilings.unknown(1 + Int(count))
  expect ceilings.reaching(F32.max_value()).size == 1 + Int(count)
  for at in 0..Int(count) { ceilings.set(at, 0.0) }
  ceilings.set(count, bound)
  expect ceilings.highest() >= bound and (ceilings.highest() == 0.0) == (bound == 0.0)
  if bound > 0.0 { expect ceilings.reaching(bound) == [u16(count)] }
  if 1e-30 < bound < 1e30 { expect ceilings.reaching(1.02 * bound).is_empty() }
}
