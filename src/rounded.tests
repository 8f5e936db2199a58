import ./job { MeasureOrZero }

fn expect_same_tenths(number: F64) {
  if number < 400_000.0 { expect small_tenths(number) == tenths(number) }
}

test "vectors round as `tenths` does" (number: MeasureOrZero, bits: u32, shift: u8) {
  near_tie = F64(bits >> (shift % 32)) / 20.0
  expect_same_tenths(
    each(number.abs(), near_tie, near_tie.nextafter(0.0), near_tie.nextafter(1e10))
  )
}
