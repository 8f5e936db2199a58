import ./job { MeasureOrZero }

fn expect_as_to_fixed(number: F64) {
  expected = number.to_fixed(1)
  var page = List<u8>()
  add_fixed(edit page, number)
  expect page == expected.bytes

  expect size_of(tenths(number)) == expected.size
  if tenths(number) < 10_000_000 {
    expect spell([u32(tenths(number)); 16])[15].le_bytes()[..] == expected.pad_start(8, '\0').bytes
  }
}

test "a number is written as to_fixed writes it" (number: MeasureOrZero, bits: u32, shift: u8) {
  expect_as_to_fixed(each(number.abs(), F64(bits >> (shift % 32)) / 20.0))
}

test "a number that's next to a tie, or to another digit, is written as to_fixed writes it" {
  tie = each(
    0.05,
    0.25,
    0.35,
    9.95,
    99.95,
    999.95,
    9999.95,
    99_999.95,
    999_998.95,
    999_999.95,
    999_999_999.95,
  )
  expect_as_to_fixed(each(tie, tie.nextafter(0.0), tie.nextafter(1e10), 0.0, 5e-324))
}

test "a length that's too great for tenths is still written" {
  var page = List<u8>()
  add_fixed(edit page, 2e18)
  expect page == "2000000000000000000.0".bytes
}

test "a price is written with commas" (price: Price) {
  var page = List<u8>.filled(16, ' ')
  put_price(edit page, 16, price)
  expect page == price.text().with_commas().pad_start(16).bytes
}

expect tenths(-0.0) == 0
