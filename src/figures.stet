// Writes numbers straight into a page of bytes, just as `to_fixed` and `with_commas` would.
import hint
import ./job { Price }

// Returns the number of tenths that `to_fixed(1)` shows, for a number from 0 to 2^40.
pub inline fn tenths(number: F64) -> u64 {
  bits = number.bits()
  shift = 1075 - Int(bits >> 52)
  if shift > 63 { return 0 }
  if shift < 12 { panic("the number is too large") }
  mantissa = (bits & ((1 << 52) - 1)) | (1 << 52)
  (((mantissa * 10) >> (shift - 1)) + 1) >> 1
}

// Returns how many bytes a number of tenths takes, with its point.
pub inline fn size_of(tenths: u64) -> Int {
  if tenths >= 1_000_000 { return tenths.ilog10() + 2 }
  3 + Int(tenths >= 100) + Int(tenths >= 1000) + Int(tenths >= 10_000) + Int(tenths >= 100_000)
}

// Returns eight digits, a byte for each, with the first in the lowest byte.
inline fn digits(number: u64) -> u64 {
  require number < 100_000_000

  fours = (number / 10_000) | ((number % 10_000) << 32)
  hundreds = ((fours *% 10_486) >> 20) & 0x7f_0000_007f
  twos = hundreds | ((fours -% hundreds *% 100) <<% 16)
  tens = ((twos *% 103) >> 10) & 0x000f_000f_000f_000f
  tens | ((twos -% tens *% 10) <<% 8)
}

// Returns a number of tenths as eight bytes, with spaces before it.
inline fn padded(tenths: u64) -> u64 {
  require tenths < 10_000_000

  all = digits(tenths)
  spread = ((all >> 8) & 0xffff_ffff_ffff) | (all & (0xff << 56))
  blank_bits = (spread | (1 << 40)).trailing_zeros() & 56
  spread | 0x302e_2020_2020_2020 | ((u64(0x1010_1010_1010) >> blank_bits) <<% blank_bits)
}

// Writes a number of tenths so that it ends at `end`. Up to 5 bytes before it may become spaces.
pub inline fn put_tenths(edit page: [u8], end: Int, tenths: u64) {
  if tenths < 10_000_000 {
    page.store_le64(end - 8, padded(tenths))
  } else {
    put_long(edit page, end, tenths)
  }
}

fn put_long(edit page: [u8], end: Int, tenths: u64) {
  hint.no_inline()
  text = "{tenths / 10}.{tenths % 10}"
  page[end - text.size..end].copy_from(text)
}

// The number isn't negative.
pub fn add_fixed(edit page: List<u8>, number: F64) {
  if number >= 1e12 {
    page.extend(number.to_fixed(1))
    return
  }

  count = tenths(number)
  page.extend_number(Int(count / 10), 10)
  page.extend(['.', '0' + u8(count % 10)])
}

// Writes a price so that it ends at `end`.
pub inline fn put_price(edit page: [u8], end: Int, price: Price) {
  var rest = u64(price.units), at = end - 3
  page[at..end].copy_from(['.', '0' + u8(rest / 10 % 10), '0' + u8(rest % 10)])
  rest /= 100
  var written = 0
  loop {
    at -= 1
    page[at] = '0' + u8(rest % 10)
    rest /= 10
    if rest == 0 { return }
    written += 1
    if written == 3 {
      (at, written) = (at - 1, 0)
      page[at] = ','
    }
  }
}
