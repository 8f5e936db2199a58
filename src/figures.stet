// Writes numbers straight into a page of bytes, just as `to_fixed` and `with_commas` would.
import ./job { Price }

// Returns the number of tenths that `to_fixed(1)` shows, for a number from 0 to 2^40.
pub inline fn tenths(number: F64) -> u64 {
  bits = number.abs().bits()  // It may be -0.
  shift = 1075 - Int(bits >> 52)
  if shift > 63 { return 0 }
  if shift < 12 { panic("the number is too large") }
  mantissa = (bits & ((1 << 52) - 1)) | (1 << 52)
  (((mantissa * 10) >> (shift - 1)) + 1) >> 1
}

// Returns how many bytes a number of tenths takes, with its point.
pub inline fn size_of(tenths: u64) -> Int {
  if tenths >= 1_000_000 { return tenths.ilog10() + 2 }
  3 + Int(tenths >= 100) + Int(tenths >= 1000) + Int(tenths >= 10_000) + Int(tenths >= 100_000)
}

// Returns each number of tenths as 8 bytes, with zero bytes before it and the first byte lowest.
// The numbers are below 10,000,000.
pub inline fn spell(counts: [u32; 16]) -> [u64; 16] {
  var words = [u64(0); 16], fronts = [u32(0); 16], backs = [u32(0); 16]
  for k in 0..16 {
    count = counts[k]
    hundreds = count / 1000
    (front, back) = (digits(hundreds), digits(count -% hundreds *% 1000))
    shown: u32 = if count >= 1_000_000 {
      0x3030_3030
    } else if count >= 100_000 {
      0x3030_3000
    } else if count >= 10_000 {
      0x3030_0000
    } else if count >= 1000 {
      0x3000_0000
    } else {
      0
    }

    fronts[k] = front | shown
    backs[k] = ((back >> 8) & 0xffff)
      | (back & 0xff00_0000)
      | (if count >= 100 { 0x302e_3030 } else { 0x302e_3000 })
  }

  for k in 0..16 { words[k] = u64(fronts[k]) | (u64(backs[k]) << 32) }
  words
}

// Returns the four digits of a number below 10,000, a byte for each, with the first lowest.
inline fn digits(number: u32) -> u32 {
  hundreds = (number *% 5243) >> 19
  pairs = hundreds | ((number -% hundreds *% 100) <<% 16)
  tens = ((pairs *% 103) >> 10) & 0x000f_000f
  tens | ((pairs -% tens *% 10) <<% 8)
}

// The number isn't negative.
pub fn add_fixed(edit page: List<u8>, number: F64) {
  if number >= 1e12 {
    page.extend(number.to_fixed(1))
    return
  }

  add_tenths(edit page, tenths(number))
}

pub fn add_tenths(edit page: List<u8>, count: u64) {
  page.extend_number(Int(count / 10), 10)
  page.extend(['.', '0' + u8(count % 10)])
}

// Writes a price so that it ends at `end`.
pub inline fn put_price(edit page: [u8], end: Int, price: Price) {
  var rest = u64(price.units), at = end - 3
  page[at..end].copy_from(['.', '0' + u8(rest / 10 % 10), '0' + u8(rest % 10)])
  rest /= 100
  var written = 0
  loop {
    at -= 1
    page[at] = '0' + u8(rest % 10)
    rest /= 10
    if rest == 0 { return }
    written += 1
    if written == 3 {
      (at, written) = (at - 1, 0)
      page[at] = ','
    }
  }
}
