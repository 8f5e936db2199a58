// Scans stretches that are written in the commonest way, several at a time:
//
//     place NAME box PRICE winch PRICE    (or with the winch first, or with no place at all)
//     bend ANGLE radius LENGTH
//     run LENGTH slope DEGREES            (or with no slope)
//
// Words have one space between them, a name is ASCII, and a number has at most 7 bytes. One pass
// finds the words, and vectors then turn them into numbers and check those.
import masks
import ./route { CodedStretches, Route, stretches_at_once }

const longest_name = 31
const margin = 160  // No stretch and the loads at its end take more bytes than this.

// How far a scan has come, and the slope of its latest run.
pub data Bookmark { at: Size, lines: Int, slope: Int }

// A word's bytes are at the top, less '0', so that it reads as a number with leading zeros.
type Words = [u64; stretches_at_once]
type Numbers = [u32; stretches_at_once]

// Adds stretches to the route until it meets one that isn't tidy, or isn't valid.
pub simd fn scan(bytes: [u8], from: Bookmark, edit route: Route) -> Bookmark {
  var done = from, names = [u8(0); stretches_at_once * (longest_name + 1)]
  var boxes: Words = [0; stretches_at_once], winches: Words = [0; stretches_at_once]
  var angles: Words = [0; stretches_at_once], radii: Words = [0; stretches_at_once]
  var lengths: Words = [0; stretches_at_once], slopes: Words = [0; stretches_at_once]
  var signs = [i32(0); stretches_at_once], name_sizes: Numbers = [0; stretches_at_once]
  var name_ends: Numbers = [0; stretches_at_once], ends = [Size(0); stretches_at_once]
  loop {
    var count = 0, start = done.at, name_end: u32 = 0
    while count < stretches_at_once and start + margin <= bytes.size {
      var line = Line { text: bytes[start..start + margin] }, name_size = 0
      if line.has("place ") {
        name_size = masks.bitmask_x32(k => line.text[6 + k] -% '$' > '~' - '$').trailing_zeros()
        if not 0 < name_size <= longest_name { break }
        names[Int(name_end)..][..32].copy_from(line.text[6..38])
        line.at += name_size
        if line.has(" box ") {
          boxes[count] = line.word() else break
          if not line.has(" winch ") { break }
          winches[count] = line.word() else break
        } else {
          if not line.has(" winch ") { break }
          winches[count] = line.word() else break
          if not line.has(" box ") { break }
          boxes[count] = line.word() else break
        }

        if not line.has("\nbend ") { break }
      } else {
        if not line.has("bend ") { break }
        (boxes[count], winches[count]) = (0, 0)
      }

      angles[count] = line.word() else break
      if not line.has(" radius ") { break }
      radii[count] = line.word() else break
      if not line.has("\nrun ") { break }
      lengths[count] = line.word() else break
      slopes[count] = 0
      if line.has(" slope ") {
        is_down = line.text[line.at] == '-'
        line.at += Int(is_down)
        signs[count] = 1 - 2 * i32(is_down)
        slopes[count] = line.word() else break
      }

      if line.text[line.at] != '\n' { break }
      start += line.at + 1
      name_end += u32(name_size)
      (name_sizes[count], name_ends[count], ends[count]) = (u32(name_size), name_end, start)
      count += 1
    }

    if count == 0 { return done }
    var refused: u16 = 0
    var coded = CodedStretches {
      angles: numbers(angles, 3, edit refused),
      radii: numbers(radii, 3, edit refused),
      slopes: [0; stretches_at_once],
      lengths: numbers(lengths, 3, edit refused),
      name_ends,
      boxes: numbers(boxes, 2, edit refused),
      winches: numbers(winches, 2, edit refused),
    }

    steepness = numbers(slopes, 3, edit refused)
    var entries = [i32(done.slope); stretches_at_once]
    for k in 0..stretches_at_once {
      coded.slopes[k] = i32.wrap(steepness[k]) *% signs[k]
      coded.boxes[k] +%= u32(name_sizes[k] > 0)
      coded.winches[k] +%= u32(name_sizes[k] > 0)
    }

    for k in 0..stretches_at_once {
      entries[k] = if k == 0 { entries[k] } else { coded.slopes[(k + 15) % 16] }
    }

    refused |= masks.bitmask_x16(k => {
      (angle, entry, exit) = (i32.wrap(coded.angles[k]), entries[k], coded.slopes[k])
      is_in_range =
        (coded.angles[k] -% 1 < 180_000) & (steepness[k] <= 90_000) & (coded.radii[k] > 0)
      can_join = (size_of(exit -% entry) <= angle) & (angle <= 180_000 -% size_of(exit +% entry))
      not (is_in_range & can_join)
    })

    taken = min(count, refused.trailing_zeros())
    if taken == 0 { return done }
    route.push_coded_stretches(coded, taken, names[..Int(name_ends[taken - 1])])
    places = (u32(masks.bitmask_x16(k => name_sizes[k] > 0)) & ((u32(1) << taken) - 1)).count_ones()
    done = Bookmark {
      at: ends[taken - 1],
      lines: done.lines + 2 * taken + places,
      slope: coded.slopes[taken - 1],
    }

    if taken < stretches_at_once { return done }
  }
}

inline fn size_of(number: i32) -> i32 { max(number, 0 -% number) }

type Line { text: [u8], at: Int = 0 }

// Passes these bytes, of which there are up to 8, if they come next.
inline fn Line.has(edit self, expected: Str) -> Bool {
  mask = u64.max_value() >> (64 - 8 * expected.size)
  if (@text.load_le64(@at) & mask) != expected.bytes.load_le64_padded() { return false }
  @at += expected.size
  true
}

const ones: u64 = 0x0101_0101_0101_0101

// Passes from 1 to 7 bytes, up to the first that may end a word.
inline fn Line.word(edit self) -> u64? {
  eight = @text.load_le64(@at)
  bits = ((eight -% ones * '$') & ~eight & (ones * 0x80)).trailing_zeros() & 56
  if bits == 0 { return none }
  @at += bits >> 3
  (eight ^ (ones * '0')) <<% (64 - bits)
}

// Returns numbers in units of 10^-places, and sets a bit of `refused` for each word that isn't just
// digits with up to that many decimals, or is too large.
inline fn numbers(words: Words, places: Int, edit refused: u16) -> Numbers {
  var values: Numbers = [0; stretches_at_once], faults: Numbers = [0; stretches_at_once]
  for k in 0..stretches_at_once {
    // A point can only be in the back half. The digits before it move up to take its place.
    (front, back) = (u32.wrap(words[k]), u32.wrap(words[k] >> 32))
    has_one = (back & 0x00ff_0000) == u32('.' ^ '0') << 16
    has_two = (back & 0x0000_ff00) == u32('.' ^ '0') << 8
    has_three = (places == 3) & ((back & 0xff) == u32('.' ^ '0'))
    kept: u32 = if has_one {
      0xff00_0000
    } else if has_two {
      0xffff_0000
    } else if has_three {
      0xffff_ff00
    } else {
      0xffff_ffff
    }

    scale: u32 = if has_one {
      u32(10.pow(places - 1))
    } else if has_two {
      u32(10.pow(places - 2))
    } else if has_three {
      1
    } else {
      u32(10.pow(places))
    }

    low = (back & kept) | (((back <<% 8) | (front >> 24)) & ~kept)
    high = if kept == 0xffff_ffff { front } else { front <<% 8 }
    value = four_digits(high) *% 10_000 +% four_digits(low)
    values[k] = value *% scale
    faults[k] = not_digits(low) | not_digits(high) | u32(value > 4_000_000)
  }

  refused |= masks.bitmask_x16(k => faults[k] != 0)
  values
}

inline fn not_digits(four: u32) -> u32 { ((four +% 0x7676_7676) | four) & 0x8080_8080 }

inline fn four_digits(four: u32) -> u32 {
  ((((four *% 2561) >> 8) & 0x00ff_00ff) *% 6_553_601) >> 16
}
