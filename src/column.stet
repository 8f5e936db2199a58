// A list of 64-bit numbers that takes 32 bits for each, as long as they're small.

// `high` ends with the last number that needs it, so it's usually empty.
pub type Column { low: List<u32> = [], high: List<u32> = [] }

pub fn Column.new() -> Column { Column {} }

pub inline fn Column.size(self) -> Size { @low.size }

// This is 0 beyond the column's end.
pub spec fn Column.value(self, at: Int) -> Int {
  Int(@low.get(at) else 0) + Int(@high.get(at) else 0) * (1 << 32)
}

pub inline fn Column.get(self, at: Int) -> u64 {
  low = u64(@low[at])
  if at < @high.size { low + u64(@high[at]) * (1 << 32) } else { low }
}

pub inline fn Column.prefetch(self, at: Int) { @low.prefetch(at) }

// Returns `size` numbers from `start` on, unless any of them may be large.
pub inline fn Column.small(self, start: Int, size: Size) -> [u32]? {
  if start < @high.size { none } else { @low[start..start + size] }
}

pub inline fn Column.push(edit self, number: u64) {
  if (number >> 32) != 0 {
    @high.grow_to(@low.size, 0)
    @high.push(u32(number >> 32))
  }

  @low.push(u32.wrap(number))
}

pub fn Column.reserve(edit self, more: Size) { @low.reserve_exact(more) }

// Adds these numbers, each increased by `offset`.
pub inline fn Column.extend(edit self, numbers: [u32], offset: u64 = 0) {
  start = @low.size
  @low.extend(numbers)
  if offset == 0 { return }

  var has_carried: u32 = u32(offset > u32.max_value())
  for edit low in @low[start..] {
    low +%= u32.wrap(offset)
    has_carried |= u32(low < u32.wrap(offset))
  }

  if has_carried == 0 { return }
  @low.truncate(start)
  for number in numbers { @push(number + offset) }
}

pub simd fn Column.append(edit self, other: Column, offset: u64 = 0) {
  for at in 0..other.high.size { @push(other.get(at) + offset) }
  @extend(other.low[other.high.size..], offset)
}
