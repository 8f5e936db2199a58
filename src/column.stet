// A list of 64-bit numbers that takes 32 bits for each, as long as they're small.

// `high` ends with the last number that needs it, so it's usually empty.
pub type Column { low: List<u32> = [], high: List<u32> = [] }
  claim @high.size <= @low.size

pub fn Column.new() -> Column { Column {} }

pub inline fn Column.size(self) -> Size { @low.size }

// This is 0 beyond the column's end.
pub spec fn Column.value(self, at: Int) -> Int {
  Int(@low.get(at) else 0) + Int(@high.get(at) else 0) * (1 << 32)
}

pub spec fn Column.starts_with(self, first: Column) -> Bool {
  first.size() <= @size() and every at in 0..first.size() { @value(at) == first.value(at) }
}

pub inline fn Column.get(self, at: Int) -> u64 {
  claim 0 <= at < @size() and result == @value(at)

  low = u64(@low[at])
  if at < @high.size { low + u64(@high[at]) * (1 << 32) } else { low }
}

pub inline fn Column.prefetch(self, at: Int) { @low.prefetch(at) }

// Returns `size` numbers from `start` on, unless any of them may be large.
pub inline fn Column.small(self, start: Int, size: Size) -> [u32]? {
  claim if result is some(numbers) {
    numbers.size == size and every at, number in numbers { number == @value(start + at) }
  }

  if start < @high.size { none } else { @low[start..start + size] }
}

pub inline fn Column.push(edit self, number: u64) {
  claim @starts_with(old self) and @size() == old @size() + 1
  claim @value(old @size()) == number

  if (number >> 32) != 0 {
    @high.grow_to(@low.size, 0)
    @high.push(u32(number >> 32))
  }

  @low.push(u32.wrap(number))
}

pub fn Column.reserve(edit self, more: Size) { @low.reserve_exact(more) }

// Adds these numbers, each increased by `offset`.
pub inline fn Column.extend(edit self, numbers: [u32], offset: u64 = 0) {
  claim @starts_with(old self) and @size() == old @size() + numbers.size
  claim every at, number in numbers { @value(old @size() + at) == number + offset }

  start = @low.size
  @low.extend(numbers)
  if offset == 0 { return }

  var has_carried: u32 = u32(offset > u32.max_value())
  for done, edit low in @low[start..] {
    invariant if has_carried == 0 {
      offset <= u32.max_value() and every at in 0..done { @low[start + at] == numbers[at] + offset }
    }

    low +%= u32.wrap(offset)
    has_carried |= u32(low < u32.wrap(offset))
  }

  if has_carried == 0 { return }
  @low.truncate(start)
  for number in numbers { @push(number + offset) }
}

pub simd fn Column.append(edit self, other: Column, offset: u64 = 0) {
  claim @starts_with(old self) and @size() == old @size() + other.size()
  claim every at in 0..other.size() { @value(old @size() + at) == other.value(at) + offset }

  for at in 0..other.high.size { @push(other.get(at) + offset) }

  @extend(other.low[other.high.size..], offset)
}
