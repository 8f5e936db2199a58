test "a column holds what a list would" (numbers: List<u64>) {
  var column = Column()
  for number in numbers { column.push(number) }
  expect List.filled_by(column.size(), at => column.get(at)) == numbers
}

test "two columns that are joined hold what two lists would" (
  first: List<u64>,
  second: List<u32>,
  shift: u8,
  offset: u32,
) {
  var column = Column(), other = Column(), expected = first
  for number in first { column.push(number) }
  for number in second {
    other.push(u64(number) << (shift % 8))
    expected.push((u64(number) << (shift % 8)) + offset)
  }

  column.append(other, offset)
  expect List.filled_by(column.size(), at => column.get(at)) == expected
}
