test "a column holds what a list would" (numbers: List<u64>) {
  var column = Column()
  for number in numbers { column.push(number) }
  expect List.filled_by(column.size(), at => column.get(at)) == numbers
}
