test "a buffer holds what was pushed since it was cleared, and none of its blanks" {
  var buffer = Buffer(2, 0)
  expect buffer.items().is_empty()
  buffer.push(7)
  buffer.push(8)
  expect buffer.items() == [7, 8]
  buffer.clear()
  buffer.push(9)
  expect buffer.items() == [9]
}
