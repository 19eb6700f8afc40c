test "the widest code is loaded back from any bit, and the bits before it are kept" {
  position = each(8..16)
  widest = u64.max_value() >> (64 - max_width)
  var memory = List.filled(10, u8(0))
  store(edit memory, 0, 0b101_0101)
  store(edit memory, position, widest)
  expect load(memory, position) == widest
  expect load(memory, 0) % (u64(1) << position) == 0b101_0101 and memory[9] == 0
}
