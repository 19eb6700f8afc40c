test fold {
  0       => 0
  -1      => 1
  1       => 2
  -0xffff => 131_069
  0xffff  => 131_070
}

test "codes, worked by hand" {
  expect encode(0, 0) == 0b1 and width(0, 0) == 1
  expect encode(3, 0) == 0b1_000 and width(3, 0) == 4
  expect encode(9, 2) == 0b01_1_00 and width(9, 2) == 5
}

test "a code reads back, whatever follows it" (difference: Difference, k: Parameter, later: u32) {
  folded = fold(difference)
  size = width(folded, k)
  if size > 32 { return }
  expect decode(encode(folded, k) | (u64(later) << size), k) == (difference, size)
}

test "bits with no whole code give a width of over 64" {
  expect decode(0, 0).1 > 64
  expect decode(u64(1) << 63, 1).1 > 64
}

test "the parameter climbs in a busy stretch, and falls in a calm one" {
  var average = Average()
  expect average.parameter() == 0
  for _ in 0..20 { average.add(300) }
  expect average.parameter() == 8
  for _ in 0..20 { average.add(0) }
  expect average.parameter() == 0
}

test "one shock raises a calm parameter by only one" {
  var average = Average()
  average.add(max_folded)
  expect average.parameter() == 1
}

test "the largest differences can go on for ever" {
  var average = Average()
  for _ in 0..200 { average.add(max_folded) }
  expect average.parameter() == 16
}
