test "blocks double in size up to 64" {
  var runs = Runs(), filled_at = List<Int>()
  for count in 1..=200 {
    if runs.repeat(:closed) { filled_at.push(count) }
  }

  expect filled_at == [1, 3, 7, 15, 31, 63, 127, 191]
  expect runs.finish(:closed) == (9 << 1 | 1, 7)
}

test "a long run with the lid closed doesn't change the blocks for an open one" {
  var runs = Runs()
  for _ in 0..100 { _ = runs.repeat(:closed) }
  _ = runs.finish(:closed)
  expect runs.finish(:open) == (1, 1)
}

test "runs read back" (lengths: List<(u8, Lid)>) {
  var writer = Runs(), reader = Runs()
  for (length, lid) in lengths {
    var count = 0
    for _ in 0..length {
      if writer.repeat(lid) { count += reader.decode(0, lid).count }
    }

    (bits, width) = writer.finish(lid)
    last = reader.decode(bits | (u64.max_value() <<% width), lid)
    expect last.is_last and last.width == width and count + last.count == length
  }
}

test "what's owed is just what a stretch of changes takes" (closed: u8, open: u8) {
  var runs = Runs()
  for (length, lid) in [(closed, Lid.closed), (open, Lid.open)] {
    _ = runs.finish(:closed)
    for _ in 0..length { _ = runs.repeat(lid) }
  }

  owed = runs.bits_owed()
  var extra = 0
  for lid in Lid.all {
    for _ in 0..10 { extra += runs.finish(lid).1 - 1 }
  }

  expect extra == owed and runs.bits_owed() == 0
}
