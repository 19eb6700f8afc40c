import ../tests/helpers/samples { every_minute }

// A store for a memory of 32 bytes, laid out by hand. Mark 0 has the first two bytes of codes, and
// mark 1 has all three.
fn by_hand(selector: u8, interval: u64 = 60_000_000) -> List<u8> {
  var body = List<u8>()
  for number in [32, 1_800_000_000_000_000, interval] { body.put_le64(number) }
  body.extend([7, 8, 9])

  var store: List<u8> = [1, selector]
  for size in [2, 3] {
    var mark = List<u8>()
    mark.put_le64(u64(size))
    mark.put_le32(u32(100 + size))
    mark.put_le32(crc.crc32(0, body[..24 + size]))
    mark.put_le32(crc.crc32(0, mark))
    store.extend(mark)
  }

  store + body + List.filled(7, u8(255))
}

test "a store gives what its selected mark stands for" {
  selector = u8(each(0..256))
  store = by_hand(selector)
  snapshot = open(store)
  expect store.size == size_for(32)
  expect snapshot.memory_size == 32 and snapshot.schedule == every_minute()
  expect snapshot.codes == if selector % 2 == 0 { store[66..68] } else { store[66..69] }
  expect snapshot.ending == 102 + u32(selector % 2)
}

test "a header and a mark are written as they're laid out" {
  store = by_hand(1)
  snapshot = open(store)
  expect snapshot.header()[..] == store[42..66]
  expect snapshot.mark(crc.crc32(0, store[42..69]))[..] == store[22..42]
}

test "a blank store holds no trip, and one that's nearly blank is damaged" {
  var store = List.filled(76, each(u8(0), 255))
  expect open(store) fails NoTrip {}
  store[each(0, 1, 75)] ^= 1
  expect open(store) fails Damaged(_)
}

test "a flipped bit in the selected mark or the body is refused, though the other mark is sound" {
  var store = by_hand(1)
  store[each(22..69)] ^= u8(1) << each(0..8)
  expect open(store) fails Damaged.wrong_checksum
}

test "an unfinished first save, another version and an impossible schedule are refused" {
  expect open([u8(0)] + by_hand(0)[1..]) fails Damaged.wrong_checksum
  expect open([u8(2)] + by_hand(0)[1..]) fails Damaged.unknown_version(2)
  expect open(by_hand(0, interval: 0)) fails Damaged.bad_schedule
}

test "a store that's cut short or extended is damaged" {
  store = by_hand(0)
  for size in 0..66 { expect open(store[..size]) fails Damaged.too_short }
  for size in 66..76 { expect open(store[..size]) fails Damaged.wrong_checksum }
  expect open(store + [255]) fails Damaged.wrong_checksum
}
