// Stores that were changed after a finished save, by accident or on purpose.

import codec
import crc
import sim
import ../coolbox { Damaged, Full, Recorder }
import ./helpers/loggers { Logger, expect_one_of_or_damaged, is_same_trip, warm_after_a_cut }
import ./helpers/deliveries { readings_in }
import ./helpers/samples { Stretch, at, every_minute, measured, readings_of, wild }

fn change_each_byte(logger: Logger) {
  var store = copy logger.store
  saved = [copy logger.recorder]
  for place in 0..store.size {
    for byte in 0..256 {
      store[place] = u8(byte)
      expect_one_of_or_damaged(store, saved)
    }

    store[place] = logger.store[place]
  }
}

test "one changed byte gives the last save or a refusal, and never the save before" {
  logger = warm_after_a_cut(64)
  expect Recorder.resume(logger.store).count == 51
  change_each_byte(logger)
}

// The cut leaves the two marks different, and the next save has no reading to add.
test "one changed byte gives the last save or a refusal, even if that only made up for a cut" {
  var logger = warm_after_a_cut(64)
  logger.recorder.record_at(measured(94), at(8, 51))
  expect not logger.save_until(logger.next_save_size() - each(22, 21, 20), each(u8(0), 1))
  if each(true, false) { logger.resume() }
  _ = logger.save()
  change_each_byte(logger)
}

test "a store that's cut short or extended is damaged" {
  store = warm_after_a_cut(64).store
  for size in 0..store.size { expect Recorder.resume(store[..size]) fails Damaged(_) }
  expect Recorder.resume(store + [each(u8(0), 255)]) fails Damaged(_)
}

test "a packed trip isn't a store" {
  var recorder = Recorder(4096, every_minute())
  for index in 0..each(0, 100) { recorder.record(wild(index)) }
  expect Recorder.resume(recorder.pack()) fails Damaged(_)
}

// A logger's software can be replaced in the middle of a trip.
test "a saved store of version 1 is still resumed, and written the same" {
  mark = "090000000000000010000000d289b53d513318ee"
  header = "280000000000000000809828176506000087930300000000"
  codes = "6d0100000959ec0200ffffffffffffffffff"
  saved = codec.from_hex("0101" + mark + mark + header + codes) else panic("it's hex")
  logger = warm_after_a_cut(40)
  expect logger.store == saved and is_same_trip(Recorder.resume(saved), logger.recorder)
}

// The checksums stop nearly all damage, so the tests below have to forge them.
fn forged(codes: [u8], ending: u32, room: Int, codes_size: u64? = none) -> List<u8> {
  var body = List<u8>(), mark = List<u8>()
  for number in [u64(22 + codes.size + room), 1_800_000_000_000_000, 60_000_000] {
    body.put_le64(number)
  }

  body.extend(codes)
  mark.put_le64(codes_size else u64(codes.size))
  mark.put_le32(ending)
  mark.put_le32(crc.crc32(0, body))
  mark.put_le32(crc.crc32(0, mark))
  concat([[1, 0], mark, mark, body, List.filled(room, u8(0))])
}

test "a forged store is refused unless a recorder would have saved just that" {
  // From the right: no repeats, 0.1 °C warmer, no repeats, and the end.
  expect readings_in(Recorder.resume(forged([], 0b0000_1_11001_1, 9))) == [measured(1)]

  // It has no end, or has more after its end.
  expect Recorder.resume(forged([], 0, 9)) fails Damaged.bad_codes
  expect Recorder.resume(forged([], 0b1_0000_1_11001_1, 9)) fails Damaged.bad_codes
  expect Recorder.resume(forged([0b1], 0, 9)) fails Damaged.bad_codes

  // The memory would have been full before that reading.
  expect Recorder.resume(forged([], 0b0000_1_11001_1, 3)) fails Damaged.bad_codes

  // A reading is in plain values though it's no shock, or is coded as a change though it's a
  // repeat.
  expect Recorder.resume(forged([0b1_10_1, 0, 0], 0b1_0000, 9)) fails Damaged.bad_codes
  expect Recorder.resume(forged([], 0b0000_1_111_1, 9)) fails Damaged.bad_codes

  // The codes go on past the store's end.
  expect Recorder.resume(forged([], 1, 9, each(10, u64.max_value()))) fails Damaged.bad_codes
}

// Arbitrary codes are hardly ever accepted, so these are a real trip's with one bit flipped.
test "a recorder from a forged store keeps its promise, and can be saved" (
  stretch: Stretch,
  room: u8,
) {
  var honest = Logger(100)
  for reading in readings_of([stretch]) {
    honest.recorder.record(reading) catch Full { break }
  }

  _ = honest.save()
  size = Int(honest.store.load_le64(2))
  codes_and_ending = concat([honest.store[66..66 + size], honest.store[10..14]])
  for bit in 0..8 * codes_and_ending.size {
    var bytes = copy codes_and_ending
    bytes[bit / 8] ^= u8(1) << (bit % 8)
    store = forged(bytes[..size], bytes.load_le32(size), room)
    recorder = Recorder.resume(store) catch Damaged { continue }
    var logger = Logger { recorder, store }, readings = readings_in(logger.recorder)
    for index in 0..logger.recorder.guaranteed_readings() {
      logger.give(wild(index), at(8, readings.size))
      readings.push(wild(index))
    }

    expect readings_in(Recorder.resume(logger.store)) == readings
  }
}

// Each of these bytes stands for 512 repeats, and there's no end to the trip after them.
test "a forged store allocates no more than its own size" {
  store = forged(List.filled(1000, u8(0)), 0, 0)
  allocated = sim.bytes_allocated(() => {
    _ = Recorder.resume(store) catch _ {}
  })

  expect allocated <= store.size and Recorder.resume(store) fails Damaged.bad_codes
}
