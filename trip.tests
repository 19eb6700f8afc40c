import codec
import crc
import sim
import ./reading { Measurement }
import ./recorder { Recorder }
import ./tests/helpers/samples { Stretches, every_minute, measured, readings_of, wild }

fn packed(readings: [Reading], schedule: Schedule = every_minute()) -> List<u8> {
  var recorder = Recorder(32 + 4 * readings.size, schedule)
  for reading in readings { recorder.record(reading) }
  recorder.pack()
}

// Has every kind of code.
fn sample() -> List<Reading> {
  readings_of([
    :jump_to(Measurement { temperature: 45 }),
    :steady(200),
    :move_lid,
    :noisy(20, 4, 1),
    :missed(5),
    :move_lid,
    :steady(3),
  ])
}

test "any readings come back exactly" (readings: List<Reading>, schedule: Schedule) {
  expect Trip.unpack(packed(readings, schedule)) == Trip { schedule, readings }
}

test "quiet and busy stretches come back exactly" (stretches: Stretches) {
  readings = readings_of(stretches)
  expect Trip.unpack(packed(readings)).readings == readings
}

// Labs keep packed trips, so these bytes have to stay readable, even if the codec and the plain
// version are both changed.
test "a saved trip of version 1 is still read, and written the same" {
  codes = "6d01000030e1033706e0ff400ffcb4112e5f1c738fcfd71fbf261ad7f7e299fe91b10700"
  trailer = "008098281765060000879303000000008de97b2f"
  saved = codec.from_hex("01" + codes + trailer) else panic("it's hex")
  expect Trip.unpack(saved) == Trip { schedule: every_minute(), readings: sample() }
  expect packed(sample()) == saved
}

test "a trip can end at any point, even in the middle of a run" {
  readings = sample()
  var recorder = Recorder(200, every_minute())
  for index, reading in readings {
    expect Trip.unpack(recorder.pack()).readings == readings[..index]
    recorder.record(reading)
  }
}

test "a memory that filled up gives back all that it accepted" (stretches: Stretches, room: u8) {
  var recorder = Recorder(22 + Int(room), every_minute()), accepted = List<Reading>()
  offered = readings_of(stretches) + List.filled_by(300, wild)
  for reading in offered {
    recorder.record(reading) catch _ { continue }
    accepted.push(reading)
  }

  expect accepted.size < offered.size and accepted == offered[..accepted.size]
  expect Trip.unpack(recorder.pack()).readings == accepted
}

test "a flipped bit is refused, wherever it is" {
  var image = packed(sample())
  for bit in 8..8 * image.size {
    image[bit / 8] ^= u8(1) << (bit % 8)
    expect Trip.unpack(image) fails :wrong_checksum
    image[bit / 8] ^= u8(1) << (bit % 8)
  }

  image[0] = 3
  expect Trip.unpack(image) fails :unknown_version(3)
}

test "a trip that's cut short or has more after it is refused" {
  image = packed(sample())
  for size in 0..22 { expect Trip.unpack(image[..size]) fails :too_short }
  for size in 22..image.size { expect Trip.unpack(image[..size]) fails :wrong_checksum }
  expect Trip.unpack(image + [0]) fails :wrong_checksum
}

// These extra bytes are a whole trailer, so only the codes can show that the trip ended earlier.
test "extra bytes are refused even if they end in a right checksum" {
  var image = packed(sample())
  image.put_le64(0)
  image.put_le64(1)
  image.put_le32(crc.crc32(0, image))
  expect Trip.unpack(image) fails :bad_codes
}

// The checksum stops nearly all damage, so the tests below have to forge one to get past it.
fn forged(codes: [u8], start: u64 = 0, interval: u64 = 1) -> List<u8> {
  var image: List<u8> = [1]
  image.extend(codes)
  image.put_le64(start)
  image.put_le64(interval)
  image.put_le32(crc.crc32(0, image))
  image
}

test "an impossible schedule is refused" {
  expect Trip.unpack(forged([1])).readings == []
  expect Trip.unpack(forged([1], start: 1 << 62)) fails :bad_schedule
  expect Trip.unpack(forged([1], interval: each(0, 1 << 62, u64.max_value()))) fails :bad_schedule
}

test "codes have to end, and in their last byte" {
  expect Trip.unpack(forged([0, 0, 0])) fails :bad_codes
  expect Trip.unpack(forged([1, 0])) fails :bad_codes
  expect Trip.unpack(forged([0b001_1000_1])) fails :bad_codes
  expect Trip.unpack(forged([0b11, 0, 0, 0, 0])) fails :bad_codes
}

test "arbitrary codes are refused, or give a trip of limited size" (codes: List<u8>) {
  trip = Trip.unpack(forged(codes + [1])) catch :bad_codes { return }
  expect trip.readings.size <= 512 * (codes.size + 1)
}

// Each of these bytes stands for 512 repeats, and there's no end to the trip after them.
test "a forged trip is refused before it has used up the memory" {
  image = forged(List.filled(65_536, u8(0)))
  allocated = sim.bytes_allocated(() => { expect Trip.unpack(image, max_readings: 10_000) fails _ })
  expect allocated < 1_000_000
  expect Trip.unpack(image, max_readings: 10_000) fails :too_many_readings(10_000)
}

test "a trip is refused just when it's over the limit" (stretches: Stretches, shortfall: u8) {
  readings = readings_of(stretches)
  image = packed(readings)
  expect Trip.unpack(image, max_readings: readings.size).readings == readings

  limit = Size.of(readings.size - 1 - Int(shortfall)) else return
  expect Trip.unpack(image, max_readings: limit) fails :too_many_readings(limit)
}

// A reading takes six bytes, and a list that grows by doubling asks for up to four times its size.
test "the limit bounds the memory, whatever the codes" (
  stretches: Stretches,
  more: List<u8>,
  limit: u8,
) {
  image = packed(readings_of(stretches))
  whole = forged(image[1..image.size - layout.trailer_size])
  garbled = forged(image[1..image.size - layout.trailer_size - 1] + more + [0])
  for bytes in [whole, garbled] {
    allocated = sim.bytes_allocated(() => {
      _ = Trip.unpack(bytes, max_readings: limit) catch _ {}
    })

    expect allocated <= 4 * 6 * max(Int(limit), 4)
  }
}
