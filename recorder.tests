import sim
import ./reading { Lid }
import ./tests/helpers/samples { Stretches, every_minute, measured, readings_of, wild }

test "a short trip, worked by hand" {
  var recorder = Recorder(64, every_minute())
  for reading in [measured(1), measured(1), measured(1), :missed] { recorder.record(reading) }

  // From the right: no repeats, 0.1 °C warmer, a block of one repeat, one more, a missed reading,
  // no repeats, and the end.
  image = recorder.pack()
  expect image.size == 24 and image[0] == 1
  expect image.load_le32(1) & 0xff_ffff == 0b0000_1_1000_11_0_11001_1
  expect image.load_le64(4) == 1_800_000_000_000_000 and image.load_le64(12) == 60_000_000
}

test "four kilobytes guarantee over 19 hours of a reading a minute" {
  recorder = Recorder(4096, every_minute())
  expect recorder.guaranteed_readings() == 1164
  expect recorder.guaranteed_time() == 19h + 24m
}

test "the guaranteed time is an interval for each guaranteed reading" {
  (interval, time) = each((1us, 1164us), (1500ms, 1746s), (59s, 68_676s), (24h, 24h * 1164))
  expect Recorder(4096, Schedule { ..every_minute(), interval }).guaranteed_time() == time
}

test "the smallest memory holds an empty trip" {
  var recorder = Recorder(22, every_minute())
  expect recorder.guaranteed_time() == 0s
  expect recorder.record(:missed) fails Full {}
  expect recorder.pack().size == 22
}

test "a quiet day takes a few bytes" {
  var recorder = Recorder(4096, every_minute())
  for _ in 0..24 * 60 { recorder.record(measured(45)) }
  expect recorder.count == 1440 and recorder.pack().size == 30
}

test "the promise is kept, after any trip" (stretches: Stretches, room: u8) {
  size = 22 + 4 * Int(room)
  var recorder = Recorder(size, every_minute())
  for reading in readings_of(stretches) {
    promised = recorder.guaranteed_readings()
    recorder.record(reading) catch _ {
      expect promised == 0
      break
    }

    expect promised - 1 <= recorder.guaranteed_readings() <= promised
  }

  for index in 0..recorder.guaranteed_readings() { recorder.record(wild(index)) }
  expect recorder.pack().size <= size
}

// Otherwise a promise of nothing would pass. The long runs make the next ones dear to end.
test "the promise is all that fits, if the readings are shocks" {
  var recorder = Recorder(each(100..128), every_minute())
  for lid in [Lid.open, :closed] {
    for _ in 0..200 { recorder.record(measured(45, lid)) }
  }

  promised = recorder.guaranteed_readings()
  for index in 0..promised { recorder.record(wild(index)) }
  expect promised > 15 and recorder.record(wild(promised)) fails Full {}
}

// Long runs with each lid set the most bits aside.
test "a full memory has at most seven bytes unused" {
  var most_unused = 0
  for size in 40..60 {
    var recorder = Recorder(size, every_minute())
    for _ in 0..200 { recorder.record(measured(45, :open)) }
    while recorder.guaranteed_readings() > 0 { recorder.record(measured(45)) }
    most_unused = max(most_unused, size - recorder.pack().size)
  }

  expect most_unused == 7
}

test "a full memory refuses even a repeat, and stays as it was" {
  var recorder = Recorder(each(26..60), every_minute())
  while recorder.guaranteed_readings() > 0 { recorder.record(wild(recorder.count)) }
  count = recorder.count
  image = recorder.pack()

  expect recorder.record(each(wild(count), wild(count - 1), :missed)) fails Full {}
  expect recorder.count == count and recorder.pack() == image
}

test "recording with a moment allocates nothing, even to refuse" {
  schedule = every_minute()
  var recorder = Recorder(100, schedule), refusals = 0

  // An `expect … fails` in here would allocate.
  allocated = sim.bytes_allocated(() => {
    recorder.record_at(wild(0), schedule.time_of(500))
    recorder.record_at(wild(1), schedule.start) catch TooEarly { refusals += 1 }
    recorder.record_at(wild(1), schedule.time_of(1_000_000)) catch Full { refusals += 1 }
  })

  expect allocated == 0 and refusals == 2
}

test "a recorder allocates just its memory, and packing just the packed trip" {
  size = each(22, 100, 4096)
  var recorder = Recorder(22, every_minute()), image = List<u8>()
  for_recording = sim.bytes_allocated(() => {
    recorder = Recorder(size, every_minute())
    while recorder.guaranteed_readings() > 0 { recorder.record(wild(recorder.count)) }
  })

  for_packing = sim.bytes_allocated(() => { image = recorder.pack() })
  expect for_recording == size and for_packing == image.size
}
