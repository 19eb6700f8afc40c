import system { FakeLog, FakeStdout }

test "the long stop and the loose plug are reported, and the short stops aren't" {
  var stdout = FakeStdout.new()
  code = with Console = edit stdout, Log = FakeLog.new() { main() }
  expect code == 0
  expect stdout.out.utf8_lossy() == """
    08:00:00  194 more minutes are guaranteed
    10:00:00  182 more minutes are guaranteed
    12:00:00  175 more minutes are guaranteed
    14:00:00  157 more minutes are guaranteed
    Delivered with 2880 readings in 857 bytes.
    13:03:20 to 13:13:50  too warm, reaching 11.8 °C
    14:40:00 to 14:43:00  readings missed

    """
}

const every_minute = Schedule { start: Moment.from_seconds(1_800_000_000), interval: 1m }

test "a reading that's refused as too early is reported with its temperature" {
  var stdout = FakeStdout.new(), recorder = Recorder(4096, every_minute)
  with Console = edit stdout {
    log(edit recorder, :measured(Measurement { temperature: 45 }), every_minute.start)
    log(edit recorder, :measured(Measurement { temperature: 250 }), every_minute.start + 20s)
    log(edit recorder, :missed, every_minute.start + 25s)
  }

  expect recorder.count == 1
  expect stdout.out.utf8_lossy() == """
    08:00:20  refused as too early: 25.0 °C
    08:00:25  refused as too early: no temperature

    """
}

type Offers = List<(Temperature, i8)> where it.size <= 40

test "whatever the clock does, each reading is either kept or reported" (offers: Offers) {
  var recorder = Recorder(4096, every_minute), now = every_minute.start
  for (temperature, seconds) in offers {
    now += 1s * seconds
    reading = Reading.measured(Measurement { temperature })
    var stdout = FakeStdout.new()
    count = recorder.count
    with Console = edit stdout { log(edit recorder, reading, now) }
    if recorder.count > count {
      expect Trip.unpack(recorder.pack()).readings.last() == reading and stdout.out.is_empty()
    } else {
      expect stdout.out.ends_with(" {degrees(temperature)}\n")
    }
  }
}
