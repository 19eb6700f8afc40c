import system { FakeLog, FakeStdout }
import ../tests/helpers/deliveries { readings_in }
import ../tests/helpers/samples { at, every_minute, measured }

test "the long stop and the loose plug are reported, and the short stops aren't" {
  var stdout = FakeStdout.new()
  code = with Console = edit stdout, Log = FakeLog.new() { main() }
  expect code == 0
  expect stdout.out.utf8_lossy() == """
    08:00:00  194 more minutes are guaranteed
    10:00:00  182 more minutes are guaranteed
    12:00:00  175 more minutes are guaranteed
    14:00:00  157 more minutes are guaranteed
    Delivered with 2880 readings in 857 bytes.
    13:03:20 to 13:13:50  too warm, reaching 11.8 °C
    14:40:00 to 14:43:00  readings missed

    """
}

test "a reading that's refused as too early is reported with its temperature" {
  var stdout = FakeStdout.new(), recorder = Recorder(4096, every_minute())
  with Console = edit stdout {
    log(edit recorder, measured(45), at(8, 0))
    log(edit recorder, measured(250), at(8, 0, 20))
    log(edit recorder, :missed, at(8, 0, 25))
  }

  expect recorder.count == 1
  expect stdout.out.utf8_lossy() == """
    08:00:20  refused as too early: 25.0 °C
    08:00:25  refused as too early: no temperature

    """
}

type Offers = List<(Temperature, i8)> where it.size <= 40

test "whatever the clock does, each reading is either kept or reported" (offers: Offers) {
  var recorder = Recorder(4096, every_minute()), now = at(8, 0)
  for (temperature, seconds) in offers {
    now += 1s * seconds
    reading = measured(temperature)
    var stdout = FakeStdout.new()
    count = recorder.count
    with Console = edit stdout { log(edit recorder, reading, now) }
    if recorder.count > count {
      expect readings_in(recorder).last() == reading and stdout.out.is_empty()
    } else {
      expect stdout.out.ends_with(" {degrees(temperature)}\n")
    }
  }
}
