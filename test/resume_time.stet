// Times the built library on resuming the longest trip that four kilobytes hold. A logger can't
// wait long for that.

import coolbox { Full, Measurement, Reading, Recorder, Schedule }

fn main() -> u8 {
  start = Moment.from_seconds(1_800_000_000)
  reading = Reading.measured(Measurement { temperature: 45 })
  var recorder = Recorder(4096, Schedule { start, interval: 1m })
  var store = List.filled(Recorder.store_size(4096), u8(255))
  recorder.record_at(reading, start)
  recorder.save((at, byte) => store[at] = byte)
  recorder.record_at(reading, start + 24h * 36_524) catch Full {}
  recorder.save((at, byte) => store[at] = byte)

  before = Clock.monotonic()
  resumed = Recorder.resume(store)
  elapsed = Clock.monotonic() - before
  Console.print("resumed after {elapsed}, with {resumed.count} readings")
  if elapsed < 1s and resumed.count == 2_080_577 { 0 } else { 1 }
}
